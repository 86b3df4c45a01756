import test_tabs { css, open_tab, wait }
import ./player { color_at, drag, finger_down, finger_move, ledger, sight_at, start_drag }

with test_tabs

// A strip through the middle weighs 12.73 g for each millimeter of its width.
test "eating a strip takes it off the plate, and the ledger adds up" {
  tab = open_tab("/")
  expect ledger(tab) == ["0 g", "0 g", "2,000 g", "2,000 g"]
  expect sight_at(tab, 7.5, 0.0) == :cherry and sight_at(tab, 91.0, 0.0) == :pale
  tab.click("Eat 127 g")
  expect ledger(tab) == ["0 g", "127 g", "1,873 g", "2,000 g"]
}

test "a portion that's too small, too large or off the cake is refused with a reason" {
  tab = open_tab("/")
  tab.type("Width", "3")
  expect tab.is_disabled("Eat 38 g")
  expect tab.is_visible("That's hardly worth a fork. Take at least 40 g.")
  tab.type("Width", "20")
  expect tab.is_disabled("Eat 254 g")
  expect tab.is_visible("Even you couldn't. You have room for 200 g this year.")
  drag(tab, (115.0, -40.0), (115.0, 40.0))
  expect tab.is_disabled("Eat 0 g")
  expect tab.is_visible("The knife is missing the cake. Drag a line across it.")
}

// The chord at 60 mm from the middle is 160 mm long, so a 10 mm strip there is 102 g.
test "a drag draws a new line, and the portion is lit up along it" {
  tab = open_tab("/")
  unlit = color_at(tab, 10.0, 60.0)
  drag(tab, (-80.0, 60.0), (80.0, 60.0))
  expect tab.is_enabled("Eat 102 g")
  expect color_at(tab, 10.0, 60.0).r > unlit.r + 40
}

// Shorter drags along the same lines give these weights.
test "a line that starts near the picture's edge, or ends past it, is cut where it was drawn" {
  (from, to, button) = each(
    ((-139.0, -60.0), (-99.0, -20.0), "Eat 105 g"),
    ((-60.0, -60.0), (180.0, 60.0), "Eat 122 g"),
  )
  tab = open_tab("/")
  drag(tab, from, to)
  expect tab.texts(css(".tools .primary")) == [button]
}

test "the knife can be carried by its band or swung by a handle, and a click leaves it alone" {
  tab = open_tab("/")
  drag(tab, (50.0, 50.0), (50.0, 50.0))
  expect tab.is_enabled("Eat 127 g")
  drag(tab, (0.0, 120.0), (115.0, -110.0))
  expect not tab.is_visible("Eat 127 g")
  drag(tab, (-60.0, 0.0), (60.0, 0.0))
  drag(tab, (0.0, 0.0), (0.0, 60.0))
  expect tab.is_enabled("Eat 102 g")
}

test "a wide knife is carried by all of its band, and a drag from beside that draws a new line" {
  (x, button) = each((13.0, "Eat 188 g"), (17.0, "Eat 380 g"))
  tab = open_tab("/")
  tab.type("Width", "30")
  drag(tab, (x, 0.0), (x + 85.0, 0.0))
  expect tab.texts(css(".tools .primary")) == [button]
}

// The knife starts from (0, -110) to (0, 120). From (80, -110), it passes 39.4 mm from the middle,
// where the cake is 184 mm across.
test "the knife's first handle swings it about the second" {
  tab = open_tab("/")
  drag(tab, (0.0, -110.0), (80.0, -110.0))
  expect tab.is_enabled("Eat 117 g")
}

// 11.4 degrees of the 360 is 63 g.
test "a wedge has its tip where the drag began" {
  tab = open_tab("/")
  drag(tab, (-80.0, 60.0), (80.0, 60.0))
  tab.click("Wedge")
  tab.type("Width", "20")
  drag(tab, (0.0, 0.0), (0.0, -50.0))
  expect tab.is_visible("11.4°") and tab.is_enabled("Eat 63 g")
}

test "a drag that the browser takes over puts the knife back" {
  tab = open_tab("/")
  finger_down(tab, -80.0, 60.0)
  finger_move(tab, 80.0, 60.0)
  expect tab.is_enabled("Eat 102 g")
  tab.cancel_touch()
  expect tab.is_enabled("Eat 127 g")
}

test "Escape drops a line that's being drawn" {
  tab = open_tab("/")
  start_drag(tab, (-80.0, 60.0), (80.0, 60.0))
  expect tab.is_enabled("Eat 102 g")
  tab.press("escape")
  tab.pointer_up()
  expect tab.is_enabled("Eat 127 g")
}

test "the portion lingers while it's chewed, and is then gone" {
  tab = open_tab("/")
  tab.set_frame_rate(10)
  tab.click("Eat 127 g")
  expect sight_at(tab, 0.0, 25.0) == :cake
  wait(1200ms)
  expect sight_at(tab, 0.0, 25.0) == :pale
}
