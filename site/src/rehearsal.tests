import test_tabs { BrowserTab, css, open_tab, wait }
import ./player {
  aim_strip, close_first_gap, drag, eat_first_strip, gauges, get_verdict, ledger, pass_first_year,
  point_at, press_times, rehearsals, rehearse_first_strip, saved_game, sight_at, start_drag,
}
import ./rules/cake { Cake }

with test_tabs

const untouched: List<Text> = ["0 g", "0 g", "2,000 g", "2,000 g"]
const closed: List<Text> = ["0.0 mm", "3.5 mm", "0.0 mm"]

test "a rehearsal shows how a cut closes, and changes nothing real" {
  tab = open_tab("/")
  expect rehearsals(tab) == ["3 rehearsals left this year"]
  rehearse_first_strip(tab)
  expect rehearsals(tab) == ["127 g lifted out", "2 rehearsals left this year"]
  expect tab.texts(css(".rehearsal h2")) == ["Rehearsal"] and ledger(tab) == untouched
  expect gauges(tab) == ["10.0 mm", "10.6 mm", "4.0 mm"] and sight_at(tab, 0.0, 25.0) == :pale

  close_first_gap(tab)
  expect gauges(tab) == closed and sight_at(tab, 0.0, 25.0) == :cake
  expect tab.is_visible("That would pass, if you did it for real.")
  expect tab.is_disabled("Hand it back") and ledger(tab) == untouched
}

test "doing it for real gives the cake that was rehearsed, and next year has three again" {
  set_time_limit(2m)
  tab = open_tab("/")
  rehearse_first_strip(tab)
  close_first_gap(tab)
  tab.click("Do it for real")
  expect ledger(tab) == ["0 g", "127 g", "1,873 g", "2,000 g"]
  expect gauges(tab) == closed and tab.is_disabled("Undo")
  expect rehearsals(tab) == ["2 rehearsals left this year"]

  get_verdict(tab)
  expect tab.is_visible("She took it back as whole") and ledger(tab)[0] == "127 g"
  tab.click("On to year 2")
  expect rehearsals(tab) == ["3 rehearsals left this year"]
}

test "putting it back restores the uncut cake, and the knife" {
  set_time_limit(2m)
  tab = open_tab("/")
  aim_strip(tab, 20.0, 10)
  tab.click("Rehearse")
  expect rehearsals(tab)[0] == "125 g lifted out"
  drag(tab, (60.0, 0.0), (45.0, 0.0))
  expect tab.texts(css(".risk-now .size")) == ["8.6 mm"] and gauges(tab)[1] == "8.6 mm"

  aim_strip(tab, -50.0, 6)
  tab.click("Wedge")
  tab.click("Put it back")
  expect saved_game(tab).cake == Cake() and ledger(tab) == untouched
  expect tab.is_enabled("Eat 125 g") and tab.is_visible("10 mm")
  expect rehearsals(tab) == ["2 rehearsals left this year"] and tab.is_disabled("Hand it back")
}

test "there's no fourth rehearsal, even after a reload, but Eat still works" {
  set_time_limit(2m)
  tab = open_tab("/")
  for left in ["2 rehearsals", "1 rehearsal", "0 rehearsals"] {
    tab.click("Rehearse")
    tab.click("Put it back")
    expect rehearsals(tab) == ["{left} left this year"]
  }

  for _ in 0..2 {
    tab.press("r")
    expect tab.is_disabled("Rehearse") and rehearsals(tab) == ["0 rehearsals left this year"]
    tab.reload()
  }

  tab.click("Eat 127 g")
  expect ledger(tab)[1] == "127 g"
}

test "after a real bite, putting it back leaves the real pushes for Undo" {
  set_time_limit(2m)
  tab = open_tab("/")
  eat_first_strip(tab)
  close_first_gap(tab)
  real = saved_game(tab).cake
  aim_strip(tab, -50.0, 10)
  expect tab.is_disabled("Eat 110 g") and tab.is_disabled("Rehearse")
  expect rehearsals(tab) == ["3 rehearsals left this year"]

  tab.type("Width", "6")
  tab.click("Rehearse")
  expect rehearsals(tab)[0] == "67 g lifted out" and tab.is_disabled("Undo")
  expect tab.is_disabled("Hand it back")
  drag(tab, (-75.0, 0.0), (-65.0, 0.0))
  expect tab.is_enabled("Undo")
  tab.click("Put it back")
  expect ledger(tab)[1] == "127 g" and gauges(tab) == closed and saved_game(tab).cake == real
  expect tab.is_enabled("Eat 67 g")

  tab.click("Push")
  tab.click("Undo")
  expect gauges(tab)[0] == "10.0 mm" and tab.is_disabled("Undo")
}

test "more can be lifted out in the same rehearsal, up to the year's 200 g" {
  set_time_limit(2m)
  tab = open_tab("/")
  rehearse_first_strip(tab)
  close_first_gap(tab)
  aim_strip(tab, -50.0, 10)
  expect tab.is_disabled("Lift out 110 g") and tab.count(css("button"), showing: "Eat") == 0
  expect tab.is_visible("Even you couldn't. You have room for 73 g this year.")
  tab.type("Width", "6")
  expect tab.is_disabled("Rehearse")
  tab.click("Lift out 67 g")
  expect rehearsals(tab) == ["194 g lifted out", "2 rehearsals left this year"]
  expect tab.is_disabled("Undo") and ledger(tab) == untouched

  // The second gap is still open, which doesn't stop anyone.
  tab.click("Do it for real")
  tab.press("r")
  expect rehearsals(tab) == ["2 rehearsals left this year"]
  expect ledger(tab) == ["0 g", "194 g", "1,806 g", "2,000 g"]
  expect tab.count("Rehearse") == 0 and tab.is_disabled("Strip") and tab.is_disabled("Wedge")
}

test "Undo takes back a rehearsal's pushes, and none is left for the next or for the real bite" {
  set_time_limit(2m)
  tab = open_tab("/")
  eat_first_strip(tab)
  close_first_gap(tab)
  aim_strip(tab, -50.0, 6)
  tab.click("Rehearse")
  opened = saved_game(tab)
  tab.click("Turn left")
  expect saved_game(tab) != opened
  tab.click("Undo")
  expect saved_game(tab) == opened and tab.is_disabled("Undo")

  tab.click("Turn left")
  tab.click("Put it back")
  tab.click("Rehearse")
  expect tab.is_disabled("Undo")
  tab.click("Do it for real")
  expect tab.is_disabled("Undo")
}

test "a second portion forgets the rehearsal's pushes, but not the real ones" {
  set_time_limit(2m)
  tab = open_tab("/")
  tab.set_reduced_motion(true)
  tab.type("Width", "4")
  tab.click("Eat 51 g")
  press_times(tab, "left", 2)
  expect gauges(tab) == ["2.0 mm", "2.5 mm", "2.0 mm"]

  aim_strip(tab, -50.0, 5)
  tab.click("Rehearse")
  tab.press("right")
  expect tab.is_enabled("Undo")
  aim_strip(tab, 50.0, 5)
  tab.click(css(".tools .primary"))
  expect rehearsals(tab)[0] == "110 g lifted out" and tab.is_disabled("Undo")

  tab.click("Put it back")
  expect gauges(tab) == ["2.0 mm", "2.5 mm", "2.0 mm"]
  tab.press("ctrl+z")
  expect gauges(tab) == ["3.0 mm", "3.4 mm", "3.0 mm"]
  tab.press("ctrl+z")
  expect gauges(tab) == ["4.0 mm", "4.3 mm", "4.0 mm"]
}

// The rim slants by 30 degrees there, so a 5 mm gap is 5.8 mm along it. That would pass in year 1.
test "a later year's rehearsal has that year's tolerance, and leaves the score and the album" {
  set_time_limit(2m)
  tab = open_tab("/")
  pass_first_year(tab)
  tab.click("On to year 2")
  aim_strip(tab, -50.0, 5)
  tab.click("Rehearse")
  expect gauges(tab)[0] == "5.8 mm" and tab.has_text(css(".gauge:first-child"), "She'll see it")
  expect ledger(tab) == ["127 g", "0 g", "1,873 g", "2,000 g"] and tab.count(css(".album li")) == 1

  tab.click("Hints")
  expect gauges(tab) == ["?", "?", "?"] and tab.count(css(".risk-now")) == 0
}

test "New cake asks first in a rehearsal, though nothing has been eaten" {
  tab = open_tab("/")
  rehearse_first_strip(tab)
  tab.click("New cake")
  tab.click("Cancel")
  expect rehearsals(tab)[0] == "127 g lifted out"
  tab.click("New cake")
  tab.click("Give it up")
  expect rehearsals(tab) == ["3 rehearsals left this year"] and tab.count(css(".best")) == 0
}

test "R rehearses, B puts it back and F does it for real, and a second press does nothing" {
  set_time_limit(2m)
  tab = open_tab("/")
  for key in ["f", "b", "ctrl+r"] { tab.press(key) }
  expect rehearsals(tab) == ["3 rehearsals left this year"] and ledger(tab) == untouched
  for key in ["r", "r"] { tab.press(key) }
  expect rehearsals(tab) == ["127 g lifted out", "2 rehearsals left this year"]
  for key in ["left", "left", "left", "ctrl+z"] { tab.press(key) }
  expect gauges(tab)[0] == "8.0 mm"

  for key in ["b", "b"] { tab.press(key) }
  expect rehearsals(tab) == ["2 rehearsals left this year"] and saved_game(tab).cake == Cake()
  for key in ["r", "f", "f"] { tab.press(key) }
  expect rehearsals(tab) == ["1 rehearsal left this year"] and ledger(tab)[1] == "127 g"
}

test "R does nothing while the knife is put down, though its portion would fit" {
  tab = open_tab("/")
  eat_first_strip(tab)
  aim_strip(tab, -50.0, 6)
  for key in ["p", "r"] { tab.press(key) }
  expect rehearsals(tab) == ["3 rehearsals left this year"]
  for key in ["s", "r"] { tab.press(key) }
  expect rehearsals(tab) == ["67 g lifted out", "2 rehearsals left this year"]
}

test "a gap that's held closed stays closed, if it's done for real before the drag ends" {
  tab = open_tab("/")
  rehearse_first_strip(tab)
  start_drag(tab, (50.0, 0.0), (35.0, 0.0))
  tab.press("f")
  point_at(tab, 70.0, 20.0)
  tab.pointer_up()
  expect gauges(tab) == closed and ledger(tab)[1] == "127 g" and tab.is_disabled("Undo")
  tab.reload()
  expect gauges(tab) == closed and rehearsals(tab) == ["2 rehearsals left this year"]
}

// The drags are of a chunk, and of its knob, which is 17 mm beyond it.
test "whatever is being held, her verdict on the real cake is the one that the rehearsal gave" {
  set_time_limit(2m)
  (from, to) = each((50.0, (52.0, 1.0)), (50.0, (70.0, 9.0)), (107.0, (107.0, 20.0)))
  tab = open_tab("/")
  rehearse_first_strip(tab)
  close_first_gap(tab)
  start_drag(tab, (from, 0.0), to)
  (sizes, would_pass) = (gauges(tab), tab.has_text(css(".advice"), "That would pass"))
  expect sizes != closed and would_pass == (to.0 == 52.0)

  tab.press_in("Do it for real", "enter")
  tab.pointer_up()
  get_verdict(tab)
  expect gauges(tab) == sizes
  expect tab.texts(css(".outcome h2"))
    == [if would_pass { "She took it back as whole" } else { "Caught in year 1" }]
}

test "putting it back drops a drag, which doesn't carry over to the real cake" {
  tab = open_tab("/")
  eat_first_strip(tab)
  close_first_gap(tab)
  real = saved_game(tab).cake
  aim_strip(tab, -50.0, 6)
  tab.click("Rehearse")
  start_drag(tab, (-75.0, 0.0), (-65.0, 0.0))
  tab.press("b")
  point_at(tab, -90.0, 9.0)
  tab.pointer_up()
  expect saved_game(tab).cake == real and gauges(tab) == closed and tab.is_enabled("Eat 67 g")
}

test "the knife goes back to where the rehearsal began, even while it's being dragged" {
  tab = open_tab("/")
  rehearse_first_strip(tab)
  aim_strip(tab, -50.0, 6)
  start_drag(tab, (20.0, 30.0), (80.0, 30.0))
  tab.press("b")
  wait(100ms)
  tab.pointer_up()
  expect tab.is_enabled("Eat 127 g")
}

test "F and B leave a real drag alone" {
  tab = open_tab("/")
  eat_first_strip(tab)
  start_drag(tab, (50.0, 0.0), (35.0, 0.0))
  for key in ["f", "b"] { tab.press(key) }
  expect gauges(tab) == closed
  tab.press("escape")
  tab.pointer_up()
  expect gauges(tab)[0] == "10.0 mm"
}

test "a double click starts or ends a rehearsal, and does nothing more" {
  set_time_limit(2m)
  (width, height) = each((1280, 800), (820, 1100), (390, 800))
  tab = open_tab("/")
  tab.resize(width, height)
  tab.double_click("Rehearse")
  expect rehearsals(tab) == ["127 g lifted out", "2 rehearsals left this year"]
  tab.double_click("Put it back")
  expect rehearsals(tab) == ["2 rehearsals left this year"] and ledger(tab) == untouched
  tab.double_click("Rehearse")
  tab.double_click("Do it for real")
  expect ledger(tab)[1] == "127 g" and tab.is_enabled("Hand it back anyway")
}
