import json
import test_tabs { BrowserTab, css, open_tab, wait }
import ./player {
  drag, eat_first_strip, finger_down, finger_move, gauges, get_verdict, ledger, pass_first_year,
}
import ./rules/champion
import ./rules/game { Refusal }
import ./rules/helpers { upright_strip }

with test_tabs

test "a reload keeps what was eaten, and where the pieces were pushed" {
  tab = open_tab("/")
  tab.click("Eat 127 g")
  drag(tab, (50.0, 0.0), (35.0, 0.0))
  tab.reload()
  expect ledger(tab) == ["0 g", "127 g", "1,873 g", "2,000 g"]
  expect gauges(tab) == ["0.0 mm", "3.5 mm", "0.0 mm"] and tab.is_enabled("Hand it back")
}

test "a reload while she looks doesn't escape her verdict" {
  tab = open_tab("/")
  tab.click("Eat 127 g")
  tab.click("Hand it back anyway")
  tab.reload()
  expect tab.is_visible("Caught in year 1")
}

test "the best score outlasts a worse game, a new cake and a reload" {
  tab = open_tab("/")
  expect tab.count(css(".best")) == 0
  pass_first_year(tab)
  tab.click("On to year 2")
  for again in ["Bake another", "Same cake again"] {
    tab.click(css(".tools .primary"))
    get_verdict(tab)
    tab.click(again)
  }

  tab.reload()
  expect tab.texts(css(".best")) == ["Your best is 127 g"] and ledger(tab)[0] == "0 g"
}

test "when another tab hands the cake back, a drag here ends and can't undo that" {
  tab = open_tab("/")
  tab.click("Eat 127 g")
  drag(tab, (50.0, 0.0), (50.0, 20.0))
  finger_down(tab, 50.0, 20.0)
  finger_move(tab, 40.0, 0.0)

  other = open_tab("/")
  get_verdict(other)
  tab.finger_up()
  wait(100ms)
  expect tab.is_visible("Caught in year 1") and other.is_visible("Caught in year 1")
  expect gauges(tab) == gauges(other)

  other.click("Same cake again")
  other.click("Eat 127 g")
  wait(100ms)
  expect tab.is_disabled("Undo")
}

test "a drag doesn't carry over to a cake that another tab has changed" {
  tab = open_tab("/")
  tab.click("Eat 127 g")
  finger_down(tab, 50.0, 0.0)
  finger_move(tab, 40.0, 0.0)

  other = open_tab("/")
  other.press("right")
  wait(100ms)
  tab.finger_up()
  expect gauges(tab)[0] == "11.0 mm" and gauges(other)[0] == "11.0 mm"
}

// Changes the saved game as another tab would, while this one is frozen and doesn't hear of it.
fn behind_its_back(tab: BrowserTab, change: fn(edit Game) fails Refusal) {
  var newest = json.decode<Game>(tab.stored(:local, "game") else panic("nothing was saved"))
  change(edit newest)
  tab.store(:local, "game", json.encode(newest), is_heard: false)
}

// The second strip weighs 55 g. The first key makes the tab catch up.
test "Undo can't bring back a bite that this tab hasn't heard of" {
  for keys in [["ctrl+z", "ctrl+z"], ["left", "ctrl+z"]] {
    tab = open_tab("/", browser: keys[0])
    tab.click("Eat 127 g")
    tab.press("left")
    behind_its_back(tab, (edit it) => it.eat(upright_strip(-50.0, 5)))
    for key in keys { tab.press(key) }
    tab.reload()
    expect ledger(tab) == ["0 g", "182 g", "1,818 g", "2,000 g"]
  }
}

test "Undo can't take back a verdict that this tab hasn't heard of" {
  tab = open_tab("/")
  tab.click("Eat 127 g")
  tab.press("left")
  behind_its_back(tab, (edit it) => it.hand_back())
  tab.click("Undo")
  tab.reload()
  expect tab.is_visible("Caught in year 1")
}

test "New cake doesn't erase a game that this tab hasn't heard of" {
  tab = open_tab("/")
  tab.store(:local, "game", json.encode(champion.mended_in(9)), is_heard: false)
  tab.click("New cake")
  tab.reload()
  expect tab.texts(css(".year")) == ["Year 9"]
}

test "a neat cake on screen doesn't hand back an open one that this tab hasn't heard of" {
  tab = open_tab("/")
  tab.click("Eat 127 g")
  drag(tab, (50.0, 0.0), (35.0, 0.0))
  behind_its_back(tab, (edit it) => it.eat(upright_strip(-50.0, 6)))
  tab.click("Hand it back")
  expect ledger(tab)[1] == "194 g" and tab.is_enabled("Hand it back anyway")
}

type Control = eat | arrow | turn | undo | hand_back | next_year | same_cake | another | give_up

// Plays up to where the control can be used.
fn prepare(tab: BrowserTab, control: Control) {
  if control == :eat { return }
  if control == :next_year { return pass_first_year(tab) }
  eat_first_strip(tab)
  tab.press("left")
  if control is :same_cake | :another { get_verdict(tab) }
  if control == :give_up { tab.click("New cake") }
}

fn use(tab: BrowserTab, control: Control) {
  match control {
    :eat => tab.click("Eat 127 g")
    :arrow => tab.press("right")
    :turn => tab.click("Turn left")
    :undo => tab.click("Undo")
    :hand_back => tab.click("Hand it back anyway")
    :next_year => tab.click("On to year 2")
    :same_cake => tab.click("Same cake again")
    :another => tab.click("Bake another")
    :give_up => tab.click("Give it up")
  }
}

test "in a tab that's behind, a control only brings it up to date" {
  set_time_limit(2m)
  control = each(Control.all)
  tab = open_tab("/")
  prepare(tab, control)
  var newest = champion.mended_in(2)
  if control == :next_year { newest.hand_back() }
  tab.store(:local, "game", json.encode(newest), is_heard: false)
  use(tab, control)
  expect json.decode<Game>(tab.stored(:local, "game") else "") == newest
  expect tab.texts(css(".year")) == ["Year 2"] and ledger(tab)[2] == "1,739 g"
}

test "a new cake can't lower a best score that this tab hasn't heard of" {
  tab = open_tab("/")
  tab.store(:local, "best", "900", is_heard: false)
  tab.click("New cake")
  tab.reload()
  expect tab.texts(css(".best")) == ["Your best is 900 g"]
}

test "a new cake keeps the score of a year that this tab hasn't heard of" {
  tab = open_tab("/")
  tab.store(:local, "game", json.encode(champion.mended_in(2)), is_heard: false)
  tab.click("New cake")
  tab.click("New cake")
  tab.click("Give it up")
  expect tab.texts(css(".best")) == ["Your best is 151 g"]
}

test "a damaged save starts a new game" {
  tab = open_tab("/")
  tab.click("Eat 127 g")
  text = tab.stored(:local, "game") else panic("nothing was saved")
  tab.store(:local, "game", text.replace(`"eaten":127`, `"eaten":27`))
  tab.reload()
  expect ledger(tab) == ["0 g", "0 g", "2,000 g", "2,000 g"]
}

test "the game goes on when it can't be saved" {
  tab = open_tab("/")
  tab.set_storage_full(true)
  pass_first_year(tab)
  expect ledger(tab)[0] == "127 g"
}

test "and when storage fills up in the middle of a year" {
  tab = open_tab("/")
  eat_first_strip(tab)
  tab.set_storage_full(true)
  drag(tab, (50.0, 0.0), (35.0, 0.0))
  get_verdict(tab)
  tab.click("New cake")
  tab.click("Give it up")
  expect tab.texts(css(".best")) == ["Your best is 127 g"] and ledger(tab)[2] == "2,000 g"
}
