import test_tabs { BrowserTab, css, open_tab, wait }
import ./player {
  aim_strip, close_first_gap, drag, eat_first_strip, finger_down, finger_move, gauges, get_verdict,
  ledger, pass_first_year, press_times, rehearsals, rehearse_first_strip, save_game, saved_game,
}
import ./rules/champion
import ./rules/game { Refusal }
import ./rules/helpers { upright_strip }

with test_tabs

test "a reload keeps what was eaten, and where the pieces were pushed" {
  tab = open_tab("/")
  tab.click("Eat 127 g")
  close_first_gap(tab)
  tab.reload()
  expect ledger(tab) == ["0 g", "127 g", "1,873 g", "2,000 g"]
  expect gauges(tab) == ["0.0 mm", "3.5 mm", "0.0 mm"] and tab.is_enabled("Hand it back")
}

test "a reload while she looks doesn't escape her verdict" {
  tab = open_tab("/")
  tab.click("Eat 127 g")
  tab.click("Hand it back anyway")
  tab.reload()
  expect tab.is_visible("Caught in year 1")
}

test "the best score outlasts a worse game, a new cake and a reload" {
  tab = open_tab("/")
  expect tab.count(css(".best")) == 0
  pass_first_year(tab)
  tab.click("On to year 2")
  for again in ["Bake another", "Same cake again"] {
    tab.click(css(".tools .primary"))
    get_verdict(tab)
    tab.click(again)
  }

  tab.reload()
  expect tab.texts(css(".best")) == ["Your best is 127 g"] and ledger(tab)[0] == "0 g"
}

test "when another tab hands the cake back, a drag here ends and can't undo that" {
  set_time_limit(2m)
  tab = open_tab("/")
  tab.click("Eat 127 g")
  drag(tab, (50.0, 0.0), (50.0, 20.0))
  finger_down(tab, 50.0, 20.0)
  finger_move(tab, 40.0, 0.0)

  other = open_tab("/")
  get_verdict(other)
  tab.finger_up()
  wait(100ms)
  expect tab.is_visible("Caught in year 1") and other.is_visible("Caught in year 1")
  expect gauges(tab) == gauges(other)

  other.click("Same cake again")
  other.click("Eat 127 g")
  wait(100ms)
  expect tab.is_disabled("Undo")
}

test "a drag doesn't carry over to a cake that another tab has changed" {
  tab = open_tab("/")
  tab.click("Eat 127 g")
  finger_down(tab, 50.0, 0.0)
  finger_move(tab, 40.0, 0.0)

  other = open_tab("/")
  other.press("right")
  wait(100ms)
  tab.finger_up()
  expect gauges(tab)[0] == "11.0 mm" and gauges(other)[0] == "11.0 mm"
}

// Makes a move in another tab, which this one doesn't hear of.
fn behind_its_back(tab: BrowserTab, change: fn(edit Game) fails Refusal) {
  var newest = saved_game(tab)
  change(edit newest)
  save_game(tab, newest, is_heard: false)
}

// The second strip weighs 55 g. The first key makes the tab catch up.
test "Undo can't bring back a bite that this tab hasn't heard of" {
  for keys in [["ctrl+z", "ctrl+z"], ["left", "ctrl+z"]] {
    tab = open_tab("/", browser: keys[0])
    tab.click("Eat 127 g")
    tab.press("left")
    behind_its_back(tab, (edit it) => it.eat(upright_strip(-50.0, 5)))
    for key in keys { tab.press(key) }
    tab.reload()
    expect ledger(tab) == ["0 g", "182 g", "1,818 g", "2,000 g"]
  }
}

test "Undo can't take back a verdict that this tab hasn't heard of" {
  tab = open_tab("/")
  tab.click("Eat 127 g")
  tab.press("left")
  behind_its_back(tab, (edit it) => it.hand_back())
  tab.click("Undo")
  tab.reload()
  expect tab.is_visible("Caught in year 1")
}

test "New cake doesn't erase a game that this tab hasn't heard of" {
  tab = open_tab("/")
  save_game(tab, champion.mended_in(9), is_heard: false)
  tab.click("New cake")
  tab.reload()
  expect tab.texts(css(".year")) == ["Year 9"]
}

test "a neat cake on screen doesn't hand back an open one that this tab hasn't heard of" {
  tab = open_tab("/")
  tab.click("Eat 127 g")
  close_first_gap(tab)
  behind_its_back(tab, (edit it) => it.eat(upright_strip(-50.0, 6)))
  tab.click("Hand it back")
  expect ledger(tab)[1] == "194 g" and tab.is_enabled("Hand it back anyway")
}

test "a reload or a second tab goes on with a rehearsal, and gives none back" {
  set_time_limit(2m)
  tab = open_tab("/")
  aim_strip(tab, 20.0, 10)
  tab.click("Rehearse")
  drag(tab, (60.0, 0.0), (45.0, 0.0))
  other = open_tab("/")
  tab.reload()
  for it in [tab, other] {
    expect rehearsals(it) == ["125 g lifted out", "2 rehearsals left this year"]
    expect gauges(it)[1] == "8.6 mm" and ledger(it)[1] == "0 g"
  }

  other.click("Put it back")
  wait(100ms)
  expect other.is_enabled("Eat 125 g") and rehearsals(tab) == ["2 rehearsals left this year"]
}

test "a rehearsal that another tab has put back can't be done for real" {
  tab = open_tab("/")
  rehearse_first_strip(tab)
  close_first_gap(tab)
  tab.reload()
  expect rehearsals(tab) == ["127 g lifted out", "2 rehearsals left this year"]
  expect gauges(tab) == ["0.0 mm", "3.5 mm", "0.0 mm"]

  behind_its_back(tab, (edit it) => { it.put_back() })
  tab.click("Do it for real")
  expect ledger(tab) == ["0 g", "0 g", "2,000 g", "2,000 g"]
  expect gauges(tab) == ["0.0 mm", "0.0 mm", "0.0 mm"]
  expect rehearsals(tab) == ["2 rehearsals left this year"]
}

test "two tabs that take turns get three rehearsals between them" {
  set_time_limit(2m)
  tabs = [open_tab("/"), open_tab("/")]
  for turn in 0..4 {
    tabs[turn % 2].press("r")
    wait(100ms)
    expect tabs[0].count(css(".rehearsal")) == if turn < 3 { 1 } else { 0 }
    tabs[1 - turn % 2].press("b")
    wait(100ms)
  }

  for tab in tabs { expect rehearsals(tab) == ["0 rehearsals left this year"] }
}

test "another tab's rehearsal leaves this one's real pushes for Undo, unless it's done for real" {
  set_time_limit(2m)
  ending = each("Put it back", "Do it for real")
  tab = open_tab("/")
  eat_first_strip(tab)
  tab.press("left")
  other = open_tab("/")
  aim_strip(other, -50.0, 6)
  other.click("Rehearse")
  wait(100ms)
  tab.press("right")
  wait(100ms)
  other.press("right")
  wait(100ms)
  expect tab.is_disabled("Undo")

  other.click(ending)
  wait(100ms)
  expect tab.is_enabled("Undo") == (ending == "Put it back")
}

test "catching up with a rehearsal doesn't use up a real Undo" {
  control = each("Undo", "Hand it back anyway")
  tab = open_tab("/")
  eat_first_strip(tab)
  press_times(tab, "left", 2)
  behind_its_back(tab, (edit it) => it.rehearse(upright_strip(-50.0, 6)))
  tab.click(control)
  tab.click("Put it back")
  expect gauges(tab)[0] == "8.0 mm"
  tab.press("ctrl+z")
  expect gauges(tab)[0] == "9.0 mm"
}

type Control =
  | eat
  | rehearse
  | lift_out
  | do_for_real
  | put_back
  | arrow
  | turn
  | undo
  | hand_back
  | next_year
  | same_cake
  | another
  | give_up

fn is_in_rehearsal(control: Control) -> Bool { control is :lift_out | :do_for_real | :put_back }

// Plays up to where the control can be used.
fn prepare(tab: BrowserTab, control: Control) {
  if control is :eat | :rehearse { return }
  if is_in_rehearsal(control) {
    rehearse_first_strip(tab)
    return aim_strip(tab, -50.0, 5)
  }

  if control == :next_year { return pass_first_year(tab) }
  eat_first_strip(tab)
  tab.press("left")
  if control is :same_cake | :another { get_verdict(tab) }
  if control == :give_up { tab.click("New cake") }
}

fn use(tab: BrowserTab, control: Control) {
  match control {
    :eat => tab.click("Eat 127 g")
    :rehearse => tab.click("Rehearse")
    :lift_out => tab.click("Lift out 55 g")
    :do_for_real => tab.click("Do it for real")
    :put_back => tab.click("Put it back")
    :arrow => tab.press("right")
    :turn => tab.click("Turn left")
    :undo => tab.click("Undo")
    :hand_back => tab.click("Hand it back anyway")
    :next_year => tab.click("On to year 2")
    :same_cake => tab.click("Same cake again")
    :another => tab.click("Bake another")
    :give_up => tab.click("Give it up")
  }
}

test "in a tab that's behind, a control only brings it up to date" {
  set_time_limit(2m)
  control = each(Control.all)
  tab = open_tab("/")
  prepare(tab, control)
  var newest = champion.mended_in(2)
  if control == :next_year { newest.hand_back() }
  if is_in_rehearsal(control) { newest.rehearse(upright_strip(0.0, 4)) }
  save_game(tab, newest, is_heard: false)
  use(tab, control)
  expect saved_game(tab) == newest
  expect tab.texts(css(".year")) == ["Year 2"] and ledger(tab)[2] == "1,739 g"
}

test "a new cake can't lower a best score that this tab hasn't heard of" {
  tab = open_tab("/")
  tab.store(:local, "best", "900", is_heard: false)
  tab.click("New cake")
  tab.reload()
  expect tab.texts(css(".best")) == ["Your best is 900 g"]
}

test "a new cake keeps the score of a year that this tab hasn't heard of" {
  tab = open_tab("/")
  save_game(tab, champion.mended_in(2), is_heard: false)
  tab.click("New cake")
  tab.click("New cake")
  tab.click("Give it up")
  expect tab.texts(css(".best")) == ["Your best is 151 g"]
}

test "a damaged save starts a new game" {
  tab = open_tab("/")
  tab.click("Eat 127 g")
  text = tab.stored(:local, "game") else panic("nothing was saved")
  tab.store(:local, "game", text.replace(`"eaten":127`, `"eaten":27`))
  tab.reload()
  expect ledger(tab) == ["0 g", "0 g", "2,000 g", "2,000 g"]
}

test "the game goes on when it can't be saved" {
  tab = open_tab("/")
  tab.set_storage_full(true)
  pass_first_year(tab)
  expect ledger(tab)[0] == "127 g"
}

test "and when storage fills up in the middle of a year" {
  tab = open_tab("/")
  eat_first_strip(tab)
  tab.set_storage_full(true)
  close_first_gap(tab)
  get_verdict(tab)
  tab.click("New cake")
  tab.click("Give it up")
  expect tab.texts(css(".best")) == ["Your best is 127 g"] and ledger(tab)[2] == "2,000 g"
}
