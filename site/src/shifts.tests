// Taking a shift on the page. A whole one is slow here, so visit/shift.tests has more of the cases.
import test_tabs { BrowserTab, css, role, wait }
import ./helpers/acting { Hand, click_here, keep_awake, point_at, start_shift, tab_to }
import ./helpers/reading {
  Figures, figures, has_notice, is_crew_driving, mill_signs, numbers_in, view_of,
}
import ./helpers/running { next_frame, open_valley, pass_time }
import ./helpers/touching { Touch, accidents, point_outside, touches_while_reading }
import ./rules/ledger { Sawn }
import ./valley/places { minor_gorge_log, needle_key_log, woods, woods_in_the_corner }

with test_tabs

fn clock_and_score(tab: BrowserTab) -> List<Text> { tab.texts(css(".panel .clock, .panel .score")) }

test "a shift starts afresh at the opening view, and at 0:00 a notice holds the river and gives 7,062" {
  set_time_limit(40m)
  tab = open_valley()
  opening_view = view_of(tab)
  pass_time(tab, 80s)
  expect is_crew_driving(tab) and clock_and_score(tab) == []
  for button in ["Zoom in", "Pause"] { tab.click(button) }
  start_shift(tab)
  expect view_of(tab) == opening_view and tab.is_visible(role(:button, "Pause"))
  expect clock_and_score(tab) == ["3:00", "0"]
    and mill_signs(tab) == List.filled(4, Sawn { own: 0, strays: 0 })

  keep_awake(tab, 179s)
  expect clock_and_score(tab)[0] == "0:01" and not has_notice(tab)

  // A press that would pluck a log is still down at 0:00.
  point_at(tab, minor_gorge_log)
  next_frame(tab)
  expect tab.is_visible(css(".preview"))
  tab.pointer_down()
  pass_time(tab, 500ms)
  at_the_end = figures(tab)
  tab.pointer_up()
  tab.press("enter")
  for touch in touches_while_reading {
    pass_time(tab, 65s)
    touch.make(tab)
  }

  expect figures(tab) == at_the_end and clock_and_score(tab) == ["0:00", "7,062"]
  expect mill_signs(tab) == [2503, 1882, 1471, 1206].map(own => Sawn { own, strays: 0 })
  expect tab.texts(css("dialog h2, .verdict"))
    == ["Your shift scored 7,062", "That isn't above the crew's mark of 16,000."]
  expect tab.texts(css(".parts > *"))
    == ["Logs at their own mill", "7,062", "Strays", "0", "0 hints at 200", "0"]

  tab.click("Another shift")
  next_frame(tab)
  expect clock_and_score(tab) == ["3:00", "0"] and not has_notice(tab)

  // The page knows that the press is over, so the mouse points, and doesn't drag.
  point_at(tab, minor_gorge_log)
  next_frame(tab)
  expect tab.is_visible(css(".preview"))
}

test "a visitor who's still clicking at 0:00 doesn't close the score's notice, and each press is a touch" {
  set_time_limit(40m)
  tab = open_valley()
  start_shift(tab)
  keep_awake(tab, 177750ms)
  point_at(tab, woods_in_the_corner)
  expect clock_and_score(tab)[0] == "0:02"

  var at_the_end: (List<Figures>, List<Text>, List<(F64, F64)>)? = none
  for _ in 0..10 {
    click_here(tab)
    next_frame(tab)
    if clock_and_score(tab)[0] != "0:00" { continue }
    on_the_map = (figures(tab), tab.texts(css(".sign")), view_of(tab))
    if at_the_end is none { at_the_end = on_the_map }
    expect tab.is_visible("Your shift scored 7,062") and on_the_map == at_the_end
  }

  for touch in accidents {
    touch.make(tab)
    next_frame(tab)
    expect tab.is_visible("Your shift scored 7,062")
  }

  point_outside(tab)
  pass_time(tab, 100s)
  click_here(tab)
  pass_time(tab, 100s)
  expect tab.is_visible("Your shift scored 7,062") and figures(tab) == at_the_end?.0
  expect numbers_in(tab, ".board td:nth-child(2)") == [7062]

  tab.press("escape")
  next_frame(tab)
  expect not has_notice(tab) and numbers_in(tab, ".best") == [7062]
  expect tab.stored(:local, "board")?.split_text("7062").list().size == 2
}

test "the score's notice counts a hint, and no shortcut works behind it" {
  set_time_limit(40m)
  tab = open_valley(1440, 810)
  start_shift(tab)
  tab.click(css(".sign.gorge"))
  keep_awake(tab, 180s)
  expect tab.texts(css("dialog h2")) == ["Your shift scored 6,862"]
  expect tab.texts(css(".parts > *"))
    == ["Logs at their own mill", "7,062", "Strays", "0", "1 hint at 200", "-200"]

  for key in ["p", "2", "q"] { tab.press(key) }
  tab.click("Back to the river")
  next_frame(tab)
  expect not has_notice(tab) and tab.is_visible(role(:button, "Pause"))
  expect tab.is_visible("Open Amber's dam") and tab.is_visible("Swing Garnet's boom in")
}

test "a sign gives its hint's price beforehand, and charges once, and only in a shift" {
  set_time_limit(40m)
  (tab, gorge) = (open_valley(), css(".sign.gorge"))
  expect tab.texts(css(".price")) == []
  start_shift(tab)
  tab.press("p")
  expect tab.texts(css(".price")) == List.filled(3, "Costs 200 points")

  tab.click(gorge)
  next_frame(tab)
  expect tab.texts(css(".gorge small, .gorge .price")) == ["Pluck it", "Free"]
  point_at(tab, woods)
  next_frame(tab)
  expect tab.texts(css(".gorge small, .gorge .price")) == ["Show the key log", "Free"]
  for _ in 0..2 {
    tab.press_in(gorge, "enter")
    next_frame(tab)
  }

  expect not tab.is_visible(gorge) and clock_and_score(tab) == ["3:00", "-200"]

  point_at(tab, needle_key_log)
  next_frame(tab)
  expect tab.texts(css(".needle small, .needle .price")) == ["Pluck it", "Free"]
  click_here(tab)
  expect not tab.is_visible(css(".sign.needle")) and clock_and_score(tab) == ["3:00", "-200"]

  tab.click("Give up")
  next_frame(tab)
  expect tab.is_visible(css(".sign.hogback")) and tab.texts(css(".price")) == []
}

test "the clock stops for a pause, Help, a hidden tab and a lost GPU" {
  set_time_limit(40m)
  tab = open_valley()
  start_shift(tab)
  pass_time(tab, 29750ms)
  before = clock_and_score(tab)
  expect before[0] == "2:30"

  tab.click("Pause")
  pass_time(tab, 40s)
  tab.click(role(:button, "Resume"))
  tab.click("Help")
  expect tab.has_text(css("dialog"), "costs 200 points, once for each jam")
  pass_time(tab, 40s)
  expect clock_and_score(tab) == before

  tab.click("To the river")
  tab.hide()
  wait(5m)
  tab.show()
  next_frame(tab)
  expect clock_and_score(tab)[0] == "2:30"

  // It's back after six seconds.
  tab.lose_gpu()
  pass_time(tab, 8s)
  expect clock_and_score(tab)[0] == "2:28"
}

test "a shift that's left or given up ends unscored, and the same spring runs on" {
  set_time_limit(40m)
  tab = open_valley()
  start_shift(tab)
  pass_time(tab, 114750ms)
  expect clock_and_score(tab)[0] == "1:05" and not is_crew_driving(tab)
  before = figures(tab)
  pass_time(tab, 10s)
  expect clock_and_score(tab) == [] and is_crew_driving(tab) and not has_notice(tab)
  for k, row in figures(tab) { expect row.milled >= before[k].milled > 0 }

  // This one is by the keyboard alone, and the focus goes to the map.
  tab.press_in("Take a shift", "enter")
  for key in ["tab", "tab", "enter"] { tab.press(key) }
  pass_time(tab, 10s)
  expect clock_and_score(tab)[0] == "2:50" and tab.is_focused(css("canvas"))
  tab_to(tab, "Give up")
  tab.press("enter")
  pass_time(tab, 18s)
  expect clock_and_score(tab) == [] and not is_crew_driving(tab) and not has_notice(tab)
  pass_time(tab, 4s)
  expect is_crew_driving(tab)
}

test "an accidental Space or Enter doesn't throw a shift away, nor the one after it" {
  set_time_limit(40m)
  tab = open_valley()
  start_shift(tab)
  pass_time(tab, 59750ms)
  expect clock_and_score(tab) == ["2:00", "3,949"]
  for key in ["space", "enter"] { tab.press(key) }
  pass_time(tab, 1s)
  expect tab.texts(css(".clock, .stick, dialog")) == ["1:59", "Dynamite"]

  keep_awake(tab, 119s)
  expect tab.is_visible("Your shift scored 7,062")
  tab.click("Another shift")
  next_frame(tab)
  for key in ["space", "enter"] { tab.press(key) }
  pass_time(tab, 1s)
  expect tab.texts(css(".clock, .stick, dialog")) == ["2:59", "Dynamite"]
}

// The shortcut's pause holds the page still, so that any button's work would show.
fn expect_only_shortcuts_work(tab: BrowserTab) {
  tab.press("p")
  next_frame(tab)
  expect clock_and_score(tab) == ["3:00", "0"] and tab.is_visible(role(:button, "Resume"))
  before = (tab.screen(), view_of(tab))
  for key in ["space", "enter"] {
    tab.press(key)
    next_frame(tab)
    expect (tab.screen(), view_of(tab)) == before
  }

  tab.press("p")
}

test "however a shift was started, Space and Enter do nothing until the visitor moves to a button" {
  set_time_limit(40m)
  hand = each(Hand.all)
  tab = open_valley(has_touch_screen: hand is :finger)
  for button in ["Take a shift", "Start"] { hand.press(tab, button) }
  expect_only_shortcuts_work(tab)

  // A notice that closes gives the focus back to where it was.
  keep_awake(tab, 179s)
  tab_to(tab, "Give up")
  pass_time(tab, 1s)
  hand.press(tab, "Another shift")
  expect_only_shortcuts_work(tab)

  board = tab.stored(:local, "board")
  hand.press(tab, "Give up")
  expect clock_and_score(tab) == [] and not has_notice(tab)
  expect tab.stored(:local, "board") == board
}

test "a second Enter on Start does nothing, even before the shift's first frame" {
  set_time_limit(40m)
  tab = open_valley()
  Hand.keyboard.press(tab, "Take a shift")
  tab_to(tab, "Start")
  for _ in 0..2 { tab.press("enter") }
  pass_time(tab, 1s)
  expect tab.texts(css(".clock, dialog h2")) == ["2:59"]
}

test "the offer of a shift holds the river, and closes on Not now or two minutes after a touch" {
  set_time_limit(40m)
  tab = open_valley(has_touch_screen: true)
  pass_time(tab, 21s)
  expect is_crew_driving(tab)
  tab.tap("Take a shift")
  before = figures(tab)
  expect tab.has_text(css("dialog"), "gain 1 point for each log sawn at its own mill")
  pass_time(tab, 60s)
  tab.tap("Not now")
  expect figures(tab) == before
  pass_time(tab, 2s)
  expect clock_and_score(tab) == [] and figures(tab) != before
  for k, row in figures(tab) { expect row.milled >= before[k].milled > 0 }

  tab.tap("Take a shift")
  pass_time(tab, 60s)
  Touch.tap_on_heading.make(tab)
  pass_time(tab, 119s)
  expect tab.is_visible("Not now")
  pass_time(tab, 2s)
  expect not tab.is_visible("Not now") and is_crew_driving(tab)
}
