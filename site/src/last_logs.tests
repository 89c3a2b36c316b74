// The end of a drive. Each of these runs a whole spring, and takes several minutes.
import test_tabs { BrowserTab, css }
import ./helpers/acting { Hand }
import ./helpers/reading { Figures, Totals, advice, figures, has_notice, is_crew_driving, totals }
import ./helpers/running { next_frame, open_valley, pass_time }
import ./helpers/touching { Touch, accidents, touches_while_reading }

with test_tabs

fn hold_off_crew(tab: BrowserTab) {
  tab.click(css("h1"))
  pass_time(tab, 10s)
}

test "once the banks are bare, the advice leads to the last jam, and on to the drive's end" {
  set_time_limit(1h)
  tab = open_valley()
  pass_time(tab, 585s)
  for _ in 0..15 {
    hold_off_crew(tab)
    expect totals(tab).banked == 0 and tab.is_visible(css(".sign.gorge"))
    expect advice(tab) == "Point at a jam, and find the log that holds it together."
  }

  expect totals(tab) == Totals { jammed: 15, milled: 99_985 }
  for _ in 0..2 {
    tab.click(css(".sign.gorge"))
    next_frame(tab)
  }

  expect totals(tab) == Totals { afloat: 15, milled: 99_985 }
  for _ in 0..18 {
    if totals(tab).afloat == 0 { break }
    expect advice(tab) == "The last logs are on their way to the mills."
    hold_off_crew(tab)
  }

  expect totals(tab) == Totals { milled: 100_000 } and advice(tab) == "The drive is in."
}

fn shows_result(tab: BrowserTab) -> Bool {
  tab.texts(css("dialog h2")) == ["The drive is in"] and totals(tab) == Totals { milled: 100_000 }
}

fn has_new_spring(tab: BrowserTab) -> Bool { not has_notice(tab) and totals(tab).milled == 0 }

// The page has already run for half a second of the crew's 687.
fn wait_for_result(tab: BrowserTab) {
  pass_time(tab, 686s)
  expect not shows_result(tab)
  pass_time(tab, 1s)
  expect shows_result(tab) and tab.has_text(css("dialog"), "and 76% of them")
}

test "a click outside, Space and Enter leave the drive's result up, and Escape starts a spring" {
  set_time_limit(1h)
  tab = open_valley()
  wait_for_result(tab)
  Touch.click_outside.make(tab)
  next_frame(tab)
  for key in ["space", "enter", "escape"] {
    pass_time(tab, 12s)
    expect shows_result(tab)
    tab.press(key)
  }

  next_frame(tab)
  expect has_new_spring(tab)
}

test "the result says how the drive went, lets no shortcut by, and waits for a reader's click" {
  set_time_limit(1h)
  tab = open_valley(1440, 810)
  wait_for_result(tab)
  expect figures(tab)
    == List.filled(4, Figures { banked: 0, afloat: 0, jammed: 0, milled: 25_000, cut: 25_000 })
  expect tab.texts(css("dialog p"))
    == ["All 100,000 logs have been sawn, and 76% of them reached their own mill."]

  // Each of these is rounded down.
  own_mill =
    tab.texts(css(".tally tbody td:last-child")).filter_map(text => text.replace("%", "").to_int())
  expect (own_mill.sum() - 4 * 76).abs() < 4

  for key in ["p", "1", "q"] { tab.press(key) }
  next_frame(tab)
  expect tab.count(css("[aria-label=Pause]")) == 1
  expect tab.texts(css(".dam.garnet small, .boom.garnet small")) == ["Open the dam", "Swing it in"]

  // A touch on the notice holds off the crew, who'd start the next spring if one went unheard.
  for touch in touches_while_reading {
    touch.make(tab)
    pass_time(tab, 12s)
    expect shows_result(tab) and not is_crew_driving(tab)
  }

  // That goes on for longer than the tidying would wait.
  for _ in 0..10 {
    tab.click(css("dialog h2"))
    pass_time(tab, 15s)
    expect shows_result(tab)
  }

  tab.click("Start next spring")
  pass_time(tab, 500ms)
  expect has_new_spring(tab) and tab.count(css(".sign.jam")) == 3
  for row in figures(tab) {
    expect row.adds_up() and row.banked > 22_000 and row.milled == 0
  }
}

test "every accident is only a touch, and the result stays for its button or for the crew" {
  set_time_limit(1h)
  hand: Hand? = each(some(Hand.finger), some(Hand.keyboard), none)
  tab = open_valley()
  wait_for_result(tab)

  // The crew would start the next spring if one of these went unheard.
  for touch in accidents {
    touch.make(tab)
    pass_time(tab, 12s)
    expect shows_result(tab) and not is_crew_driving(tab)
  }

  if hand is some(used) {
    used.press(tab, "Start next spring")
  } else {
    // They take over twenty seconds after the last touch.
    pass_time(tab, 7750ms)
    expect shows_result(tab)
    pass_time(tab, 750ms)
  }

  expect has_new_spring(tab)
}
