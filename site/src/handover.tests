// When the crew takes over from a visitor, and what takes the drive back.
import test_tabs { css }
import ./helpers/reading { is_crew_driving }
import ./helpers/running { next_frame, open_valley, pass_time }
import ./valley/places { open_water }

with test_tabs

test "the help opens and closes, and the crew takes over from an idle visitor" {
  set_time_limit(40m)
  tab = open_valley()
  tab.click("Help")
  expect tab.is_visible("How to drive logs")
  tab.click("To the river")
  expect not tab.is_visible("How to drive logs")

  pass_time(tab, 21s)
  expect is_crew_driving(tab)
  expect tab.texts(css(".dam small")).count(text => text == "Shut the dam") == 1
}

test "asking for help takes over from the crew" {
  set_time_limit(40m)
  tab = open_valley()
  pass_time(tab, 21s)
  expect is_crew_driving(tab)
  tab.click("Help")
  tab.click("To the river")
  next_frame(tab)
  expect not is_crew_driving(tab)
}

test "a press on any part of the page, or of any key, takes over from the crew" {
  set_time_limit(40m)
  tab = open_valley()
  for part in ["canvas", ".sign.boom.jade", "h1", ".advice", ".tally"] {
    pass_time(tab, 21s)
    expect is_crew_driving(tab)
    tab.tap(css(part))
    next_frame(tab)
    expect not is_crew_driving(tab)
  }

  for key in ["1", "tab", "x"] {
    pass_time(tab, 21s)
    expect is_crew_driving(tab)
    tab.press(key)
    next_frame(tab)
    expect not is_crew_driving(tab)
  }
}

test "turning the wheel over the map holds off the crew" {
  set_time_limit(40m)
  tab = open_valley()

  // Moving the mouse would hold them off too, so it's put in place first, and stays there.
  tab.hover(css("canvas"))
  for turn in 0..6 {
    tab.scroll_by(css("canvas"), 0.0, if turn % 2 == 0 { -100.0 } else { 100.0 })
    pass_time(tab, 10s)
    expect not is_crew_driving(tab)
  }

  pass_time(tab, 11s)
  expect is_crew_driving(tab)
}

test "moving the mouse holds off the crew over the map, but not over the panel" {
  set_time_limit(40m)
  (tab, is_over_the_lake) = (open_valley(1440, 810), each(false, true))
  for move in 0..5 {
    nudge = F64(move * 3)
    if is_over_the_lake {
      tab.point_at(css("canvas"), F64(open_water.x * 0.75) + nudge, F64(open_water.y * 0.75))
    } else {
      tab.point_at(css(".advice"), 20.0 + nudge, 10.0)
    }

    pass_time(tab, 5s)
  }

  expect is_crew_driving(tab) != is_over_the_lake
}
