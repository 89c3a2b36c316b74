// A pinch zooms the map, and never the page.
import test_tabs { BoundingBox, BrowserTab, css, role }
import ./helpers/acting { keep_awake }
import ./helpers/reading { has_notice, is_crew_driving, view_of }
import ./helpers/running { next_frame, open_valley, pass_time }

with test_tabs

// Puts one finger on a point of the window, and spreads another to 240 pixels from it. A test's tab
// undoes any magnifying when they lift, so this returns where the panel was just before that.
fn pinch(tab: BrowserTab, x: F64, y: F64, apart: F64 = 80.0) -> BoundingBox {
  top = if has_notice(tab) { css("dialog") } else { css("main") }
  origin = tab.bounding_box(top)
  (across, down) = (x - origin.x, y - origin.y)
  inward = if across < origin.width / 2.0 { 1.0 } else { -1.0 }
  tab.finger_down(top, across, down)
  tab.finger_down(top, across + apart * inward, down, finger: 2)
  tab.finger_move(top, across + 240.0 * inward, down, finger: 2)
  next_frame(tab)
  panel = tab.bounding_box(css(".panel"))
  tab.finger_up(finger: 2)
  tab.finger_up()
  panel
}

test "a pinch on Help leaves the page its size, and two minutes later the crew has the whole valley" {
  set_time_limit(40m)
  tab = open_valley(1024, 768, has_touch_screen: true)
  (panel, opening_view) = (tab.bounding_box(css(".panel")), view_of(tab))
  tab.tap("Help")
  expect pinch(tab, 400.0, 250.0) == panel

  pass_time(tab, 121s)
  expect is_crew_driving(tab) and not has_notice(tab)
  expect view_of(tab) == opening_view and tab.bounding_box(css(".panel")) == panel
}

// The fingers start close together, so that both land on each element that matches.
fn expect_no_pinch_magnifies(tab: BrowserTab, selector: Str) {
  panel = tab.bounding_box(css(".panel"))
  for box in tab.bounding_boxes(css(selector)) {
    (x, y) = (box.x + box.width / 2.0, box.y + box.height / 2.0)
    expect pinch(tab, x, y, apart: 12.0) == panel
  }
}

test "no pinch magnifies the page, wherever it begins, on or outside any notice" {
  set_time_limit(40m)
  tab = open_valley(1024, 768, has_touch_screen: true)
  tab.tap("Pause")
  expect_no_pinch_magnifies(tab, "button, .panel, .panel > *, h1, tr")

  // The dams' signs are then under the darkened part of the window.
  on_and_outside = "dialog > *, dialog :is(button, tr), .sign.dam"
  for button in ["Help", "Dynamite", "Take a shift"] {
    tab.press("escape")
    tab.tap(role(:button, button))
    expect_no_pinch_magnifies(tab, on_and_outside)
  }

  tab.tap("Start")
  keep_awake(tab, 180s)
  expect_no_pinch_magnifies(tab, on_and_outside)
  expect tab.is_visible("Your shift scored 7,062")
}

test "on a phone, a finger still scrolls Help, and a pinch still zooms the map" {
  set_time_limit(40m)
  tab = open_valley(667, 375, has_touch_screen: true)
  (panel, before) = (tab.bounding_box(css(".panel")), view_of(tab))
  tab.tap("Help")
  expect tab.bounding_box("To the river").y > 375.0
  expect pinch(tab, 200.0, 200.0) == panel
  for _ in 0..3 {
    tab.finger_down(css("dialog"), 300.0, 300.0)
    tab.finger_move(css("dialog"), 300.0, 30.0)
    tab.finger_up()
  }

  button = tab.bounding_box("To the river")
  expect button.y + button.height < 375.0
  tab.tap("To the river")

  // The dams' signs are now three times as far apart.
  expect pinch(tab, 400.0, 100.0) == panel
  after = view_of(tab)
  expect ((after[3].0 - after[0].0) - 3.0 * (before[3].0 - before[0].0)).abs() <= 4.0
}
