// A pinch zooms the map, and never the page.
import test_tabs { BoundingBox, BrowserTab, css }
import ./looking { is_crew_driving, next_frame, open_valley, pass_time, view_of }

with test_tabs

// Spreads two fingers from 80 pixels apart to 240, either side of a point in the target. A test's
// tab undoes any magnifying when they lift, so this returns where the panel was just before that.
fn pinch(tab: BrowserTab, target: Str, x: F64, y: F64) -> BoundingBox {
  tab.finger_down(target, x - 40.0, y)
  tab.finger_down(target, x + 40.0, y, finger: 2)
  tab.finger_move(target, x + 200.0, y, finger: 2)
  next_frame(tab)
  panel = tab.bounding_box(css(".panel"))
  tab.finger_up(finger: 2)
  tab.finger_up()
  panel
}

test "a pinch on Help leaves the page its size, and two minutes later the crew has the whole valley" {
  set_time_limit(40m)
  tab = open_valley(1024, 768, has_touch_screen: true)
  (panel, opening_view) = (tab.bounding_box(css(".panel")), view_of(tab))
  tab.tap("Help")
  expect pinch(tab, css("dialog"), 300.0, 200.0) == panel

  pass_time(tab, 121s)
  expect is_crew_driving(tab) and tab.count(css("dialog")) == 0
  expect view_of(tab) == opening_view and tab.bounding_box(css(".panel")) == panel
}
