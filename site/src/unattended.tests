// What the page does when a visitor stops touching it.
import test_tabs { BrowserTab, css, role }
import ./looking { figures, is_crew_driving, next_frame, open_valley, pass_time }

with test_tabs

// Where the dams' signs are, since they're always there, and move with the map.
fn view_of(tab: BrowserTab) -> List<(F64, F64)> {
  tab.bounding_boxes(css(".sign.dam"))
    .map(box => ((box.x + box.width / 2.0).round(), (box.y + box.height / 2.0).round()))
}

fn is_help_open(tab: BrowserTab) -> Bool { tab.is_visible("How to drive logs") }

test "two minutes after a visitor leaves it zoomed, paused and under Help, the exhibit tidies itself" {
  set_time_limit(40m)
  tab = open_valley()
  opening_view = view_of(tab)
  pass_time(tab, 10s)
  for button in ["Zoom in", "Pause", "Help"] { tab.click(button) }
  next_frame(tab)
  before = figures(tab)

  pass_time(tab, 115s)
  expect is_help_open(tab) and view_of(tab) != opening_view and figures(tab) == before

  pass_time(tab, 10s)
  expect not is_help_open(tab) and view_of(tab) == opening_view
  expect tab.is_visible(role(:button, "Pause")) and is_crew_driving(tab)

  // It's the same spring, since a new one would have more on the banks and fewer milled.
  expect figures(tab) != before
  for k, row in figures(tab) { expect row[0] <= before[k][0] and row[3] >= before[k][3] }
}

test "the advice says that the river is paused, and a touch starts the two minutes again" {
  set_time_limit(40m)
  tab = open_valley()
  tab.click("Pause")
  next_frame(tab)
  before = figures(tab)
  expect tab.texts(css(".advice")) == ["The river is paused. Press Resume (▷) to go on."]

  pass_time(tab, 100s)
  tab.tap(css(".tally"))
  pass_time(tab, 110s)
  expect tab.is_visible(role(:button, "Resume")) and figures(tab) == before
  pass_time(tab, 15s)
  expect tab.is_visible(role(:button, "Pause")) and figures(tab) != before
}
