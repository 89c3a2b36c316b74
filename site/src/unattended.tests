// What the page does when a visitor stops touching it.
import test_tabs { BrowserTab, css, role, wait }
import ./helpers/reading { Figures, advice, figures, is_crew_driving, view_of }
import ./helpers/running { next_frame, open_valley, pass_time }
import ./helpers/touching { Touch, touches_while_reading, ways_out }

with test_tabs

fn is_help_open(tab: BrowserTab) -> Bool { tab.is_visible("How to drive logs") }

test "two minutes after a visitor leaves it zoomed, paused and under Help, the exhibit tidies itself" {
  set_time_limit(40m)
  tab = open_valley()
  opening_view = view_of(tab)
  pass_time(tab, 10s)
  for button in ["Zoom in", "Pause", "Help"] { tab.click(button) }
  next_frame(tab)
  before = figures(tab)

  pass_time(tab, 115s)
  expect is_help_open(tab) and view_of(tab) != opening_view and figures(tab) == before

  pass_time(tab, 10s)
  expect not is_help_open(tab) and view_of(tab) == opening_view
  expect tab.is_visible(role(:button, "Pause")) and is_crew_driving(tab)

  // It's the same spring, since a new one would have more on the banks and fewer milled.
  expect figures(tab) != before
  for k, row in figures(tab) {
    expect row.banked <= before[k].banked and row.milled >= before[k].milled
  }
}

test "the advice says that the river is paused, and a touch starts the two minutes again" {
  set_time_limit(40m)
  tab = open_valley()
  tab.click("Pause")
  next_frame(tab)
  before = figures(tab)
  expect advice(tab) == "The river is paused. Press Resume (▷) to go on."

  pass_time(tab, 100s)
  tab.tap(css(".tally"))
  pass_time(tab, 110s)
  expect tab.is_visible(role(:button, "Resume")) and figures(tab) == before
  pass_time(tab, 15s)
  expect tab.is_visible(role(:button, "Pause")) and figures(tab) != before
}

type Parting = scrolled | mid_pinch | dragged_on_a_phone | key_log_under_help

fn Parting.play(self, tab: BrowserTab) {
  canvas = css("canvas")
  match self {
    :scrolled => tab.scroll_by(canvas, 0.0, -500.0)
    :mid_pinch => {
      tab.press("p")
      tab.finger_down(canvas, 550.0, 300.0)
      tab.finger_down(canvas, 600.0, 300.0, finger: 2)
      tab.finger_move(canvas, 750.0, 300.0, finger: 2)
    }
    :dragged_on_a_phone => {
      tab.press("p")
      tab.finger_down(canvas, 60.0, 600.0)
      tab.finger_move(canvas, 300.0, 600.0)
      tab.finger_up()
    }
    :key_log_under_help => for button in ["Pause", css(".sign.gorge"), "Zoom in", "Help"] {
      tab.click(button)
    }
  }

  next_frame(tab)
}

test "however the map was left, it stays for two minutes, and then the crew drives at the opening view" {
  set_time_limit(40m)
  parting = each(Parting.all)
  tab = if parting is :dragged_on_a_phone { open_valley(390, 844) } else { open_valley() }
  opening_view = view_of(tab)
  parting.play(tab)
  pass_time(tab, 119s)
  expect view_of(tab) != opening_view
  pass_time(tab, 1500ms)
  expect view_of(tab) == opening_view and is_crew_driving(tab) and not is_help_open(tab)

  // The next visitor's zoom isn't undone.
  tab.click("Zoom in")
  pass_time(tab, 1s)
  expect view_of(tab) != opening_view
}

test "a table that was unfolded on a phone is folded away again" {
  set_time_limit(40m)
  tab = open_valley(844, 390)
  tab.click("Pause")
  tab.click("Show the table")
  pass_time(tab, 115s)
  expect tab.is_visible(css(".tally"))
  pass_time(tab, 6s)
  expect not tab.is_visible(css(".tally"))
}

test "the two minutes don't run while the tab is hidden" {
  set_time_limit(40m)
  tab = open_valley()
  tab.click("Pause")
  pass_time(tab, 60s)
  tab.hide()
  wait(5m)
  tab.show()
  pass_time(tab, 58s)
  expect tab.is_visible(role(:button, "Resume"))
  pass_time(tab, 4s)
  expect is_crew_driving(tab)
}

// The table, the ponds' gauges, and all that the signs say of the dams, booms and jams.
fn readings(tab: BrowserTab) -> (List<Figures>, List<Text?>, List<Text>) {
  ponds = ["garnet", "amber", "jade", "heather"].map(
    owner => tab.attribute(css(".{owner} .gauge span"), "style")
  )
  (figures(tab), ponds, tab.texts(css(".sign")))
}

test "the river and the crew wait while Help is read, and then the visitor has twenty seconds" {
  set_time_limit(40m)
  tab = open_valley()
  pass_time(tab, 21s)
  expect is_crew_driving(tab)
  tab.click("Help")
  before = readings(tab)
  pass_time(tab, 60s)
  expect readings(tab) == before

  tab.click("To the river")
  pass_time(tab, 18s)
  expect figures(tab) != before.0 and not is_crew_driving(tab)
  pass_time(tab, 4s)
  expect is_crew_driving(tab)
}

test "a river that was paused before Help is still paused after it" {
  set_time_limit(40m)
  tab = open_valley()
  tab.click("Pause")
  tab.click("Help")
  before = readings(tab)
  pass_time(tab, 60s)
  tab.click("To the river")
  pass_time(tab, 22s)
  expect tab.is_visible(role(:button, "Resume")) and readings(tab) == before
}

test "however Help is closed, nothing has moved under it, and the twenty seconds start afresh" {
  set_time_limit(40m)
  tab = open_valley()
  cases = ways_out("To the river").map(way_out => (way_out, false))
    + [(Touch.click_on_button("To the river"), true)]
  for (way_out, loses_gpu) in cases {
    tab.click(role(:button, "Help"))
    before = readings(tab)
    if loses_gpu { tab.lose_gpu() }
    pass_time(tab, 25s)
    expect readings(tab) == before and not is_crew_driving(tab)

    way_out.make(tab)
    pass_time(tab, 19s)
    expect not is_help_open(tab) and readings(tab) != before and not is_crew_driving(tab)
    pass_time(tab, 2s)
    expect is_crew_driving(tab)
  }
}

test "Help stays open for a reader who touches it in any way" {
  set_time_limit(40m)
  tab = open_valley()
  tab.click("Help")
  before = readings(tab)
  pass_time(tab, 65s)
  for touch in touches_while_reading {
    touch.make(tab)
    pass_time(tab, 65s)
    expect is_help_open(tab) and readings(tab) == before
  }

  pass_time(tab, 56s)
  expect not is_help_open(tab) and is_crew_driving(tab) and readings(tab) != before
}
