// Opening the page in a test's tab, perhaps with a saved board, and letting it run.
import test_tabs { BrowserTab, open_blank_tab, wait }

// In a window of the usual size, a pixel is two of the map's units, as `point_at` and `color_at`
// assume. The GPU is software, and slow, so nothing is drawn except by `look`.
pub fn open_valley(
  width: Int = 960,
  height: Int = 540,
  has_touch_screen: Bool = false,
  zone: Str = "UTC",
  saved_board: Str? = none,
) -> BrowserTab {
  tab = open_blank_tab()
  tab.add_gpu()
  if has_touch_screen { tab.add_touch_screen() }
  tab.set_time_zone(zone)
  if saved_board is not none { tab.store(:local, "board", saved_board) }
  tab.resize(width, height)
  tab.set_frame_rate(4)
  tab.visit("/")
  pass_time(tab, 500ms)
  tab
}

pub fn pass_time(tab: BrowserTab, time: Duration) {
  tab.set_gpu_drawing(false)
  wait(time)
}

pub fn next_frame(tab: BrowserTab) { pass_time(tab, 250ms) }

// Five shifts, as the page saves them, from the hour before the tests begin.
pub const full_board = `{"day":"2027-03-01","entries":[`
  + `{"score":7062,"ended":"2027-03-01T08:20:00.000Z"},`
  + `{"score":7062,"ended":"2027-03-01T08:40:00.000Z"},`
  + `{"score":6862,"ended":"2027-03-01T08:10:00.000Z"},`
  + `{"score":6662,"ended":"2027-03-01T08:50:00.000Z"},`
  + `{"score":6462,"ended":"2027-03-01T08:30:00.000Z"}]}`
