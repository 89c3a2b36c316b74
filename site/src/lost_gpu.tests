// A browser may take its GPU away, and the drive has to outlive that.
import test_tabs { BrowserTab, becomes_true, role, wait }
import ./helpers/looking { color_at, is_green, is_water, look }
import ./helpers/reading { figures }
import ./helpers/running { next_frame, open_valley, pass_time }
import ./valley/places { jades_pond, woods }

with test_tabs

fn expect_valley_is_drawn(tab: BrowserTab) {
  expect is_water(color_at(tab, jades_pond)) and is_green(color_at(tab, woods))
}

test "the drive is still there after the GPU has been lost" {
  set_time_limit(40m)
  tab = open_valley()
  pass_time(tab, 2s)
  tab.click("Pause")
  next_frame(tab)
  before = figures(tab)
  tab.lose_gpu()
  pass_time(tab, 5s)
  expect becomes_true(5s, () => tab.is_visible("Resume"))
  look(tab)
  expect figures(tab) == before
  expect_valley_is_drawn(tab)
}

test "the drive goes on after the GPU has gone and come back while the tab was hidden" {
  set_time_limit(40m)
  tab = open_valley()
  tab.hide()
  tab.lose_gpu()
  wait(20s)
  tab.show()
  before = figures(tab)
  look(tab)
  expect figures(tab) != before
  expect_valley_is_drawn(tab)
}

test "whenever the GPU is lost, and whichever frames the tab misses, the drive is kept and drawn" {
  set_time_limit(40m)
  tab = open_valley()
  tab.click("Pause")
  next_frame(tab)
  before = figures(tab)

  // Seconds are counted from one before the loss. The tab is hidden from the first to the second.
  for (hidden_at, shown_at) in [(0, 2), (0, 12), (2, 4), (2, 12)] {
    for missing_for in [0s, 5s] {
      for second in 0..14 {
        if second == hidden_at { tab.hide() }
        if second == 1 { tab.lose_gpu(missing_for: missing_for) }
        if second == shown_at { tab.show() }
        wait(1s)
      }

      expect figures(tab) == before
    }
  }

  tab.click(role(:button, "Resume"))
  look(tab)
  expect figures(tab) != before
  expect_valley_is_drawn(tab)
}
