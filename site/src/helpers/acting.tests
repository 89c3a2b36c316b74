// What a visitor does to the map and the buttons.
import shading { Vec2 }
import test_tabs { BrowserTab, css }
import ../river/narrows { Narrows }
import ./reading { is_crew_driving }
import ./running { next_frame, pass_time }

pub fn point_at(tab: BrowserTab, at: Vec2) {
  tab.point_at(css("canvas"), F64(at.x / 2), F64(at.y / 2))
}

pub fn tap_pixel(tab: BrowserTab, pixel: Vec2) {
  tab.finger_down(css("canvas"), F64(pixel.x), F64(pixel.y))
  tab.finger_up()
  next_frame(tab)
}

pub fn click_here(tab: BrowserTab) {
  tab.pointer_down()
  tab.pointer_up()
  next_frame(tab)
}

// What a button is pressed with. The keyboard gets there by Tab alone, and then presses Enter, or
// else the space bar.
pub type Hand = mouse | finger | keyboard | space_bar

pub fn Hand.press(self, tab: BrowserTab, target: Str) {
  match self {
    :mouse => tab.click(target)
    :finger => tab.tap(target)
    :keyboard | :space_bar => {
      tab_to(tab, target)
      tab.press(if self is :space_bar { "space" } else { "enter" })
    }
  }

  next_frame(tab)
}

pub fn tab_to(tab: BrowserTab, target: Str) {
  for _ in 0..40 {
    if not tab.is_focused(target) { tab.press("tab") }
  }

  expect tab.is_focused(target)
}

// This runs the shift's first quarter of a second.
pub fn start_shift(tab: BrowserTab) {
  tab.click("Take a shift")
  tab.click("Start")
  next_frame(tab)
}

// Frees a whole jam by its sign, and leaves the river paused.
pub fn pluck_in_a_pause(tab: BrowserTab, place: Narrows) {
  tab.click("Pause")
  for _ in 0..2 {
    tab.click(css(".sign.{place.name}"))
    next_frame(tab)
  }
}

// Touches the panel's title every minute, and does nothing else.
pub fn keep_awake(tab: BrowserTab, time: Duration) {
  var left = time
  while left > 0s {
    tab.tap(css("h1"))
    pass_time(tab, min(left, 1m))
    expect not is_crew_driving(tab)
    left -= 1m
  }
}
