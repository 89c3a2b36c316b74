// Helpers for the tests that open the page and look at its picture.
import shading { Vec2, vec2 }
import test_tabs { BrowserTab, TestColor, css, open_blank_tab, wait }
import ./rules/owners { Owner }

// In a window of the usual size, a pixel is two of the map's units, as `point_at` and `color_at`
// assume. The GPU is software, and slow, so nothing is drawn except by `look`.
pub fn open_valley(
  width: Int = 960,
  height: Int = 540,
  has_touch_screen: Bool = false,
  zone: Str = "UTC",
  saved_board: Str? = none,
) -> BrowserTab {
  tab = open_blank_tab()
  tab.add_gpu()
  if has_touch_screen { tab.add_touch_screen() }
  tab.set_time_zone(zone)
  if saved_board is not none { tab.store(:local, "board", saved_board) }
  tab.resize(width, height)
  tab.set_frame_rate(4)
  tab.visit("/")
  pass_time(tab, 500ms)
  tab
}

pub fn pass_time(tab: BrowserTab, time: Duration) {
  tab.set_gpu_drawing(false)
  wait(time)
}

pub fn next_frame(tab: BrowserTab) { pass_time(tab, 250ms) }

pub fn look(tab: BrowserTab) {
  tab.set_gpu_drawing(true)
  wait(500ms)
}

pub fn point_at(tab: BrowserTab, at: Vec2) {
  tab.point_at(css("canvas"), F64(at.x / 2), F64(at.y / 2))
}

pub fn click_here(tab: BrowserTab) {
  tab.pointer_down()
  tab.pointer_up()
  next_frame(tab)
}

pub fn color_at(tab: BrowserTab, at: Vec2) -> TestColor {
  tab.color_at(css("canvas"), F64(at.x / 2), F64(at.y / 2))
}

// How many of the nine pixels around a point of the map pass a test.
pub fn count_near(tab: BrowserTab, at: Vec2, passes: fn(TestColor) -> Bool, apart: F32 = 4) -> Int {
  List
    .filled_by(9, k => at + vec2(F32(k % 3 - 1), F32(k / 3 - 1)) * apart)
    .count(point => passes(color_at(tab, point)))
}

pub fn is_water(c: TestColor) -> Bool { c.b > c.r + 25 and c.b > c.g - 15 and c.g > c.r }

pub fn is_green(c: TestColor) -> Bool { c.g > c.r and c.g > c.b }

pub fn is_wood(c: TestColor) -> Bool { c.r > c.g + 5 and c.g > c.b + 20 }

pub fn is_lit(c: TestColor) -> Bool { c.r > 190 and c.g > 170 and 130 < c.b < c.g }

// Whether a color has the hue of an owner's paint, even when that's mixed with bark.
pub fn is_painted(c: TestColor, owner: Owner) -> Bool {
  match owner {
    :garnet => c.r > c.g + 45 and c.r - c.g > c.g - c.b and c.r > c.b + 45
    :amber => c.r > c.g and c.g > c.b + 45 and c.g - c.b > c.r - c.g
    :jade => c.g > c.r + 20 and c.g > c.b + 15 and c.b > 110
    :heather => c.r > c.g + 20 and c.b > c.g + 15
  }
}

// The numbers in the text of whatever matches a selector.
pub fn numbers_in(tab: BrowserTab, selector: Str) -> List<Int> {
  text = tab.texts(css(selector)).join(" ").replace(",", "")
  text.split(' ').list().filter_map(word => word.to_int())
}

// Each owner's banked, afloat, jammed, milled and cut, as the table shows them.
pub fn figures(tab: BrowserTab) -> List<List<Int>> {
  List.filled_by(4, k => numbers_in(tab, ".tally tbody tr:nth-child({k + 1}) td"))
}

pub fn is_crew_driving(tab: BrowserTab) -> Bool {
  tab.texts(css(".advice")) == ["The crew is driving. Touch anything to take over."]
}

// Each mill's own logs and strays, as its sign shows them.
pub fn mill_signs(tab: BrowserTab) -> List<List<Int>> {
  Owner.all.map(owner => numbers_in(tab, ".mill.{owner.name} span"))
}

pub type Reading = tap | key | wheel

// Touches the dialog that's open. The key is a dam's shortcut, which mustn't work behind it.
pub fn Reading.touch(self, tab: BrowserTab) {
  match self {
    :tap => tab.tap(css("dialog h2"))
    :key => tab.press("1")
    :wheel => tab.scroll_by(css("dialog h2"), 0.0, 50.0)
  }
}

// What a visitor may do who hasn't yet seen that a result has come up.
pub type Stray = space | enter | click_outside | tap_outside | drag_outside | click_on_words

pub fn Stray.happen(self, tab: BrowserTab) {
  notice = css("dialog")
  match self {
    :space | :enter => tab.press(@name)
    :click_outside | :drag_outside => {
      tab.point_at(notice, -50.0, 50.0)
      tab.pointer_down()
      if self is :drag_outside { tab.point_at(notice, -120.0, 90.0) }
      tab.pointer_up()
    }
    :tap_outside => {
      tab.finger_down(notice, -50.0, 50.0)
      tab.finger_up()
    }
    :click_on_words => tab.click(css("dialog > p"))
  }
}

// A press may move the focus, so the keys follow each one.
pub const strays: List<Stray> = Stray.all.flat_map(stray => [stray, :space, :enter])

// The keyboard gets there by Tab alone, and then presses Enter, or else the space bar.
pub type Hand = mouse | finger | keyboard | space_bar

pub fn Hand.press(self, tab: BrowserTab, target: Str) {
  match self {
    :mouse => tab.click(target)
    :finger => tab.tap(target)
    :keyboard | :space_bar => {
      tab_to(tab, target)
      tab.press(if self is :space_bar { "space" } else { "enter" })
    }
  }

  next_frame(tab)
}

pub fn tab_to(tab: BrowserTab, target: Str) {
  for _ in 0..40 {
    if not tab.is_focused(target) { tab.press("tab") }
  }

  expect tab.is_focused(target)
}

// Where the dams' signs are, since they're always there, and move with the map.
pub fn view_of(tab: BrowserTab) -> List<(F64, F64)> {
  tab.bounding_boxes(css(".sign.dam"))
    .map(box => ((box.x + box.width / 2.0).round(), (box.y + box.height / 2.0).round()))
}

// This runs the shift's first quarter of a second.
pub fn start_shift(tab: BrowserTab) {
  tab.click("Take a shift")
  tab.click("Start")
  next_frame(tab)
}

// Touches the panel's title every minute, and does nothing else.
pub fn keep_awake(tab: BrowserTab, time: Duration) {
  var left = time
  while left > 0s {
    tab.tap(css("h1"))
    pass_time(tab, min(left, 1m))
    expect not is_crew_driving(tab)
    left -= 1m
  }
}

// Five shifts, as the page saves them, from the hour before the tests begin.
pub const full_board = `{"day":"2027-03-01","entries":[`
  + `{"score":7062,"ended":"2027-03-01T08:20:00.000Z"},`
  + `{"score":7062,"ended":"2027-03-01T08:40:00.000Z"},`
  + `{"score":6862,"ended":"2027-03-01T08:10:00.000Z"},`
  + `{"score":6662,"ended":"2027-03-01T08:50:00.000Z"},`
  + `{"score":6462,"ended":"2027-03-01T08:30:00.000Z"}]}`
