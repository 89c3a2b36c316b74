import shading { Vec2, vec2 }
import test_tabs { BrowserTab, TestColor, css, open_blank_tab, open_tab, wait }
import ./river/narrows

with test_tabs

// In a window of this size, a pixel is two of the map's units.
fn open_valley() -> BrowserTab {
  tab = open_blank_tab()
  tab.add_gpu()
  tab.resize(960, 540)
  tab.visit("/")
  wait(50ms)
  tab
}

fn color_at(tab: BrowserTab, at: Vec2) -> TestColor {
  tab.color_at(css("canvas"), F64(at.x / 2), F64(at.y / 2))
}

test "the lake is blue, and the land is green" {
  set_time_limit(5m)
  tab = open_valley()
  (lake, land) = (color_at(tab, vec2(1400, 110)), color_at(tab, vec2(1150, 500)))
  expect lake.b > lake.g > lake.r
  expect land.g > land.r and land.g > land.b
}

// Lets time pass without the cost of drawing it, and then draws.
fn pass_time(tab: BrowserTab, time: Duration) {
  tab.set_gpu_drawing(false)
  tab.set_frame_rate(4)
  wait(time)
  tab.set_gpu_drawing(true)
  wait(500ms)
}

// How many of 25 pixels around a point pass a test.
fn count_near(tab: BrowserTab, at: Vec2, passes: fn(TestColor) -> Bool) -> Int {
  List
    .filled_by(25, k => at + vec2(F32(k % 5 - 2), F32(k / 5 - 2)) * 4)
    .count(point => passes(color_at(tab, point)))
}

fn is_wood(color: TestColor) -> Bool { color.r > color.g > color.b }

fn is_garnet(color: TestColor) -> Bool { color.r > color.g + 40 and color.r > color.b + 40 }

test "logs are piled on the banks, and a surge carries them down the creek" {
  set_time_limit(5m)
  tab = open_valley()
  expect count_near(tab, vec2(400, 115), is_garnet) > 10
  expect count_near(tab, vec2(630, 275), is_garnet) == 0
  pass_time(tab, 10s)
  expect count_near(tab, vec2(630, 275), is_garnet) > 10
}

test "a jam builds up against a rock, and stays when the surge has passed" {
  set_time_limit(5m)
  tab = open_valley()
  stone = color_at(tab, narrows.rocks[4].at)
  expect (stone.r - stone.b).abs() < 25
  expect count_near(tab, vec2(795, 322), is_wood) == 0
  pass_time(tab, 35s)
  expect count_near(tab, vec2(795, 322), is_wood) > 15
}

// The first number in an element's text.
fn number_in(tab: BrowserTab, selector: Str) -> Int {
  text = tab.texts(css(selector)).join(" ").replace(",", "")
  text.split(' ').list().filter_map(word => word.to_int()).first() else panic("no number")
}

fn is_lit(color: TestColor) -> Bool { color.r > 170 and color.g > 150 and color.b < color.g }

test "the key log lights up its whole jam, and plucking it frees that many" {
  set_time_limit(5m)
  tab = open_valley()
  pass_time(tab, 25s)
  expect count_near(tab, vec2(745, 318), is_lit) < 5

  tab.click(css(".sign.needle"))
  wait(250ms)
  jammed = number_in(tab, ".needle .count")
  expect tab.texts(css(".aim")) == ["The key log! Frees {jammed.with_commas()} logs"]
  expect count_near(tab, vec2(745, 318), is_lit) > 15

  tab.click(css(".sign.needle"))
  wait(250ms)
  expect tab.texts(css(".release")) == ["{jammed.with_commas()} logs came free"]
  expect not tab.is_visible(css(".sign.needle"))
}

test "a browser that has no GPU is told so" {
  expect open_tab("/").is_visible("This page needs WebGPU.")
}
