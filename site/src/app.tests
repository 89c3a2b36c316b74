import shading { Vec2 }
import test_tabs { BrowserTab, TestColor, css, open_blank_tab, open_tab, wait }

with test_tabs

// In a window of this size, a pixel is two of the map's units.
fn open_valley() -> BrowserTab {
  tab = open_blank_tab()
  tab.add_gpu()
  tab.resize(960, 540)
  tab.visit("/")
  wait(50ms)
  tab
}

fn color_at(tab: BrowserTab, at: Vec2) -> TestColor {
  tab.color_at(css("canvas"), F64(at.x / 2), F64(at.y / 2))
}

test "the lake is blue, and the land is green" {
  tab = open_valley()
  (lake, land) = (color_at(tab, vec2(1400, 110)), color_at(tab, vec2(1150, 500)))
  expect lake.b > lake.g > lake.r
  expect land.g > land.r and land.g > land.b
}

test "a browser that has no GPU is told so" {
  expect open_tab("/").is_visible("This page needs WebGPU.")
}
