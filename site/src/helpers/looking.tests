// Looking at the picture on the canvas.
import shading { Vec2, vec2 }
import test_tabs { BrowserTab, TestColor, css, wait }
import ../rules/owners { Owner }

pub fn look(tab: BrowserTab) {
  tab.set_gpu_drawing(true)
  wait(500ms)
}

pub fn color_at(tab: BrowserTab, at: Vec2) -> TestColor {
  tab.color_at(css("canvas"), F64(at.x / 2), F64(at.y / 2))
}

// How many of the nine pixels around a point of the map pass a test.
pub fn count_near(tab: BrowserTab, at: Vec2, passes: fn(TestColor) -> Bool, apart: F32 = 4) -> Int {
  List
    .filled_by(9, k => at + vec2(F32(k % 3 - 1), F32(k / 3 - 1)) * apart)
    .count(point => passes(color_at(tab, point)))
}

pub fn is_water(c: TestColor) -> Bool { c.b > c.r + 25 and c.b > c.g - 15 and c.g > c.r }

pub fn is_green(c: TestColor) -> Bool { c.g > c.r and c.g > c.b }

pub fn is_wood(c: TestColor) -> Bool { c.r > c.g + 5 and c.g > c.b + 20 }

pub fn is_stone(c: TestColor) -> Bool { (c.r - c.b).abs() < 25 and (c.r - c.g).abs() < 15 }

pub fn is_lit(c: TestColor) -> Bool { c.r > 190 and c.g > 170 and 130 < c.b < c.g }

// Whether a color has the hue of an owner's paint, even when that's mixed with bark.
pub fn is_painted(c: TestColor, owner: Owner) -> Bool {
  match owner {
    :garnet => c.r > c.g + 45 and c.r - c.g > c.g - c.b and c.r > c.b + 45
    :amber => c.r > c.g and c.g > c.b + 45 and c.g - c.b > c.r - c.g
    :jade => c.g > c.r + 20 and c.g > c.b + 15 and c.b > 110
    :heather => c.r > c.g + 20 and c.b > c.g + 15
  }
}
