// Which part of the map the window shows.
import shading { Camera2d, Vec2, vec2 }
import extra/gestures { Motion }
import ../river/map

// The closest view has this many of the page's pixels for each of the map's units.
const closest_scale: F32 = 10

// `window` is its size in the page's pixels, and a `zoom` of 1 is all the way out.
pub type Camera { window: Vec2 = map.size, center: Vec2 = map.size / 2, zoom: F32 = 1 }

pub fn Camera.new() -> Camera { Camera {} }

// The whole map shows, unless the window is so tall or so wide that the scenery would run out.
fn Camera.widest_scale(self) -> F32 {
  (fitting, least) = (@window / map.size, @window / map.widest_view)
  max(min(fitting.x, fitting.y), max(least.x, least.y))
}

// The page's pixels for each of the map's units.
pub fn Camera.scale(self) -> F32 { @widest_scale() * @zoom }

pub fn Camera.can_zoom_in(self) -> Bool { @scale() < closest_scale * 0.99 }

pub fn Camera.can_zoom_out(self) -> Bool { @zoom > 1 }

pub fn Camera.to_map(self, pixel: Vec2) -> Vec2 { @center + (pixel - @window / 2) / @scale() }

pub fn Camera.to_window(self, at: Vec2) -> Vec2 { (at - @center) * @scale() + @window / 2 }

pub fn Camera.shows(self, at: Vec2) -> Bool {
  pixel = @to_window(at)
  0 <= pixel.x <= @window.x and 0 <= pixel.y <= @window.y
}

pub fn Camera.shown(self) -> Camera2d {
  Camera2d { top_left: @to_map(Vec2.zero()), size: @window / @scale() }
}

pub fn Camera.resize(edit self, width: Int, height: Int) {
  @window = vec2(F32(max(width, 1)), F32(max(height, 1)))
  @keep_on_map()
}

pub fn Camera.go_to_opening_view(edit self) { self = Camera { window: @window } }

// What was under a gesture stays under it, until the map's edge stops it.
pub fn Camera.follow(edit self, motion: Motion) {
  to = vec2(F32(motion.x), F32(motion.y))
  held = @to_map(to - vec2(F32(motion.dx), F32(motion.dy)))
  @zoom = max(min(@zoom * F32(motion.scale), closest_scale / @widest_scale()), 1)
  @center += held - @to_map(to)
  @keep_on_map()
}

fn Camera.keep_on_map(edit self) {
  reach = (@window / @scale()).min(map.size) / 2
  @center = @center.max(reach).min(map.size - reach)
}
