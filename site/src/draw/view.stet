// What every shader needs to know, and the shapes that they share.
import shading { Camera2d, Rgb, Rgba, Vec2, noise, rgb, saturate, srgb, vec2 }
import ../rules/owners { Owner }

// Shadows are this color, and fall this way from a thing that's one unit high.
pub const shadow = rgb(0.004, 0.014, 0.02)
pub const shadow_fall = vec2(0.6, 0.35)

const paints: List<Rgb> = Owner.all.map(owner => srgb(owner.paint))

pub fn paint_of(owner: Owner) -> Rgb { paints[Int(owner)] }

// `pixel` is the width of one of the screen's pixels on the map. `thaw` goes from 0 to 1 as the
// spring goes on.
pub data View { camera: Camera2d, pixel: F32, time: F32, thaw: F32 }

// How much of a pixel a shape covers, if the pixel is this far outside its edge.
pub fn View.cover(self, distance: F32) -> F32 { saturate(0.5 - distance / @pixel) }

// Paints a shape over a picture whose colors are premultiplied.
pub fn View.paint(self, edit picture: Rgba, distance: F32, color: Rgb, opacity: F32 = 1) {
  picture = picture.mix(color.opaque(), @cover(distance) * opacity)
}

// An offset as it's seen by a thing that points along the unit vector `axis`.
pub fn turned_back(offset: Vec2, axis: Vec2) -> Vec2 { vec2(axis.dot(offset), axis.cross(offset)) }

// The distance from a point to a box that's centered on the origin.
pub fn box(at: Vec2, half_width: F32, half_height: F32) -> F32 {
  max(at.x.abs() - half_width, at.y.abs() - half_height)
}

// The distance from a point to the line between two others.
pub fn from_segment(at: Vec2, from: Vec2, to: Vec2) -> F32 {
  span = to - from
  (at - from - span * saturate((at - from).dot(span) / max(span.length_squared(), 1e-6))).length()
}

// Noise with finer detail, from 0 to 1. Each layer is turned, so that no grid shows.
pub fn rough_noise(at: Vec2) -> F32 {
  turn = vec2(1.7, 1.3)
  (finer, finest) = (at.rotate(turn), at.rotate(turn).rotate(turn))
  noise(at) * 0.55 + noise(finer) * 0.3 + noise(finest) * 0.15
}
