// Draws logs, wherever they are.
import gpu
import graphics { Fragment, RenderPass }
import shading {
  Quad, Rgb, Rgba, Vec2, mix, noise, random, saturate, smoothstep, sqrt, srgb, transparent, vec2,
}
import ../rules/owners { Owner }
import ../valley/drift { Drifter, half_length }
import ../valley/piles { Pile }
import ./view { View, box, paint_of, shadow, shadow_fall, turned_back }

const radius: F32 = 0.62
const lit = srgb(0xffefb8) * 1.1
const dark_bark = srgb(0x7a5230)
const pale_bark = srgb(0xd8b078)

// A log as it's to be drawn. `quirk` sets its size and shade, and `tint` is how far its bark
// takes the color of its paint from far off. `glow` lights it up, or dims it if it's negative.
pub data Pose { owner: Owner, at: Vec2, axis: Vec2, quirk: F32, tint: F32 = 0.45, glow: F32 = 0 }

pub fn Pose.quad(self, view: View) -> Quad {
  margin = 0.5 + view.pixel
  Quad {
    center: @at,
    across: @axis * (half_length * 1.2 + margin),
    down: @axis.perpendicular() * (radius + margin),
  }
}

// A log has bark in the middle, and its owner's paint at each end. From far off the paint is
// spread over it, or no brand could be told from another.
pub fn Pose.color_at(self, pixel: Fragment, view: View) -> Rgba {
  at = turned_back(pixel.position_2d() - @at, @axis)
  fall = turned_back(shadow_fall, @axis)
  reach = half_length * (1 + @quirk * 0.2)

  tone = shading.fract(@quirk * 37)
  bark = dark_bark.mix(pale_bark, tone * 0.6 + noise(at * vec2(0.7, 6) + tone * 90) * 0.4)
  painted = max(view.cover(reach * 0.72 - at.x.abs()), smoothstep(0.1, 1.2, view.pixel) * @tint)
  across = (at.y / radius).clamp(-1, 1)
  rounding = 0.35 + 0.7 * sqrt(saturate(1 - across * across)) - across * fall.y * 0.45
  light = mix(rounding, 0.8 + tone * 0.55, smoothstep(0.3, 1.2, view.pixel))

  color = (bark.mix(paint_of(@owner), painted) * (1 + min(@glow, 0))).mix(lit, max(@glow, 0))

  var picture = transparent
  view.paint(
    edit picture,
    box(at - fall * 0.5, reach + 0.1, radius + 0.1),
    shadow,
    opacity: 0.55 - max(@glow, 0) * 0.4,
  )
  view.paint(edit picture, box(at, reach, radius), color * light)
  picture
}

// `lag` is the time since the last step, so that logs move smoothly between steps.
pub fn draw_afloat(edit pass: RenderPass, drifters: gpu.Buffer<Drifter>, lag: F32, view: View) {
  pass.draw_quads(
    drifters,
    :premultiplied,
    drifter => pose_of(drifter, lag).quad(view),
    (pixel, drifter) => pose_of(drifter, lag).color_at(pixel, view),
  )
}

fn pose_of(drifter: Drifter, lag: F32) -> Pose {
  Pose {
    owner: drifter.owner,
    at: drifter.at + drifter.velocity * lag,
    axis: drifter.axis,
    quirk: drifter.quirk,
  }
}

// A pile is this many logs deep, and only the top one of each row shows.
const pile_depth = 10
const row_width: F32 = 1.3

// `pose` is where a log would be at the foot of its pile, and `rank` is its position in the pile.
pub data Banked { pose: Pose, pile: u32, rank: F32, inland: Vec2 }

pub fn tops_of(piles: [Pile]) -> gpu.Buffer<Banked> {
  var tops = List<Banked>()
  for k, pile in piles {
    for rank in 0..pile.logs.size by pile_depth {
      log = pile.logs[rank]
      axis = pile.inland.perpendicular().rotate(shading.direction(random(log + 1) * 0.14 - 0.07))
      at = pile.foot + axis * (random(log + 2) * 1.6 - 0.8)
      pose = Pose { owner: pile.owner, at, axis, quirk: random(log) * 2 - 1, tint: 0 }
      tops.push(Banked { pose, pile: u32(k), rank: F32(rank), inland: pile.inland })
    }
  }

  gpu.Buffer.of(tops)
}

pub fn draw_banked(edit pass: RenderPass, tops: gpu.Buffer<Banked>, piles: [Pile], view: View) {
  draw_pile_shadows(edit pass, piles, view)
  sizes = gpu.Buffer.of(piles.map(pile => F32(pile.logs.size)))
  pass.draw_quads(
    tops,
    :premultiplied,
    top => top.pose_in(sizes.items())?.quad(view) else Quad.square(Vec2.zero(), 0),
    (pixel, top) => top.pose_in(sizes.items())?.color_at(pixel, view),
  )
}

fn draw_pile_shadows(edit pass: RenderPass, piles: [Pile], view: View) {
  quads = piles.map(pile => {
    half = pile.inland * (F32(pile.logs.size) / F32(pile_depth) * row_width / 2)
    Quad {
      center: pile.foot + half + shadow_fall * 3,
      across: half,
      down: pile.inland.perpendicular() * 6,
    }
  })

  pass.draw_quads(
    gpu.Buffer.of(quads),
    :alpha,
    quad => quad,
    (pixel, _) => shadow.with_alpha(0.7 * view.cover((pixel.uv.y - 0.5).abs() * 12 - 5)),
  )
}

// The whole pile slides toward the water as logs leave its foot. It's none once this one has left.
fn Banked.pose_in(self, pile_sizes: [F32]) -> Pose? {
  ahead = try pile_sizes.get(@pile) - @rank
  if ahead <= 0 { return none }
  Pose { ..@pose, at: @pose.at + @inland * (ahead / F32(pile_depth) * row_width) }
}
