// Draws the dams and the booms, and the people who work them.
import gpu
import graphics { RenderPass }
import shading {
  Quad, Rgb, Rgba, Vec2, fract, modulo, noise, sin, smoothstep, srgb, transparent, vec2,
}
import ../rules/owners { Owner }
import ../rules/waters { Waters }
import ../river/course { dam_half_length, stations }
import ../valley/booms { Boom }
import ./view { View, box, from_segment, paint_of, shadow, shadow_fall, turned_back }
import ./water { foam }

const timber = srgb(0x5a3c24)
const planks = srgb(0xd9b884)
const skin = srgb(0xe8b890)
const wool = srgb(0x27262b)

// `gush` is how hard the water is coming through the gate, from 0 to 1.
data DamPose { owner: Owner, at: Vec2, heading: Vec2, gush: F32 }

pub fn draw_dams(edit pass: RenderPass, waters: Waters, view: View) {
  dams = Owner.all.map(owner => {
    station = waters.dam(owner).station
    DamPose {
      owner,
      at: stations[station].at,
      heading: stations[station].heading,
      gush: min(waters.swell(station), 1),
    }
  })

  pass.draw_quads(
    gpu.Buffer.of(dams),
    :premultiplied,
    dam => Quad.square(dam.at, 60),
    (pixel, dam) => dam.color_at(pixel.position_2d() - dam.at, view),
  )
}

fn DamPose.color_at(self, offset: Vec2, view: View) -> Rgba {
  // x runs downstream, and y across the creek.
  at = turned_back(offset, @heading)
  var picture = transparent

  spray = noise(vec2(at.x / 7 - view.time * 11, at.y / (1 + max(at.x, 0) / 30)))
  plume = smoothstep(56, 5, at.x) * smoothstep(0, -6, at.y.abs() - 12 - at.x * 0.25)
  view.paint(edit picture, -at.x, foam, opacity: @gush * plume * (0.45 + spray * 0.55))

  crib = timber.mix(planks, 0.15 + 0.4 * sin(at.x * 1.6).abs())
  view.paint(
    edit picture,
    box(turned_back(offset - shadow_fall * 5, @heading), 6, dam_half_length),
    shadow,
    opacity: 0.45,
  )
  view.paint(edit picture, box(vec2(at.x, at.y.abs() - (dam_half_length - 11)), 6, 11), crib)
  view.paint(edit picture, box(vec2(at.x, at.y.abs() - 12), 8, 2), timber)

  // The gate's two leaves slide apart.
  leaf = box(vec2(at.x, at.y.abs() - 5.2 - @gush * 11), 2.6, 5)
  view.paint(edit picture, leaf - 0.7, wool)
  view.paint(edit picture, leaf, paint_of(@owner))
  paint_driver(
    edit picture,
    offset + @heading.perpendicular() * 27,
    paint_of(@owner),
    view.time * 0.7,
    view,
  )
  picture
}

// `effort` is how fast the sorters work their poles.
data BoomPose { owner: Owner, hinge: Vec2, arm: Vec2, effort: F32 }

const boom_sticks: F32 = 8

pub fn draw_booms(edit pass: RenderPass, all: [Boom], view: View) {
  poses = all.map(boom => {
    effort: F32 = if boom.is_swamped() { 14 } else if boom.is_out() { 4 } else { 0 }
    BoomPose { owner: boom.mooring.owner, hinge: boom.mooring.hinge, arm: boom.arm, effort }
  })

  pass.draw_quads(
    gpu.Buffer.of(poses),
    :premultiplied,
    boom => Quad.stroke(boom.hinge, boom.hinge + boom.arm * booms.length, 16),
    (pixel, boom) => boom.color_at(pixel.position_2d() - boom.hinge, view),
  )
}

// A boom is a chain of squared timbers, with a pier at its hinge and a float at its tip.
fn BoomPose.color_at(self, offset: Vec2, view: View) -> Rgba {
  at = turned_back(offset, @arm)
  (stick, paint) = (booms.length / boom_sticks, paint_of(@owner))
  along = modulo(at.x, stick) - stick / 2
  sticks = max(
    box(vec2(along, at.y), stick / 2 - 0.8, 1.9),
    from_segment(offset, Vec2.zero(), @arm * booms.length) - 3,
  )
  float = (offset - @arm * booms.length).length()

  var picture = transparent
  view.paint(
    edit picture,
    from_segment(offset - shadow_fall, Vec2.zero(), @arm * booms.length) - 3,
    shadow,
    opacity: 0.75,
  )
  view.paint(
    edit picture,
    sticks,
    planks.mix(paint, view.cover(5 - along.abs())) * (0.75 + 0.35 * fract(at.y / 1.9)),
  )
  view.paint(edit picture, box(at, 6, 6), timber)
  view.paint(edit picture, box(at, 4.4, 4.4), planks * (0.3 + noise(at * 0.8) * 0.6))
  view.paint(edit picture, float - 5.5, foam)
  view.paint(edit picture, float - 4, paint)
  for k in 1..=3 {
    paint_driver(
      edit picture,
      offset - @arm * ((F32(k * 2) + 0.5) * stick),
      paint,
      view.time * @effort + F32(k * 2),
      view,
    )
  }

  picture
}

// A river driver with a pike pole. `at` is measured from their feet.
pub fn paint_driver(edit picture: Rgba, at: Vec2, shirt: Rgb, stroke: F32, view: View) {
  lean = sin(stroke) * 0.7
  head = at - vec2(lean * 1.3, -7.2)
  view.paint(
    edit picture,
    from_segment(vec2(at.x.abs(), at.y), vec2(1, 0), vec2(0.4, -3)) - 0.55,
    wool,
  )
  view.paint(edit picture, from_segment(at, vec2(0, -3.6), vec2(lean, -5.2)) - 1.2, shirt)
  view.paint(edit picture, head.length() - 0.95, skin)
  view.paint(
    edit picture,
    min(box(head + vec2(0, 0.7), 1.6, 0.22), box(head + vec2(0, 1.1), 0.85, 0.5)),
    wool,
  )
  view.paint(
    edit picture,
    from_segment(at, vec2(lean - 4, -8), vec2(lean * 3 + 6, 1.5)) - 0.22,
    planks,
  )
}
