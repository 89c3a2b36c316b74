// The trees, stumps and boulders. They're only scenery, so they're placed once and left on the GPU.
import gpu
import graphics { RenderPass }
import shading { Quad, Rgba, Vec2, fract, noise, random, sin, smoothstep, srgb, transparent, vec2 }
import ../river/bed
import ../river/map
import ../river/narrows { rocks }
import ../valley/mills
import ../valley/valley { Valley }
import ./jams { paint_boulder }
import ./land
import ./view { View, box, from_segment, shadow, shadow_fall }

const spacing: F32 = 12

const dark_needles = srgb(0x12382f)
const pale_needles = srgb(0x3f7748)
const buds = srgb(0xc9c470)
const leaves = srgb(0x86bd4c)
const blossom = srgb(0xf6d5da)
const birch_bark = srgb(0xe9e4d4)
const bark = srgb(0x4a3222)
const sawn_wood = srgb(0xdfc08a)

type Kind = spruce | birch | stump | boulder

// `at` is its foot, and `tone` is a number from 0 to 1 that sets it apart from its neighbors.
pub data Prop { kind: Kind, at: Vec2, height: F32, tone: F32, shore: F32 }

// They're in order from the back to the front.
pub fn plant(valley: Valley) -> gpu.Buffer<Prop> {
  is_cleared = clearings(valley)
  (columns, rows) = (
    (map.widest_view.x / spacing).to_int_clamped(),
    (map.widest_view.y / spacing).to_int_clamped() + 2,
  )
  var props = List<Prop>()
  for k in 0..columns * rows {
    plot = vec2(F32(k % columns) + random(k * 4), F32(k / columns) + random(k * 4 + 1))
    at = (map.size - map.widest_view) / 2 + plot * spacing
    (tone, shore) = (random(k * 4 + 2), valley.bed.at(land.onto_map(at)).shore)
    is_on_map = land.onto_map(at) == at
    kind =
      kind_at(at, shore, is_on_map and is_cleared[bed.cell_at(at)], random(k * 4 + 3)) else continue
    props.push(Prop {
      kind,
      at,
      height: (15 + tone * 12) * (0.7 + 0.3 * smoothstep(0, 40, shore)),
      tone,
      shore,
    })
  }

  props.sort_by(prop => prop.at.y)
  gpu.Buffer.of(props)
}

// Says of each of the bed's cells whether it was felled, to make room for a pile or a mill.
fn clearings(valley: Valley) -> List<Bool> {
  var circles = valley.piles.map(pile => (pile.foot + pile.inland * 35 + vec2(0, 8), F32(42)))
  for mill in mills.all {
    circles.extend([(mill.house + vec2(0, 8), 48), (mill.yard + vec2(0, 8), 64)])
  }

  var is_cleared = List.filled(valley.bed.cells.size, false)
  for (center, radius) in circles {
    bed.each_cell_near(center, radius, cell => {
      if (bed.center_of(cell) - center).length() < radius { is_cleared[cell] = true }
    })
  }

  is_cleared
}

fn kind_at(at: Vec2, shore: F32, is_cleared: Bool, luck: F32) -> Kind? {
  if shore < 4 { return none }
  if shore < 14 + luck * 24 and rocks.any(rock => (rock.at - at).length() < 75) { return :boulder }
  if map.islands.any(island => (island.at - at).length() < island.radius) { return :spruce }
  if is_cleared {
    return if luck < 0.25 { :stump } else { none }
  }

  thickness = land.woodland(at, shore)
  if luck < thickness * 0.8 + 0.02 {
    return if luck < 0.03 { :birch } else { :spruce }
  }

  if luck > 1.04 - noise(at / 50) * 0.25 { return :birch }
  if shore < 12 and luck < 0.3 {
    return if luck < 0.15 { :boulder } else { :spruce }
  }

  none
}

pub fn draw(edit pass: RenderPass, props: gpu.Buffer<Prop>, view: View) {
  pass.draw_quads(
    props,
    :premultiplied,
    prop => prop.quad(),
    (pixel, prop) => {
      at = pixel.position_2d() - prop.at
      var picture = transparent
      match prop.kind {
        :spruce => prop.paint_spruce(edit picture, at, view)
        :birch => prop.paint_birch(edit picture, at, view)
        :stump => paint_stump(edit picture, at, view)
        :boulder => paint_boulder(edit picture, at, 3 + prop.tone * 6, prop.at.x, view)
      }

      picture
    },
  )
}

fn Prop.quad(self) -> Quad {
  match @kind {
    :spruce | :birch =>
      Quad.rectangle(@at + vec2(0.12, -0.35) * @height, vec2(1.1, 1.5) * @height, 0)
    :stump => Quad.square(@at, 4)
    :boulder => Quad.square(@at, 15)
  }
}

// Gusts cross the valley, and bend each tree the more toward its top.
fn Prop.swayed(self, at: Vec2, view: View) -> Vec2 {
  gust = sin(view.time * 1.4 - @at.x / 70 + @tone * 2) * noise(@at / 300 - vec2(view.time * 0.2, 0))
  vec2(at.x + at.y * gust * 0.09, at.y)
}

fn Prop.paint_shadow(self, edit picture: Rgba, at: Vec2, view: View) {
  distance = from_segment(at, Vec2.zero(), shadow_fall * (@height * 0.9)) + at.length() * 0.25
  view.paint(edit picture, distance - @height * 0.22, shadow, opacity: 0.35)
}

fn Prop.paint_spruce(self, edit picture: Rgba, offset: Vec2, view: View) {
  @paint_shadow(edit picture, offset, view)
  at = @swayed(offset, view)
  view.paint(edit picture, box(at + vec2(0, 2), 0.8, 2), bark)

  // `down` goes from 0 at the tip to 1 at the lowest boughs, and `bough` does so on each tier.
  down = (at.y / @height + 1) / 0.88
  bough = fract(min(down, 0.999) * 4)
  half_width = @height * (down * 0.22 + bough * 0.08)
  sunward = smoothstep(0.35, -0.35, at.x / max(half_width, 0.1))
  needles =
    dark_needles.mix(pale_needles, sunward * (0.35 + fract(@tone * 9) * 0.65)) * (0.6 + bough * 0.7)
  snow = smoothstep(0, 0.1, land.snow_depth(@at, @shore, view.thaw)) * smoothstep(0.5, 0.9, bough)
    * (0.1 + sunward * 0.4)
  view.paint(
    edit picture,
    max(at.x.abs() - half_width, max(down - 1, -down) * @height),
    needles.mix(land.snow, snow),
  )
}

// The birches come into leaf as the snow goes, and a few of them turn out to be cherries.
fn Prop.paint_birch(self, edit picture: Rgba, offset: Vec2, view: View) {
  @paint_shadow(edit picture, offset, view)
  at = @swayed(offset, view)
  view.paint(edit picture, box(at + vec2(0, @height / 4), 0.6, @height / 4), birch_bark)

  crown = at / @height + vec2(0, 0.55)
  tufts = noise(crown * 9 + @tone * 50)
  foliage = buds.mix(
    if fract(@tone * 9) < 0.15 { blossom } else { leaves },
    min(view.thaw * 1.5 + @tone * 0.6, 1),
  )
  light = 0.45 + tufts * 0.4 - crown.dot(vec2(0.8, 0.9))
  view.paint(
    edit picture,
    (crown.length() - 0.2 - tufts * 0.08 - view.thaw * 0.06) * @height,
    foliage * max(light, 0.15),
  )
}

fn paint_stump(edit picture: Rgba, at: Vec2, view: View) {
  view.paint(edit picture, box(at, 1.4, 1.2), bark)
  view.paint(edit picture, ((at + vec2(0, 1.2)) * vec2(1, 1.6)).length() - 1.4, sawn_wood)
}
