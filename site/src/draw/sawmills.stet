// Draws the mills, their smoke, and the lumber that they've sawn.
import gpu
import graphics { RenderPass }
import math
import shading {
  Quad, Rgba, Vec2, direction, fract, modulo, noise, random, sin, smoothstep, srgb, transparent,
  vec2,
}
import ../valley/mills { Mill, Output }
import ./view { View, box, from_segment, paint_of, shadow, shadow_fall, turned_back }

const beams = srgb(0x40291a)
const siding = srgb(0xa87a4c)
const lumber = srgb(0xf0d49c)
const brick = srgb(0x7c4034)
const lamplight = srgb(0xffd070)
const smoke = srgb(0xf2f0ea)

pub fn draw(edit pass: RenderPass, outputs: [Output], view: View) {
  var stacks = List<Stack>(), houses = List<House>(), puffs = List<Puff>()
  for k, mill in mills.all {
    stacks.append(stacks_at(mill, outputs[k].sawn))
    houses.push(House { mill, bustle: outputs[k].bustle() })
    puffs.append(smoke_from(mill, outputs[k].bustle(), view.time))
  }

  pass.draw_quads(
    gpu.Buffer.of(stacks),
    :premultiplied,
    stack => Quad.square(stack.at, 12),
    (pixel, stack) => stack.color_at(pixel.position_2d() - stack.at, view),
  )
  pass.draw_quads(
    gpu.Buffer.of(houses),
    :premultiplied,
    house => Quad.square(house.mill.house, 56),
    (pixel, house) => house.color_at(pixel.position_2d() - house.mill.house, view),
  )
  pass.draw_quads(
    gpu.Buffer.of(puffs),
    :alpha,
    puff => Quad.square(puff.at, puff.radius),
    (pixel, puff) => puff.color_at(pixel.position_2d()),
  )
}

// ## Lumber

const logs_per_stack = 250
const yard_columns = 7
const yard_rows = 6
const stack_height: F32 = 2.6

data Stack { at: Vec2, shade: F32 }

// The yard fills row by row, and then a new tier is begun on top.
fn stacks_at(mill: Mill, sawn: Int) -> List<Stack> {
  List.filled_by(sawn.ceil_div(logs_per_stack), k => {
    (column, row, tier) =
      (k % yard_columns, k / yard_columns % yard_rows, k / (yard_columns * yard_rows))
    offset =
      vec2((F32(column) - 3) * 13 + random(k), (F32(row) - 2.5) * 11 - F32(tier) * stack_height)
    Stack { at: mill.yard + offset, shade: 0.75 + 0.25 * random(k + 999) }
  })
}

fn Stack.color_at(self, at: Vec2, view: View) -> Rgba {
  var picture = transparent
  view.paint(edit picture, box(at - vec2(1.2, 2.4), 5.4, 4), shadow, opacity: 0.35)
  view.paint(
    edit picture,
    box(at - vec2(0, stack_height), 5, 2.8),
    siding * (0.6 + 0.3 * sin(at.y * 7)),
  )
  view.paint(edit picture, box(at, 5, 2.8), lumber * (@shade + 0.1 * sin(at.y * 5)))
  picture
}

// ## The mill itself

const chimney_top = vec2(17, -40)

// `bustle` is how hard it's working, from 0 to 1.
data House { mill: Mill, bustle: F32 }

fn House.color_at(self, at: Vec2, view: View) -> Rgba {
  var picture = transparent
  view.paint(edit picture, box(at - shadow_fall * 14, 29, 15), shadow, opacity: 0.45)
  @paint_chain(edit picture, at, view)

  eaves = smoothstep(0, 8, at.y) * 0.5 + 0.4
  window = box(vec2(modulo(at.x + 5, 10) - 5, at.y - 9), 2, 2.4)
  view.paint(edit picture, box(at - vec2(0, 8), 27, 9), siding * (eaves + 0.12 * sin(at.x * 3)))
  view.paint(edit picture, max(window - 0.6, at.x.abs() - 25), beams)
  view.paint(edit picture, max(window, at.x.abs() - 25), lamplight * (0.15 + @bustle))

  roof = max(box(at + vec2(0, 8), 32, 10), at.x.abs() - 31 - at.y * 0.35)
  shingles = 0.62 - at.y * 0.014 - 0.16 * fract(at.y / 3) + 0.1 * noise(at * vec2(0.6, 0.33))
  view.paint(edit picture, roof - 0.8, beams)
  view.paint(edit picture, roof, paint_of(@mill.owner) * shingles)
  view.paint(
    edit picture,
    box(at - chimney_top - vec2(0, 15), 2.8, 15),
    brick * (1 - (at.x - chimney_top.x) * 0.2),
  )
  view.paint(edit picture, box(at - chimney_top, 3.6, 1.2), beams)
  paint_saw(edit picture, (at - vec2(-8, -8)).rotate(direction(view.time * 2)), view)
  picture
}

// The chain hauls logs up from the pond, more of them the busier the mill is.
fn House.paint_chain(self, edit picture: Rgba, at: Vec2, view: View) {
  foot = @mill.intake - @mill.house
  ramp = from_segment(at, Vec2.zero(), foot)
  moving = turned_back(at, foot.normalize_or_zero()) + vec2(view.time * 24, 0)
  tile = vec2(moving.x / 9, moving.y / 2)
  view.paint(edit picture, ramp - 5.5, siding)
  view.paint(edit picture, ramp - 4.4, beams)
  if noise(tile.map(shading.floor)) < @bustle * 1.3 {
    log = box((tile.map(fract) - 0.5) * vec2(9, 2), 3.8, 0.65)
    view.paint(edit picture, max(log, ramp - 4), lumber * 0.7)
  }
}

// The trade's sign is a circular saw, which turns on the roof.
fn paint_saw(edit picture: Rgba, at: Vec2, view: View) {
  teeth = fract(at.y.atan2(at.x) * 12 / math.tau) * 1.4
  view.paint(edit picture, at.length() - 5.8 - teeth, beams)
  view.paint(edit picture, at.length() - 5.2 - teeth, smoke)
  view.paint(edit picture, at.length() - 1.3, beams)
}

// ## Smoke

const puff_count = 22

data Puff { at: Vec2, radius: F32, opacity: F32 }

fn smoke_from(mill: Mill, bustle: F32, time: F32) -> List<Puff> {
  List.filled_by(puff_count, k => {
    age = fract(time / 7 + F32(k) / F32(puff_count))
    rise = vec2(age * age * 50 + sin(age * 6 + F32(k * k)) * age * 7, age * -62)
    Puff {
      at: mill.house + chimney_top + rise,
      radius: 3.5 + age * 16,
      opacity: (1 - age).powi(2) * (0.1 + bustle * 0.6),
    }
  })
}

fn Puff.color_at(self, at: Vec2) -> Rgba {
  smoke.with_alpha(
    @opacity * smoothstep(1, 0.4, (at - @at).length() / @radius + noise(at / 4) * 0.3)
  )
}
