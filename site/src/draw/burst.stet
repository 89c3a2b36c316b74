// The burst of the dynamite: a flash, a shock wave, and spray, fire and stones from each rock.
import gpu
import graphics { RenderPass }
import shading { Quad, Rgb, Vec2, direction, random, smoothstep, sqrt, srgb, transparent, vec2 }
import ../river/narrows { Narrows, Rock, rocks }
import ../visit/visit { burst_seconds }
import ./jams { paint_boulder }
import ./view { View, rough_noise }
import ./water { foam }

const glare = srgb(0xfff1c8)
const flame = srgb(0xff7a1a)
const smoke = srgb(0x4a4540)

const puffs_per_rock = 18
const stones_per_rock = 24

// `age` is the time in seconds since the blast.
pub fn draw(edit pass: RenderPass, place: Narrows, age: F32, view: View) {
  blasted = rocks.filter(rock => rock.narrows == place)
  draw_flash(edit pass, blasted[0].at, age, view)
  draw_puffs(edit pass, blasted.flat_map(rock => puffs_of(rock, age)))
  draw_stones(edit pass, blasted.flat_map(rock => stones_of(rock, age)), view)
}

// This covers the window, so that it's seen even if the map is zoomed in on somewhere else.
fn draw_flash(edit pass: RenderPass, center: Vec2, age: F32, view: View) {
  pass.draw_quads(
    gpu.Buffer.of([view.camera]),
    :alpha,
    camera => Quad.rectangle(camera.top_left + camera.size / 2, camera.size, 0),
    (pixel, _) => {
      distance = (pixel.position_2d() - center).length()
      flash = smoothstep(0.9, 0, age) * (0.3 + 0.6 * smoothstep(600, 0, distance))
      wave = smoothstep(24, 0, (distance - sqrt(age) * 520).abs()) * smoothstep(2, 0, age) * 0.6
      glare.with_alpha(max(flash, wave))
    },
  )
}

// A piece leaves its rock fast, each in its own direction, and slows as the burst goes on.
fn thrown(rock: Rock, piece: Int, farthest: F32, age: F32) -> Vec2 {
  flown = 1 - (1 - age / burst_seconds).powi(6)
  rock.at + direction(F32(piece) * 2.4 + rock.at.y) * (farthest * sqrt(random(piece + 1)) * flown)
}

data Puff { at: Vec2, radius: F32, color: Rgb, opacity: F32 }

// The first half are spray. The rest are fire, which cools to smoke, and rises.
fn puffs_of(rock: Rock, age: F32) -> List<Puff> {
  List.filled_by(puffs_per_rock, k => {
    (radius, opacity) = (16 + sqrt(age) * (18 + random(k) * 26), smoothstep(burst_seconds, 1, age))
    if k < puffs_per_rock / 2 {
      return Puff { at: thrown(rock, k, 130, age), radius, color: foam, opacity: opacity * 0.8 }
    }

    cooled = age + random(k) * 0.5
    Puff {
      at: thrown(rock, k, 65, age) - vec2(0, age * 16),
      radius,
      color: glare
        .mix(flame, smoothstep(0.1, 0.6, cooled))
        .mix(smoke, smoothstep(0.8, 1.7, cooled)),
      opacity,
    }
  })
}

fn draw_puffs(edit pass: RenderPass, puffs: [Puff]) {
  pass.draw_quads(
    gpu.Buffer.of(puffs),
    :alpha,
    puff => Quad.square(puff.at, puff.radius),
    (pixel, puff) => {
      offset = (pixel.position_2d() - puff.at) / puff.radius
      billow = rough_noise(offset * 2.5 + puff.radius / 9)
      (puff.color * (0.7 + billow * 0.6)).with_alpha(
        puff.opacity * smoothstep(1, 0.65, offset.length() + billow * 0.4)
      )
    },
  )
}

data Stone { at: Vec2, radius: F32, seed: F32 }

fn stones_of(rock: Rock, age: F32) -> List<Stone> {
  List.filled_by(stones_per_rock, k => Stone {
    at: thrown(rock, k, 240, age),
    radius: (2.5 + random(k) * 3.5) * (1 - age / burst_seconds),
    seed: F32(k),
  })
}

fn draw_stones(edit pass: RenderPass, stones: [Stone], view: View) {
  pass.draw_quads(
    gpu.Buffer.of(stones),
    :premultiplied,
    stone => Quad.square(stone.at, stone.radius * 2),
    (pixel, stone) => {
      var picture = transparent
      paint_boulder(edit picture, pixel.position_2d() - stone.at, stone.radius, stone.seed, view)
      picture
    },
  )
}
