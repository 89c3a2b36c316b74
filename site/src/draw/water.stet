// The river's surface.
import gpu
import graphics { Frame, RenderPass, Texture }
import shading { Camera2d, Quad, Rgb, Vec2, gray, transparent, fract, mix, noise, smoothstep, srgb }
import ../river/course { stations }
import ../river/map
import ../rules/waters { Waters }
import ../valley/drift { Drifter }
import ./view { View }

const shallow = srgb(0x4a9792)
const deep = srgb(0x164a66)
const deepest = srgb(0x10374f)
const gravel_bar = srgb(0x5d9480)
const churned = srgb(0x4fb0bd)
pub const foam = srgb(0xe6f6f2)

// The water at one point. `depth` is its distance from the shore.
pub data Water { depth: F32, current: Vec2, shoal: F32, swell: F32 }

pub fn Water.color_at(self, at: Vec2, view: View) -> Rgb {
  ripple = drifting_ripples(at, @current, view.time)
  open_water =
    shallow.mix(deep, smoothstep(-3, 15, @depth)).mix(deepest, smoothstep(15, 90, @depth))
  gravel_showing = @shoal * (0.1 + 0.3 * noise(at / 16) + 0.2 * noise(at / 2.5 + ripple))
  body = open_water.mix(gravel_bar, gravel_showing).mix(churned, @swell * 0.6)

  rapids = smoothstep(40, 62, @current.length() * (1 + @swell * 0.6))
  whitecaps = smoothstep(0.55, 1, ripple + rapids * 0.12) * (0.04 + rapids * 0.6)
  lapping = smoothstep(0.4 + max(ripple, 0) * 1.6, 0, @depth) * 0.4
  (body * (0.8 + ripple * 0.4)).mix(foam, max(whitecaps, lapping))
}

// Ripples that were carried along for ever would be sheared to threads. So two sets take turns,
// and each starts afresh while it's faded out.
fn drifting_ripples(at: Vec2, current: Vec2, time: F32) -> F32 {
  age = fract(time + noise(at / 60))
  first = streaks(at - current * (age - 0.5) * 0.7, current)
  second = streaks(at - current * (fract(age + 0.5) - 0.5) * 0.7 + 57, current)
  mix(first, second, (age * 2 - 1).abs())
}

// Noise that's smeared along the current.
fn streaks(at: Vec2, current: Vec2) -> F32 {
  (here, step) = (at / 1.8, current / 50)
  (noise(here) + noise(here + step) + noise(here - step) + noise(at / 13)) * 0.36 - 0.22
}

data Swell { at: Vec2, radius: F32, height: F32 }

// A small picture of the whole map, whose red says how high the surge is. The same water stands
// lower where the river is wide.
pub fn picture_of_swells(edit frame: Frame, waters: Waters) -> Texture {
  swells = List.filled_by(stations.size, k => {
    radius = stations[k].radius
    Swell { at: stations[k].at, radius: radius + 24, height: min(waters.swell(k) * 20 / radius, 1) }
  })

  frame.render_to_texture(240, 135, transparent, (edit pass) => {
    pass.camera = Camera2d { top_left: Vec2.zero(), size: map.size }
    pass.draw_quads(
      gpu.Buffer.of(swells),
      :max,
      swell => Quad.square(swell.at, swell.radius),
      (pixel, swell) => {
        distance = (pixel.position_2d() - swell.at).length()
        gray(swell.height * smoothstep(1, 0.4, distance / swell.radius)).opaque()
      },
    )
  })
}

// Logs that have just come free trail white water.
pub fn draw_wakes(edit pass: RenderPass, drifters: gpu.Buffer<Drifter>, lag: F32) {
  pass.draw_quads(
    drifters,
    :alpha,
    drifter => {
      at = drifter.at + drifter.velocity * lag
      radius: F32 = if drifter.rush > 0 and drifter.quirk > 0.4 { 3.5 } else { 0 }
      Quad.stroke(at + drifter.axis, at - drifter.velocity * 0.3, radius)
    },
    (pixel, drifter) => foam.with_alpha(
      drifter.rush * 0.3 * smoothstep(0.5, 0.1, (pixel.uv - 0.5).length())
    ),
  )
}
