// The river's surface.
import shading { Rgb, Vec2, fract, mix, noise, smoothstep, srgb }
import ./view { View }

const shallow = srgb(0x4a9792)
const deep = srgb(0x164a66)
const deepest = srgb(0x10374f)
pub const foam = srgb(0xe6f6f2)

// `depth` is the distance from the shore.
pub fn color_at(at: Vec2, depth: F32, current: Vec2, view: View) -> Rgb {
  ripple = drifting_ripples(at, current, view.time)
  body = shallow.mix(deep, smoothstep(-3, 15, depth)).mix(deepest, smoothstep(15, 90, depth))

  rapids = smoothstep(40, 62, current.length())
  whitecaps = smoothstep(0.6, 0.85, ripple + rapids * 0.16) * (0.03 + rapids * 0.5)
  lapping = smoothstep(0.4 + ripple * 1.6, 0, depth) * 0.4
  (body * (0.8 + ripple * 0.4)).mix(foam, max(whitecaps, lapping))
}

// Ripples that were carried along for ever would be sheared to threads. So two sets take turns,
// and each starts afresh while it's faded out.
fn drifting_ripples(at: Vec2, current: Vec2, time: F32) -> F32 {
  age = fract(time + noise(at / 60))
  first = streaks(at - current * (age - 0.5) * 0.7, current)
  second = streaks(at - current * (fract(age + 0.5) - 0.5) * 0.7 + 57, current)
  mix(first, second, (age * 2 - 1).abs())
}

// Noise that's smeared along the current.
fn streaks(at: Vec2, current: Vec2) -> F32 {
  (here, step) = (at / 2.6, current / 50)
  (noise(here) + noise(here + step) + noise(here - step) + noise(at / 13)) * 0.36 - 0.22
}
