// The valley's ground: gravel by the water, then grass, and old snow on the heights.
import shading { Rgb, Vec2, noise, sin, smoothstep, srgb, vec2 }
import ../river/bed { far_inland }
import ../river/map
import ./view { View, rough_noise }

const new_grass = srgb(0x7fa052)
const old_grass = srgb(0xa3a464)
const forest_floor = srgb(0x40633f)
const gravel = srgb(0xc4b58f)
const wet_gravel = srgb(0x6d6650)
pub const snow = srgb(0xf1f4ef)
const shaded_snow = srgb(0xb4c8d8)

// How thickly the trees grow, from 0 to 1.
pub fn woodland(at: Vec2, shore: F32) -> F32 {
  smoothstep(0.48, 0.72, rough_noise(at / 170 + 31) + 0.2 * shore / far_inland)
}

// The snow lies where this is above 0. It draws back toward the headwaters as it thaws.
pub fn snow_depth(at: Vec2, shore: F32, thaw: F32) -> F32 {
  height = 0.17 - at.x / 2600 + 0.3 * shore / far_inland
  rough_noise(at / 110) + noise(at / 7) * 0.04 + height - 0.77 - thaw * 0.45
}

pub fn color_at(at: Vec2, shore: F32, view: View) -> Rgb {
  sunward_slope = rough_noise(at / 130 + vec2(0.06, 0.04)) - rough_noise(at / 130)
  grain = noise(at / 1.3) * 0.1 + noise(at / vec2(7, 4)) * 0.12
  grass = old_grass.mix(new_grass, smoothstep(0.3, 0.65, rough_noise(at / 60) + view.thaw * 0.25))
  turf = grass.mix(forest_floor, woodland(at, shore)) * (0.88 + grain + sunward_slope * 2.5)

  depth = snow_depth(at, shore, view.thaw)
  drift = shaded_snow.mix(snow, smoothstep(-0.07, 0.04, sunward_slope + min(depth - 0.04, 0)))
  ground = (turf * (1 - 0.25 * smoothstep(-0.07, 0, depth))).mix(drift, smoothstep(0, 0.012, depth))

  beach_width = 1.5 + 11 * noise(at / 47).powi(2)
  beach = wet_gravel.mix(gravel, smoothstep(0, 3, shore)) * (0.8 + grain * 1.8)
  beach.mix(ground, smoothstep(-1, 1.5, shore - beach_width + grain * 8))
}

// Beyond the map, its edge is drawn out in waves, so that the rills go winding on.
pub fn onto_map(at: Vec2) -> Vec2 {
  (low, high) = (vec2(6, 6), map.size - 6)
  beyond = at - at.max(low).min(high)
  (at + vec2(sin(beyond.y / 60).powi(2), sin(beyond.x / 60).powi(2)) * 30).max(low).min(high)
}
