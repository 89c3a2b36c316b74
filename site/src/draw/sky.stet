// What passes over the valley: clouds, and geese on their way north.
import gpu
import graphics { RenderPass }
import shading { Quad, Rgb, Vec2, direction, fract, random, rgb, sin, smoothstep, srgb, vec2 }
import ../river/map
import ./view { View, from_segment, rough_noise, shadow, shadow_fall, turned_back }

const sunlight = rgb(1, 0.97, 0.9)
const cloud_shade = rgb(0.66, 0.74, 0.85)
const plumage = srgb(0xfbfaf4)

const skein_size = 13
const crossing_seconds: F32 = 60
const flying_height: F32 = 70

pub fn draw(edit pass: RenderPass, view: View) {
  draw_geese(edit pass, view)
  draw_daylight(edit pass, view)
}

// The sun is warm, and the shade of a cloud is cool.
fn draw_daylight(edit pass: RenderPass, view: View) {
  pass.fill_with_alpha(:multiply, pixel => {
    cloud = rough_noise((pixel.position_2d() - vec2(9, 3) * view.time) / 420)
    vignette = 1 - (pixel.uv - 0.5).length_squared().powi(2) * 1.5
    (sunlight.mix(cloud_shade, smoothstep(0.52, 0.72, cloud)) * vignette).opaque()
  })
}

data Goose { at: Vec2, heading: Vec2, flap: F32, color: Rgb = plumage, opacity: F32 = 1 }

// The time alone says where they are, and each skein takes a new line.
fn skein(time: F32) -> List<Goose> {
  crossings = time / crossing_seconds
  heading = direction(-2.3 + random(crossings.to_int_clamped()) * 1.5)
  leader = map.size / 2 + heading * ((fract(crossings) - 0.5) * 2800)
  List.filled_by(skein_size, k => {
    place = F32(k - skein_size / 2)
    offset = vec2(place.abs() * -15, place * 12 + sin(time * 0.7 + place) * 2)
    Goose { at: leader + offset.rotate(heading), heading, flap: sin(time * 7 + place) }
  })
}

fn draw_geese(edit pass: RenderPass, view: View) {
  geese = skein(view.time)
  shadows = geese.map(goose => Goose {
    ..goose,
    at: goose.at + shadow_fall * flying_height,
    color: shadow,
    opacity: 0.3,
  })

  pass.draw_quads(
    gpu.Buffer.of(shadows + geese),
    :alpha,
    goose => Quad.square(goose.at, 11),
    (pixel, goose) => {
      at = turned_back(pixel.position_2d() - goose.at, goose.heading)
      body = from_segment(at, vec2(-3, 0), vec2(5.5, 0)) - 1.3 + at.x.abs() * 0.17
      wing = from_segment(vec2(at.x, at.y.abs()), vec2(0.5, 0), vec2(-2, 6 + goose.flap * 2))
        - 1.5
        + at.y.abs() * 0.15
      goose.color.with_alpha(view.cover(min(body, wing)) * goose.opacity)
    },
  )
}
