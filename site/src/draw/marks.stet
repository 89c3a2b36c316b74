// What's drawn over a jam to explain it: the chain from a log to its rock, and the rings of a
// preview and of a pluck.
import gpu
import graphics { RenderPass }
import shading { Quad, Rgb, Vec2, fract, sin, sqrt, srgb, transparent, white }
import ../river/narrows { rocks }
import ../visit/preview { Preview }
import ../visit/visit { Release, release_seconds }
import ./view { View, from_segment, shadow }

const thread = srgb(0x5fe8ff)

// A preview's ring swells and shrinks by this many pixels, and every ring has a dark outline that
// reaches this far from its middle.
const pulse_pixels: F32 = 1
const outline_pixels: F32 = 2

data Link { from: Vec2, to: Vec2, number: F32 }

// A pulse runs along the chain toward the rock, so that it leads the eye to the key log.
pub fn draw_preview(edit pass: RenderPass, shown: Preview, view: View) {
  rock = rocks[shown.target.rock].at
  links = gpu.Buffer.of(List.filled_by(shown.chain.size, k => Link {
    from: shown.chain[k],
    to: shown.chain.get(k + 1) else rock,
    number: F32(k),
  }))

  draw_links(edit pass, links, 2.4, shadow, shadow, view)
  draw_links(edit pass, links, 1.1, thread, white, view)
  radius = preview_radius(pulse_pixels * sin(view.time * 6), view.pixel)
  draw_rings(edit pass, [Ring { at: shown.at, radius, opacity: 1 }], view)
}

// The ring clears its log, whose size is in the map's units, by seven pixels at any zoom.
fn preview_radius(extra_pixels: F32, pixel: F32) -> F32 { 4 + (7 + extra_pixels) * pixel }

// How far a preview's ring gets from its log, at the top of its pulse and with its outline.
pub fn widest_ring(pixel: F32) -> F32 { preview_radius(pulse_pixels + outline_pixels, pixel) }

fn draw_links(
  edit pass: RenderPass,
  links: gpu.Buffer<Link>,
  pixels: F32,
  color: Rgb,
  pulse: Rgb,
  view: View,
) {
  radius = pixels * view.pixel
  pass.draw_quads(
    links,
    :alpha,
    link => Quad.stroke(link.from, link.to, radius + view.pixel),
    (pixel, link) => {
      distance = from_segment(pixel.position_2d(), link.from, link.to)
      color.mix(pulse, fract(link.number / 8 - view.time * 1.5).powi(3))
        .with_alpha(view.cover(distance - radius))
    },
  )
}

// Rings spread from a plucked log, and go farther the more it freed.
pub fn draw_release(edit pass: RenderPass, release: Release, view: View) {
  rings = List.filled_by(3, k => {
    progress = (release.age / release_seconds * 2 - F32(k) * 0.12).clamp(0, 1)
    radius = sqrt(progress) * (12 + sqrt(F32(release.count)) * 1.6)
    Ring { at: release.at, radius, opacity: (1 - progress).powi(2) * 0.8 }
  })

  draw_rings(edit pass, rings, view)
}

data Ring { at: Vec2, radius: F32, opacity: F32 }

fn draw_rings(edit pass: RenderPass, rings: [Ring], view: View) {
  pass.draw_quads(
    gpu.Buffer.of(rings),
    :premultiplied,
    ring => Quad.square(ring.at, ring.radius + (outline_pixels + 1) * view.pixel),
    (pixel, ring) => {
      distance = ((pixel.position_2d() - ring.at).length() - ring.radius).abs()
      var picture = transparent
      view.paint(edit picture, distance - outline_pixels * view.pixel, shadow, opacity: 0.7)
      view.paint(edit picture, distance - view.pixel, white)
      picture * ring.opacity
    },
  )
}
