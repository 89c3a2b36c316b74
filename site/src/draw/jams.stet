// Draws the rocks, and the logs that are jammed against them.
import gpu
import graphics { RenderPass }
import shading { Quad, Rgba, Vec2, noise, smoothstep, srgb, transparent, vec2 }
import ../river/narrows { Rock }
import ../valley/valley { Valley }
import ../visit/preview { Preview }
import ./logs { Pose }
import ./view { View, shadow, shadow_fall }
import ./water { foam }

const dark_stone = srgb(0x4b4f55)
const pale_stone = srgb(0xb9b5a8)

// A log takes this many steps to slew round after it strikes.
const slewing_steps: F32 = 14

// The oldest logs are drawn last, so that the ones that matter most are never buried. In a preview,
// the logs that would come free are lit, and the rest of their jam is dimmed.
pub fn poses_of(valley: Valley, preview: Preview?) -> List<Pose> {
  var poses = List<Pose>()
  for rock, jam in valley.drive.jams {
    for slot in reverse 0..jam.slots.size {
      if not jam.holds(slot) { continue }
      var pose = pose_of(valley, rock, slot)
      if preview is some(shown) and shown.target.rock == rock {
        pose.glow = if shown.is_freed[slot] { 0.7 } else { -0.55 }
      }

      poses.push(pose)
    }
  }

  poses
}

pub fn draw_logs(edit pass: RenderPass, poses: gpu.Buffer<Pose>, view: View) {
  pass.draw_quads(
    poses,
    :premultiplied,
    pose => pose.quad(view),
    (pixel, pose) => pose.color_at(pixel, view),
  )
}

fn pose_of(valley: Valley, rock: Size, slot: Size) -> Pose {
  log = valley.tangle.lodged[rock][slot]
  slewed = smoothstep(0, slewing_steps, F32(valley.steps - log.since))
  axis = if slewed < 1 {
    log.struck.axis.mix(log.axis, slewed).normalize_or_zero()
  } else {
    log.axis
  }

  Pose { owner: log.struck.owner, at: log.struck.at, axis, quirk: log.struck.quirk, tint: 0.1 }
}

pub fn draw_rocks(edit pass: RenderPass, rocks: gpu.Buffer<Rock>, view: View) {
  pass.draw_quads(
    rocks,
    :premultiplied,
    rock => Quad.square(rock.at, rock.radius * 2),
    (pixel, rock) => {
      at = pixel.position_2d() - rock.at
      var picture = transparent
      froth = noise(at * 0.9 - vec2(view.time * 4, 0))
      view.paint(edit picture, at.length() - rock.radius - froth * 1.6, foam, opacity: 0.5)
      paint_boulder(edit picture, at, rock.radius * 0.95, rock.at.x, view)
      picture
    },
  )
}

// `at` is measured from the boulder's center, and `seed` chooses its shape.
pub fn paint_boulder(edit picture: Rgba, at: Vec2, radius: F32, seed: F32, view: View) {
  edge = radius * (0.8 + 0.35 * noise(at.normalize_or_zero() * 1.3 + seed))
  sunward = 0.3 - at.dot(shadow_fall) / radius * 0.7 + noise(at / radius * 2 + seed) * 0.4
  view.paint(
    edit picture,
    (at - shadow_fall * (radius * 0.5)).length() - edge,
    shadow,
    opacity: 0.5,
  )
  view.paint(
    edit picture,
    at.length() - edge,
    dark_stone.mix(pale_stone, max((sunward * 4).floor() / 4, 0)),
  )
}
