// Draws the valley, from the ground up.
import browser
import gpu
import graphics { Frame, RenderPass, Sampler, Texture }
import shading { Camera2d, Vec2, sin, vec2, black, noise, rgba, transparent }
import ../river/bed { Bed }
import ../river/map
import ../river/narrows
import ../valley/valley { Valley }
import ../visit/visit { Visit }
import ./jams
import ./land
import ./logs
import ./marks
import ./sawmills
import ./view { View }
import ./water { Water }
import ./works

// All that stays on the GPU from frame to frame.
pub type Scene { bed: Texture, banked: gpu.Buffer<logs.Banked>, rocks: gpu.Buffer<narrows.Rock> }

pub fn Scene.new(valley: Valley) -> Scene {
  Scene {
    bed: picture_of(valley.bed),
    banked: logs.tops_of(valley.piles),
    rocks: gpu.Buffer.of(narrows.rocks),
  }
}

// Red is the distance to the shore, green and blue are the current, and alpha is the shoal.
fn picture_of(river: Bed) -> Texture {
  cells = gpu.Buffer.of(
    river.cells.map(cell => rgba(cell.shore, cell.current.x, cell.current.y, cell.shoal))
  )
  graphics.create_texture_by_drawing(
    bed.columns,
    bed.rows,
    transparent,
    (edit pass) => pass.fill_with_alpha(
      :replace,
      pixel => cells.items()[pixel.row() * bed.columns + pixel.column()],
    ),
    sampler: Sampler { repeats: false, mipmaps: false },
  )
}

pub fn Scene.draw(self, canvas: HTMLCanvasElement, camera: Camera2d, visit: Visit) {
  valley = visit.valley
  var frame = Frame.new(canvas)
  view = View {
    camera,
    pixel: camera.size.y / F32(frame.height),
    time: valley.clock() + visit.lag,
    thaw: valley.progress(),
  }

  swells = water.picture_of_swells(edit frame, valley.waters)
  frame.render_to_screen(black, (edit pass) => {
    pass.camera = camera
    @draw_ground(edit pass, swells, view)
    logs.draw_banked(edit pass, @banked, valley.piles, view)
    logs.draw_afloat(edit pass, valley.drifters, visit.lag, view)
    works.draw_dams(edit pass, valley.waters, view)
    works.draw_booms(edit pass, valley.booms, view)
    jams.draw_rocks(edit pass, @rocks, view)
    jams.draw_logs(edit pass, valley, visit.preview, view)
    sawmills.draw(edit pass, valley.outputs, view)
    if visit.release is some(release) { marks.draw_release(edit pass, release, view) }
    if visit.preview is some(shown) { marks.draw_preview(edit pass, shown, view) }
  })
}

fn Scene.draw_ground(self, edit pass: RenderPass, swells: Texture, view: View) {
  pass.fill(pixel => {
    at = pixel.position_2d()
    cell = @bed.sample(onto_map(at) / map.size)
    swell = swells.sample(at / map.size).r
    shore = cell.r + noise(at / 9) * 2 - 2.5 - swell * 4
    wetness = view.cover(shore)

    var color = black
    if wetness < 1 { color = land.color_at(at, shore, view) }
    if wetness > 0 {
      color = color.mix(
        Water { depth: -shore, current: cell.gb(), shoal: cell.a, swell }.color_at(at, view),
        wetness,
      )
    }

    color
  })
}

// Beyond the map, its edge is drawn out in waves, so that the rills go winding on.
fn onto_map(at: Vec2) -> Vec2 {
  (low, high) = (vec2(6, 6), map.size - 6)
  beyond = at - at.max(low).min(high)
  (at + vec2(sin(beyond.y / 60).powi(2), sin(beyond.x / 60).powi(2)) * 30).max(low).min(high)
}
