// Draws the valley, from the ground up.
import browser
import gpu
import graphics { Frame, RenderPass, Texture }
import shading { Camera2d, black, noise, rgba, transparent }
import ../river/bed { Bed }
import ../river/map
import ../river/narrows { Narrows }
import ../valley/drift { Drifter }
import ../valley/valley { Valley }
import ../visit/preview { Target }
import ../visit/visit { Visit }
import ./burst
import ./forest
import ./jams
import ./land
import ./logs
import ./marks
import ./sawmills
import ./sky
import ./view { View }
import ./water { Water }
import ./works

// All that stays on the GPU from frame to frame.
pub type Scene {
  ground: Ground,
  banked: gpu.Buffer<logs.Banked>,
  forest: gpu.Buffer<forest.Prop>,
  river: RiverLogs,
}

// This only changes when a narrows is blasted.
type Ground { bed: Texture, rocks: gpu.Buffer<narrows.Rock>, blasted: Narrows? }

fn Ground.of(valley: Valley) -> Ground {
  Ground {
    bed: picture_of(valley.bed),
    rocks: gpu.Buffer.of(narrows.standing_rocks(valley.blasted)),
    blasted: valley.blasted,
  }
}

// Sending the river's logs to the GPU is the costliest part of a frame, so it's only done when
// their `stamp` has changed.
type RiverLogs { afloat: gpu.Buffer<Drifter>, jammed: gpu.Buffer<logs.Pose>, stamp: Stamp }

// The count is here because a pluck can come between two steps.
data Stamp { steps: Int, afloat_count: Size, previewed: Target? }

fn Stamp.of(visit: Visit) -> Stamp {
  Stamp {
    steps: visit.valley.steps,
    afloat_count: visit.valley.drifters.size,
    previewed: visit.preview?.target,
  }
}

fn RiverLogs.of(visit: Visit) -> RiverLogs {
  RiverLogs {
    afloat: gpu.Buffer.of(visit.valley.drifters),
    jammed: gpu.Buffer.of(jams.poses_of(visit.valley, visit.preview)),
    stamp: Stamp.of(visit),
  }
}

pub fn Scene.new(visit: Visit) -> Scene {
  valley = visit.valley
  Scene {
    ground: Ground.of(valley),
    banked: logs.tops_of(valley.piles),
    forest: forest.plant(valley),
    river: RiverLogs.of(visit),
  }
}

// Red is the distance to the shore, green and blue are the current, and alpha is the shoal.
fn picture_of(river: Bed) -> Texture {
  cells = gpu.Buffer.of(
    river.cells.map(cell => rgba(cell.shore, cell.current.x, cell.current.y, cell.shoal))
  )
  picture = graphics.create_writable_texture(bed.columns, bed.rows)
  picture.fill((column, row) => cells.items()[row * bed.columns + column])
  picture
}

pub fn Scene.draw(edit self, canvas: HTMLCanvasElement, camera: Camera2d, visit: Visit) {
  if @ground.blasted != visit.valley.blasted { @ground = Ground.of(visit.valley) }
  if @river.stamp != Stamp.of(visit) { @river = RiverLogs.of(visit) }

  valley = visit.valley
  var frame = Frame.new(canvas)
  view = View {
    camera,
    pixel: camera.size.y / F32(frame.height),
    time: valley.clock() + visit.lag,
    thaw: valley.progress(),
  }

  swells = water.picture_of_swells(edit frame, valley.waters)
  frame.render_to_screen(black, (edit pass) => {
    pass.camera = camera
    @draw_ground(edit pass, swells, view)
    water.draw_wakes(edit pass, @river.afloat, visit.lag)
    logs.draw_afloat(edit pass, @river.afloat, visit.lag, view)
    forest.draw(edit pass, @forest, view)
    logs.draw_banked(edit pass, @banked, valley.piles, view)
    works.draw_dams(edit pass, valley.waters, view)
    works.draw_booms(edit pass, valley.booms, view)
    jams.draw_logs(edit pass, @river.jammed, view)
    jams.draw_rocks(edit pass, @ground.rocks, view)
    sawmills.draw(edit pass, valley.outputs, view)
    sky.draw(edit pass, view)
    if visit.release is some(release) { marks.draw_release(edit pass, release, view) }
    if visit.bursting() is some(place) {
      burst.draw(edit pass, place, visit.seconds_since_blast, view)
    }

    if visit.preview is some(shown) { marks.draw_preview(edit pass, shown, view) }
  })
}

fn Scene.draw_ground(self, edit pass: RenderPass, swells: Texture, view: View) {
  pass.fill(pixel => {
    at = pixel.position_2d()
    cell = @ground.bed.sample(land.onto_map(at) / map.size)
    swell = swells.sample(at / map.size).r
    shore = cell.r + noise(at / 9) * 2 - 2.5 - swell * 4
    wetness = view.cover(shore)

    var color = black
    if wetness < 1 { color = land.color_at(at, shore, view) }
    if wetness > 0 {
      color = color.mix(
        Water { depth: -shore, current: cell.gb(), shoal: cell.a, swell }.color_at(at, view),
        wetness,
      )
    }

    color
  })
}
