// The labels of a preview and of a pluck. Each stands by its log, unless that would hide something.
import page
import shading { Vec2 }
import ../draw/marks
import ../river/narrows { Narrows }
import ../rules/owners { Owner }
import ../visit/report { Report }
import ./panel
import ./pin { Pin }
import ./room { Area }
import ./stage
import ./wording { count_of_logs }

// A label stays this many pixels from everything else.
const gap = 3

const kept_clear: List<Text> = Owner.all.flat_map(owner => [
  ".dam.{owner.name}",
  ".boom.{owner.name}",
  ".mill.{owner.name}",
])
  + Narrows.all.map(place => ".jam.{place.name}")
  + [".panel", ".drawer"]

// How many pixels a label has been moved from its usual spot.
data Offset { x: Int = 0, y: Int = 0 }

pub view Labels(report: Report) {
  var preview_offset = Offset {}
  var release_offset = Offset {}

  // The sizes of the words depend on the device's fonts, so they're measured.
  task make_room {
    run while report.preview is not none or report.release is not none
    restart on report, stage.camera, panel.shows_table

    await next_draw()
    var taken = kept_clear.filter_map(selector => measure(selector))
    if report.preview is some(preview) {
      taken.push(ring_at(preview.at))
      @preview_offset = place_label(".preview-spot", preview.at, edit taken)
    }

    if report.release is some(release) {
      @release_offset = place_label(".release-spot", release.at, edit taken)
    }
  }

  if report.preview is some(preview) {
    <Pin at={preview.at}>
      <div class="preview-spot">
        <p
          class="callout preview"
          class.key={preview.is_key}
          style.translate="{@preview_offset.x}px {@preview_offset.y}px"
        >
          if preview.is_key { "The key log! " }
          "Frees {count_of_logs(preview.count)}"
        </p>
      </div>
    </Pin>
  }

  <div role="status">
    if report.release is some(release) {
      <Pin at={release.at}>
        <div class="release-spot">
          <p class="callout release" style.translate="{@release_offset.x}px {@release_offset.y}px">
            "{count_of_logs(release.count)} came free"
          </p>
        </div>
      </Pin>
    }
  </div>
}

// Adds the label's place to what's taken. If its log is out of the window, or there's no room
// anywhere, it stays at its usual spot.
fn place_label(spot: Str, log: Vec2, edit taken: List<Area>) -> Offset {
  if not stage.camera.shows(log) { return Offset {} }

  (width, height) = Window.size()
  wanted = measure(spot, margin: gap) else return Offset {}
  found = room.find(wanted, Area { x: 0, y: 0, width, height }, taken) else wanted
  taken.push(found)
  Offset { x: found.x - wanted.x, y: found.y - wanted.y }
}

fn measure(selector: Str, margin: Int = 0) -> Area? {
  box = try page.rect(selector)
  Area {
    x: whole(box.x) - margin,
    y: whole(box.y) - margin,
    width: whole(box.width) + 2 * margin,
    height: whole(box.height) + 2 * margin,
  }
}

fn ring_at(at: Vec2) -> Area {
  scale = stage.camera.scale()
  (center, radius) = (stage.camera.to_window(at), whole(F64(marks.widest_ring(1 / scale) * scale)))
  Area {
    x: whole(F64(center.x)) - radius,
    y: whole(F64(center.y)) - radius,
    width: 2 * radius,
    height: 2 * radius,
  }
}

fn whole(pixels: F64) -> Int { pixels.round().to_int() else panic("no size") }
