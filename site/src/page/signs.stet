// The labels and buttons that stand on the map.
import shading { Vec2, vec2 }
import ../river/narrows { Narrows }
import ../visit/report { AimReport, JamReport, Report }
import ./stage

table sign_of(place: Narrows) -> Vec2 {
  :needle  => vec2(775, 215)
  :hogback => vec2(960, 565)
  :gorge   => vec2(1040, 135)
}

fn logs(count: Int) -> Text {
  if count == 1 { "1 log" } else { "{count.with_commas()} logs" }
}

pub view Signs(report: Report) {
  for jam in report.jams { <JamSign jam={jam} aim={report.aim}/> }

  if report.aim is some(aim) {
    <Pin at={aim.at}>
      <p class="callout aim" class.key={aim.is_key}>
        if aim.is_key { "The key log! " }
        "Frees {logs(aim.count)}"
      </p>
    </Pin>
  }

  <div role="status">
    if report.release is some(release) {
      <Pin at={release.at}><p class="callout release">"{logs(release.count)} came free"</p></Pin>
    }
  </div>
}

view JamSign(jam: JamReport, aim: AimReport?) {
  live is_found = aim is some(shown) and shown.is_key and shown.place == jam.place

  <Pin at={sign_of(jam.place)}>
    <button class="sign jam {jam.place.name}" on.click={stage.send(:tap_key_log(jam.place))}>
      <b>{jam.place.title}</b>
      <span class="count">"{logs(jam.count)} jammed"</span>
      <small>
        if @is_found { "Pluck it" } else { "Show the key log" }
      </small>
    </button>
  </Pin>
}

// Centers something on a point of the map.
view Pin(at: Vec2, children: view()) {
  live pixel = stage.camera.to_window(at)

  <div class="pin" style.left="{F64(@pixel.x).round()}px" style.top="{F64(@pixel.y).round()}px">
    children()
  </div>
}
