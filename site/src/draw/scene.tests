import ../valley/opening
import ../valley/places { heart_of_the_gorge_jam, minor_gorge_log }
import ../visit/command { Command }

test "the logs on the GPU are only kept from frame to frame while they're still right" {
  frames: List<List<Command>> = [
    [],
    [],
    [:hover(heart_of_the_gorge_jam, 2)],
    [],
    [:toggle_pause],
    [],
    [:hover(minor_gorge_log, 2)],
    [:tap(minor_gorge_log, 2)],
    [],
    [:tap_key_log(:needle)],
    [:tap_key_log(:gorge)],
    [:tap_key_log(:gorge)],
    [:toggle_pause],
    [],
    [],
  ]

  var visit = Visit(opening.under_way(1)), kept = 0
  for commands in frames {
    (stamp, afloat, jammed) =
      (Stamp.of(visit), copy visit.valley.drifters, jams.poses_of(visit.valley, visit.preview))
    visit.run_frame(commands, 0.02)
    if Stamp.of(visit) != stamp { continue }

    expect visit.valley.drifters == afloat and jams.poses_of(visit.valley, visit.preview) == jammed
    kept += 1
  }

  expect kept >= 4
}
