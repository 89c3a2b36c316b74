import ../river/narrows { Narrows }
import ../rules/jam { key_slot }
import ../valley/opening
import ../valley/places { rock_of_jam }
import ../visit/preview { Target }

test "with no preview, each jammed log is drawn once, in its own paint, and neither lit nor dimmed" {
  valley = opening.under_way(1)
  poses = poses_of(valley, none)
  var jammed = 0
  for log in valley.drive.ledger.logs {
    :jammed(rock, slot) = log.place else continue
    at = valley.tangle.lodged[rock][slot].struck.at
    expect poses.filter(pose => pose.at == at).map(pose => (pose.owner, pose.glow))
      == [(log.owner, 0)]
    jammed += 1
  }

  expect poses.size == jammed and jammed > 1000
}

test "the lit logs are the ones that a pluck sets afloat, and the rest of their jam is dimmed" {
  opened = opening.under_way(1)
  rock = rock_of_jam(opened, each(Narrows.needle, :hogback, :gorge))
  for slot in [key_slot, 1, 2, 5, 20, 100, opened.drive.jams[rock].slots.size - 1] {
    poses = poses_of(opened, Preview.of(opened, Target { rock, slot }))
    var valley = copy opened
    expect valley.pluck(rock, slot) > 0

    freed = valley.drifters[opened.drifters.size..]
    expect poses.filter(pose => pose.glow > 0).map(pose => pose.at).reversed()
      == freed.map(log => log.at)
    expect poses.count(pose => pose.glow < 0) == valley.drive.jams[rock].log_count()
    expect poses_of(valley, none).map(pose => pose.at)
      == poses.filter(pose => pose.glow <= 0).map(pose => pose.at)
  }
}
