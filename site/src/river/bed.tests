import ../rules/owners { Owner }
import ./map { Stream }

// Whether a twig that's dropped at a station floats to the end of a stream without touching land.
fn floats_to(bed: Bed, from: Size, goal: Stream) -> Bool {
  var at = stations[from].at
  end = stations[course.mouth_of(goal)].at
  for _ in 0..3000 {
    if bed.at(at).shore >= 0 { return false }
    if (at - end).length() < 40 { return true }
    at += bed.at(at).current * 0.05
  }

  false
}

test "the current leads from every pond to the last mill, and down every race" {
  bed = Bed()
  for owner in Owner.all {
    expect floats_to(bed, course.head_of(:creek(owner)), :main)
    if owner != map.last_owner {
      expect floats_to(bed, course.head_of(:race(owner)) + 7, :race(owner))
    }
  }
}

test "a blast leaves no log aground, and changes the flow only close to its own rocks" {
  place = each(Narrows.all)
  (before, after) = (Bed(), Bed(blasted: place))
  gone = narrows.rocks.filter(rock => rock.narrows == place)
  for k, cell in before.cells {
    expect after.cells[k].floats_logs or not cell.floats_logs
    if gone.all(rock => (center_of(k) - rock.at).length() > 20) {
      expect after.cells[k] == Cell { ..cell, shore: after.cells[k].shore }
    }
  }
}

test "water only ever goes to a later station, which is close by" {
  for k, station in stations {
    if course.downstream_of(k) is some(next) {
      expect next > k and (stations[next].at - station.at).length() < 15
    } else {
      expect station.stream is not :creek(_)
    }
  }
}

expect vec2(F32(columns), F32(rows)) * cell_size == map.size
expect center_of(cell_at(vec2(41, 83))) == vec2(42, 82)
