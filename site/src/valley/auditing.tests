// What has to be true of any valley, at any moment, and isn't proved.
import ../river/narrows { Narrows, rocks }
import ../rules/owners { Owner }
import ./drift
import ./valley { Valley }

pub fn expect_sound(valley: Valley) {
  expect_ledger_matches(valley)
  expect_heaps_match(valley)
  for mill in Owner.all {
    expect valley.outputs[Int(mill)].sawn
      == valley.drive.ledger.logs.count(log => log.place == :milled(mill))
    sawn = valley.drive.ledger.sawn_at(mill)
    expect sawn.own + sawn.strays == valley.outputs[Int(mill)].sawn
  }

  var jammed = List<Narrows>()
  for rock, jam in valley.drive.jams {
    if jam.log_count() == 0 { continue }
    expect not jammed.has(rocks[rock].narrows) and rocks[rock].narrows != valley.blasted
    jammed.push(rocks[rock].narrows)
    expect_logs_touch(valley, rock)
  }
}

// Every log is just where the ledger says: once in a pile, on the water or in a jam, or else sawn.
fn expect_ledger_matches(valley: Valley) {
  logs = valley.drive.ledger.logs
  var sightings = List.filled(logs.size, 0)
  for pile in valley.piles {
    for log in pile.logs {
      expect logs[log].place is :banked and logs[log].owner == pile.owner
      sightings[log] += 1
    }
  }

  for drifter in valley.drifters {
    expect logs[drifter.log].place is :afloat and logs[drifter.log].owner == drifter.owner
    expect valley.bed.at(drifter.at).shore < 0 and valley.bed.floats_logs(drifter.at)
    sightings[drifter.log] += 1
  }

  for rock, jam in valley.drive.jams {
    for slot, lodged in valley.tangle.lodged[rock] {
      if not jam.holds(slot) { continue }
      expect logs[lodged.struck.log].place == :jammed(rock, slot)
      expect logs[lodged.struck.log].owner == lodged.struck.owner
      sightings[lodged.struck.log] += 1
    }
  }

  for id, log in logs { expect sightings[id] == Int(log.place is not :milled(_)) }
}

// Each jammed log lies in the shallows, against what it rests on, and wasn't freed from there
// before.
fn expect_logs_touch(valley: Valley, rock: Size) {
  (lodged, place) = (valley.tangle.lodged[rock], rocks[rock].narrows)
  for k, slot in valley.drive.jams[rock].slots {
    if not slot.is_held { continue }
    log = lodged[k].struck
    expect narrows.at_station[valley.bed.at(log.at).station] == place and log.freed_from != place
    match slot.support {
      :rock => expect (log.at - rocks[rock].at).length() < rocks[rock].radius + drift.half_length
      :logs(a, b) => expect [a, b].all(other => (log.at - lodged[other].struck.at).length() < 9.5)
    }
  }
}

// The water is slowed under each jammed log, and nowhere else.
fn expect_heaps_match(valley: Valley) {
  var is_covered = List.filled(valley.bed.cells.size, false)
  for rock, jam in valley.drive.jams {
    for slot, lodged in valley.tangle.lodged[rock] {
      if jam.holds(slot) { is_covered[lodged.struck.cell] = true }
    }
  }

  for cell, expected in is_covered { expect valley.tangle.covers(cell) == expected }
}
