// The only ways in which a log can move from the bank to a mill. This ties the ledger to the jams,
// so that what's proved of a jam holds for every log that the ledger calls jammed.
import ./jam { Jam, Slot, Support, held_log_reaches_rock, key_slot, no_slot, reaches_rock }
import ./ledger { Ledger, Place, Timber }
import ./owners { Owner }

// There's one jam for each rock, and it may be empty.
pub type Drive { pub readonly ledger: Ledger, pub readonly jams: List<Jam> }
  // Each log that the ledger calls jammed is held in a jam.
  claim every id, log in @ledger.logs {
    if log.place is :jammed(rock, slot) {
      rock < @jams.size and @jams[rock].holds(slot) and @jams[rock].slots[slot].log == id
    }
  }
  // Each log that a jam holds is there in the ledger, so no two slots hold the same one.
  claim every rock, jam in @jams {
    every at, slot in jam.slots {
      if slot.is_held { is_at(@ledger.logs, slot.log, :jammed(rock, at)) }
    }
  }

spec fn is_at(logs: [Timber], log: Size, place: Place) -> Bool {
  log < logs.size and logs[log].place == place
}

spec fn with_moved(logs: [Timber], log: Size, place: Place) -> [Timber] {
  require log < logs.size

  logs.with_item_at(log, Timber { owner: logs[log].owner, place })
}

spec fn differ_only_at(before: [Jam], after: [Jam], rock: Size) -> Bool {
  after.size == before.size and every other, jam in before { other == rock or after[other] == jam }
}

pub fn Drive.new(rock_count: Size) -> Drive {
  claim result.ledger.logs.is_empty() and result.jams.size == rock_count
  claim every jam in result.jams { jam.slots.is_empty() }

  Drive { ledger: Ledger(), jams: List.filled(rock_count, Jam()) }
}

// Adds a log to the bank, and returns its id. No other method changes how many an owner has cut.
pub fn Drive.cut(edit self, owner: Owner) -> Size {
  claim @ledger.logs == old @ledger.logs + [Timber { owner, place: :banked }]
  claim result == old @ledger.logs.size and @jams == old @jams

  @ledger.cut(owner)
}

pub fn Drive.launch(edit self, log: Size) {
  require log < @ledger.logs.size and @ledger.logs[log].place is :banked
  claim @ledger.logs == with_moved(old @ledger.logs, log, :afloat)
  claim @jams == old @jams

  @ledger.move(log, :afloat)
}

pub fn Drive.saw(edit self, log: Size, mill: Owner) {
  require log < @ledger.logs.size and @ledger.logs[log].place is :afloat
  claim @ledger.logs == with_moved(old @ledger.logs, log, :milled(mill))
  claim @jams == old @jams

  @ledger.move(log, :milled(mill))
}

// Returns the log's slot.
pub fn Drive.lodge(edit self, log: Size, rock: Size, support: Support) -> Size {
  require log < @ledger.logs.size and @ledger.logs[log].place is :afloat
  require rock < @jams.size and @jams[rock].can_bear(support)
  claim @ledger.logs == with_moved(old @ledger.logs, log, :jammed(rock, result))

  // It rests on the support that was given, and every other log rests on what it did before.
  claim @jams[rock].slots == old @jams[rock].slots + [Slot { log, support }]
  claim result == old @jams[rock].slots.size and differ_only_at(old @jams, @jams, rock)

  slot = @jams[rock].slots.size
  @jams[rock].lodge(log, support)
  @ledger.move(log, :jammed(rock, slot))
  slot
}

// Returns which of the jam's slots came free.
pub fn Drive.pluck(edit self, rock: Size, plucked: Size) -> List<Bool> {
  require rock < @jams.size

  // The previewed logs are afloat afterward, and every other log in the river is where it was.
  claim result == old @jams[rock].preview(plucked)
  claim is_release(old @ledger.logs, @ledger.logs, rock, result)

  // The logs that are still jammed rest on what they did before.
  claim every at, slot in @jams[rock].slots {
    if slot.is_held { (old @jams[rock].slots).get(at) == slot }
  }

  claim differ_only_at(old @jams, @jams, rock)

  // The key log leaves its rock bare. After any other, the jam keeps all of its slots.
  claim @jams[rock].slots.size == if plucked == key_slot { 0 } else { old @jams[rock].slots.size }

  slots = copy @jams[rock].slots
  freed = @jams[rock].pluck(plucked)
  for at, slot in slots {
    invariant is_release(old @ledger.logs, @ledger.logs, rock, freed[..at])

    if freed[at] { @ledger.move(slot.log, :afloat) }
  }

  freed
}

// The logs in those slots of one jam have gone afloat, and no other log has moved.
pub spec fn is_release(before: [Timber], after: [Timber], rock: Size, freed: [Bool]) -> Bool {
  after.size == before.size and every id, log in before {
    is_freed = log.place is :jammed(on, slot) and on == rock and slot < freed.size and freed[slot]
    after[id] == if is_freed { Timber { owner: log.owner, place: :afloat } } else { log }
  }
}

// No log hangs in the water with nothing to hold it, whatever has been lodged or plucked.
pub proof fn every_jammed_log_reaches_a_rock(drive: Drive, log: Size) {
  claim if drive.ledger.logs.get(log)?.place is some(:jammed(rock, slot)) {
    reaches_rock(drive.jams[rock].slots, slot, no_slot)
  }

  if drive.ledger.logs.get(log)?.place is some(:jammed(rock, slot)) {
    held_log_reaches_rock(drive.jams[rock], slot)
  }
}
