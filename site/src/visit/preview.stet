// Choosing a jammed log, and what plucking it would do.
import shading { Vec2 }
import ../river/narrows { Narrows }
import ../rules/drive { Drive }
import ../rules/jam { key_slot }
import ../valley/drift { half_length }
import ../valley/tangle
import ../valley/valley { Valley }

pub data Target { rock: Size, slot: Size }

// `is_freed` has an item for each of the jam's slots. `chain` has the places of the logs that lead
// from the target down to the rock. `pointer` is where the target was picked from, unless a sign
// chose it.
pub data Preview {
  target: Target,
  pointer: Vec2?,
  at: Vec2,
  is_freed: List<Bool>,
  chain: List<Vec2>,
}

// Its log is jammed, and plucking that now would free just what it shows.
pub spec fn Preview.is_true_of(self, drive: Drive) -> Bool {
  drive.jams.get(@target.rock) is some(jam)
    and jam.holds(@target.slot)
    and @is_freed == jam.preview(@target.slot)
}

// Of the logs within reach, this is the oldest, since that tends to hold the most.
pub fn pick(valley: Valley, at: Vec2, reach: F32) -> Target? {
  for rock, logs in valley.tangle.lodged {
    for slot, log in logs {
      offset = at - log.struck.at
      gap = offset - log.axis * offset.dot(log.axis).clamp(-half_length, half_length)
      if gap.length() <= reach and valley.drive.jams[rock].holds(slot) {
        return Target { rock, slot }
      }
    }
  }

  none
}

// No tap lands just where it's meant to, and in a jam the least slip picks another log. So one
// that's close to the log being shown, or to where that was picked from, means that log.
pub fn pick_again(valley: Valley, seen: Preview?, at: Vec2, reach: F32) -> Target? {
  if seen is some(shown) {
    for meant in [shown.at, shown.pointer else shown.at] {
      if (at - meant).length() < reach / 2 { return shown.target }
    }
  }

  pick(valley, at, reach)
}

pub fn key_log(valley: Valley, place: Narrows) -> Target? {
  Target { rock: try tangle.jammed_rock(valley.drive, place), slot: key_slot }
}

// It's none if the log is no longer jammed.
pub fn Preview.of(valley: Valley, target: Target, pointer: Vec2? = none) -> Preview? {
  claim (result is not none) == valley.drive.jams[target.rock].holds(target.slot)
  claim if result is some(shown) { shown.target == target and shown.is_true_of(valley.drive) }

  jam = valley.drive.jams[target.rock]
  logs = valley.tangle.lodged[target.rock]
  if not jam.holds(target.slot) { return none }

  Preview {
    target,
    pointer,
    at: logs[target.slot].struck.at,
    is_freed: jam.preview(target.slot),
    chain: jam.chain(target.slot).map(slot => logs[slot].struck.at),
  }
}

pub fn Preview.count(self) -> Int { @is_freed.count(is_freed => is_freed) }

pub fn Preview.is_key(self) -> Bool { @target.slot == key_slot }
