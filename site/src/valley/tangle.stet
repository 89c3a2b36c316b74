// Where the jammed logs lie, and what a floating log runs into. The Drive has what rests on what.
import random { Rng }
import shading { Vec2, direction }
import ../river/bed
import ../river/narrows { Narrows, rocks }
import ../rules/drive { Drive, is_release }
import ../rules/jam { Jam, Support }
import ./drift { Drifter, half_length }

// Logs heap up this high in one of the bed's cells. After that they're swept underneath.
const highest_heap = 3

// At each step, a log has these chances of lodging on a bare rock, at the edge of a jam, and inside
// one. The edge's is low, so that a jam packs tight before it spreads.
const rock_grip = 0.03
const edge_grip = 0.07
const heap_grip = 0.5

// How often a log that touches two others rests on both.
const second_support_chance = 0.3

// The jammed logs in one cell. `top` is the slot of the latest.
data Heap { rock: Size, top: Size, height: Int }

// A jammed log, as it was when it struck at step `since`, and the axis that it then slewed to.
pub data Lodged { struck: Drifter, axis: Vec2, since: Int }

// `lodged` has a list for each rock, with an item for each of its jam's slots.
pub type Tangle { pub readonly lodged: List<List<Lodged>>, heaps: List<Heap?> }

// Each jammed log has the same slot here as it has in the Drive.
pub spec fn mirrors(lodged: [List<Lodged>], jams: [Jam]) -> Bool {
  lodged.size == jams.size and every rock, jam in jams {
    lodged[rock].size == jam.slots.size and every at, slot in jam.slots {
      not slot.is_held or lodged[rock][at].struck.log == slot.log
    }
  }
}

pub fn Tangle.new() -> Tangle {
  Tangle { lodged: List.filled(rocks.size, []), heaps: List.filled(bed.columns * bed.rows, none) }
}

pub fn Tangle.covers(self, cell: Size) -> Bool { @heaps[cell] is not none }

// No log is jammed on any of a narrows' rocks.
pub spec fn is_clear(jams: [Jam], place: Narrows) -> Bool {
  every k, jam in jams { rocks.get(k)?.narrows != place or jam.slots.is_empty() }
}

// The rock that a narrows is jammed on. Once it has a jam, logs glance off its other rocks.
pub fn jammed_rock(drive: Drive, place: Narrows) -> Size? {
  claim (result is none) == is_clear(drive.jams, place)

  for k, rock in rocks {
    if rock.narrows == place and not drive.jams[k].slots.is_empty() { return k }
  }

  none
}

// Makes this the key log of a new jam if it strands on one of a narrows' rocks, and returns whether
// it did.
pub fn Tangle.strand(
  edit self,
  edit drive: Drive,
  place: Narrows,
  drifter: Drifter,
  now: Int,
  edit rng: Rng,
) -> Bool {
  proved require mirrors(@lodged, drive.jams)
  claim mirrors(@lodged, drive.jams)

  rock = rocks.find_where(
    each => each.narrows == place and (each.at - drifter.at).length() < each.radius + half_length
  ) else return false
  toward = (rocks[rock].at - drifter.at).normalize_or_zero()
  if toward.dot(drifter.velocity) < 10 or not rng.chance(rock_grip) { return false }
  @lodge(edit drive, rock, :rock, Lodged { struck: drifter, axis: toward, since: now })
  true
}

// Adds a log to a rock's jam if it catches on the logs there, and returns whether it did.
pub fn Tangle.snag(
  edit self,
  edit drive: Drive,
  rock: Size,
  drifter: Drifter,
  now: Int,
  edit rng: Rng,
) -> Bool {
  proved require mirrors(@lodged, drive.jams)
  claim mirrors(@lodged, drive.jams)

  if @heaps[drifter.cell]?.height == highest_heap { return false }
  (on, also_on) = @contacts(rock, drifter) else return false
  if not rng.chance(if @covers(drifter.cell) { heap_grip } else { edge_grip }) { return false }

  support: Support = :logs(on, if rng.chance(second_support_chance) { also_on } else { on })
  axis = drifter.axis.rotate(direction(F32(rng.float()) * 2.4 - 1.2))
  @lodge(edit drive, rock, support, Lodged { struck: drifter, axis, since: now })
  true
}

// The first and the last of the jammed logs that are ahead of this one, beside it or under it.
fn Tangle.contacts(self, rock: Size, drifter: Drifter) -> (Size, Size)? {
  ahead = drifter.velocity.normalize_or_zero() * half_length
  var found: (Size, Size)? = none
  for offset in [ahead, ahead.perpendicular(), ahead.perpendicular() * -1, Vec2.zero()] {
    if @heaps[bed.cell_at(drifter.at + offset)] is some(heap) and heap.rock == rock {
      found = (found?.0 else heap.top, heap.top)
    }
  }

  found
}

fn Tangle.lodge(edit self, edit drive: Drive, rock: Size, support: Support, log: Lodged) {
  proved require mirrors(@lodged, drive.jams)
  claim mirrors(@lodged, drive.jams)

  slot = drive.lodge(log.struck.log, rock, support)
  @lodged[rock].push(log)
  @heap_up(rock, slot)
}

fn Tangle.heap_up(edit self, rock: Size, slot: Size) {
  claim identical(@lodged, old @lodged)

  cell = @lodged[rock][slot].struck.cell
  @heaps[cell] = Heap { rock, top: slot, height: (@heaps[cell]?.height else 0) + 1 }
}

// The logs that are in the marked slots of a jam.
pub spec fn logs_in(jam: Jam, is_marked: [Bool]) -> [Int] {
  require is_marked.size <= jam.slots.size
  claim result.size == is_marked.count(each => each)

  if is_marked.is_empty() { return [] }
  last = is_marked.size - 1
  earlier = logs_in(jam, is_marked[..last])
  if is_marked[last] { earlier + [jam.slots[last].log] } else { earlier }
}

// Returns the logs that came free.
pub fn Tangle.pluck(edit self, edit drive: Drive, rock: Size, plucked: Size) -> List<Drifter> {
  proved require mirrors(@lodged, drive.jams)
  claim mirrors(@lodged, drive.jams)

  spec previewed = old drive.jams[rock].preview(plucked)
  claim is_release(old drive.ledger.logs, drive.ledger.logs, rock, previewed)
  claim result.map(drifter => Int(drifter.log)) == logs_in(old drive.jams[rock], previewed)

  is_freed = drive.pluck(rock, plucked)
  var freed = List<Drifter>()
  for slot, log in @lodged[rock] {
    invariant freed.map(drifter => Int(drifter.log))
      == logs_in(old drive.jams[rock], is_freed[..slot])

    @heaps[log.struck.cell] = none
    if is_freed[slot] {
      freed.push(Drifter {
        ..log.struck,
        velocity: Vec2.zero(),
        axis: log.axis,
        rush: 1,
        freed_from: rocks[rock].narrows,
      })
    }
  }

  @lodged[rock].truncate(drive.jams[rock].slots.size)
  for slot in 0..@lodged[rock].size {
    if drive.jams[rock].holds(slot) { @heap_up(rock, slot) }
  }

  freed
}
