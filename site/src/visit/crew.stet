// What the river's own crew does while no visitor is driving. They act by commands too.
import ../river/course
import ../river/narrows { Narrows, rocks }
import ../rules/jam { key_slot }
import ../rules/owners { Owner }
import ../rules/waters { pond_capacity }
import ../valley/booms { Boom }
import ../valley/drift { steps_per_second }
import ../valley/tangle
import ../valley/valley { Valley }
import ./command { Command }
import ./preview { Preview }

pub fn orders(valley: Valley, preview: Preview?) -> List<Command> {
  claim not result.has(:start_shift)
  claim every command in result { command is not :blast(_) }

  var commands = List<Command>()
  if dam_to_open(valley) is some(owner) { commands.push(:toggle_dam(owner)) }
  if jam_to_break(valley, preview) is some(place) { commands.push(:tap_key_log(place)) }
  for k, boom in valley.booms {
    commands.push(:swing_boom(k, if is_needed(boom, valley) { 1 } else { 0 }))
  }

  commands
}

// They open one dam at a time, for the owner who has the most logs waiting.
fn dam_to_open(valley: Valley) -> Owner? {
  if Owner.all.any(owner => valley.waters.dam(owner).is_open) { return none }

  ledger = valley.drive.ledger
  Owner.all
    .filter(
      owner => valley.waters.dam(owner).stored == pond_capacity and ledger.account(owner).banked > 0
    )
    .max_by(owner => ledger.account(owner).banked)
}

// They let a jam grow for this many seconds, so that it's worth watching when it goes.
table patience(place: Narrows) -> Int {
  :needle  => 24
  :hogback => 27
  :gorge   => 36
}

// A key log takes two taps, so an onlooker sees its preview first.
fn jam_to_break(valley: Valley, preview: Preview?) -> Narrows? {
  if preview is some(shown) and shown.is_key() { return rocks[shown.target.rock].narrows }

  is_sweeping_up = valley.progress() > 0.9
  for place in Narrows.all {
    rock = tangle.jammed_rock(valley.drive, place) else continue
    age = valley.steps - valley.tangle.lodged[rock][key_slot].since
    if age > (if is_sweeping_up { 4 } else { patience(place) }) * steps_per_second { return place }
  }

  none
}

// They watch this many stations above a boom, whose logs will reach it within about six seconds.
const watched_stations = 24

// A boom's sorters can let about this many of other owners' logs by in that time. It's five seconds
// of their work, at `booms.sorting_rate`.
const sortable_logs = 1100

// A boom is swung in ahead of a rush that would swamp it, unless that has enough of its own logs.
// Each of those is worth two strays to the crew.
fn is_needed(boom: Boom, valley: Valley) -> Bool {
  hinge = course.nearest_on(:main, boom.mooring.hinge)
  var own = 0, others = 0
  for drifter in valley.drifters {
    if not (hinge - watched_stations < valley.bed.cells[drifter.cell].station <= hinge) { continue }
    if drifter.owner == boom.mooring.owner { own += 1 } else { others += 1 }
  }

  others < sortable_logs + own * 2
}
