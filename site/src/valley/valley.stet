// The whole world, with nothing about how it's drawn. This decides when logs move from one place to
// another, and the Drive keeps the rules about them.
import random { Rng }
import shading { Vec2 }
import ../river/bed { Bed }
import ../river/course { stations }
import ../river/narrows { Narrows, rocks }
import ../rules/drive { Drive, is_release }
import ../rules/jam { key_slot }
import ../rules/ledger { Timber }
import ../rules/owners { Owner }
import ../rules/waters { Waters }
import ./booms { Boom, BoomId }
import ./drift { Crowd, Drifter }
import ./mills { Output }
import ./piles { Pile }
import ./tangle { Tangle }

pub const logs_per_owner = 25_000

// Under a jam, the water has this part of its speed.
const seepage: F32 = 0.25

// A jam that breaks sweeps its narrows clear for this many steps.
const clear_steps = 12 * drift.steps_per_second

pub type Valley {
  pub readonly bed: Bed,
  pub readonly drive: Drive,
  pub readonly waters: Waters,
  pub readonly piles: List<Pile>,
  pub readonly drifters: List<Drifter> = [],
  pub readonly steps: Int = 0,
  pub readonly tangle: Tangle = Tangle(),
  pub readonly booms: List<Boom> = booms.moorings.map(mooring => Boom(mooring)),
  pub readonly outputs: List<Output> = List.filled(mills.all.size, Output {}),
  pub readonly blasted: Narrows? = none,
  clear_until: List<Int> = List.filled(Narrows.all.size, 0),
  crowd: Crowd = Crowd(),
  rng: Rng,
}
  // The logs that lie in a jam are the ones that the Drive has there.
  claim tangle.mirrors(@tangle.lodged, @drive.jams)
  // No log is ever jammed on a rock that has been blown up.
  claim if @blasted is some(place) { tangle.is_clear(@drive.jams, place) }

pub fn Valley.new(seed: Int, cut: Size = logs_per_owner) -> Valley {
  var rng = random.new(seed), drive = Drive(rocks.size), all_piles = List<Pile>()
  for owner in Owner.all {
    all_piles.append(piles.cut(edit drive, owner, cut, edit rng))
  }

  waters = Waters(List.filled_by(stations.size, k => course.downstream_of(k)), course.dam_of)
  Valley { bed: Bed(), drive, waters, piles: all_piles, rng }
}

pub fn Valley.toggle_dam(edit self, owner: Owner) {
  @waters.set_gate(owner, not @waters.dam(owner).is_open)
}

pub fn Valley.swing_boom(edit self, boom: BoomId, swing: F32) { @booms[boom].swing_to(swing) }

pub fn Valley.toggle_boom(edit self, boom: BoomId) {
  @swing_boom(boom, if @booms[boom].is_out() { 0 } else { 1 })
}

// Takes up to `count` logs from an owner's piles, and scatters them on the water between two
// stations, most thickly in the middle.
pub fn Valley.scatter(edit self, owner: Owner, count: Size, from: Size, to: Size) {
  owned = List.filled_by(@piles.size, k => k).filter(k => @piles[k].owner == owner)
  for k in 0..count {
    station = stations[(@rng.between(from, to) + @rng.between(from, to)) / 2]
    (across, along) = @rng.float32_pair()
    at = station.beside((across * 2 - 1) * (station.radius - 5))
      + station.heading * (along * course.station_spacing)
    if not @bed.floats_logs(at) { continue }

    log = @piles[owned[k % owned.size]].logs.pop() else continue
    @launch(Drifter(log, owner, at, @bed.at(at).current, station.heading))
  }
}

fn Valley.launch(edit self, drifter: Drifter) {
  @drive.launch(drifter.log)
  @drifters.push(drifter)
}

// Returns how many logs came free.
pub fn Valley.pluck(edit self, rock: Size, slot: Size) -> Size {
  // Just the previewed logs come free, both in the ledger and on the water.
  spec previewed = old @drive.jams[rock].preview(slot)
  claim is_release(old @drive.ledger.logs, @drive.ledger.logs, rock, previewed)
  claim @drifters.map(drifter => Int(drifter.log))
    == (old @drifters).map(drifter => Int(drifter.log))
      + tangle.logs_in(old @drive.jams[rock], previewed)
  claim result == previewed.count(is_freed => is_freed)

  freed = @tangle.pluck(edit @drive, rock, slot)
  if slot == key_slot {
    @clear_until[Int(rocks[rock].narrows)] = @steps + clear_steps
  }

  @drifters.extend(freed)
  freed.size
}

// Leaves open water where a narrows' rocks stood. Any jam has to be off them first.
pub fn Valley.blast(edit self, place: Narrows) {
  proved require @blasted is none and tangle.is_clear(@drive.jams, place)
  claim identical(self, Valley { ..old self, blasted: place, bed: @bed })

  (@blasted, @bed) = (place, Bed(blasted: place))
}

// The part of the cut that has been milled, from 0 to 1.
pub fn Valley.progress(self) -> F32 { F32(@milled()) / F32(max(@drive.ledger.logs.size, 1)) }

pub fn Valley.is_done(self) -> Bool { @milled() == @drive.ledger.logs.size }

fn Valley.milled(self) -> Int { Owner.all.sum(owner => @drive.ledger.account(owner).milled) }

// The time in seconds, for animation. It starts again each hour, since an F32 has few digits.
pub fn Valley.clock(self) -> F32 {
  F32(@steps % (3600 * drift.steps_per_second)) * drift.step_seconds
}

// No log has been added, lost or branded anew, and none has left a jam or a mill.
pub spec fn is_drift(before: [Timber], after: [Timber]) -> Bool {
  after.size == before.size and every id, log in before {
    after[id].owner == log.owner and (log.place is :banked | :afloat or after[id] == log)
  }
}

pub fn Valley.step(edit self) {
  claim @blasted == old @blasted
  claim is_drift(old @drive.ledger.logs, @drive.ledger.logs)

  @steps += 1
  @waters.step()
  for edit boom in @booms { boom.step() }
  for edit output in @outputs { output.step() }
  @roll_logs_in()
  @float_logs()
}

fn Valley.roll_logs_in(edit self) {
  for k in 0..@piles.size {
    invariant is_drift(old @drive.ledger.logs, @drive.ledger.logs)

    swell = @waters.swell(@piles[k].station)
    if @piles[k].roll(swell, edit @rng) is some(drifter) { @launch(drifter) }
  }
}

// The logs that stay afloat keep their order, or they'd flicker where they overlap.
fn Valley.float_logs(edit self) {
  var drifters = replace(edit @drifters, [])
  @crowd.recount(drifters)
  for edit drifter in drifters { @carry(edit drifter) }

  drifters.retain(drifter => not @take_out(drifter))
  @drifters = drifters
}

fn Valley.carry(edit self, edit drifter: Drifter) {
  var water = @water_at(drifter)
  if booms.at_station[@bed.cells[drifter.cell].station] is some(boom) {
    water = @booms[boom].guide(edit drifter, @bed, water)
  }

  drifter.follow(water)
  drifter.advance(@bed)
}

fn Valley.water_at(self, drifter: Drifter) -> Vec2 {
  here = @bed.cells[drifter.cell]
  shove = @crowd.shove(drifter.cell)
  if mills.pond_at(drifter.at, here.station) is some(mill) {
    return mill.pull(drifter.at) + here.current * 0.3 + shove
  }

  water = here.current * (1 + 0.45 * min(@waters.swell(here.station), 1.5)) + shove
  if @tangle.covers(drifter.cell) { water * seepage } else { water }
}

// Returns whether a jam or a mill took the log.
fn Valley.take_out(edit self, drifter: Drifter) -> Bool {
  claim is_drift(old @drive.ledger.logs, @drive.ledger.logs)

  station = @bed.cells[drifter.cell].station
  if narrows.at_station[station] is some(place) { return @lodge(drifter, place) }

  mill = mills.pond_at(drifter.at, station) else return false
  if not mill.can_take(drifter.at) { return false }
  @drive.saw(drifter.log, mill.owner)
  @outputs[Int(mill.owner)].add_log()
  true
}

fn Valley.lodge(edit self, drifter: Drifter, place: Narrows) -> Bool {
  if @blasted == place { return false }
  if drifter.freed_from == place or @steps < @clear_until[Int(place)] { return false }
  match tangle.jammed_rock(@drive, place) {
    some(rock) => @tangle.snag(edit @drive, rock, drifter, @steps, edit @rng)
    none => @tangle.strand(edit @drive, place, drifter, @steps, edit @rng)
  }
}
