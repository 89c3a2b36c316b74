// The whole world, with nothing about how it's drawn. This decides when logs move from one place to
// another, and the Drive keeps the rules about them.
import random { Rng }
import shading { Vec2 }
import ../river/bed { Bed }
import ../river/course { stations }
import ../river/narrows { Narrows, rocks }
import ../rules/drive { Drive }
import ../rules/jam { key_slot }
import ../rules/owners { Owner }
import ../rules/waters { Waters }
import ./drift { Crowd, Drifter }
import ./mills
import ./piles { Pile }
import ./tangle { Tangle }

pub const logs_per_owner = 25_000

// Under a jam, the water has this part of its speed.
const seepage: F32 = 0.25

// A jam that breaks sweeps its narrows clear for this many steps.
const clear_steps = 12 * drift.steps_per_second

pub type Valley {
  pub readonly bed: Bed,
  pub readonly drive: Drive,
  pub readonly waters: Waters,
  pub readonly piles: List<Pile>,
  pub readonly drifters: List<Drifter> = [],
  pub readonly steps: Int = 0,
  pub readonly tangle: Tangle = Tangle(),
  clear_until: List<Int> = List.filled(Narrows.all.size, 0),
  crowd: Crowd = Crowd(),
  rng: Rng,
}

pub fn Valley.new(seed: Int, cut: Size = logs_per_owner) -> Valley {
  var rng = random.new(seed), drive = Drive(rocks.size), all_piles = List<Pile>()
  for owner in Owner.all {
    all_piles.append(piles.cut(edit drive, owner, cut, edit rng))
  }

  waters = Waters(List.filled_by(stations.size, k => course.downstream_of(k)), course.dam_of)
  Valley { bed: Bed(), drive, waters, piles: all_piles, rng }
}

pub fn Valley.toggle_dam(edit self, owner: Owner) {
  @waters.set_gate(owner, not @waters.dam(owner).is_open)
}

// Returns how many logs came free.
pub fn Valley.pluck(edit self, rock: Size, slot: Size) -> Size {
  freed = @tangle.pluck(edit @drive, rock, slot)
  if slot == key_slot {
    @clear_until[Int(rocks[rock].narrows)] = @steps + clear_steps
  }

  @drifters.extend(freed)
  freed.size
}

// The part of the cut that has been milled, from 0 to 1.
pub fn Valley.progress(self) -> F32 {
  F32(Owner.all.sum(owner => @drive.ledger.account(owner).milled))
    / F32(max(@drive.ledger.logs.size, 1))
}

// The time in seconds, for animation. It starts again each hour, since an F32 has few digits.
pub fn Valley.clock(self) -> F32 {
  F32(@steps % (3600 * drift.steps_per_second)) * drift.step_seconds
}

pub fn Valley.step(edit self) {
  @steps += 1
  @waters.step()
  @roll_logs_in()
  @float_logs()
}

fn Valley.roll_logs_in(edit self) {
  for edit pile in @piles {
    drifter = pile.roll(@waters.swell(pile.station), edit @rng) else continue
    @drive.launch(drifter.log)
    @drifters.push(drifter)
  }
}

// The logs that stay afloat keep their order, or they'd flicker where they overlap.
fn Valley.float_logs(edit self) {
  var drifters = replace(edit @drifters, [])
  @crowd.recount(drifters)
  for edit drifter in drifters {
    drifter.follow(@water_at(drifter))
    drifter.advance(@bed)
  }

  drifters.retain(drifter => not @take_out(drifter))
  @drifters = drifters
}

fn Valley.water_at(self, drifter: Drifter) -> Vec2 {
  here = @bed.cells[drifter.cell]
  shove = @crowd.shove(drifter.cell)
  if mills.pond_at(drifter.at, here.station) is some(mill) {
    return mill.pull(drifter.at) + here.current * 0.3 + shove
  }

  water = here.current * (1 + 0.45 * min(@waters.swell(here.station), 1.5)) + shove
  if @tangle.covers(drifter.cell) { water * seepage } else { water }
}

// Returns whether a jam or a mill took the log.
fn Valley.take_out(edit self, drifter: Drifter) -> Bool {
  station = @bed.cells[drifter.cell].station
  if narrows.at_station[station] is some(place) { return @lodge(drifter, place) }

  mill = mills.pond_at(drifter.at, station) else return false
  if not mill.can_take(drifter.at) { return false }
  @drive.saw(drifter.log, mill.owner)
  true
}

fn Valley.lodge(edit self, drifter: Drifter, place: Narrows) -> Bool {
  if drifter.freed_from == place or @steps < @clear_until[Int(place)] { return false }
  match tangle.jammed_rock(@drive, place) {
    some(rock) => @tangle.snag(edit @drive, rock, drifter, @steps, edit @rng)
    none => @tangle.strand(edit @drive, drifter, @steps, edit @rng)
  }
}
