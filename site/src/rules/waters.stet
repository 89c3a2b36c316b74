// The water that's stored behind the dams, and the surges that it makes. The river's everyday flow
// isn't counted. Each step is one tick of the valley.
import ./owners { Owner, owner_count }

pub const pond_capacity = 120_000
pub const melt_per_step = 100
pub const gate_flow = 600

// This fraction of a station's water moves on at each step, which sets the speed of a surge.
pub const steps_per_station = 4

pub type Stored = Int where 0 <= it <= pond_capacity

// `station` is where the gate's water comes out.
pub data Dam { station: Size, stored: Stored = pond_capacity, is_open: Bool = false }

// `levels` has the surge at each station, and `outlets` says where it goes next.
pub type Waters {
  dams: [Dam; owner_count],
  pub readonly levels: List<Int>,
  outlets: List<Size?>,
  collected: Int,
  drained: Int = 0,
}
  // All the water that the ponds have collected is still stored, in a surge, or drained away.
  claim @dams.sum(dam => dam.stored) + @levels.sum() + @drained == @collected
  claim every level in @levels { level >= 0 }

pub fn Waters.new(take outlets: List<Size?>, dam_station: fn(Owner) -> Size) -> Waters {
  var dams = [Dam { station: 0 }; owner_count]
  for owner in Owner.all { dams[Int(owner)].station = dam_station(owner) }
  Waters {
    dams,
    levels: List.filled(outlets.size, 0),
    outlets,
    collected: dams.sum(dam => dam.stored),
  }
}

pub fn Waters.dam(self, owner: Owner) -> Dam { @dams[Int(owner)] }

pub fn Waters.set_gate(edit self, owner: Owner, is_open: Bool) {
  @dams[Int(owner)].is_open = is_open
}

pub fn Waters.step(edit self) {
  for station in reverse 0..@levels.size { @pass_on(station) }
  for owner in Owner.all { @tend(owner) }
}

fn Waters.pass_on(edit self, station: Size) {
  moving = @levels[station].ceil_div(steps_per_station)
  @levels[station] -= moving
  if @outlets[station] is some(next) { @levels[next] += moving } else { @drained += moving }
}

// The snow fills a pond, and an open gate empties it. The gate drops shut when the pond runs dry.
fn Waters.tend(edit self, owner: Owner) {
  edit dam = @dams[Int(owner)]
  melt = min(melt_per_step, pond_capacity - dam.stored)
  dam.stored += melt
  @collected += melt
  if not dam.is_open { return }

  released = min(gate_flow, dam.stored)
  dam.stored -= released
  @levels[dam.station] += released
  dam.is_open = dam.stored > 0
}

// The surge at a station, where 1 is what a single open gate keeps up.
pub fn Waters.swell(self, station: Size) -> F32 {
  F32(@levels[station]) / F32(gate_flow * steps_per_station)
}
