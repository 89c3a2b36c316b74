// The floating barriers that turn logs out of the main river and into a mill's race.
import shading { Vec2, direction, mix, vec2 }
import ../river/bed { Bed }
import ../river/course { stations }
import ../rules/owners { Owner }
import ./drift { Drifter, Sorting, step_seconds }

pub const length: F32 = 136
const swing_seconds: F32 = 1.6

// A log feels the boom from this far away, and slides along it at this speed.
const reach: F32 = 12
const sliding_speed: F32 = 42

// The sorters on a boom push other owners' logs under it. They manage this many in a second, and
// a short burst of this many more.
const sorting_rate: F32 = 220
const sorting_burst: F32 = 100

// A boom is hinged just below its race, and points upstream. Its angle is `shut` when it lies
// across the race, and `out` when it lies across the river.
pub data Mooring { owner: Owner, hinge: Vec2, shut: F32, out: F32 }

pub const moorings: List<Mooring> = [
  Mooring { owner: :garnet, hinge: vec2(1701, 443), shut: -1.8, out: -2.55 },
  Mooring { owner: :amber, hinge: vec2(1514, 632), shut: -0.96, out: -0.1 },
  Mooring { owner: :jade, hinge: vec2(1356, 823), shut: -0.36, out: -1.04 },
]

pub type BoomId = Int where 0 <= it < moorings.size

// The boom that each station is near, so that most logs needn't be measured against any.
pub const at_station: List<BoomId?> = stations.map(
  station => BoomId.of(
    try moorings.find_where(each => (each.midstream() - station.at).length() < 95)
  )
)

fn Mooring.midstream(self) -> Vec2 { @hinge + direction(@out) * (length / 2) }

// A log that strays into the race is poled toward this point, in the middle of the river and just
// above the hinge. Any lower, and it would be pinned to the race's bank. Much higher, and the poles
// and the current could hold it still between them.
fn Mooring.way_out(self) -> Vec2 { stations[course.nearest_on(:main, @hinge) - 2].at }

// `swing` goes from 0 for shut to 1 for all the way out, and follows `wanted`. `strength` is how
// many more logs the sorters can handle just now.
pub type Boom {
  pub readonly mooring: Mooring,
  pub readonly swing: F32 = 1,
  pub readonly arm: Vec2,
  way_out: Vec2,
  wanted: F32 = 1,
  strength: F32 = sorting_burst,
  swamped_seconds: F32 = 0,
}

pub fn Boom.new(mooring: Mooring) -> Boom {
  Boom { mooring, arm: direction(mooring.out), way_out: mooring.way_out() }
}

pub fn Boom.is_out(self) -> Bool { @wanted > 0 }

// Whether other owners' logs have lately been getting by the sorters.
pub fn Boom.is_swamped(self) -> Bool { @swamped_seconds > 0 }

pub fn Boom.swing_to(edit self, swing: F32) { @wanted = swing.clamp(0, 1) }

// The swing at which the boom would point at this.
pub fn Mooring.swing_toward(self, at: Vec2) -> F32 {
  (middle, offset) = (direction((@shut + @out) / 2), at - @hinge)
  0.5 + middle.cross(offset).atan2(middle.dot(offset)) / (@out - @shut)
}

// The boom that a pointer can take hold of from here.
pub fn find(all: [Boom], at: Vec2, slack: F32) -> BoomId? {
  BoomId.of(try all.find_where(boom => boom.distance_to(at) < slack + 6))
}

fn Boom.distance_to(self, at: Vec2) -> F32 {
  offset = at - @mooring.hinge
  (offset - @arm * offset.dot(@arm).clamp(0, length)).length()
}

pub fn Boom.step(edit self) {
  most = step_seconds / swing_seconds
  @swing = @wanted.clamp(@swing - most, @swing + most)
  @arm = direction(mix(@mooring.shut, @mooring.out, @swing))
  @strength = min(@strength + sorting_rate * step_seconds, sorting_burst)
  @swamped_seconds = max(@swamped_seconds - step_seconds, 0)
}

// Returns how a log near the boom is carried, where it would otherwise go with `water`. One that's
// only been jostled into the race is poled back out.
pub fn Boom.guide(edit self, edit drifter: Drifter, river: Bed, water: Vec2) -> Vec2 {
  if stations[river.cells[drifter.cell].station].stream is :main {
    return @deflect(edit drifter, river, water)
  }

  if @has_turned(drifter) { return water }
  (@way_out - drifter.at).normalize_or_zero() * sliding_speed
}

fn Boom.has_turned(self, drifter: Drifter) -> Bool {
  drifter.sorting is some(sorting) and sorting.boom == @mooring.owner and sorting.is_turned
}

fn Boom.deflect(edit self, edit drifter: Drifter, river: Bed, water: Vec2) -> Vec2 {
  millward = @arm.perpendicular() * shading.sign(@mooring.shut - @mooring.out)
  offset = drifter.at - @mooring.hinge
  (along, side) = (offset.dot(@arm), offset.dot(millward))
  is_touching = side.abs() < reach and -reach < along < length + reach / 2
  if is_touching and drifter.sorting?.boom != @mooring.owner {
    drifter.sorting = Sorting {
      boom: @mooring.owner,
      is_turned: side > 0 and @turns(drifter.owner),
    }
  }

  // A log that has slipped under the boom or past its hinge is let go. Poling it on toward the race
  // would pin it against the bank.
  if @has_turned(drifter) and (side < -2 or along < -4) {
    drifter.sorting = Sorting { boom: @mooring.owner, is_turned: false }
  }

  is_turned = @has_turned(drifter)

  // At the hinge, a turned log is poled off into the race.
  if is_turned and offset.length() < 22 { return millward * sliding_speed + water * 0.5 }

  if not is_touching { return water }
  if not is_turned { return water - millward * (max(side + 5, 0) * 2) }

  // Each log keeps its own distance, so that they slide along in a ribbon and not in a line.
  berth = reach * (0.55 + drifter.quirk * 0.3)
  sliding = @arm * -sliding_speed

  // A boom that's nearly shut lies against the bank, and leaves no room for that.
  if not river.floats_logs(drifter.at + millward * (berth - side)) { return sliding }
  sliding + millward * ((berth - side) * 6)
}

// Whether a log that has come down on the mill's side of the boom stays on that side.
fn Boom.turns(edit self, brand: Owner) -> Bool {
  if @swing == 0 { return false }
  if brand == @mooring.owner { return true }
  if @strength < 1 {
    @swamped_seconds = 1.5
    return true
  }

  @strength -= 1
  false
}
