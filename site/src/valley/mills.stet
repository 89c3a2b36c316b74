// The mills, which take in every log that reaches their ponds.
import shading { Vec2, vec2 }
import ../river/course { stations }
import ../river/map { Stream }
import ../rules/owners { Owner }
import ./drift { step_seconds }

const pond_radius: F32 = 55
const intake_radius: F32 = 6
const poling_speed: F32 = 24

// `intake` is the foot of the chain that hauls logs out of the pond, and `house` is its top.
pub data Mill { owner: Owner, pond: Vec2, intake: Vec2, house: Vec2, yard: Vec2 }

pub const all: List<Mill> = Owner.all.map(owner => build(owner))

// The mill whose pond each station is near, so that most logs needn't be measured against any.
const mill_near: List<Owner?> = stations.map(
  station => all.first_where(mill => (mill.pond - station.at).length() < pond_radius + 20)?.owner
)

fn build(owner: Owner) -> Mill {
  stream: Stream = if owner == map.last_owner { :main } else { :race(owner) }
  end = stations[course.mouth_of(stream)]
  (house, yard) = site_of(owner)
  toward = (house - end.at).normalize_or_zero()
  Mill { owner, pond: end.at, intake: end.at + toward * (end.radius - 12), house, yard }
}

// Where a mill's house and its lumber yard stand.
table site_of(owner: Owner) -> (Vec2, Vec2) {
  :garnet  => (vec2(1866, 560), vec2(1862, 462))
  :amber   => (vec2(1322, 458), vec2(1425, 462))
  :jade    => (vec2(1530, 915), vec2(1630, 930))
  :heather => (vec2(1004, 692), vec2(1105, 668))
}

// The mill whose pond has this point, which is near this station.
pub fn pond_at(at: Vec2, station: Size) -> Mill? {
  mill = all[Int(try mill_near[station])]
  if (at - mill.pond).length() < pond_radius { mill } else { none }
}

// In a pond, the mill's hands pole each log to the intake, whatever the water does.
pub fn Mill.pull(self, at: Vec2) -> Vec2 { (@intake - at).normalize_or_zero() * poling_speed }

pub fn Mill.can_take(self, at: Vec2) -> Bool { (@intake - at).length() < intake_radius }

// How many logs a mill has sawn, whoever owned them. `lately` is about how many in the last second.
pub data Output { sawn: Int = 0, lately: F32 = 0 }

pub fn Output.add_log(edit self) { (@sawn, @lately) = (@sawn + 1, @lately + 1) }

pub fn Output.step(edit self) { @lately *= 1 - step_seconds }

// How hard the mill is working, from 0 to 1.
pub fn Output.bustle(self) -> F32 { @lately / (@lately + 12) }
