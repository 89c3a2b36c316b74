// The mills, which take in every log that reaches their ponds.
import shading { Vec2 }
import ../river/course { stations }
import ../river/map { Stream }
import ../rules/owners { Owner }

const pond_radius: F32 = 55
const intake_radius: F32 = 6
const poling_speed: F32 = 24

// `intake` is the foot of the chain that hauls logs out of the pond, and `house` is its top.
pub data Mill { owner: Owner, pond: Vec2, intake: Vec2, house: Vec2 }

pub const mills: List<Mill> = Owner.all.map(owner => build(owner))

// The mill whose pond each station is near, so that most logs needn't be measured against any.
const mill_near: List<Owner?> = stations.map(
  station => mills.first_where(mill => (mill.pond - station.at).length() < pond_radius + 20)?.owner
)

fn build(owner: Owner) -> Mill {
  stream: Stream = if owner == map.last_owner { :main } else { :race(owner) }
  end = stations[course.mouth_of(stream)]
  toward = shading.direction(house_bearing(owner))
  Mill {
    owner,
    pond: end.at,
    intake: end.at + toward * (end.radius - 12),
    house: end.at + toward * (end.radius + 26),
  }
}

// Which way a mill stands from its pond, in radians clockwise from the east.
table house_bearing(owner: Owner) -> F32 {
  :garnet  => 2.2
  :amber   => -1.9
  :jade    => -1
  :heather => -2.2
}

// The mill whose pond has this point, which is near this station.
pub fn pond_at(at: Vec2, station: Size) -> Mill? {
  mill = mills[Int(try mill_near[station])]
  if (at - mill.pond).length() < pond_radius { mill } else { none }
}

// In a pond, the mill's hands pole each log to the intake, whatever the water does.
pub fn Mill.pull(self, at: Vec2) -> Vec2 { (@intake - at).normalize_or_zero() * poling_speed }

pub fn Mill.can_take(self, at: Vec2) -> Bool { (@intake - at).length() < intake_radius }
