// The winter's cut, which is piled along both banks of each owner's creek.
import random { Rng }
import shading { Vec2, noise }
import ../river/course { stations }
import ../rules/drive { Drive }
import ../rules/owners { Owner }
import ./drift { Drifter, step_seconds }

// The piles begin this many stations below the dam, and there's a pair at each of the next ones.
const first_station = 3
const piles_per_creek = 64

// How many logs roll from the largest pile in a second, at low water and in a full surge.
const trickle_rate: F32 = 0.25
const surge_rate: F32 = 6

// `foot` is where the pile meets the water, and `inland` points away from there. The last of its
// logs is the nearest to the water. A pile with a larger `share` gets more logs and sheds them
// faster, so that they all run out at about the same time.
pub data Pile {
  owner: Owner,
  station: Size,
  foot: Vec2,
  inland: Vec2,
  share: F32,
  logs: List<Size> = [],
}

// Cuts an owner's logs, and deals them into piles of uneven size.
pub fn cut(edit drive: Drive, owner: Owner, count: Size, edit rng: Rng) -> List<Pile> {
  var piles = List.filled_by(piles_per_creek, k => empty_pile(owner, k))
  for _ in 0..count {
    var choice = rng.below(piles.size)
    while not rng.chance(F64(piles[choice].share)) { choice = rng.below(piles.size) }
    piles[choice].logs.push(drive.cut(owner))
  }

  piles
}

fn empty_pile(owner: Owner, number: Size) -> Pile {
  station = course.dam_of(owner) + first_station + number / 2
  side: F32 = if number % 2 == 0 { 1 } else { -1 }
  bank = stations[station]
  Pile {
    owner,
    station,
    foot: bank.beside(bank.radius * side),
    inland: bank.heading.perpendicular() * side,
    share: 0.3 + 0.7 * noise(bank.beside(20 * side) / 17),
  }
}

// Now and then a log rolls in, and far more often as the water rises.
pub fn Pile.roll(edit self, swell: F32, edit rng: Rng) -> Drifter? {
  if not rng.chance(F64((trickle_rate + surge_rate * min(swell, 1)) * @share * step_seconds)) {
    return none
  }

  log = try @logs.pop()
  speed = 10 + F32(rng.float()) * 50
  Drifter(log, @owner, @foot - @inland * 7, @inland * -speed, @inland.perpendicular())
}
