// The shallow narrows, where logs can lodge, and their rocks.
import shading { Vec2, vec2 }
import ./course { stations }
import ./map { Stream }

// (x, y) is the throat, and the shallows reach `length` stations upstream from there.
pub table Narrows | title: Str      | stream: Stream | x: F32 | y: F32 | length: Int {
  needle          | "The Needle"    | :creek(:amber) | 835    | 330    | 15
  hogback         | "Hogback Ledge" | :creek(:jade)  | 837    | 492    | 16
  gorge           | "Devil's Gorge" | :main          | 1160   | 248    | 20
}

pub fn Narrows.throat(self) -> Size { course.nearest_on(@stream, vec2(@x, @y)) }

pub data Rock { narrows: Narrows, at: Vec2, radius: F32 }

// A rock's position here is its number in the Drive.
pub const rocks: List<Rock> = [
  rock(:needle, 1, -7, 4), rock(:needle, 2, 12, 3.5),
  rock(:hogback, 1, 7, 4), rock(:hogback, 2, -13, 3.5),
  rock(:gorge, 1, 1, 5), rock(:gorge, 2, -21, 4), rock(:gorge, 3, 22, 4.5),
]

fn rock(narrows: Narrows, stations_above: Int, to_the_right: F32, radius: F32) -> Rock {
  Rock { narrows, at: stations[narrows.throat() - stations_above].beside(to_the_right), radius }
}

pub fn standing_rocks(blasted: Narrows?) -> List<Rock> {
  rocks.filter(each => each.narrows != blasted)
}

// The narrows whose shallows each station is in.
pub const at_station: List<Narrows?> = mark_shallows()

fn mark_shallows() -> List<Narrows?> {
  var marks: List<Narrows?> = List.filled(stations.size, none)
  for place in Narrows.all {
    for k in place.throat() - place.length..=place.throat() { marks[k] = place }
  }

  marks
}
