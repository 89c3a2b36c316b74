// Where things are, for the tests of the world and of the page.
import shading { Vec2, vec2 }
import ../river/narrows { Narrows }
import ./tangle
import ./valley { Valley }

// These are on the map, and the jams are those of the spring that the page opens with.
pub const heart_of_the_needle_jam = vec2(765, 320)
pub const needle_key_log = vec2(832, 326)
pub const heart_of_the_gorge_jam = vec2(1110, 265)

// It's far from the rock, and holds less than half of its jam.
pub const minor_gorge_log = vec2(1075, 275)

pub const below_the_gorge = vec2(1310, 215)
pub const open_water = vec2(1350, 200)
pub const jades_pond = vec2(130, 660)
pub const jades_dam = vec2(200, 645)
pub const woods = vec2(1560, 440)
pub const woods_in_the_corner = vec2(1800, 100)
pub const dark_woods = vec2(1120, 520)
pub const snow = vec2(660, 460)

// The rock that a narrows is jammed on. The test fails if it has no jam.
pub fn rock_of_jam(valley: Valley, place: Narrows) -> Size {
  tangle.jammed_rock(valley.drive, place) else panic("{place.title} has no jam")
}

// Where the log in each slot of a narrows' jam lodged, from the oldest to the newest.
pub fn logs_of_jam(valley: Valley, place: Narrows) -> List<Vec2> {
  valley.tangle.lodged[rock_of_jam(valley, place)].map(log => log.struck.at)
}
