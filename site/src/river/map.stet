// The map of the river. Its units are the same everywhere in the program, and y runs down.
import shading { Vec2, vec2 }
import ../rules/owners { Owner }

pub const size = vec2(1920, 1080)

// The scenery goes on beyond the map, to fill a view of this size.
pub const widest_view = vec2(2600, 1500)

// A stream is a smooth curve through its bends. `radius` is half of its width there.
pub data Bend { at: Vec2, radius: F32 }

pub fn bend(x: F32, y: F32, radius: F32) -> Bend { Bend { at: vec2(x, y), radius } }

// A creek starts in a pond behind a dam. A race is a side channel that leads to a mill.
// The rills are too small for logs: an inlet feeds a pond, and a tail drains a mill.
pub type Stream = inlet(Owner) | creek(Owner) | main | race(Owner) | tail(Owner)

// The main river ends in this owner's mill pond, so it needs no race.
pub const last_owner = Owner.heather

// A stream is listed before the one that it flows into.
pub const streams: List<(Stream, List<Bend>)> = [
  (
    :creek(:garnet),
    [
      bend(95, 215, 36), bend(150, 205, 42), bend(215, 195, 17), bend(330, 160, 17),
      bend(460, 150, 18), bend(570, 195, 18), bend(630, 275, 19), bend(690, 325, 18),
    ],
  ),
  (
    :creek(:amber),
    [
      bend(60, 410, 32), bend(110, 425, 44), bend(175, 420, 17), bend(290, 385, 17),
      bend(420, 405, 18), bend(550, 380, 18), bend(680, 328, 27), bend(765, 318, 42),
      bend(850, 335, 18), bend(910, 345, 24), bend(970, 325, 26),
    ],
  ),
  (
    :creek(:heather),
    [
      bend(1010, 1010, 34), bend(955, 1020, 40), bend(890, 1010, 17), bend(785, 965, 17),
      bend(720, 870, 18), bend(690, 760, 18), bend(690, 670, 19), bend(725, 605, 18),
    ],
  ),
  (
    :creek(:jade),
    [
      bend(85, 665, 36), bend(140, 655, 41), bend(205, 645, 17), bend(330, 610, 17),
      bend(460, 625, 18), bend(590, 650, 18), bend(705, 612, 27), bend(785, 555, 44),
      bend(845, 480, 18), bend(885, 410, 24), bend(950, 345, 28),
    ],
  ),
  (
    :main,
    [
      bend(935, 350, 36), bend(1000, 310, 72), bend(1075, 275, 70), bend(1170, 245, 27),
      bend(1240, 225, 58), bend(1350, 205, 122), bend(1480, 215, 108), bend(1590, 280, 56),
      bend(1645, 390, 46), bend(1640, 510, 46), bend(1580, 630, 46), bend(1480, 725, 46),
      bend(1360, 780, 44), bend(1240, 785, 40), bend(1150, 770, 28), bend(1050, 765, 48),
    ],
  ),
  (
    :race(:garnet),
    [
      bend(1660, 375, 24), bend(1705, 420, 22), bend(1760, 470, 21), bend(1795, 545, 22),
      bend(1805, 610, 42),
    ],
  ),
  (
    :race(:amber),
    [
      bend(1580, 590, 24), bend(1520, 612, 22), bend(1450, 605, 21), bend(1395, 570, 22),
      bend(1345, 530, 42),
    ],
  ),
  (
    :race(:jade),
    [
      bend(1405, 785, 24), bend(1372, 838, 22), bend(1368, 905, 21), bend(1415, 965, 22),
      bend(1490, 985, 42),
    ],
  ),
  (:inlet(:garnet), [bend(-20, 150, 5), bend(25, 160, 5), bend(40, 200, 6), bend(90, 215, 8)]),
  (:inlet(:amber), [bend(-20, 365, 5), bend(20, 375, 6), bend(55, 410, 8)]),
  (:inlet(:jade), [bend(-20, 720, 5), bend(20, 715, 5), bend(40, 680, 6), bend(85, 665, 8)]),
  (:inlet(:heather), [bend(1085, 1100, 5), bend(1075, 1035, 6), bend(1015, 1010, 8)]),
  (
    :tail(:garnet),
    [
      bend(1805, 620, 9), bend(1830, 700, 7), bend(1795, 790, 6), bend(1850, 870, 8),
      bend(1940, 890, 7),
    ],
  ),
  (
    :tail(:amber),
    [
      bend(1335, 530, 9), bend(1260, 540, 6), bend(1235, 610, 7), bend(1185, 660, 6),
      bend(1175, 760, 8),
    ],
  ),
  (:tail(:jade), [bend(1500, 990, 9), bend(1580, 1015, 6), bend(1605, 1100, 7)]),
  (
    :tail(:heather),
    [
      bend(1050, 780, 12), bend(1070, 860, 10), bend(1160, 910, 9), bend(1200, 1000, 11),
      bend(1205, 1100, 10),
    ],
  ),
]

// Each of these is a circle of land in the lake.
pub const islands: List<Bend> = [
  bend(1405, 160, 13), bend(1424, 162, 19), bend(1447, 170, 12), bend(1470, 255, 10),
]

pub table outlet(stream: Stream) -> Stream? {
  :creek(:garnet)  => :creek(:amber)
  :creek(:heather) => :creek(:jade)
  :creek(_)        => :main
  _                => none
}
