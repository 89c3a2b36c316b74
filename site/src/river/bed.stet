// The river bed as a grid. The logs and the picture both read it, so they agree on where the water
// is.
import shading { Vec2, exp, mix, noise, smoothstep, vec2 }
import ./course { Station, stations }
import ./narrows { Narrows }
import ./map

pub const cell_size: F32 = 4
pub const columns = 480
pub const rows = 270

const cove_depth: F32 = 4

// Distances from the shore aren't measured farther inland than this.
pub const far_inland: F32 = 70

// `shore` is the distance to the water's edge, and is negative in the water. `current` is the
// water's velocity when there's no surge, and `station` is the one that's nearest. `shoal` goes
// from 0 in deep water to 1 in the shallows.
pub data Cell {
  shore: F32 = far_inland,
  current: Vec2 = Vec2.zero(),
  station: Size = 0,
  shoal: F32 = 0,
  floats_logs: Bool = false,
}

pub type Bed { pub readonly cells: List<Cell> }

// A point beyond the map gets a cell near the edge, so every answer has four neighbors.
pub fn cell_at(at: Vec2) -> Size {
  column = (at.x / cell_size).to_int_clamped(1, columns - 2)
  row = (at.y / cell_size).to_int_clamped(1, rows - 2)
  row * columns + column
}

pub fn center_of(cell: Size) -> Vec2 {
  vec2(F32(cell % columns) + 0.5, F32(cell / columns) + 0.5) * cell_size
}

// Calls `visit` for each cell in the square around a circle.
pub fn each_cell_near(at: Vec2, radius: F32, visit: fn(Size)) {
  (first, last) = (cell_at(at - radius), cell_at(at + radius))
  for row in first / columns..=last / columns {
    for column in first % columns..=last % columns { visit(row * columns + column) }
  }
}

pub fn Bed.new(blasted: Narrows? = none) -> Bed {
  var bed = Bed { cells: List.filled(columns * rows, Cell {}) }
  bed.dig(blasted)
  bed.fill()
  bed.fend_off_banks()
  bed.mark_channels()
  bed
}

pub fn Bed.at(self, at: Vec2) -> Cell { @cells[cell_at(at)] }

pub fn Bed.floats_logs(self, at: Vec2) -> Bool { @cells[cell_at(at)].floats_logs }

fn Bed.dig(edit self, blasted: Narrows?) {
  for station in stations {
    each_cell_near(station.at, station.radius + far_inland, cell => {
      @cells[cell].shore =
        min(@cells[cell].shore, (center_of(cell) - station.at).length() - station.radius)
    })
  }

  for island in map.islands { @raise(island.at, island.radius) }

  // Coves and points make the banks less regular.
  for k, edit cell in @cells {
    if cell.shore < far_inland {
      cell.shore += (noise(center_of(k) / 33) * 2 - 1) * cove_depth
    }
  }

  for rock in narrows.standing_rocks(blasted) { @raise(rock.at, rock.radius - 1) }
}

// Makes a circle of dry land.
fn Bed.raise(edit self, at: Vec2, radius: F32) {
  each_cell_near(at, 150, cell => {
    @cells[cell].shore = max(@cells[cell].shore, radius - (center_of(cell) - at).length())
  })
}

// A cell's current is the weighted mean of what the stations near it would give it.
fn Bed.fill(edit self) {
  var total = List.filled(@cells.size, F32(0)), heaviest = copy total
  for k, station in stations {
    each_cell_near(station.at, station.radius + 12, cell => {
      offset = center_of(cell) - station.at
      weight = influence(station, offset)
      total[cell] += weight
      @cells[cell].current =
        @cells[cell].current.mix(current_near(station, offset), weight / total[cell])
      shoal: F32 = if narrows.at_station[k] is none { 0 } else { 1 }
      @cells[cell].shoal = mix(@cells[cell].shoal, shoal, weight / total[cell])
      if weight > heaviest[cell] { (heaviest[cell], @cells[cell].station) = (weight, k) }
    })
  }
}

// A race hardly draws on the main river, so logs go past it unless a boom turns them in.
fn influence(station: Station, offset: Vec2) -> F32 {
  (along, across) = (offset.dot(station.heading) / 12, station.heading.cross(offset).abs())
  strength: F32 = match station.stream {
    :creek(_) | :main => 1
    :race(_) => 0.01
    :inlet(_) | :tail(_) => 0.0001
  }

  strength * (
    exp(-along * along) * smoothstep(0, -8, across - station.radius) + 1e-5 / (1 + offset.length())
  )
}

// The water spreads out as a stream widens, and drags along the banks.
fn current_near(station: Station, offset: Vec2) -> Vec2 {
  across = (station.heading.cross(offset) / station.radius).clamp(-1, 1)
  direction = station.heading + station.heading.perpendicular() * (across * station.flare)
  direction * (station.speed() * (1.1 - 0.35 * across * across))
}

// Turns the current away from the land, so that whatever follows it stays afloat.
fn Bed.fend_off_banks(edit self) {
  for cell in columns..@cells.size - columns {
    if not (-8 < @cells[cell].shore < 8) { continue }
    inland = vec2(
      @cells[cell + 1].shore - @cells[cell - 1].shore,
      @cells[cell + columns].shore - @cells[cell - columns].shore,
    ).normalize_or_zero()

    edit here = @cells[cell]
    here.current -= inland
      * ((max(here.current.dot(inland), 0) + 14) * smoothstep(-8, 0, here.shore))
  }
}

// Logs are kept out of the ponds, and out of the rills, which would carry them off the map.
fn Bed.mark_channels(edit self) {
  for k, station in stations {
    if station.stream is :inlet(_) | :tail(_) { continue }
    if station.stream is :creek(owner) and k < course.dam_of(owner) { continue }

    reach = station.radius + cove_depth
    each_cell_near(station.at, reach, cell => {
      if (center_of(cell) - station.at).length() < reach {
        @cells[cell].floats_logs = @cells[cell].shore < 0
      }
    })
  }
}
