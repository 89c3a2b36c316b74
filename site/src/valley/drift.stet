// How a floating log moves.
import shading { Vec2, random, vec2 }
import ../river/bed { Bed }
import ../river/narrows { Narrows }
import ../rules/owners { Owner }

pub const steps_per_second = 30
pub const step_seconds: F32 = 1 / F32(steps_per_second)

// A log of middling size reaches this far each way from its center.
pub const half_length: F32 = 3.8

const rush_seconds: F32 = 8

// How a log was sorted at the last boom that it met.
pub data Sorting { boom: Owner, is_turned: Bool }

// A log in the river. `axis` is a unit vector along it, and `quirk` is a number from -1 to 1 that
// makes it drift a little unlike the others. `cell` is the bed's cell that it's in. A log that's
// plucked free has a `rush` that fades from 1 to 0, and doesn't lodge again in the same narrows.
pub data Drifter {
  log: u32,
  owner: Owner,
  at: Vec2,
  velocity: Vec2,
  axis: Vec2,
  quirk: F32,
  cell: u32,
  rush: F32 = 0,
  freed_from: Narrows? = none,
  sorting: Sorting? = none,
}

pub fn Drifter.new(log: Size, owner: Owner, at: Vec2, velocity: Vec2, axis: Vec2) -> Drifter {
  Drifter {
    log: u32(log),
    owner,
    at,
    velocity,
    axis,
    quirk: random(log) * 2 - 1,
    cell: u32(bed.cell_at(at)),
  }
}

// How many floating logs are in each of the bed's cells. Logs jostle by this, and not pair by pair.
pub type Crowd { counts: List<i32> }

pub fn Crowd.new() -> Crowd { Crowd { counts: List.filled(bed.columns * bed.rows, 0) } }

pub fn Crowd.recount(edit self, drifters: [Drifter]) {
  @counts.fill(0)
  for drifter in drifters { @counts[drifter.cell] += 1 }
}

// A velocity toward emptier water. It's limited, so that no crowd can hold back the current.
pub fn Crowd.shove(self, cell: Size) -> Vec2 {
  across = @counts[cell - 1] - @counts[cell + 1]
  down = @counts[cell - bed.columns] - @counts[cell + bed.columns]
  vec2(F32(across.clamp(-6, 6)), F32(down.clamp(-6, 6))) * 7
}

// A log takes a moment to match the water around it, and tends to swing into line with it.
pub fn Drifter.follow(edit self, water: Vec2) {
  @velocity = @velocity.mix(water * (1 + @quirk * 0.1 + @rush), 4 * step_seconds)
  @rush = max(@rush - step_seconds / rush_seconds, 0)
  swing = @axis.cross(water) * @axis.dot(water) * 0.001 + @quirk * 0.6
  turned = @axis + @axis.perpendicular() * (swing * step_seconds)
  @axis = turned / turned.length()
}

// A log that would run aground slides along the edge of the dry cell.
pub fn Drifter.advance(edit self, river: Bed) {
  ahead = @at + @velocity * step_seconds
  if river.floats_logs(ahead) {
    @at = ahead
  } else if river.floats_logs(vec2(ahead.x, @at.y)) {
    @at.x = ahead.x
  } else if river.floats_logs(vec2(@at.x, ahead.y)) {
    @at.y = ahead.y
  }

  @cell = u32(bed.cell_at(@at))
}
