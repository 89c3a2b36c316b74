// The streams' center lines, as evenly spaced stations.
import shading { Vec2, sqrt }
import ../rules/owners { Owner }
import ./map { Bend, Stream, bend }

// A point on a stream's center line. `flare` is how much the radius grows in each unit downstream.
pub data Station { stream: Stream, at: Vec2, heading: Vec2, radius: F32, flare: F32 }

pub const station_spacing: F32 = 10

// Each stream's stations are together, from its head to its mouth.
pub const stations: List<Station> = map.streams.flat_map(((stream, bends)) => survey(stream, bends))

fn survey(stream: Stream, bends: [Bend]) -> List<Station> {
  var found = List<Station>(), walked = station_spacing, here = bends[0]
  for k in 1..bends.size {
    for step in 1..=100 {
      ahead = between(bends, k, F32(step) / 100)
      stride = (ahead.at - here.at).length()
      if walked >= station_spacing {
        (heading, flare) = ((ahead.at - here.at) / stride, (ahead.radius - here.radius) / stride)
        found.push(Station { stream, at: here.at, heading, radius: here.radius, flare })
        walked -= station_spacing
      }

      walked += stride
      here = ahead
    }
  }

  found
}

// Goes from the bend before `k` to that one, as t goes from 0 to 1.
fn between(bends: [Bend], k: Int, t: F32) -> Bend {
  (a, b, c, d) = (bends[max(k - 2, 0)], bends[k - 1], bends[k], bends[min(k + 1, bends.size - 1)])
  bend(
    spline(a.at.x, b.at.x, c.at.x, d.at.x, t),
    spline(a.at.y, b.at.y, c.at.y, d.at.y, t),
    spline(a.radius, b.radius, c.radius, d.radius, t),
  )
}

// A Catmull-Rom curve from b to c.
fn spline(a: F32, b: F32, c: F32, d: F32, t: F32) -> F32 {
  b + t * (c - a + t * (2 * a - 5 * b + 4 * c - d + t * (3 * (b - c) + d - a))) / 2
}

// The position in `stations` of a stream's first station.
pub fn head_of(stream: Stream) -> Size {
  stations.find_where(station => station.stream == stream) else panic("no such stream")
}

pub fn mouth_of(stream: Stream) -> Size {
  stations.find_last_where(station => station.stream == stream) else panic("no such stream")
}

// A dam reaches this far each way from the middle of its gate.
pub const dam_half_length: F32 = 33

// A dam stands where its pond has narrowed to a creek.
pub fn dam_of(owner: Owner) -> Size {
  stations.find_where(station => station.stream == :creek(owner) and station.radius < 21)
    else panic("a creek has no neck")
}

pub fn nearest_on(stream: Stream, at: Vec2) -> Size {
  var best = head_of(stream)
  for k in head_of(stream)..=mouth_of(stream) {
    if (stations[k].at - at).length() < (stations[best].at - at).length() { best = k }
  }

  best
}

// The station that this one's water goes to, or none at a mill.
pub fn downstream_of(station: Size) -> Size? {
  stream = stations[station].stream
  if station < mouth_of(stream) { return station + 1 }
  nearest_on(try map.outlet(stream), stations[station].at)
}

// Water runs faster where a stream is narrower than usual.
pub fn Station.speed(self) -> F32 { 38 * sqrt(usual_radius(@stream) / @radius) }

table usual_radius(stream: Stream) -> F32 {
  :main                 => 50
  :creek(_) or :race(_) => 21
  _                     => 6
}

// A point that's this far to the right of the center line, looking downstream.
pub fn Station.beside(self, distance: F32) -> Vec2 { @at + @heading.perpendicular() * distance }
