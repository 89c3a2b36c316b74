type Place = Int where -4 <= it <= 20
type Length = Int where 1 <= it <= 10
data Drawn { x: Place, y: Place, width: Length, height: Length }
type Crowd = List<Drawn> where it.size <= 8

fn Drawn.area(self) -> Area { Area { x: @x, y: @y, width: @width, height: @height } }

fn pixels_of(area: Area) -> List<(Int, Int)> {
  List.filled_by(area.width * area.height, k => (area.x + k % area.width, area.y + k / area.width))
}

test "a label goes to the nearest room that there is" (label: Drawn, crowd: Crowd) {
  (wanted, window) = (label.area(), Area { x: 1, y: 2, width: 18, height: 14 })
  taken = crowd.map(other => other.area())
  covered = Set.of(taken.flat_map(pixels_of))
  free = Set.of(pixels_of(window).filter(pixel => not covered.has(pixel)))
  rooms = pixels_of(window)
    .filter(((x, y)) => pixels_of(Area { ..wanted, x, y }).all(pixel => free.has(pixel)))
  nearest = rooms.map(((x, y)) => (x - label.x).pow(2) + (y - label.y).pow(2)).min()

  found = find(wanted, window, taken)
  expect found?.squared_distance(wanted) == nearest
  if found is some(area) { expect rooms.has((area.x, area.y)) }
}
