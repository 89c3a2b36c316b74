// Finding room in the window for a label.

// A rectangle, in the page's pixels.
pub data Area { x: Int, y: Int, width: Int, height: Int }

fn Area.is_clear(self, window: Area, taken: [Area]) -> Bool {
  window.x <= @x <= window.x + window.width - @width
    and window.y <= @y <= window.y + window.height - @height
    and taken.all(other => @is_apart_from(other))
}

fn Area.is_apart_from(self, other: Area) -> Bool {
  @x + @width <= other.x
    or other.x + other.width <= @x
    or @y + @height <= other.y
    or other.y + other.height <= @y
}

spec fn Area.has(self, x: Int, y: Int) -> Bool { @x <= x < @x + @width and @y <= y < @y + @height }

// The nearest place to `wanted` that's inside the window and clear of all that's taken, if there is
// one. Across and down, that's either where it's wanted or up against something.
pub fn find(wanted: Area, window: Area, taken: [Area]) -> Area? {
  // Every pixel of the label is in the window, and covers nothing.
  claim if result is some(found) {
    found.width == wanted.width and found.height == wanted.height and every x: Int {
      every y: Int {
        not found.has(x, y) or (window.has(x, y) and every other in taken { not other.has(x, y) })
      }
    }
  }

  var xs: List<Int> = [wanted.x, window.x, window.x + window.width - wanted.width]
  var ys: List<Int> = [wanted.y, window.y, window.y + window.height - wanted.height]
  for other in taken {
    xs.extend([other.x - wanted.width, other.x + other.width])
    ys.extend([other.y - wanted.height, other.y + other.height])
  }

  var best: Area? = none
  for x in xs {
    for y in ys {
      area = Area { ..wanted, x, y }
      is_nearer =
        best is not some(found) or area.squared_distance(wanted) < found.squared_distance(wanted)
      if is_nearer and area.is_clear(window, taken) { best = area }
    }
  }

  best
}

fn Area.squared_distance(self, other: Area) -> Int { (@x - other.x).pow(2) + (@y - other.y).pow(2) }
