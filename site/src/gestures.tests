// Working the map by finger, mouse and keyboard.
import shading { direction, vec2 }
import test_tabs { BrowserTab, css }
import ./helpers/acting { start_shift, tap_pixel }
import ./helpers/looking { is_painted, look }
import ./helpers/reading { advice, numbers_in, totals, view_of }
import ./helpers/running { next_frame, open_valley }
import ./river/narrows
import ./valley/opening
import ./valley/places { rock_of_jam }
import ./visit/preview

with test_tabs

// This pixel is in the gorge's jam, at the opening view.
const on_the_jam = vec2(550, 135)

test "a finger previews with one tap, and plucks with a second" {
  set_time_limit(40m)
  tab = open_valley()
  for taps in 1..=2 {
    tap_pixel(tab, on_the_jam)
    expect tab.is_visible(css(".preview")) == (taps == 1)
      and tab.is_visible(css(".release")) == (taps == 2)
  }
}

test "a finger's second tap plucks what the first previewed, though it slips by six pixels" {
  set_time_limit(40m)
  tab = open_valley(1440, 810)
  tab.press("p")
  next_frame(tab)

  // This follows the page's valley, to find logs that are still jammed.
  var valley = opening.under_way(1)
  scale: F32 = 0.75
  for k in 0..12 {
    rock = rock_of_jam(valley, narrows.Narrows.all[k % 3])
    slots = List
      .filled_by(valley.tangle.lodged[rock].size, slot => slot)
      .filter(slot => valley.drive.jams[rock].holds(slot))
    at = valley.tangle.lodged[rock][slots[slots.size * (23 - k) / 24]].struck.at
    tap_pixel(tab, at * scale)
    (previewed, jammed) = (numbers_in(tab, ".preview")[0], totals(tab).jammed)

    tap_pixel(tab, at * scale + direction(F32(k) * 0.5236) * 6)
    expect not tab.is_visible(css(".preview")) and numbers_in(tab, ".release") == [previewed]
    expect totals(tab).jammed == jammed - previewed

    target = preview.pick(valley, at, 14 / scale) else panic("no log")
    _ = valley.pluck(target.rock, target.slot)
  }
}

test "zooming moves the picture, the signs and what the pointer picks together" {
  set_time_limit(40m)
  tab = open_valley()
  tab.click("Zoom in")
  look(tab)

  // A pixel is now one unit, and the window's corner is at (480, 270) on the map.
  expect is_painted(tab.color_at(css("canvas"), 1010.0 - 480.0, 687.0 - 270.0), :heather)
  sign = tab.bounding_box(css(".sign.hogback"))
  expect (sign.y + sign.height / 2.0 - (565.0 - 270.0)).abs() < 1.0

  tab.point_at(css("canvas"), 800.0 - 480.0, 535.0 - 270.0)
  next_frame(tab)
  expect advice(tab) == "Follow the blue thread to the key log."
}

// Where the middle of a narrows' sign is in the window, to the nearest pixel.
fn sign_at(tab: BrowserTab, sign: Str) -> (F64, F64) {
  box = tab.bounding_box(css(".sign{sign}"))
  ((box.x + box.width / 2.0).round(), (box.y + box.height / 2.0).round())
}

test "pinching, dragging and scrolling move the map, and pluck nothing" {
  set_time_limit(40m)
  (tab, canvas) = (open_valley(), css("canvas"))
  (x, y) = (F64(on_the_jam.x), F64(on_the_jam.y))
  expect sign_at(tab, ".gorge") == (520.0, 68.0)

  // The first finger stays on the jam, and the second doubles the distance between them.
  tab.finger_down(canvas, x, y)
  tab.finger_down(canvas, x + 100.0, y, finger: 2)
  tab.finger_move(canvas, x + 200.0, y, finger: 2)
  tab.finger_up(finger: 2)
  tab.finger_up()
  next_frame(tab)
  expect sign_at(tab, ".gorge") == (490.0, 0.0)

  tab.point_at(canvas, x, y)
  next_frame(tab)
  expect tab.is_visible(css(".preview"))
  tab.pointer_down()
  tab.point_at(canvas, x + 60.0, y + 80.0)
  tab.pointer_up()
  next_frame(tab)
  expect sign_at(tab, ".gorge") == (550.0, 80.0) and not tab.is_visible(css(".release"))

  for _ in 0..10 { tab.scroll_by(canvas, 0.0, 500.0) }
  next_frame(tab)
  expect sign_at(tab, ".gorge") == (520.0, 68.0)
}

test "each key works its own dam or boom" {
  set_time_limit(40m)
  tab = open_valley()

  // A spring begins with only Garnet's dam open, and every boom out.
  for (key, sign) in [
    ("1", "Open Garnet's dam"),
    ("2", "Shut Amber's dam"),
    ("3", "Shut Jade's dam"),
    ("4", "Shut Heather's dam"),
    ("q", "Swing Garnet's boom out"),
    ("w", "Swing Amber's boom out"),
    ("e", "Swing Jade's boom out"),
  ] {
    expect not tab.is_visible(sign)
    tab.press(key)
    next_frame(tab)
    expect tab.is_visible(sign)
  }
}

fn view_after(tab: BrowserTab, key: Str) -> List<(F64, F64)> {
  tab.press(key)
  next_frame(tab)
  view_of(tab)
}

test "+ and - zoom the map, and the arrows move it by a tenth of the window, as far as its edge" {
  set_time_limit(40m)
  tab = open_valley(1440, 810)
  start_shift(tab)
  opening_view = view_after(tab, "p")
  expect view_after(tab, "right") == opening_view

  // Each sign is rounded to a pixel, before the zoom and after it.
  zoomed = view_after(tab, "+")
  for k, (x, y) in opening_view {
    expect (zoomed[k].0 - zoomed[0].0 - 2.0 * (x - opening_view[0].0)).abs() <= 2.0
    expect (zoomed[k].1 - zoomed[0].1 - 2.0 * (y - opening_view[0].1)).abs() <= 2.0
  }

  expect view_after(tab, "right") == zoomed.map(((x, y)) => (x - 144.0, y))
  expect view_after(tab, "down") == zoomed.map(((x, y)) => (x - 144.0, y - 81.0))
  expect view_after(tab, "-") == opening_view and numbers_in(tab, ".score") == [0]
}

test "Help lists the keys of the dams, the booms and the pause" {
  set_time_limit(40m)
  tab = open_valley(1440, 810)
  tab.click("Help")
  expect not tab.is_visible("Garnet's dam")
  tab.click(css("summary", text: "Keys"))
  expect tab.is_visible("Garnet's dam")
  expect tab.texts(css("details dt")) == [
    "Garnet's dam", "Amber's dam", "Jade's dam", "Heather's dam", "Garnet's boom", "Amber's boom",
    "Jade's boom", "Pause",
  ]
  expect tab.texts(css("details dd")) == ["1", "2", "3", "4", "Q", "W", "E", "P"]
}
