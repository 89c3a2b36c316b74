import shading { Vec2, direction, vec2 }
import test_tabs { BrowserTab, becomes_true, css, open_tab, role, wait }
import ./helpers/acting { click_here, point_at }
import ./helpers/looking {
  color_at, count_near, is_green, is_lit, is_painted, is_stone, is_water, is_wood, look,
}
import ./helpers/reading {
  Figures, advice, figures, is_crew_driving, mill_signs, numbers_in, totals,
}
import ./helpers/running { next_frame, open_valley, pass_time }
import ./helpers/touching { touches_while_reading }
import ./river/course { stations }
import ./river/narrows
import ./rules/ledger { Sawn }
import ./rules/owners { Owner }
import ./valley/booms
import ./valley/mills
import ./valley/opening
import ./valley/places {
  below_the_gorge, dark_woods, heart_of_the_gorge_jam, heart_of_the_needle_jam, jades_pond,
  logs_of_jam, minor_gorge_log, rock_of_jam, snow, woods,
}
import ./visit/preview { Preview }

with test_tabs

// The notice only comes after a whole spring, so this takes about four minutes.
test "when the crew has brought the drive in, a notice says how it went, and starts the next spring" {
  set_time_limit(1h)
  tab = open_valley()

  // The crew starts a spring by itself after twenty seconds, so this looks more often than that.
  for _ in 0..13 * 60 / 5 {
    if tab.is_visible("Start next spring") { break }
    pass_time(tab, 5s)
  }

  expect figures(tab)
    == List.filled(4, Figures { banked: 0, afloat: 0, jammed: 0, milled: 25_000, cut: 25_000 })
  notice = tab.texts(css("dialog p"))[0]
  percent = notice.strip_prefix("All 100,000 logs have been sawn, and ")
      ?.strip_suffix("% of them reached their own mill.")
      ?.to_int()
    else panic("{notice}")
  expect 72 <= percent < 78

  // Each of these is rounded down.
  own_mill =
    tab.texts(css(".tally tbody td:last-child")).filter_map(text => text.replace("%", "").to_int())
  expect (own_mill.sum() - 4 * percent).abs() < 4

  // A touch on the notice holds off the crew, who'd start the next spring if one went unheard.
  for touch in touches_while_reading {
    touch.make(tab)
    pass_time(tab, 12s)
    expect tab.is_visible("Start next spring") and not is_crew_driving(tab)
  }

  tab.click("Start next spring")
  pass_time(tab, 500ms)
  expect not tab.is_visible("Start next spring") and tab.count(css(".sign.jam")) == 3
  for row in figures(tab) {
    expect row.adds_up() and row.banked > 22_000 and row.milled == 0
  }
}

test "the first screen has water, woods, snow, piles, dams, rocks, a jam and the mills" {
  set_time_limit(40m)
  tab = open_valley()
  look(tab)
  expect count_near(tab, jades_pond, is_water) == 9
  expect count_near(tab, woods, is_green) == 9
  expect count_near(tab, dark_woods, c => is_green(c) and c.r < 35, apart: 10) > 1
  expect count_near(tab, snow, c => min(c.r, c.b) > 160) > 5
  expect count_near(tab, heart_of_the_gorge_jam, is_water) == 0
  for rock in narrows.rocks { expect is_stone(color_at(tab, rock.at)) }
  for mill in mills.all {
    (owner, dam) = (mill.owner, course.dam_of(mill.owner))
    expect is_painted(color_at(tab, mill.house + vec2(6, -5)), owner)
    expect count_near(tab, stations[dam + 18].beside(-30), c => is_painted(c, owner), apart: 2) > 0
    if owner != :garnet {
      expect is_painted(color_at(tab, stations[dam].beside(5)), owner)
    }
  }
}

fn gauge(tab: BrowserTab, sign: Str) -> F64 { tab.bounding_box(css("{sign} .gauge span")).width }

test "a click on a dam opens it, and its surge carries logs down the creek" {
  set_time_limit(40m)
  tab = open_valley()
  dam = course.dam_of(:amber)
  (spillway, creek) = (stations[dam + 1].at, stations[dam + 34].at)
  pile = opening.under_way(1).piles
      .filter(each => each.owner == :amber)
      .max_by(each => each.logs.size)
    else panic("no pile")
  pile_end = pile.foot + pile.inland * (F32(pile.logs.size) * 0.13 - 2)
  look(tab)
  expect is_wood(color_at(tab, pile_end))
  expect color_at(tab, spillway).r < 100
  expect count_near(tab, creek, c => is_painted(c, :amber)) < 2

  point_at(tab, stations[dam].at)
  click_here(tab)
  pass_time(tab, 6s)
  look(tab)
  expect color_at(tab, spillway).r > 140
  expect count_near(tab, creek, c => is_painted(c, :amber)) > 3

  tab.click("Shut Amber's dam")
  next_frame(tab)
  expect tab.is_visible("Open Amber's dam")

  // The pond is nearly empty, and the far end of the pile has gone.
  expect gauge(tab, ".amber") < gauge(tab, ".jade") / 3.0
  pass_time(tab, 5s)
  look(tab)
  expect not is_wood(color_at(tab, pile_end))
}

test "the key log lights its whole jam, and plucking it fans that many out over the lake" {
  set_time_limit(40m)
  tab = open_valley()
  tab.click(css(".sign.gorge"))
  pass_time(tab, 6s)
  look(tab)
  jammed = numbers_in(tab, ".gorge .count")[0].with_commas()
  expect tab.texts(css(".aim")) == ["The key log! Frees {jammed} logs"]
  expect advice(tab) == "This log holds the whole jam. Pluck it!"
  expect count_near(tab, heart_of_the_gorge_jam, is_lit) > 6
  expect count_near(tab, below_the_gorge, is_water) > 6

  tab.click(css(".sign.gorge"))
  pass_time(tab, 3s)
  expect tab.texts(css(".release")) == ["{jammed} logs came free"]
  expect not tab.is_visible(css(".sign.gorge"))
  look(tab)
  expect count_near(tab, below_the_gorge, is_water) < 4
}

test "pointing at another log dims the rest of the jam, and a click frees only what it held" {
  set_time_limit(40m)
  tab = open_valley()
  point_at(tab, minor_gorge_log)
  look(tab)
  (jammed, held) = (numbers_in(tab, ".gorge .count")[0], numbers_in(tab, ".aim")[0])
  expect 0 < held < jammed / 2
  expect advice(tab) == "Follow the blue thread to the key log."

  // The thread to the rock has to cross this line.
  line = List.filled_by(50, k => color_at(tab, heart_of_the_gorge_jam + vec2(0, F32(k * 2 - 50))))
  expect line.any(c => c.g > 180 and c.b > 200)
  expect line.count(c => max(c.r, c.g) < 180) > 40

  click_here(tab)
  expect numbers_in(tab, ".release") == [held]
  expect numbers_in(tab, ".gorge .count")[0] >= jammed - held
}

// Ten of these, evenly spaced.
fn sample(places: [Vec2]) -> List<Vec2> { List.filled_by(10, k => places[k * places.size / 10]) }

test "a log that holds half of a jam lights just that half" {
  set_time_limit(40m)
  tab = open_valley()
  tab.press("p")

  // The page began with this same valley, and what a log holds only grows.
  valley = opening.under_way(1)
  logs = logs_of_jam(valley, :gorge)
  (at, shown) = logs[..300]
      .filter_map(at => (at, try Preview.of(valley, try preview.pick(valley, at, 12))))
      .min_by(((_, each)) => (each.count() - logs.size / 2).abs())
    else panic("no log")
  var held = List<Vec2>(), others = List<Vec2>()
  for slot, place in logs {
    if shown.is_freed[slot] { held.push(place) } else { others.push(place) }
  }

  point_at(tab, at)
  look(tab)
  expect tab.texts(css(".aim"))[0].starts_with("Frees ")

  // Logs are thinner than a pixel, and the two kinds overlap where they meet.
  expect sample(held).count(place => is_lit(color_at(tab, place))) >= 7
  expect sample(others).count(place => is_lit(color_at(tab, place))) <= 1
}

// In how many of twelve directions there's white, as far from a point as a ring would be.
fn white_around(tab: BrowserTab, at: Vec2) -> Int {
  List.filled_by(12, k => direction(F32(k) * 0.5236)).count(way => {
    List
      .filled_by(5, k => color_at(tab, at + way * F32(14 + 2 * k)))
      .any(c => min(c.r, min(c.g, c.b)) > 235)
  })
}

test "the previewed log has a white ring, which goes when the pointer leaves" {
  set_time_limit(40m)
  tab = open_valley()
  tab.press("p")
  (valley, at) = (opening.under_way(1), minor_gorge_log)
  shown = Preview.of(valley, preview.pick(valley, at, 12) else panic("no log")) else panic("no log")
  expect (shown.at - narrows.rocks[shown.target.rock].at).length() > 40

  point_at(tab, at)
  look(tab)
  expect white_around(tab, shown.at) == 12
  point_at(tab, woods)
  look(tab)
  expect white_around(tab, shown.at) == 0
}

test "a boom swings when it's dragged, and when its sign is pressed" {
  set_time_limit(40m)
  tab = open_valley()
  boom = booms.moorings[0]
  (out, shut) = (
    boom.hinge + direction(boom.out) * booms.length,
    boom.hinge + direction(boom.shut) * booms.length,
  )
  point_at(tab, out)
  tab.pointer_down()
  point_at(tab, shut + vec2(20, 0))
  tab.pointer_up()
  pass_time(tab, 2s)
  look(tab)
  expect is_painted(color_at(tab, shut), :garnet) and not is_painted(color_at(tab, out), :garnet)

  tab.click("Swing Garnet's boom out")
  pass_time(tab, 2s)
  look(tab)
  expect is_painted(color_at(tab, out), :garnet)

  // By now the mill has sawn its first stack of lumber.
  stack = color_at(tab, mills.all[0].yard + vec2(-39, -28))
  expect stack.r > stack.g > stack.b > 110
}

test "the table adds up, and a pluck moves just the previewed logs from jammed to afloat" {
  set_time_limit(40m)
  tab = open_valley()
  pass_time(tab, 8s)
  tab.press("p")
  next_frame(tab)
  tab.click(css(".sign.needle"))
  look(tab)
  expect count_near(tab, heart_of_the_needle_jam, is_lit) > 5
  expect tab.texts(css(".tally thead th"))
    == ["Brand", "Banks", "Afloat", "Jammed", "Milled", "= Cut", "Own mill"]
  expect tab.texts(css(".tally .owner")) == ["Garnet", "Amber", "Jade", "Heather"]
  expect advice(tab) == "The river is paused. Press Resume (▷) to go on."

  expect tab.texts(css(".tally tbody td:last-child")) == ["100%", "100%", "100%", "100%"]

  (before, previewed) = (figures(tab), numbers_in(tab, ".aim")[0])
  for row in before {
    expect row.adds_up() and row.banked > 20_000 and row.milled > 0
  }

  expect before.sum(row => row.jammed) == numbers_in(tab, ".sign .count").sum()

  tab.click(css(".sign.needle"))
  pass_time(tab, 1s)
  after = figures(tab)
  expect after.sum(row => row.afloat) == before.sum(row => row.afloat) + previewed
  expect after.sum(row => row.jammed) == before.sum(row => row.jammed) - previewed

  // The picture follows too, though no step has been taken.
  look(tab)
  expect count_near(tab, heart_of_the_needle_jam, is_lit) < 2

  // Only the first two owners' creeks lead to the Needle.
  expect after[2..] == before[2..]
}

test "each mill's sign counts its own logs and its strays, which add up to the table's Milled" {
  set_time_limit(40m)
  tab = open_valley()
  expect tab.texts(css(".mill b"))
    == ["Garnet's mill", "Amber's mill", "Jade's mill", "Heather's mill"]

  // With Jade's boom in, the logs that it hasn't yet turned go on to Heather's mill.
  tab.press("e")
  pass_time(tab, 18s)
  (milled, signs) = (figures(tab).map(row => row.milled), mill_signs(tab))
  [garnet, amber, jade, heather] = milled else panic("four rows")
  strays = signs[Int(Owner.heather)].strays
  expect milled.all(count => count > 0) and strays > 400
  expect signs == [
    Sawn { own: garnet, strays: 0 },
    Sawn { own: amber, strays: 0 },
    Sawn { own: jade - strays, strays: 0 },
    Sawn { own: heather, strays },
  ]
}

test "a finger previews with one tap, and plucks with a second" {
  set_time_limit(40m)
  tab = open_valley()
  for taps in 1..=2 {
    tab.finger_down(css("canvas"), 550.0, 135.0)
    tab.finger_up()
    next_frame(tab)
    expect tab.is_visible(css(".aim")) == (taps == 1)
      and tab.is_visible(css(".release")) == (taps == 2)
  }
}

fn tap_pixel(tab: BrowserTab, pixel: Vec2) {
  tab.finger_down(css("canvas"), F64(pixel.x), F64(pixel.y))
  tab.finger_up()
  next_frame(tab)
}

test "a finger's second tap plucks what the first previewed, though it slips by six pixels" {
  set_time_limit(40m)
  tab = open_valley(1440, 810)
  tab.press("p")
  next_frame(tab)

  // This follows the page's valley, to find logs that are still jammed.
  var valley = opening.under_way(1)
  scale: F32 = 0.75
  for k in 0..12 {
    rock = rock_of_jam(valley, narrows.Narrows.all[k % 3])
    slots = List
      .filled_by(valley.tangle.lodged[rock].size, slot => slot)
      .filter(slot => valley.drive.jams[rock].holds(slot))
    at = valley.tangle.lodged[rock][slots[slots.size * (23 - k) / 24]].struck.at
    tap_pixel(tab, at * scale)
    (previewed, jammed) = (numbers_in(tab, ".aim")[0], totals(tab).jammed)

    tap_pixel(tab, at * scale + direction(F32(k) * 0.5236) * 6)
    expect not tab.is_visible(css(".aim")) and numbers_in(tab, ".release") == [previewed]
    expect totals(tab).jammed == jammed - previewed

    target = preview.pick(valley, at, 14 / scale) else panic("no log")
    _ = valley.pluck(target.rock, target.slot)
  }
}

test "the drive is still there after the GPU has been lost" {
  set_time_limit(40m)
  tab = open_valley()
  pass_time(tab, 2s)
  tab.click("Pause")
  next_frame(tab)
  before = figures(tab)
  tab.lose_gpu()
  pass_time(tab, 5s)
  expect becomes_true(5s, () => tab.is_visible("Resume"))
  look(tab)
  expect figures(tab) == before
  expect is_water(color_at(tab, jades_pond)) and is_green(color_at(tab, woods))
}

test "the drive goes on after the GPU has gone and come back while the tab was hidden" {
  set_time_limit(40m)
  tab = open_valley()
  tab.hide()
  tab.lose_gpu()
  wait(20s)
  tab.show()
  before = figures(tab)
  look(tab)
  expect figures(tab) != before
  expect is_water(color_at(tab, jades_pond)) and is_green(color_at(tab, woods))
}

test "whenever the GPU is lost, and whichever frames the tab misses, the drive is kept and drawn" {
  set_time_limit(40m)
  tab = open_valley()
  tab.click("Pause")
  next_frame(tab)
  before = figures(tab)

  // Seconds are counted from one before the loss. The tab is hidden from the first to the second.
  for (hidden_at, shown_at) in [(0, 2), (0, 12), (2, 4), (2, 12)] {
    for missing_for in [0s, 5s] {
      for second in 0..14 {
        if second == hidden_at { tab.hide() }
        if second == 1 { tab.lose_gpu(missing_for: missing_for) }
        if second == shown_at { tab.show() }
        wait(1s)
      }

      expect figures(tab) == before
    }
  }

  tab.click(role(:button, "Resume"))
  look(tab)
  expect figures(tab) != before
  expect is_water(color_at(tab, jades_pond)) and is_green(color_at(tab, woods))
}

test "zooming moves the picture, the signs and what the pointer picks together" {
  set_time_limit(40m)
  tab = open_valley()
  tab.click("Zoom in")
  look(tab)

  // A pixel is now one unit, and the window's corner is at (480, 270) on the map.
  expect is_painted(tab.color_at(css("canvas"), 1010.0 - 480.0, 687.0 - 270.0), :heather)
  sign = tab.bounding_box(css(".sign.hogback"))
  expect (sign.y + sign.height / 2.0 - (565.0 - 270.0)).abs() < 1.0

  tab.point_at(css("canvas"), 800.0 - 480.0, 535.0 - 270.0)
  next_frame(tab)
  expect advice(tab) == "Follow the blue thread to the key log."
}

// Where the middle of a narrows' sign is in the window, to the nearest pixel.
fn sign_at(tab: BrowserTab, sign: Str) -> (F64, F64) {
  box = tab.bounding_box(css(".sign{sign}"))
  ((box.x + box.width / 2.0).round(), (box.y + box.height / 2.0).round())
}

test "pinching, dragging and scrolling move the map, and pluck nothing" {
  set_time_limit(40m)
  (tab, canvas) = (open_valley(), css("canvas"))
  expect sign_at(tab, ".gorge") == (520.0, 68.0)

  // The first finger stays on the jam, and the second doubles the distance between them.
  tab.finger_down(canvas, 550.0, 135.0)
  tab.finger_down(canvas, 650.0, 135.0, finger: 2)
  tab.finger_move(canvas, 750.0, 135.0, finger: 2)
  tab.finger_up(finger: 2)
  tab.finger_up()
  next_frame(tab)
  expect sign_at(tab, ".gorge") == (490.0, 0.0)

  tab.point_at(canvas, 550.0, 135.0)
  next_frame(tab)
  expect tab.is_visible(css(".aim"))
  tab.pointer_down()
  tab.point_at(canvas, 610.0, 215.0)
  tab.pointer_up()
  next_frame(tab)
  expect sign_at(tab, ".gorge") == (550.0, 80.0) and not tab.is_visible(css(".release"))

  for _ in 0..10 { tab.scroll_by(canvas, 0.0, 500.0) }
  next_frame(tab)
  expect sign_at(tab, ".gorge") == (520.0, 68.0)
}

test "each key works its own dam or boom" {
  set_time_limit(40m)
  tab = open_valley()

  // A spring begins with only Garnet's dam open, and every boom out.
  for (key, sign) in [
    ("1", "Open Garnet's dam"),
    ("2", "Shut Amber's dam"),
    ("3", "Shut Jade's dam"),
    ("4", "Shut Heather's dam"),
    ("q", "Swing Garnet's boom out"),
    ("w", "Swing Amber's boom out"),
    ("e", "Swing Jade's boom out"),
  ] {
    expect not tab.is_visible(sign)
    tab.press(key)
    next_frame(tab)
    expect tab.is_visible(sign)
  }
}

test "the help opens and closes, and the crew takes over from an idle visitor" {
  set_time_limit(40m)
  tab = open_valley()
  tab.click("Help")
  expect tab.is_visible("How to drive logs")
  tab.click("To the river")
  expect not tab.is_visible("How to drive logs")

  pass_time(tab, 21s)
  expect is_crew_driving(tab)
  expect tab.texts(css(".dam small")).count(text => text == "Shut the dam") == 1
}

test "asking for help takes over from the crew" {
  set_time_limit(40m)
  tab = open_valley()
  pass_time(tab, 21s)
  expect is_crew_driving(tab)
  tab.click("Help")
  tab.click("To the river")
  next_frame(tab)
  expect not is_crew_driving(tab)
}

test "a press on any part of the page, or of any key, takes over from the crew" {
  set_time_limit(40m)
  tab = open_valley()
  for part in ["canvas", ".sign.boom.jade", "h1", ".advice", ".tally"] {
    pass_time(tab, 21s)
    expect is_crew_driving(tab)
    tab.tap(css(part))
    next_frame(tab)
    expect not is_crew_driving(tab)
  }

  for key in ["1", "tab", "x"] {
    pass_time(tab, 21s)
    expect is_crew_driving(tab)
    tab.press(key)
    next_frame(tab)
    expect not is_crew_driving(tab)
  }
}

test "turning the wheel over the map holds off the crew" {
  set_time_limit(40m)
  tab = open_valley()

  // Moving the mouse would hold them off too, so it's put in place first, and stays there.
  tab.hover(css("canvas"))
  for turn in 0..6 {
    tab.scroll_by(css("canvas"), 0.0, if turn % 2 == 0 { -100.0 } else { 100.0 })
    pass_time(tab, 10s)
    expect not is_crew_driving(tab)
  }

  pass_time(tab, 11s)
  expect is_crew_driving(tab)
}

test "a browser that has no GPU is told so" {
  expect open_tab("/").is_visible("This page needs WebGPU.")
}
