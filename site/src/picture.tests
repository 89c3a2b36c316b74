// What the picture shows of a surge, a preview, a pluck and a boom.
import shading { Vec2, direction, vec2 }
import test_tabs { BrowserTab, css }
import ./helpers/acting { click_here, point_at }
import ./helpers/looking { color_at, count_near, is_lit, is_painted, is_water, is_wood, look }
import ./helpers/reading { advice, numbers_in }
import ./helpers/running { next_frame, open_valley, pass_time }
import ./river/course { stations }
import ./river/narrows
import ./valley/booms
import ./valley/mills
import ./valley/opening
import ./valley/places {
  below_the_gorge, heart_of_the_gorge_jam, logs_of_jam, minor_gorge_log, woods,
}
import ./visit/preview { Preview }

with test_tabs

fn gauge(tab: BrowserTab, sign: Str) -> F64 { tab.bounding_box(css("{sign} .gauge span")).width }

test "a click on a dam opens it, and its surge carries logs down the creek" {
  set_time_limit(40m)
  tab = open_valley()
  dam = course.dam_of(:amber)
  (spillway, creek) = (stations[dam + 1].at, stations[dam + 34].at)
  pile = opening.under_way(1).piles
      .filter(each => each.owner == :amber)
      .max_by(each => each.logs.size)
    else panic("no pile")
  pile_end = pile.foot + pile.inland * (F32(pile.logs.size) * 0.13 - 2)
  look(tab)
  expect is_wood(color_at(tab, pile_end))
  expect color_at(tab, spillway).r < 100
  expect count_near(tab, creek, c => is_painted(c, :amber)) < 2

  point_at(tab, stations[dam].at)
  click_here(tab)
  pass_time(tab, 6s)
  look(tab)
  expect color_at(tab, spillway).r > 140
  expect count_near(tab, creek, c => is_painted(c, :amber)) > 3

  tab.click("Shut Amber's dam")
  next_frame(tab)
  expect tab.is_visible("Open Amber's dam")

  // The pond is nearly empty, and the far end of the pile has gone.
  expect gauge(tab, ".amber") < gauge(tab, ".jade") / 3.0
  pass_time(tab, 5s)
  look(tab)
  expect not is_wood(color_at(tab, pile_end))
}

test "the key log lights its whole jam, and plucking it fans that many out over the lake" {
  set_time_limit(40m)
  tab = open_valley()
  tab.click(css(".sign.gorge"))
  pass_time(tab, 6s)
  look(tab)
  jammed = numbers_in(tab, ".gorge .count")[0].with_commas()
  expect tab.texts(css(".preview")) == ["The key log! Frees {jammed} logs"]
  expect advice(tab) == "This log holds the whole jam. Pluck it!"
  expect count_near(tab, heart_of_the_gorge_jam, is_lit) > 6
  expect count_near(tab, below_the_gorge, is_water) > 6

  tab.click(css(".sign.gorge"))
  pass_time(tab, 3s)
  expect tab.texts(css(".release")) == ["{jammed} logs came free"]
  expect not tab.is_visible(css(".sign.gorge"))
  look(tab)
  expect count_near(tab, below_the_gorge, is_water) < 4
}

test "pointing at another log dims the rest of the jam, and a click frees only what it held" {
  set_time_limit(40m)
  tab = open_valley()
  point_at(tab, minor_gorge_log)
  look(tab)
  (jammed, held) = (numbers_in(tab, ".gorge .count")[0], numbers_in(tab, ".preview")[0])
  expect 0 < held < jammed / 2
  expect advice(tab) == "Follow the blue thread to the key log."

  // The thread to the rock has to cross this line.
  line = List.filled_by(50, k => color_at(tab, heart_of_the_gorge_jam + vec2(0, F32(k * 2 - 50))))
  expect line.any(c => c.g > 180 and c.b > 200)
  expect line.count(c => max(c.r, c.g) < 180) > 40

  click_here(tab)
  expect numbers_in(tab, ".release") == [held]
  expect numbers_in(tab, ".gorge .count")[0] >= jammed - held
}

// Ten of these, evenly spaced.
fn sample(places: [Vec2]) -> List<Vec2> { List.filled_by(10, k => places[k * places.size / 10]) }

test "a log that holds half of a jam lights just that half" {
  set_time_limit(40m)
  tab = open_valley()
  tab.press("p")

  // The page began with this same valley, and what a log holds only grows.
  valley = opening.under_way(1)
  logs = logs_of_jam(valley, :gorge)
  (at, shown) = logs[..300]
      .filter_map(at => (at, try Preview.of(valley, try preview.pick(valley, at, 12))))
      .min_by(((_, each)) => (each.count() - logs.size / 2).abs())
    else panic("no log")
  var held = List<Vec2>(), others = List<Vec2>()
  for slot, place in logs {
    if shown.is_freed[slot] { held.push(place) } else { others.push(place) }
  }

  point_at(tab, at)
  look(tab)
  expect tab.texts(css(".preview"))[0].starts_with("Frees ")

  // Logs are thinner than a pixel, and the two kinds overlap where they meet.
  expect sample(held).count(place => is_lit(color_at(tab, place))) >= 7
  expect sample(others).count(place => is_lit(color_at(tab, place))) <= 1
}

// In how many of twelve directions there's white, as far from a point as a ring would be.
fn white_around(tab: BrowserTab, at: Vec2) -> Int {
  List.filled_by(12, k => direction(F32(k) * 0.5236)).count(way => {
    List
      .filled_by(5, k => color_at(tab, at + way * F32(14 + 2 * k)))
      .any(c => min(c.r, min(c.g, c.b)) > 235)
  })
}

test "the previewed log has a white ring, which goes when the pointer leaves" {
  set_time_limit(40m)
  tab = open_valley()
  tab.press("p")
  (valley, at) = (opening.under_way(1), minor_gorge_log)
  shown = Preview.of(valley, preview.pick(valley, at, 12) else panic("no log")) else panic("no log")
  expect (shown.at - narrows.rocks[shown.target.rock].at).length() > 40

  point_at(tab, at)
  look(tab)
  expect white_around(tab, shown.at) == 12
  point_at(tab, woods)
  look(tab)
  expect white_around(tab, shown.at) == 0
}

test "a boom swings when it's dragged, and when its sign is pressed" {
  set_time_limit(40m)
  tab = open_valley()
  boom = booms.moorings[0]
  (out, shut) = (
    boom.hinge + direction(boom.out) * booms.length,
    boom.hinge + direction(boom.shut) * booms.length,
  )
  point_at(tab, out)
  tab.pointer_down()
  point_at(tab, shut + vec2(20, 0))
  tab.pointer_up()
  pass_time(tab, 2s)
  look(tab)
  expect is_painted(color_at(tab, shut), :garnet) and not is_painted(color_at(tab, out), :garnet)

  tab.click("Swing Garnet's boom out")
  pass_time(tab, 2s)
  look(tab)
  expect is_painted(color_at(tab, out), :garnet)

  // By now the mill has sawn its first stack of lumber.
  stack = color_at(tab, mills.all[0].yard + vec2(-39, -28))
  expect stack.r > stack.g > stack.b > 110
}
