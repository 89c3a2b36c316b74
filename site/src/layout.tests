// What lies over the map, and what it mustn't hide, in windows of several sizes.
import shading { Vec2, direction, vec2 }
import test_tabs { BoundingBox, BrowserTab, css, role }
import ./helpers/acting { click_here, keep_awake, start_shift, tap_pixel }
import ./helpers/reading { figures }
import ./helpers/running { full_board, next_frame, open_valley, pass_time }
import ./page/camera { Camera }
import ./river/course { dam_half_length, stations }
import ./river/narrows { Narrows }
import ./rules/jam { key_slot }
import ./rules/owners { Owner }
import ./valley/booms
import ./valley/mills
import ./valley/opening
import ./valley/places { logs_of_jam }
import ./visit/preview

with test_tabs

table Screen     | width: Int | height: Int {
  desktop        | 1440       | 810
  tablet         | 1024       | 768
  sideways_phone | 844        | 390
  small_phone    | 667        | 375
  upright_phone  | 390        | 844
}

// The river is paused, so its jams are still much as they are in `opening.under_way(1)`.
fn open_paused() -> BrowserTab {
  tab = open_valley()
  tab.press("p")
  tab
}

// Opening a tab is slow, so one can serve for several screens.
fn Screen.show(self, tab: BrowserTab) {
  tab.resize(@width, @height)
  next_frame(tab)
}

fn Screen.opening_view(self) -> Camera {
  var camera = Camera()
  camera.resize(@width, @height)
  camera
}

fn Screen.holds(self, box: BoundingBox) -> Bool {
  0.0 <= box.x <= F64(@width) - box.width and 0.0 <= box.y <= F64(@height) - box.height
}

// The part of the window that shows all that's within `radius` of a point of the map, and
// `pixels` more.
fn Screen.around(self, at: Vec2, radius: F32, pixels: F32 = 0) -> BoundingBox {
  camera = @opening_view()
  (center, reach) = (camera.to_window(at), F64(radius * camera.scale() + pixels))
  BoundingBox {
    x: F64(center.x) - reach,
    y: F64(center.y) - reach,
    width: reach * 2.0,
    height: reach * 2.0,
  }
}

// The ring pulses, and this is as large as it gets. These figures check `marks.widest_ring`, so
// don't take them from it.
fn Screen.ring_at(self, at: Vec2) -> BoundingBox { @around(at, 4, pixels: 10) }

fn covered_by(box: BoundingBox, others: [BoundingBox]) -> List<BoundingBox> {
  others.filter(other => other.overlaps(box))
}

fn expect_clear_label(tab: BrowserTab, screen: Screen, selector: Str, ringed: Vec2) {
  label = tab.bounding_box(css(selector))
  expect screen.holds(label) and not tab.overflows_horizontally(css(selector))
  expect covered_by(label, tab.bounding_boxes(css(".sign, .panel"))) == []
  expect not label.overlaps(screen.ring_at(ringed))
}

test "a key log's label is whole, and hides neither a sign nor the ringed log" {
  set_time_limit(40m)
  (tab, valley) = (open_paused(), opening.under_way(1))
  if each(false, true) {
    start_shift(tab)
    tab.press("p")
  }

  for screen in Screen.all {
    screen.show(tab)
    for place in Narrows.all {
      tab.click(css(".sign.{place.name}"))
      next_frame(tab)
      expect tab.texts(css(".sign.{place.name} small")) == ["Pluck it"]
      expect_clear_label(tab, screen, ".preview", logs_of_jam(valley, place)[key_slot])
    }
  }
}

// The logs that are farthest out in eight directions, and eight from inside the jam.
fn spread_through(logs: [Vec2]) -> List<Vec2> {
  List.filled_by(8, k => logs.max_by(at => at.dot(direction(F32(k) * 0.785))) else panic("no log"))
    + List.filled_by(8, k => logs[(k + 1) * logs.size / 9])
}

test "whichever log is previewed or plucked, its label is whole, and hides no sign and no ring" {
  set_time_limit(40m)
  screen = each(Screen.all)
  (tab, valley, camera) = (open_paused(), opening.under_way(1), screen.opening_view())
  screen.show(tab)
  for place in Narrows.all {
    signs = tab.bounding_boxes(css(".sign, .panel"))
    in_sight = spread_through(logs_of_jam(valley, place))
      .filter(at => covered_by(screen.around(at, 0, pixels: 1), signs).is_empty())
    expect in_sight.size >= 10

    var ringed = Vec2.zero()
    for at in in_sight {
      pixel = camera.to_window(at)
      tab.point_at(css("canvas"), F64(pixel.x), F64(pixel.y))
      next_frame(tab)
      target = preview.pick(valley, at, 6 / camera.scale()) else panic("no log")
      ringed = valley.tangle.lodged[target.rock][target.slot].struck.at
      expect_clear_label(tab, screen, ".preview", ringed)

      // The last pluck's label stays for as long as the pause does.
      if tab.is_visible(css(".release")) {
        expect not tab.bounding_box(css(".release")).overlaps(tab.bounding_box(css(".preview")))
        expect not tab.bounding_box(css(".release")).overlaps(screen.ring_at(ringed))
      }
    }

    click_here(tab)
    expect_clear_label(tab, screen, ".release", ringed)
  }
}

test "a label follows its log as the map moves, and goes out of sight with it" {
  set_time_limit(40m)
  (tab, screen) = (open_paused(), Screen.desktop)
  screen.show(tab)
  tab.click(css(".sign.gorge"))
  next_frame(tab)
  at_first = tab.bounding_box(css(".preview"))

  for _ in 0..3 { tab.click("Zoom in") }
  next_frame(tab)
  expect tab.bounding_box(css(".preview")).y < 0.0
  tab.click("Show all")
  next_frame(tab)
  expect tab.bounding_box(css(".preview")) == at_first
}

test "on a phone held sideways, a tap on each dam works it, and the table is one press away" {
  set_time_limit(40m)
  screen = each(Screen.sideways_phone, :small_phone)
  tab = open_valley(screen.width, screen.height, has_touch_screen: true)
  for owner in Owner.all {
    before = tab.texts(css(".dam small"))
    tap_pixel(tab, screen.opening_view().to_window(stations[course.dam_of(owner)].at))
    for k, words in tab.texts(css(".dam small")) {
      expect (words != before[k]) == (k == Int(owner))
    }
  }

  tab.tap("Show the table")
  expect screen.holds(tab.bounding_box(css(".tally")))
  for row in figures(tab) { expect row.adds_up() }
  tab.tap("Hide the table")
  expect not tab.is_visible(css(".tally"))
}

test "the table's headings are at least a line's height apart" {
  set_time_limit(40m)
  tab = open_valley()
  for screen in Screen.all {
    screen.show(tab)
    if tab.is_visible("Show the table") { tab.click("Show the table") }
    headings = tab.bounding_boxes(css(".tally th > *"))
    expect headings.size == 7 and not tab.overflows_horizontally(css(".tally, .tally td"))
    for k in 1..7 {
      expect headings[k].x - (headings[k - 1].x + headings[k - 1].width) >= headings[k].height
    }
  }
}

fn Screen.dams(self) -> List<BoundingBox> {
  Owner.all.map(owner => @around(stations[course.dam_of(owner)].at, dam_half_length))
}

fn Screen.folds(self) -> Bool { self is :sideways_phone | :small_phone }

// The dams, the shallows where jams can form, and the booms at any swing.
fn Screen.works(self) -> List<BoundingBox> {
  var boxes = @dams()
  for k, station in stations {
    if narrows.at_station[k] is not none { boxes.push(@around(station.at, station.radius)) }
  }

  for mooring in booms.moorings { boxes.push(@around(mooring.hinge, booms.length)) }
  boxes
}

// Those, and the mills.
fn Screen.landmarks(self) -> List<BoundingBox> {
  var boxes = @works()
  for mill in mills.all {
    for at in [mill.pond, mill.house, mill.yard] { boxes.push(@around(at, 55)) }
  }

  boxes
}

fn expect_all_in_sight(tab: BrowserTab, screen: Screen) {
  (panel, signs) = (tab.bounding_box(css(".panel")), tab.bounding_boxes(css(".sign")))
  expect screen.holds(panel) and not tab.overflows_horizontally(css("header, .advice, .tally"))
  expect covered_by(panel, screen.landmarks() + signs) == []
  expect tab.is_visible(css(".advice")) and tab.is_visible(role(:button, "Help"))
  expect tab.is_visible(role(:button, "Pause")) or tab.is_visible(role(:button, "Resume"))

  // A key log can lie against any of the rocks.
  rings = narrows.rocks.map(rock => screen.ring_at(rock.at))
  expect signs.size == if screen.folds() { 10 } else { 14 }
  for sign in signs {
    expect screen.holds(sign) and covered_by(sign, signs + rings) == [sign]
  }
}

test "the panel hides no dam, jam, boom, mill or sign, and every sign is whole" {
  set_time_limit(40m)
  tab = open_valley(has_touch_screen: each(true, false), saved_board: full_board)
  for is_in_shift in [false, true] {
    if is_in_shift { start_shift(tab) }

    // By now each sign counts its jam in thousands, and is as wide as it gets.
    pass_time(tab, 10s)
    for screen in Screen.all {
      screen.show(tab)

      // The advice changes, and with it the panel's height.
      for _ in 0..2 {
        tab.press("p")
        next_frame(tab)
        expect_shift_in_sight(
          tab,
          if is_in_shift { ".clock, .score, .shift button" } else { ".best, .shift button" },
        )
        if screen.width > screen.height { expect_all_in_sight(tab, screen) }
      }
    }
  }
}

// Even on an upright phone, the panel hides no sign.
fn expect_shift_in_sight(tab: BrowserTab, parts: Str) {
  (panel, boxes) = (tab.bounding_box(css(".panel")), tab.bounding_boxes(css(parts)))
  expect boxes.size == parts.split(',').list().size
  for box in boxes {
    expect is_inside(box, panel) and covered_by(box, boxes) == [box]
  }

  expect covered_by(panel, tab.bounding_boxes(css(".sign"))) == []
}

fn is_inside(box: BoundingBox, outer: BoundingBox) -> Bool {
  outer.x <= box.x <= outer.x + outer.width - box.width
    and outer.y <= box.y <= outer.y + outer.height - box.height
}

fn expect_whole_notice(tab: BrowserTab, screens: [Screen]) {
  for screen in screens {
    screen.show(tab)
    notice = tab.bounding_box(css("dialog"))
    expect screen.holds(notice) and not tab.overflows_horizontally(css("dialog"))
    for box in tab.bounding_boxes(css("dialog > *, dialog button")) {
      expect is_inside(box, notice)
    }
  }
}

test "a shift's notices and their buttons are in sight without scrolling" {
  set_time_limit(40m)
  tab = open_valley(has_touch_screen: true, saved_board: full_board)
  tab.tap("Take a shift")
  expect_whole_notice(tab, Screen.all)

  // The notice is tallest when the shift has missed a full board.
  tab.tap("Start")
  tab.press("q")
  keep_awake(tab, 180s)
  expect tab.is_visible("This shift missed the board.")
  expect_whole_notice(tab, Screen.all)
}

fn expect_stick_in_sight(tab: BrowserTab, screen: Screen) {
  screen.show(tab)
  if screen.folds() {
    expect not tab.is_visible(css(".stick"))
    tab.tap("Show the table")
  }

  (stick, holder) =
    (tab.bounding_box(css(".stick")), if screen.folds() { ".drawer" } else { ".panel" })
  expect screen.holds(stick) and is_inside(stick, tab.bounding_box(css(holder)))
  expect stick.height >= 32.0 and not tab.overflows_horizontally(css(".stick"))
  expect covered_by(stick, tab.bounding_boxes(css(".panel header > *, .advice, .tally"))) == []
  if screen.folds() { tab.tap("Hide the table") }
  expect covered_by(tab.bounding_box(css(".panel")), tab.bounding_boxes(css(".sign"))) == []
}

test "the dynamite's notice needs no scrolling, and its button is whole and hides nothing, spent or not" {
  set_time_limit(40m)
  tab = open_valley(has_touch_screen: true)
  start_shift(tab)
  tab.press("p")
  for screen in Screen.all { expect_stick_in_sight(tab, screen) }
  tab.tap("Dynamite")
  expect_whole_notice(tab, Screen.all)

  // The pause holds the fuse, so the advice is now at its longest.
  tab.tap("Devil's Gorge")
  for screen in Screen.all { expect_stick_in_sight(tab, screen) }
  expect tab.texts(css(".stick")) == ["No dynamite left"]
}

test "Help needs no scrolling on a desktop or a tablet, and doesn't spill sideways on a phone" {
  set_time_limit(40m)
  tab = open_valley()
  tab.click("Help")
  expect_whole_notice(tab, [:desktop, :tablet])
  Screen.upright_phone.show(tab)
  expect Screen.upright_phone.holds(tab.bounding_box(css("dialog")))
  expect not tab.overflows_horizontally(css("dialog"))
}

test "a mill's sign hides no other sign, dam, jam or boom" {
  set_time_limit(40m)
  tab = open_valley()

  // The jams' signs are largest in a shift.
  start_shift(tab)
  for screen in Screen.all.filter(screen => not screen.folds()) {
    screen.show(tab)
    others = tab.bounding_boxes(css(".sign, .panel")) + screen.works()
    signs = tab.bounding_boxes(css(".sign.mill"))
    expect signs.size == 4
    for sign in signs { expect covered_by(sign, others) == [sign] }
  }
}

test "only a phone that's held sideways folds its table away" {
  set_time_limit(40m)
  tab = open_valley()
  for screen in Screen.all {
    screen.show(tab)
    folds = screen.folds()
    expect tab.is_visible(css(".tally")) != folds and tab.is_visible("Show the table") == folds
    expect (tab.bounding_box(css(".panel")).y < 10.0) == (screen is :upright_phone)
  }
}
