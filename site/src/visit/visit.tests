import shading { vec2 }
import ../valley/auditing { expect_sound }
import ../valley/booms { BoomId }
import ../valley/places { jades_dam, logs_of_jam, open_water }
import ./helpers { leave_alone }
import ./report { Report }

const in_the_needle = vec2(795, 322)

// Logs are pouring into a jam in the Needle.
fn growing_jam() -> Visit {
  var valley = Valley(3, cut: 2000)
  valley.toggle_dam(:amber)
  var visit = Visit(valley)
  visit.run_frame([], 15)
  visit
}

test "the key log frees as many as were shown, though the jam grows at every step" {
  var visit = growing_jam()
  visit.run_frame([:tap_key_log(:needle)], 0.1)
  at_first = visit.preview?.count() else panic("no preview")
  visit.run_frame([], 0.2)
  shown = visit.preview?.count() else panic("no preview")
  expect shown > at_first and visit.release is none

  visit.run_frame([:tap_key_log(:needle)], 0.2)
  expect visit.release?.count == shown and visit.preview is none
}

test "a log isn't plucked until its preview has been shown" {
  var visit = growing_jam()
  visit.run_frame([:hover(in_the_needle, 5), :tap(in_the_needle, 5), :tap(in_the_needle, 5)], 0.1)
  expect visit.release is none
  shown = visit.preview else panic("no preview")
  expect not shown.is_key() and (shown.at - in_the_needle).length() < 9

  visit.run_frame([:tap(in_the_needle, 5)], 0.1)
  expect visit.release?.count == shown.count()
}

// In a window that shows the whole map 960 pixels wide, a finger reaches this far.
const finger_reach: F32 = 28

test "a second tap plucks, though it lands two pixels from the first" {
  var visit = Visit(opening.under_way(1))
  in_the_gorge = vec2(1060, 270)
  visit.run_frame([:tap(in_the_gorge, finger_reach)], 0.1)
  shown = visit.preview?.count() else panic("no preview")
  visit.run_frame([:tap(in_the_gorge + vec2(4, 0), finger_reach)], 0.1)
  expect visit.release?.count == shown
}

// These go from a mouse that's zoomed right in to a finger that's zoomed out.
table Pointer  | reach: F32 {
  zoomed_mouse | 0.6
  mouse        | 6
  finger       | 14
  phone_finger | 28
}

// How far a tap lands from where it was meant, in tenths of the pointer's reach.
type Slip = Int where 0 <= it <= 30

test "a tap that's close to the last one, or to the ringed log, plucks it, and any other picks afresh" (
  choice: u16,
  pointer: Pointer,
  begins_with_hover: Bool,
  is_meant_for_ring: Bool,
  slip: Slip,
  bearing: u8,
) {
  set_time_limit(5m)
  var visit = growing_jam()
  logs = logs_of_jam(visit.valley, :needle)
  (first, reach) = (logs[choice % logs.size], pointer.reach)
  visit.run_frame([if begins_with_hover { :hover(first, reach) } else { :tap(first, reach) }], 0.2)
  shown = copy visit.preview else panic("no preview")

  // The extra hundredth keeps a tap off the very edge.
  second = (if is_meant_for_ring { shown.at } else { first })
    + shading.direction(F32(bearing)) * (reach * (F32(slip) / 10 + 0.01))
  is_close = [first, shown.at].any(at => (second - at).length() < reach / 2)
  picked = preview.pick(visit.valley, second, reach)
  visit.run_frame([:tap(second, reach)], 0.1)
  if is_close or picked == shown.target {
    expect visit.release?.count == shown.count() and visit.preview is none
  } else {
    expect visit.release is none and visit.preview?.target == picked
  }
}

test "pointing at open water, or at a narrows that has no jam, previews nothing" {
  var visit = growing_jam()
  visit.run_frame([:tap_key_log(:needle)], 0.1)
  visit.run_frame([each(Command.hover(open_water, 5), Command.tap_key_log(:gorge))], 0.1)
  expect visit.preview is none and visit.release is none
}

test "a tap works the dam or the boom that it's on, and no other" {
  var visit = Visit(Valley(1, cut: 10))
  boom = booms.moorings[1]
  visit.run_frame([:tap(jades_dam, 5), :tap(boom.hinge + shading.direction(boom.out) * 90, 5)], 2)
  expect Owner.all.filter(owner => visit.valley.waters.dam(owner).is_open) == [Owner.jade]
  expect visit.valley.booms.map(each => each.swing) == [1, 0, 1]
}

test "a click on the end of a dam opens it, when the map is zoomed in" {
  var visit = Visit(Valley(1, cut: 10))
  visit.run_frame([:tap(stations[course.dam_of(:amber)].beside(30), 2)], 0)
  expect visit.valley.waters.dam(:amber).is_open
}

// Which dams a tap opens, and which booms it swings in. A second tap puts them back.
fn Visit.worked_by_tap(edit self, at: Vec2, reach: F32) -> (List<Owner>, List<Owner>) {
  @run_frame([:tap(at, reach)], 0)
  opened = Owner.all.filter(owner => @valley.waters.dam(owner).is_open)
  swung = @valley.booms.filter(boom => not boom.is_out()).map(boom => boom.mooring.owner)
  @run_frame([:tap(at, reach)], 0)
  (opened, swung)
}

test "each dam and boom answers along its whole length, at any zoom, and not far beyond" {
  var visit = Visit(Valley(1, cut: 10))
  reach = each(Pointer.all).reach
  for owner in Owner.all {
    gate = stations[course.dam_of(owner)]
    for across in -33..=33 {
      expect visit.worked_by_tap(gate.beside(F32(across)), reach) == ([owner], [])
    }

    expect visit.worked_by_tap(gate.beside(40 + reach), reach) == ([], [])
  }

  for mooring in booms.moorings {
    arm = shading.direction(mooring.out)
    for along in -5..=141 {
      expect visit.worked_by_tap(mooring.hinge + arm * F32(along), reach) == ([], [mooring.owner])
    }

    expect visit.worked_by_tap(mooring.hinge + arm * (145 + reach), reach) == ([], [])
  }
}

test "a dragged boom comes to point at the pointer" {
  var visit = Visit(Valley(1, cut: 10))
  midstream = vec2(1645, 360)
  visit.run_frame([:drag_boom(0, midstream)], 2)
  boom = visit.valley.booms[0]
  expect boom.arm.dot((midstream - boom.mooring.hinge).normalize_or_zero()) > 0.9999
}

test "the crew touches nothing while a visitor is driving, and takes over when they stop" {
  var visit = growing_jam()
  for _ in 0..4 { visit.run_frame([:touch], 15) }
  expect preview.key_log(visit.valley, :needle) is not none
  expect visit.valley.waters.levels.sum() == 0 and not visit.is_crew_driving()

  leave_alone(edit visit, 6)
  shown = visit.preview else panic("no preview")
  expect shown.is_key() and visit.valley.waters.levels.sum() > 0
  leave_alone(edit visit, 2)
  expect visit.release?.at == shown.at
}

// Drags a boom to where it's this many tenths of the way out.
fn drag_to(boom: BoomId, tenths: Int) -> Command {
  mooring = booms.moorings[boom]
  angle = shading.mix(mooring.shut, mooring.out, F32(tenths) / 10)
  :drag_boom(boom, mooring.hinge + shading.direction(angle) * booms.length)
}

test "the crew swings a boom all the way out, if a visitor left it part way" {
  var visit = Visit(Valley(1, cut: 100))
  visit.run_frame([drag_to(2, 3)], 0.25)
  leave_alone(edit visit, 25)
  expect visit.valley.booms.map(boom => boom.swing) == [1, 1, 1]
}

type Tenths = Int where 0 <= it <= 10
type Parting = drag(BoomId, Tenths) | toggle_boom(BoomId) | toggle_dam(Owner)
type Partings = List<Parting> where it.size <= 6

// So few logs can't swamp a boom, and none gets that far before the crew has taken over.
test "however a visitor leaves the booms and dams, the crew brings a small drive all home" (
  partings: Partings,
) {
  set_time_limit(10m)
  var visit = Visit(Valley(1, cut: 20))
  commands = partings.map(parting => match parting {
    :drag(boom, tenths) => drag_to(boom, tenths)
    :toggle_boom(boom) => Command.toggle_boom(boom)
    :toggle_dam(owner) => Command.toggle_dam(owner)
  })

  visit.run_frame(commands, 0.25)
  while not visit.valley.is_done() and visit.valley.steps < 300 * steps_per_second {
    leave_alone(edit visit, 1)
  }

  for owner in Owner.all { expect visit.valley.drive.ledger.account(owner).home == 20 }
}

test "the crew's plucks match their previews too, even when frames are slow" {
  var visit = Visit(opening.under_way(1)), plucks = 0
  while plucks < 3 {
    shown = visit.preview?.count()
    visit.run_frame([], 0.23)
    if shown is not none and visit.preview is none {
      expect visit.release?.count == shown
      plucks += 1
    }
  }
}

test "nothing moves during a pause" {
  var visit = growing_jam()
  before = copy visit.valley.drifters
  visit.run_frame([:toggle_pause], 30)
  expect visit.valley.drifters == before
  visit.run_frame([:toggle_pause], 0.1)
  expect visit.valley.drifters != before
}

test "the tidying moves no log, and the crew shows a key log afresh before it plucks one" {
  var visit = Visit(opening.under_way(1))
  visit.run_frame([:touch], 19)
  visit.run_frame([:toggle_pause, :tap_key_log(:needle)], 0.25)
  before = copy visit.valley
  leave_alone(edit visit, 119)
  expect visit.preview is not none
  while visit.is_paused { visit.run_frame([], 0.25) }
  expect visit.valley.drifters == before.drifters and visit.valley.steps == before.steps
  expect visit.valley.drive.ledger.logs == before.drive.ledger.logs
  expect visit.spring == 1 and visit.preview is none

  // The jam is old enough to break, so the crew goes to it at once.
  visit.run_frame([], 0.25)
  shown = visit.preview else panic("no preview")
  expect shown.is_key() and visit.release is none
  leave_alone(edit visit, 3)
  expect visit.release?.at == shown.at
}

test "a spring that nobody touches goes just as it would with no tidying" {
  set_time_limit(10m)
  var visit = Visit(opening.under_way(1)), untidied = Visit(opening.under_way(1))
  for _ in 0..160 * 4 {
    visit.run_frame([], 0.25)
    untidied.run_frame([], 0.25)
    untidied.real_seconds_since_touch = 0
    expect Report.of(visit) == Report.of(untidied)
  }

  expect visit.is_deserted() and visit.valley.drifters == untidied.valley.drifters
}

test "a visitor can start the next spring once the last log is in, and no sooner" {
  var visit = Visit(Valley(1, cut: 5))
  visit.run_frame(Owner.all.map(owner => Command.toggle_dam(owner)), 0.25)
  while visit.valley.drive.ledger.logs.any(log => log.place is not :milled(_)) {
    jammed = Narrows.all.first_where(place => preview.key_log(visit.valley, place) is not none)
    visit.run_frame([:next_spring, :tap_key_log(jammed else :gorge)], 0.25)
    expect visit.spring == 1 and visit.valley.steps < 300 * steps_per_second
  }

  // The notice waits for as long as the visitor stays.
  for _ in 0..4 { visit.run_frame([:touch], 15) }
  expect visit.spring == 1 and visit.valley.is_done()

  visit.run_frame([:toggle_pause, :next_spring, :next_spring], 0.25)
  expect visit.spring == 2 and not visit.is_paused and not visit.is_crew_driving()
  for owner in Owner.all {
    account = visit.valley.drive.ledger.account(owner)
    expect account.cut == 25_000 and account.milled == 0
  }
}

test "left alone, the crew mills all hundred thousand logs, three in four at home, and starts again" {
  set_time_limit(10m)
  (seed, frames_per_second) = each((1, 60), (2, 4), (1, 1))
  minute = 60 * steps_per_second
  var visit = Visit(opening.under_way(seed)), audit_due = 0
  while not visit.valley.is_done() and visit.valley.steps < 13 * minute {
    visit.run_frame([], 1 / F32(frames_per_second))
    if visit.valley.steps >= audit_due {
      expect_sound(visit.valley)
      audit_due += minute / 6
    }
  }

  expect visit.valley.steps > 9 * minute
  accounts = Owner.all.map(owner => visit.valley.drive.ledger.account(owner))
  for account in accounts { expect account.milled == 25_000 and account.home > 16_000 }
  expect 72_000 <= accounts.sum(account => account.home) <= 78_000

  leave_alone(edit visit, 18)
  expect visit.spring == 1
  leave_alone(edit visit, 5)
  expect visit.spring == 2 and visit.valley.progress() < 0.01
}
