import time
import ../river/narrows { Narrows }
import ../rules/board { Board, Entry }
import ../rules/ledger { Sawn }
import ../rules/owners { Owner }
import ../rules/waters { pond_capacity }
import ../valley/opening
import ../valley/places { logs_of_jam, minor_gorge_log, woods }
import ./command { Command }
import ./helpers { clock, expect_same, keep_awake, leave_alone, new_shift, total }
import ./report { Report }
import ./visit { Visit }

fn mill_signs(visit: Visit) -> List<Sawn> { Report.of(visit).mills.map(mill => mill.sawn) }

test "a shift starts on the opening river, whatever the crew and the last visitor did" {
  set_time_limit(5m)
  var visit = Visit(opening.under_way(2))
  leave_alone(edit visit, 60)
  visit.run_frame([:toggle_boom(1), :tap_key_log(:gorge), :toggle_pause, :offer_shift], 0.25)
  visit.run_frame([:start_shift], 0)

  expect_same(visit.valley, opening.under_way(1))
  expect not visit.is_paused and visit.notice is none and visit.preview is none
  expect clock(visit) == 180
    and total(visit) == 0
    and mill_signs(visit) == List.filled(4, Sawn { own: 0, strays: 0 })
}

test "a shift that's only kept awake scores 7,062 at any frame rate, and then nothing moves" {
  set_time_limit(10m)
  rate = each(4, 7, 60, 144)
  var visit = new_shift()
  for seconds in reverse 1..180 {
    expect keep_awake(edit visit, 1, frames_per_second: rate) == [] and clock(visit) == seconds
  }

  score = Score { own: 7062, strays: 0, hints: 0 }
  expect keep_awake(edit visit, 1, frames_per_second: rate) == [score]
  expect mill_signs(visit) == [2503, 1882, 1471, 1206].map(own => Sawn { own, strays: 0 })
  expect visit.notice == :shift_over(score) and clock(visit) == 0 and total(visit) == 7062

  at_the_end = Report.of(visit)
  expect keep_awake(edit visit, 30) == [] and Report.of(visit) == at_the_end

  // The same spring runs on, and the visitor has twenty seconds.
  visit.run_frame([:close_notice], 0)
  expect keep_awake(edit visit, 19) == []
    and clock(visit) is none
    and mill_signs(visit)[0].own > 2503
  leave_alone(edit visit, 2)
  expect visit.is_crew_driving()
}

test "the clock rounds up, and a long last frame doesn't run past the end" {
  set_time_limit(5m)
  var visit = new_shift()
  visit.run_frame([], 0.9)
  expect clock(visit) == 180
  keep_awake(edit visit, 179)
  expect clock(visit) == 1
  expect visit.run_frame([], 10)?.total() == 7062
  expect visit.valley.steps == opening.under_way(1).steps + 5400
}

test "with every boom swung in, Heather's mill saws strays, and the score is below zero" {
  set_time_limit(5m)
  var visit = new_shift()
  visit.run_frame([], each(0.0, 0.9))
  visit.run_frame([:toggle_boom(0), :toggle_boom(1), :toggle_boom(2)], 0)
  [score] = keep_awake(edit visit, 180) else panic("no score")

  signs = mill_signs(visit)
  expect signs[..3].all(sign => sign.strays == 0) and 4900 < signs[3].strays < 5300
  expect -3600 < score.total() < -3200
    and score.total() == signs.sum(sign => sign.own) - signs[3].strays
}

test "the clock stops under a pause and under Help, which change no score" {
  set_time_limit(5m)
  var visit = new_shift()
  leave_alone(edit visit, 30)
  for commands in [[Command.toggle_pause, :touch], [:toggle_pause, :open_help]] {
    visit.run_frame(commands, 0.25)
    leave_alone(edit visit, 40)
    expect clock(visit) == 150
  }

  visit.run_frame([:close_notice], 0)
  expect keep_awake(edit visit, 150).map(score => score.total()) == [7062]
}

test "the tidying ends a shift unscored, and the crew drives on in the same spring" {
  set_time_limit(5m)
  var visit = new_shift(), untouched = opening.under_way(1)
  expect leave_alone(edit visit, 115) == [] and clock(visit) == 65 and not visit.is_crew_driving()
  for _ in 0..115 * 30 { untouched.step() }
  expect_same(visit.valley, untouched)

  expect leave_alone(edit visit, 10) == [] and clock(visit) is none and visit.is_crew_driving()
  expect leave_alone(edit visit, 60) == [] and visit.notice is none
  expect visit.valley.steps == untouched.steps + 70 * 30
}

test "a shift that's given up at 0:01 is unscored, and the visitor has twenty seconds" {
  set_time_limit(5m)
  var visit = new_shift()
  keep_awake(edit visit, 179)
  steps = visit.valley.steps
  expect clock(visit) == 1 and visit.run_frame([:give_up], 0) is none
  expect leave_alone(edit visit, 18) == [] and clock(visit) is none and not visit.is_crew_driving()
  expect leave_alone(edit visit, 4) == [] and visit.is_crew_driving()
  expect visit.valley.steps == steps + 22 * 30
}

// With 120, the shift ends and its notice is tidied away in the same frame.
test "a shift whose visitor walked away before 0:00 is scored once, and its notice is tidied away" {
  set_time_limit(5m)
  seconds_left = each(30, 120)
  var visit = new_shift()
  keep_awake(edit visit, 180 - seconds_left)
  visit.run_frame([:touch], 0)
  var scores = leave_alone(edit visit, 119)
  expect (visit.notice is not none) == (seconds_left == 30) and not visit.is_crew_driving()

  scores.append(leave_alone(edit visit, 2))
  expect visit.notice is none and visit.is_crew_driving()
  expect scores.map(score => score.total()) == [7062]
}

test "the offer of a shift holds the river and the crew, until it's turned down or tidied away" {
  set_time_limit(5m)
  var visit = Visit(opening.under_way(1))
  leave_alone(edit visit, 25)
  before = copy visit.valley
  visit.run_frame([:offer_shift], 0.25)
  leave_alone(edit visit, 60)
  visit.run_frame([:close_notice], 0)
  expect_same(visit.valley, before)
  keep_awake(edit visit, 19)
  expect visit.valley.steps > before.steps

  visit.run_frame([:offer_shift], 0)
  leave_alone(edit visit, 119)
  expect visit.notice == :offer
  leave_alone(edit visit, 1)
  expect visit.notice is none and visit.is_crew_driving() and visit.spring == 1
}

fn priced_signs(visit: Visit) -> List<Narrows> {
  Report.of(visit).jams.filter(jam => jam.charges_for_hint).map(jam => jam.place)
}

test "a jam charges for its hint once, pointing and plucking are free, and a new jam charges again" {
  set_time_limit(5m)
  var visit = new_shift()
  expect priced_signs(visit) == [:needle, :hogback, :gorge]
  visit.run_frame([:toggle_pause, :tap_key_log(:gorge), :tap_key_log(:gorge)], 0.25)
  expect total(visit) == -200 and priced_signs(visit) == [:needle, :hogback]

  // The last of these finds no jam.
  for command in [
    Command.hover(woods, 6),
    :tap_key_log(:gorge),
    :tap_key_log(:gorge),
    :tap_key_log(:gorge),
  ] {
    visit.run_frame([command], 0.25)
    expect total(visit) == -200
  }

  // A key log that's been found by pointing can be plucked by a tap, or by its sign.
  for place in [Narrows.needle, :hogback] {
    at = logs_of_jam(visit.valley, place)[key_slot]
    visit.run_frame([:hover(at, 6)], 0.25)
    visit.run_frame([if place is :needle { :tap(at, 6) } else { :tap_key_log(place) }], 0.25)
  }

  expect Report.of(visit).jams == [] and total(visit) == -200

  visit.run_frame([:toggle_pause], 0)
  while not priced_signs(visit).has(:gorge) { expect keep_awake(edit visit, 1) == [] }

  before = total(visit) else panic("no shift")
  visit.run_frame([:tap_key_log(:gorge)], 0)
  expect total(visit) == before - 200
}

test "a jam that has lost some logs is still paid for, and no hint carries over to another shift" {
  var visit = Visit(opening.under_way(1))
  visit.run_frame([:tap_key_log(:gorge)], 0)
  expect priced_signs(visit) == []

  for _ in 0..2 {
    visit.run_frame([:start_shift], 0)
    expect total(visit) == 0
    visit.run_frame([:tap_key_log(:gorge)], 0)
    for _ in 0..2 { visit.run_frame([:tap(minor_gorge_log, 12)], 0) }
    visit.run_frame([:tap_key_log(:gorge)], 0)
    expect visit.release is not none and visit.preview?.is_key() == true and total(visit) == -200
  }
}

test "a visitor who works the dams and breaks every jam scores over 20,000, as the signs add up" {
  set_time_limit(10m)
  var visit = new_shift(), next_dam = 0, hints = 0, score: Score? = none
  for frame in 0..180 * 4 {
    seen = Report.of(visit)
    (own, strays) =
      (seen.mills.sum(mill => mill.sawn.own), seen.mills.sum(mill => mill.sawn.strays))
    expect own + strays == seen.accounts.sum(account => account.milled)
    expect total(visit) == own - strays - 200 * hints

    var commands = List<Command>()
    if seen.dams.all(each => not each.dam.is_open) {
      next_dam = (next_dam + 1) % 4
      if seen.dams[next_dam].dam.stored == pond_capacity {
        commands.push(:toggle_dam(Owner.all[next_dam]))
      }
    }

    if frame % 60 == 59 {
      for jam in seen.jams {
        for _ in 0..2 { visit.run_frame([:tap_key_log(jam.place)], 0) }
        hints += 1
      }
    }

    score = visit.run_frame(commands, 0.25)
  }

  expect (score?.total() else 0) > 20_000 and score?.hints == hints
}

test "six shifts in a row that only ask for hints fill the board, and the last misses it" {
  set_time_limit(10m)
  today = time.date(Moment.epoch())
  var visit = Visit(opening.under_way(1)), board = Board(), place: Size? = none
  for k, hints in [1, 0, 3, 0, 2, 3] {
    visit.run_frame([:start_shift], 0)
    for narrows in Narrows.all[..hints] { visit.run_frame([:tap_key_log(narrows)], 0) }
    [score] = keep_awake(edit visit, 180) else panic("no score")
    place = board.add(today, Entry { score: score.total(), ended: Moment.from_seconds(k + 1) })
  }

  expect place is none
  expect board.entries_on(today).map(entry => (entry.score, entry.ended.seconds()))
    == [(7062, 2), (7062, 4), (6862, 1), (6662, 5), (6462, 3)]
}
