import ../rules/owners { Owner }
import ../valley/opening
import ./report { Report }
import ./visit { Command, Visit }

// The first frame, of no length, only obeys the command.
fn new_shift() -> Visit {
  var visit = Visit(Valley(1, cut: 10))
  visit.run_frame([:start_shift], 0)
  visit
}

// Returns the score of each shift that finished.
fn leave(edit visit: Visit, seconds: Int, frames_per_second: Int = 4) -> ignorable List<Score> {
  var scores = List<Score>()
  for _ in 0..seconds * frames_per_second {
    if visit.run_frame([], 1 / F32(frames_per_second)) is some(score) { scores.push(score) }
  }

  scores
}

// The same, with a touch each minute.
fn keep_awake(
  edit visit: Visit,
  seconds: Int,
  frames_per_second: Int = 4,
) -> ignorable List<Score> {
  var scores = List<Score>()
  for second in 0..seconds {
    if second % 60 == 0 { visit.run_frame([:look_around], 0) }
    scores.append(leave(edit visit, 1, frames_per_second: frames_per_second))
    expect not visit.is_crew_driving()
  }

  scores
}

fn clock(visit: Visit) -> Int? { Report.of(visit).shift?.seconds_left }

fn total(visit: Visit) -> Int? { Report.of(visit).shift?.score.total() }

fn mill_signs(visit: Visit) -> List<(Int, Int)> {
  Report.of(visit).mills.map(mill => (mill.sawn.own, mill.sawn.strays))
}

fn expect_same(valley: Valley, other: Valley) {
  expect valley.steps == other.steps and valley.drifters == other.drifters
  expect valley.drive.ledger.logs == other.drive.ledger.logs and valley.booms == other.booms
  expect Owner.all.all(owner => valley.waters.dam(owner) == other.waters.dam(owner))
}

test "a shift starts on the opening river, whatever the crew and the last visitor did" {
  set_time_limit(5m)
  var visit = Visit(opening.under_way(2))
  leave(edit visit, 60)
  visit.run_frame([:toggle_boom(1), :tap_key_log(:gorge), :toggle_pause, :offer_shift], 0.25)
  visit.run_frame([:start_shift], 0)

  expect_same(visit.valley, opening.under_way(1))
  expect not visit.is_paused and visit.notice is none and visit.preview is none
  expect clock(visit) == 180 and total(visit) == 0 and mill_signs(visit) == List.filled(4, (0, 0))
}

test "a shift that's only kept awake scores 7,062 at any frame rate, and then nothing moves" {
  set_time_limit(10m)
  rate = each(4, 7, 60, 144)
  var visit = new_shift()
  for seconds in reverse 1..180 {
    expect keep_awake(edit visit, 1, frames_per_second: rate) == [] and clock(visit) == seconds
  }

  score = Score { own: 7062, strays: 0 }
  expect keep_awake(edit visit, 1, frames_per_second: rate) == [score]
  expect mill_signs(visit) == [(2503, 0), (1882, 0), (1471, 0), (1206, 0)]
  expect visit.notice == :shift_over(score) and clock(visit) == 0 and total(visit) == 7062

  at_the_end = Report.of(visit)
  expect keep_awake(edit visit, 30) == [] and Report.of(visit) == at_the_end

  // The same spring runs on, and the visitor has twenty seconds.
  visit.run_frame([:close_notice], 0)
  expect keep_awake(edit visit, 19) == [] and clock(visit) is none and mill_signs(visit)[0].0 > 2503
  leave(edit visit, 2)
  expect visit.is_crew_driving()
}

test "the clock rounds up, and a long last frame doesn't run past the end" {
  set_time_limit(5m)
  var visit = new_shift()
  visit.run_frame([], 0.9)
  expect clock(visit) == 180
  keep_awake(edit visit, 179)
  expect clock(visit) == 1
  expect visit.run_frame([], 10)?.total() == 7062
  expect visit.valley.steps == opening.under_way(1).steps + 5400
}

test "with every boom swung in, Heather's mill saws strays, and the score is below zero" {
  set_time_limit(5m)
  var visit = new_shift()
  visit.run_frame([], each(0.0, 0.9))
  visit.run_frame([:toggle_boom(0), :toggle_boom(1), :toggle_boom(2)], 0)
  [score] = keep_awake(edit visit, 180) else panic("no score")

  signs = mill_signs(visit)
  expect signs[..3].all(sign => sign.1 == 0) and 4900 < signs[3].1 < 5300
  expect -3600 < score.total() < -3200 and score.total() == signs.sum(sign => sign.0) - signs[3].1
}

test "the clock stops under a pause and under Help, which change no score" {
  set_time_limit(5m)
  var visit = new_shift()
  leave(edit visit, 30)
  for commands in [[Command.toggle_pause, :look_around], [:toggle_pause, :open_help]] {
    visit.run_frame(commands, 0.25)
    leave(edit visit, 40)
    expect clock(visit) == 150
  }

  visit.run_frame([:close_notice], 0)
  expect keep_awake(edit visit, 150).map(score => score.total()) == [7062]
}

test "the tidying ends a shift unscored, and the crew drives on in the same spring" {
  set_time_limit(5m)
  var visit = new_shift(), untouched = opening.under_way(1)
  expect leave(edit visit, 115) == [] and clock(visit) == 65 and not visit.is_crew_driving()
  for _ in 0..115 * 30 { untouched.step() }
  expect_same(visit.valley, untouched)

  expect leave(edit visit, 10) == [] and clock(visit) is none and visit.is_crew_driving()
  expect leave(edit visit, 60) == [] and visit.notice is none
  expect visit.valley.steps == untouched.steps + 70 * 30
}

test "a shift that's given up at 0:01 is unscored, and the visitor has twenty seconds" {
  set_time_limit(5m)
  var visit = new_shift()
  keep_awake(edit visit, 179)
  steps = visit.valley.steps
  expect clock(visit) == 1 and visit.run_frame([:give_up], 0) is none
  expect leave(edit visit, 18) == [] and clock(visit) is none and not visit.is_crew_driving()
  expect leave(edit visit, 4) == [] and visit.is_crew_driving()
  expect visit.valley.steps == steps + 22 * 30
}

// With 120, the shift ends and its notice is tidied away in the same frame.
test "a shift whose visitor walked away before 0:00 is scored once, and its notice is tidied away" {
  set_time_limit(5m)
  seconds_left = each(30, 120)
  var visit = new_shift()
  keep_awake(edit visit, 180 - seconds_left)
  visit.run_frame([:look_around], 0)
  var scores = leave(edit visit, 119)
  expect (visit.notice is not none) == (seconds_left == 30) and not visit.is_crew_driving()

  scores.append(leave(edit visit, 2))
  expect visit.notice is none and visit.is_crew_driving()
  expect scores.map(score => score.total()) == [7062]
}

test "the offer of a shift holds the river and the crew, until it's turned down or tidied away" {
  set_time_limit(5m)
  var visit = Visit(opening.under_way(1))
  leave(edit visit, 25)
  before = copy visit.valley
  visit.run_frame([:offer_shift], 0.25)
  leave(edit visit, 60)
  visit.run_frame([:close_notice], 0)
  expect_same(visit.valley, before)
  keep_awake(edit visit, 19)
  expect visit.valley.steps > before.steps

  visit.run_frame([:offer_shift], 0)
  leave(edit visit, 119)
  expect visit.notice == :offer
  leave(edit visit, 1)
  expect visit.notice is none and visit.is_crew_driving() and visit.spring == 1
}
