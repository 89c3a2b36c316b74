// Helpers for the tests that run a visit without the page.
import ../rules/owners { Owner }
import ../rules/score { Score }
import ../valley/valley { Valley }
import ./report { Report }
import ./visit { Visit }

// The first frame, of no length, only obeys the command.
pub fn new_shift() -> Visit {
  var visit = Visit(Valley(1, cut: 10))
  visit.run_frame([:start_shift], 0)
  visit
}

// Runs frames that have no commands, and returns the score of each shift that finished.
pub fn leave_alone(
  edit visit: Visit,
  seconds: Int,
  frames_per_second: Int = 4,
) -> ignorable List<Score> {
  var scores = List<Score>()
  for _ in 0..seconds * frames_per_second {
    if visit.run_frame([], 1 / F32(frames_per_second)) is some(score) { scores.push(score) }
  }

  scores
}

// The same, with a touch each minute.
pub fn keep_awake(
  edit visit: Visit,
  seconds: Int,
  frames_per_second: Int = 4,
) -> ignorable List<Score> {
  var scores = List<Score>()
  for second in 0..seconds {
    if second % 60 == 0 { visit.run_frame([:touch], 0) }
    scores.append(leave_alone(edit visit, 1, frames_per_second: frames_per_second))
    expect not visit.is_crew_driving()
  }

  scores
}

pub fn clock(visit: Visit) -> Int? { Report.of(visit).shift?.seconds_left }

pub fn total(visit: Visit) -> Int? { Report.of(visit).shift?.score.total() }

pub fn expect_same(valley: Valley, other: Valley) {
  expect valley.steps == other.steps and valley.drifters == other.drifters
  expect valley.drive.ledger.logs == other.drive.ledger.logs and valley.booms == other.booms
  expect Owner.all.all(owner => valley.waters.dam(owner) == other.waters.dam(owner))
}
