// The stick of dynamite, on the world without the page.
import ../river/narrows { Narrows }
import ../rules/owners { Owner }
import ../valley/auditing { expect_sound }
import ../valley/opening
import ../valley/places { minor_gorge_log, needle_key_log }
import ./command { Command }
import ./helpers { clock, expect_same, keep_awake, leave_alone, new_shift, total }
import ./report { Report }
import ./visit { Visit }

// This leaves the river paused.
fn clear(edit visit: Visit, place: Narrows) {
  for command in [Command.toggle_pause, :tap_key_log(place), :tap_key_log(place)] {
    visit.run_frame([command], 0.25)
  }
}

fn blast(edit visit: Visit, place: Narrows) {
  visit.run_frame([:offer_dynamite], 0.25)
  visit.run_frame([:blast(place)], 0)
}

fn jammed(visit: Visit) -> List<Narrows> { Report.of(visit).jams.map(jam => jam.place) }

fn expect_unspent(visit: Visit) {
  expect visit.has_dynamite()
    and narrows.rocks.all(rock => not visit.valley.bed.floats_logs(rock.at))
}

test "blasting the gorge is free and lifts a shift's score, and the next shift has its rocks back" {
  set_time_limit(5m)
  (uses_stick, first_second) = (each(true, false), each(0.0, 0.95))
  var visit = new_shift()
  visit.run_frame([], F32(first_second))
  clear(edit visit, :gorge)
  if uses_stick { blast(edit visit, :gorge) }
  expect total(visit) == -200 and visit.has_dynamite() != uses_stick
  expect visit.is_paused and visit.notice is none

  visit.run_frame([:toggle_pause], 0)
  while visit.notice is none {
    visit.run_frame([:touch], 0.25)
    expect not (uses_stick and jammed(visit).has(:gorge))
  }

  score = total(visit) else panic("no score")
  if uses_stick {
    expect 9500 <= score <= 12_000 and jammed(visit) == [:needle, :hogback]
  } else {
    expect score < 8500 and jammed(visit) == Narrows.all
  }

  visit.run_frame([:start_shift], 0)
  expect_unspent(visit)
  expect jammed(visit) == Narrows.all
  expect keep_awake(edit visit, 180).map(each => each.total()) == [7062]
}

test "the dynamite's notice holds the river and the clock, and closing it spends nothing" {
  set_time_limit(5m)
  var visit = new_shift()
  leave_alone(edit visit, 30)
  before = Report.of(visit)
  visit.run_frame([:offer_dynamite], 0.25)
  leave_alone(edit visit, 40)
  expect visit.notice == :dynamite
  visit.run_frame([:close_notice], 0)
  expect clock(visit) == 150 and Report.of(visit).accounts == before.accounts
  expect_unspent(visit)
  expect keep_awake(edit visit, 150).map(score => score.total()) == [7062]
}

test "the tidying closes the dynamite's notice, and the crew leaves the stick alone" {
  set_time_limit(5m)
  var visit = Visit(opening.under_way(1))
  visit.run_frame([:offer_dynamite], 0)
  leave_alone(edit visit, 119)
  expect visit.notice == :dynamite and not visit.is_crew_driving()
  leave_alone(edit visit, 1)
  expect visit.notice is none and visit.is_crew_driving()
  expect_same(visit.valley, opening.under_way(1))
  leave_alone(edit visit, 60)
  expect_unspent(visit)
}

test "the crew brings every log in past a blasted narrows, which has its rocks again next spring" {
  set_time_limit(10m)
  place = each(Narrows.all)
  var visit = Visit(opening.under_way(1))
  clear(edit visit, place)
  blast(edit visit, place)
  leave_alone(edit visit, 120)
  expect visit.is_crew_driving()
  while not visit.valley.is_done() and visit.valley.steps < 13 * 60 * 30 {
    expect visit.valley.blasted == place and not visit.has_dynamite()
    leave_alone(edit visit, 1)
    expect not jammed(visit).has(place)
    if visit.valley.steps % 300 < 30 { expect_sound(visit.valley) }
  }

  for owner in Owner.all {
    expect visit.valley.drive.ledger.account(owner).milled == 25_000
  }

  leave_alone(edit visit, 25)
  expect visit.spring == 2
  expect_unspent(visit)
}

test "there's no second stick, in the same frame, while a fuse burns, or after giving up" {
  var visit = new_shift()
  visit.run_frame([:tap_key_log(:needle)], 0)
  visit.run_frame([:blast(:hogback), :blast(:needle)], 0)
  for commands in [
    [Command.blast(:needle), :offer_dynamite],
    [:give_up, :offer_dynamite],
    [:blast(:gorge), :offer_dynamite],
  ] {
    visit.run_frame(commands, 0)
    expect visit.notice is none and not visit.has_dynamite()
    leave_alone(edit visit, 1)
    expect visit.valley.blasted == :hogback and jammed(visit) == [:needle, :gorge]
  }
}

test "a jam that's blasted lights up for half a second, and then just those logs come free, at no cost" {
  rate = each(1, 4, 60)
  var visit = new_shift(), lit: Int? = none, frames = 0
  blast(edit visit, :gorge)
  while visit.valley.blasted is none {
    seen = Report.of(visit)
    lit = seen.preview?.count
    expect seen.preview?.place == :gorge and lit == seen.jams[2].count and not seen.has_dynamite
    visit.run_frame([:hover(needle_key_log, 12)], 1 / F32(rate))
    frames += 1
  }

  expect rate / 2 <= frames <= rate / 2 + 2
  expect visit.release?.count == lit and jammed(visit) == [:needle, :hogback]
  expect visit.shift?.hinted.size == 0 and Report.of(visit).preview?.place == :needle
  expect_sound(visit.valley)
}

test "a jam that's already lit goes at once, even during a pause, but not one that's only partly lit" {
  is_all_lit = each(true, false)
  var visit = Visit(opening.under_way(1))
  visit.run_frame(
    [:toggle_pause, if is_all_lit { :tap_key_log(:gorge) } else { :hover(minor_gorge_log, 6) }],
    0.25,
  )
  lit = visit.preview?.count() else panic("no preview")
  blast(edit visit, :gorge)
  if is_all_lit {
    expect visit.valley.blasted == :gorge and visit.release?.count == lit
  } else {
    expect visit.valley.blasted is none and visit.release is none
  }
}

test "a pause or a notice holds a fuse, which burns on when the visitor or the tidying ends that" {
  set_time_limit(5m)
  (hold, go_on) = each((Command.toggle_pause, Command.toggle_pause), (:open_help, :close_notice))
  var visit = Visit(opening.under_way(1))
  visit.run_frame([:blast(:gorge), hold], 0)
  leave_alone(edit visit, 119)
  expect_same(visit.valley, opening.under_way(1))
  expect Report.of(visit).preview?.place == :gorge and not visit.has_dynamite()

  if each(true, false) { visit.run_frame([go_on], 0) }
  leave_alone(edit visit, 2)
  expect visit.valley.blasted == :gorge and not jammed(visit).has(:gorge)
  expect_sound(visit.valley)
}

test "a fuse that's lit just before 0:00 waits under the score, and doesn't reach the next shift" {
  set_time_limit(5m)
  var visit = new_shift()
  keep_awake(edit visit, 179)
  visit.run_frame([], 0.75)
  blast(edit visit, :gorge)
  expect leave_alone(edit visit, 5).map(score => score.total()) == [7062]
  expect jammed(visit) == Narrows.all and not visit.has_dynamite()

  visit.run_frame([:start_shift], 0)
  leave_alone(edit visit, 2)
  expect_unspent(visit)
}
