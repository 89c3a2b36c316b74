// Long runs of visitors who come, take shifts and leave, checked at each frame against a plain
// record of the rules.
import random { Rng }
import ../river/narrows { Narrows }
import ../rules/owners { Owner }
import ../valley/booms { BoomId }
import ../valley/opening
import ../valley/places { minor_gorge_log, needle_key_log, woods }
import ./command { Command }
import ./report { Report }
import ./visit { Visit }

// Times are in sixteenths of a second, which a float holds exactly.
const ticks_per_second = 16

// `ticks_left` is none outside a shift. `paid` has the narrows whose present jams have charged, and
// `chosen` is the one that this spring's stick was spent on.
type Record {
  ticks_left: Int? = none,
  ticks_away: Int = 0,
  hints: Int = 0,
  paid: List<Narrows> = [],
  chosen: Narrows? = none,
  ticks_since_choice: Int = 0,
  is_paused: Bool = false,
  has_notice: Bool = false,
  last_command: Command = :touch,
}

fn Record.note(edit self, command: Command, seen: Report) {
  (@ticks_away, @last_command) = (0, command)
  match command {
    :start_shift => self = Record { ticks_left: 180 * ticks_per_second }
    :give_up => @ticks_left = none
    :toggle_pause => @is_paused = not @is_paused
    :open_help | :offer_shift => @has_notice = true
    :offer_dynamite => @has_notice = @chosen is none
    :blast(place) => (@chosen, @has_notice) = (place, false)
    :close_notice => @has_notice = false
    :tap_key_log(place) => {
      is_shown = seen.preview is some(lit) and lit.is_key and lit.place == place
      if seen.jams.any(jam => jam.place == place) and not is_shown and not @paid.has(place) {
        @paid.push(place)
        @hints += 1
      }
    }
    else => {}
  }
}

// Returns whether a shift finished.
fn Record.pass(edit self, ticks: Int) -> Bool {
  if @chosen is not none and not @is_paused and not @has_notice { @ticks_since_choice += ticks }

  var has_finished = false
  if @ticks_left is some(left) and not @is_paused and not @has_notice {
    has_finished = left <= ticks
    (@ticks_left, @has_notice) = (if has_finished { none } else { left - ticks }, has_finished)
  }

  @ticks_away += ticks
  if @ticks_away >= 120 * ticks_per_second {
    (@ticks_left, @is_paused, @has_notice) = (none, false, false)
  }

  has_finished
}

// Only what the page offers just then.
fn Record.next_command(self, edit rng: Rng) -> Command {
  if @has_notice {
    if @last_command is :offer_dynamite and rng.chance(0.5) {
      return :blast(Narrows.all[rng.below(3)])
    }

    return if @ticks_left is none and rng.chance(0.8) { :start_shift } else { :close_notice }
  }

  if @ticks_left is none and rng.chance(0.3) { return :offer_shift }
  if @is_paused and rng.chance(0.3) { return :toggle_pause }

  match rng.below(200) {
    0 => :give_up
    1..=5 => :toggle_pause
    6..=10 => :open_help
    11..=20 => :toggle_boom(BoomId(rng.below(3)))
    21..=30 => :toggle_dam(Owner.all[rng.below(4)])
    31..=110 => :tap_key_log(Narrows.all[rng.below(3)])
    111..=114 => :offer_dynamite
    else => [
      Command.hover(needle_key_log, 6),
      :tap(needle_key_log, 6),
      :tap(minor_gorge_log, 6),
      :hover(woods, 6),
    ][rng.below(4)]
  }
}

test "whatever visitors do, the clock, the score and the stick keep the rules, and only whole shifts are scored" {
  set_time_limit(20m)
  var rng = random.new(each(1..=4)), record = Record {}, visit = Visit(opening.under_way(1))
  var finished = 0, cut_short = 0, has_blasted = false
  while finished < 2 or cut_short < 1 or not has_blasted {
    (seen, was_in_shift) = (Report.of(visit), record.ticks_left is not none)
    var commands = List<Command>()

    // One who has been still for four seconds has walked away.
    is_there =
      record.ticks_away < 4 * ticks_per_second or record.ticks_away > 130 * ticks_per_second
    if is_there and rng.chance(0.2) { commands.push(record.next_command(edit rng)) }
    for command in commands { record.note(command, seen) }

    ticks = rng.below(5)
    score = visit.run_frame(commands, F32(ticks) / F32(ticks_per_second))
    expect (score is not none) == record.pass(ticks)

    shown = Report.of(visit)
    record.paid.retain(place => shown.jams.any(jam => jam.place == place))
    total = shown.mills.sum(mill => mill.sawn.own - mill.sawn.strays) - 200 * record.hints
    expect shown.is_paused == record.is_paused and (visit.notice is not none) == record.has_notice
    expect shown.has_dynamite == (record.chosen is none)
    if visit.valley.blasted is not none or record.ticks_since_choice > ticks_per_second {
      expect visit.valley.blasted == record.chosen
      expect shown.jams.all(jam => jam.place != record.chosen)
      has_blasted = true
    }

    if record.ticks_left is some(left) {
      expect shown.shift?.seconds_left == left.ceil_div(ticks_per_second)
      expect shown.shift?.score.total() == total and not shown.is_crew_driving
      for jam in shown.jams { expect jam.charges_for_hint != record.paid.has(jam.place) }
    } else if score is some(final) {
      expect final.total() == total
      finished += 1
    } else {
      expect visit.shift is none
      if was_in_shift { cut_short += 1 }
    }
  }
}
