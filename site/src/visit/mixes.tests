// Drawn mixes of commands, pauses and frame lengths. Each frame is checked against what the last
// one left on the screen.
import shading { Vec2 }
import ../draw/jams { poses_of }
import ../river/narrows { Narrows, rocks }
import ../rules/ledger { Timber }
import ../rules/owners { Owner }
import ../valley/auditing { expect_sound }
import ../valley/places { open_water }
import ../valley/valley { Valley }
import ./command { Command }
import ./preview { Preview }
import ./report { Report }
import ./visit { Visit }

// A number chooses one of a narrows' jammed logs, counting from the oldest.
type Gesture =
  | point_at_log(Narrows, u8)
  | tap_log(Narrows, u8)
  | tap_again
  | tap_sign(Narrows)
  | blast(Narrows)
  | point_away
  | toggle_dam(Owner)
  | toggle_pause
  | open_help
  | close_help
  | ask_for_next_spring

table Pace | seconds: F32 {
  repeated | 0
  fast     | 0.007
  usual    | 0.0167
  uneven   | 0.05
  slowest  | 0.25
}

type Gestures = List<Gesture> where it.size <= 4

// Walking away takes long enough for the crew to start, and ends at any point in their work.
type Turn = one(Gesture, Pace) | twice(Gesture, Pace) | several(Gestures, Pace) | walk_away(u8)
type Turns = List<Turn> where it.size <= 24

const reach: F32 = 2

// A visit, and a plain record of what its visitor has done. `seconds` and `last_touch` leave out
// pauses and Help, and `time_away` doesn't.
type Trial {
  visit: Visit,
  pointer: Vec2 = open_water,
  is_paused: Bool = false,
  is_help_open: Bool = false,
  seconds: F64 = 0.0,
  last_touch: F64 = 0.0,
  time_away: F32 = 0,
  plucks: Int = 0,
  chosen: Narrows? = none,
}

const head_start_steps = 90

// Every narrows has a small jam, which is still growing.
fn Trial.new() -> Trial {
  var valley = Valley(1, cut: 1000)
  for k, place in Narrows.all {
    valley.scatter(Owner.all[k], 600, place.throat() - 24, place.throat() - 2)
  }

  for _ in 0..head_start_steps { valley.step() }
  Trial { visit: Visit(valley) }
}

fn Trial.play(edit self, turn: Turn) {
  match turn {
    :one(gesture, pace) => @run_frame([gesture], pace)
    :twice(gesture, pace) => for _ in 0..2 { @run_frame([gesture], pace) }
    :several(gestures, pace) => @run_frame(gestures, pace)
    :walk_away(frames) => for _ in 0..80 + Int(frames) / 4 { @run_frame([], :slowest) }
  }

  expect_sound(@visit.valley)
}

fn Trial.command_for(edit self, gesture: Gesture) -> Command {
  if gesture is :point_at_log(place, choice) | :tap_log(place, choice) {
    @pointer = place_of_log(@visit.valley, place, choice) else open_water
  }

  match gesture {
    :point_at_log(_, _) => :hover(@pointer, reach)
    :tap_log(_, _) | :tap_again => :tap(@pointer, reach)
    :tap_sign(place) => :tap_key_log(place)
    :blast(place) => :blast(place)
    :point_away => :hover(open_water, reach)
    :toggle_dam(owner) => :toggle_dam(owner)
    :toggle_pause => :toggle_pause
    :open_help => :open_help
    :close_help => :close_notice
    :ask_for_next_spring => :next_spring
  }
}

fn place_of_log(valley: Valley, place: Narrows, choice: u8) -> Vec2? {
  rock = try preview.key_log(valley, place)?.rock
  logs = valley.tangle.lodged[rock]
  logs[choice % logs.size].struck.at
}

fn Trial.run_frame(edit self, gestures: [Gesture], pace: Pace) {
  var commands = List<Command>()
  for gesture in gestures {
    commands.push(@command_for(gesture))
    (@last_touch, @time_away) = (@seconds, 0)
    if gesture is :toggle_pause { @is_paused = not @is_paused }
    if gesture is :open_help | :close_help { @is_help_open = gesture is :open_help }
    if gesture is :blast(place) and @chosen is none { (@chosen, @is_help_open) = (place, false) }
  }

  seen = Screen.of(@visit)
  is_tapped = @visit.preview is some(shown)
    and commands.any(command => is_tap_on(shown, command, @visit.valley))
  crew_may_act = @seconds - @last_touch > 19.9 or @time_away >= 120
  crew_may_pluck = crew_may_act and seen.report.preview?.is_key == true

  was_blasted = @visit.valley.blasted is not none
  @visit.run_frame(commands, pace.seconds)
  if not @is_paused and not @is_help_open { @seconds += F64(pace.seconds) }
  @time_away += pace.seconds
  if @time_away >= 120 { (@is_paused, @is_help_open) = (false, false) }

  is_asked = gestures.has(:ask_for_next_spring)
  if seen.report.is_done and (is_asked or @visit.spring > 1) {
    expect @visit.spring == 2 and @visit.preview is none and (is_asked or crew_may_act)

    // The new spring is at full size, so the remaining turns get a small one.
    self = Trial()
    return
  }

  freed = seen.freed_since(@visit.valley)
  expect @visit.has_dynamite() == (@chosen is none)
  expect @visit.valley.blasted is none or @visit.valley.blasted == @chosen
  is_blown_free = not was_blasted
    and @visit.valley.blasted is some(place)
    and seen.report.preview is some(lit)
    and lit.is_key
    and lit.place == place
  if is_tapped or is_blown_free or (crew_may_pluck and not freed.is_empty()) {
    expect freed == seen.lit
    expect seen.report.preview?.count == freed.size
      and Report.of(@visit).release?.count == freed.size
    @plucks += 1
  } else {
    expect freed == []
  }

  @expect_clock_matches()
}

fn is_tap_on(shown: Preview, command: Command, valley: Valley) -> Bool {
  match command {
    :tap(at, _) => preview.pick(valley, at, reach) == shown.target
      or (at - shown.at).length() < reach / 2
      or (shown.pointer is some(last) and (at - last).length() < reach / 2)
    :tap_key_log(place) => preview.key_log(valley, place) == shown.target
    else => false
  }
}

fn Trial.expect_clock_matches(self) {
  expect @visit.spring == 1
    and @visit.is_paused == @is_paused
    and @visit.notice == (if @is_help_open { :help } else { none })
  expect (F64(@visit.valley.steps - head_start_steps) / 30.0 + F64(@visit.lag) - @seconds).abs()
    < 0.001

  // The crew counts whole steps.
  idle = @seconds - @last_touch
  if (idle - 20.0).abs() > 0.04 {
    expect @visit.is_crew_driving() == (idle > 20.0 or @time_away >= 120)
  }
}

// What a frame showed, and where the logs were then.
data Screen { report: Report, lit: List<Int>, logs: List<Timber> }

fn Screen.of(visit: Visit) -> Screen {
  logs = visit.valley.drive.ledger.logs
  glowing = poses_of(visit.valley, visit.preview).filter(pose => pose.glow > 0).map(pose => pose.at)
  var lit = List<Int>()
  for id, log in logs {
    :jammed(rock, slot) = log.place else continue
    if glowing.has(visit.valley.tangle.lodged[rock][slot].struck.at) { lit.push(id) }
  }

  report = Report.of(visit)
  for place in Narrows.all {
    expect report.jams.filter(jam => jam.place == place).sum(jam => jam.count)
      == logs.count(log => log.place is :jammed(rock, _) and rocks[rock].narrows == place)
  }

  Screen { report, lit, logs }
}

fn Screen.freed_since(self, valley: Valley) -> List<Int> {
  var freed = List<Int>()
  for id, log in @logs {
    if log.place is :jammed(_, _) and valley.drive.ledger.logs[id] != log { freed.push(id) }
  }

  freed
}

test "whatever a visitor does, a pluck or a blast frees the logs that were lit, and nothing else frees any" (
  turns: Turns,
) {
  set_time_limit(10m)
  var trial = Trial()
  for turn in turns { trial.play(turn) }
}

test "however a visitor leaves, two minutes later the river is running and the crew is driving" (
  earlier: Turn,
  parting: Gestures,
  pace: Pace,
) {
  set_time_limit(10m)
  var trial = Trial()
  trial.play(earlier)
  trial.play(:several(parting, pace))
  while trial.time_away < 120 { trial.run_frame([], :slowest) }

  steps = trial.visit.valley.steps
  trial.run_frame([], :slowest)
  expect trial.visit.valley.steps > steps and trial.visit.is_crew_driving()
}

// This also shows that the drawn turns have something to pluck.
test "each way to pluck takes a tap on a preview that's been shown" {
  set_time_limit(5m)
  var trial = Trial()
  expect Report.of(trial.visit).jams.size == 3
  script: List<(Turn, Int)> = [
    (:several([:point_at_log(:needle, 60), :tap_again, :tap_again], :slowest), 0),
    (:several([:point_away, :tap_again, :tap_again], :slowest), 1),
    (:twice(:tap_log(:gorge, 30), :repeated), 2),
    (:one(:toggle_pause, :usual), 2),
    (:twice(:tap_sign(:hogback), :uneven), 3),
    (:one(:tap_sign(:gorge), :fast), 3),
    (:walk_away(8), 3),
    (:one(:toggle_pause, :usual), 3),
    (:walk_away(8), 4),
  ]

  for (turn, plucks) in script {
    trial.play(turn)
    expect trial.plucks == plucks
  }
}
