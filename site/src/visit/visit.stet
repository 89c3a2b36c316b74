// The valley as a visitor meets it: what they can do, and what they're pointing at.
import shading { Vec2 }
import ../river/course { dam_half_length, stations }
import ../river/narrows { Narrows }
import ../rules/drive { Drive, is_release }
import ../rules/owners { Owner }
import ../rules/score { Score }
import ../valley/booms
import ../valley/drift { step_seconds, steps_per_second }
import ../valley/opening
import ../valley/tangle
import ../valley/valley { Valley, is_drift }
import ./command { Command }
import ./crew
import ./notice { Notice }
import ./preview { Preview, Target }
import ./shift { JamId, Shift }

// A pluck, and how many seconds ago it was.
pub data Release { at: Vec2, count: Size, age: F32 = 0 }

pub const release_seconds: F32 = 4

// A stick that's been lit under a jam. It goes off once the valley has reached the step `due`.
pub data Fuse { place: Narrows, due: Int }

// This is long enough to see which logs are about to come free.
const fuse_steps = steps_per_second / 2

pub const burst_seconds: F32 = 3

// The crew takes over when the visitor has done nothing for this long, and then acts this often.
const handover_steps = 20 * steps_per_second
const crew_interval = 5 * steps_per_second / 2

// When the last log is in, the crew waits this long before it starts another spring.
const rest_steps = 20 * steps_per_second

// The exhibit tidies itself when nobody has touched it for this long.
const tidying_seconds: F32 = 120

// The log that's to be previewed, if any, and where the pointer was when it picked that.
data Aim { target: Target? = none, pointer: Vec2? = none }

// `preview` follows `aim`, but only at the end of a frame, so it's always what's on the screen.
// `lag` is the time since the valley's last step, and `spring` counts the drives from 1.
// Steps stop while the river stands still, and seconds don't. So a pause holds off the crew, who go
// by `river_steps_since_touch`, but not the tidying, which goes by `real_seconds_since_touch`.
pub type Visit {
  pub readonly valley: Valley,
  pub readonly preview: Preview? = none,
  pub readonly release: Release? = none,
  pub readonly lag: F32 = 0,
  pub readonly spring: Int = 1,
  pub readonly is_paused: Bool = false,
  pub readonly notice: Notice? = none,
  pub readonly shift: Shift? = none,
  pub readonly fuse: Fuse? = none,
  pub readonly seconds_since_blast: F32 = 0,
  aim: Aim = Aim {},
  real_seconds_since_touch: F32 = 0,
  river_steps_since_touch: Int = 0,
  crew_due: Int = 0,
  steps_since_done: Int = 0,
}
  // A preview is never out of date.
  claim if @preview is some(shown) { shown.is_true_of(@valley.drive) }
  // The clock has all of a shift's three minutes that its river hasn't yet run.
  claim if @shift is some(running) {
    running.steps_left > 0 and steps_run(@valley) + running.steps_left == 180 * steps_per_second
  }
  // There's only one stick.
  claim @fuse is none or @valley.blasted is none

spec fn steps_run(valley: Valley) -> Int { valley.steps - opening.head_start_steps }

pub fn Visit.new(take valley: Valley) -> Visit { Visit { valley } }

fn Visit.stands_still(self) -> Bool { @is_paused or @notice is not none }

pub fn Visit.has_dynamite(self) -> Bool { @fuse is none and @valley.blasted is none }

// A burst plays out even during a pause, so that it never hangs over the map.
pub fn Visit.bursting(self) -> Narrows? {
  if @seconds_since_blast < burst_seconds { @valley.blasted } else { none }
}

// While this is true, the page keeps to its opening view.
pub fn Visit.is_deserted(self) -> Bool { @real_seconds_since_touch >= tidying_seconds }

pub fn Visit.is_crew_driving(self) -> Bool {
  @shift is none and (@river_steps_since_touch >= handover_steps or @is_deserted())
}

// Unless another spring has begun, each owner has the same logs, and every jammed log that wasn't
// lit is where it was.
spec fn keeps_logs(before: Visit, after: Visit) -> Bool {
  (logs, later) = (before.valley.drive.ledger.logs, after.valley.drive.ledger.logs)
  if after.spring != before.spring { return after.spring > before.spring }

  later.size == logs.size and every id, log in logs {
    must_stay = log.place is :jammed(rock, slot) and not is_lit(before.preview, rock, slot)
    later[id].owner == log.owner and (not must_stay or later[id] == log)
  }
}

spec fn is_lit(seen: Preview?, rock: Size, slot: Size) -> Bool {
  seen is some(shown) and shown.target.rock == rock and shown.is_freed.get(slot) == true
}

// The narrows that this spring's stick was spent on, whether or not it has gone off yet.
spec fn Visit.chosen(self) -> Narrows? {
  if @fuse is some(fuse) { fuse.place } else { @valley.blasted }
}

// Within a spring, neither the stick nor any rock comes back, and the choice can't be changed.
spec fn keeps_blast(before: Visit, after: Visit) -> Bool {
  after.spring != before.spring
    or ((before.chosen() is none or after.chosen() == before.chosen())
      and (before.valley.blasted is none or after.valley.blasted == before.valley.blasted))
}

// A stick that's spent was spent earlier in the same spring, or else by one of these commands.
spec fn is_spent_by(commands: [Command], before: Visit, after: Visit) -> Bool {
  if after.chosen() is some(place) {
    (after.spring == before.spring and before.chosen() == place) or commands.has(:blast(place))
  } else {
    true
  }
}

spec fn Visit.has_finished_with(self, score: Score) -> Bool {
  @shift is none
    and steps_run(@valley) == 180 * steps_per_second
    and score == Score.of(@valley.drive.ledger, score.hints)
}

spec fn opens_notice(command: Command, has_stick: Bool) -> Bool {
  command is :open_help | :offer_shift or (has_stick and command is :offer_dynamite)
}

// It only points, touches or asks for a notice.
spec fn is_idle(command: Command) -> Bool {
  command is :hover(_, _) | :touch or opens_notice(command, true)
}

// A notice is open once these commands have been obeyed, if they're all idle.
spec fn Visit.is_held_by(self, commands: [Command]) -> Bool {
  @notice is not none or commands.any(command => opens_notice(command, @has_dynamite()))
}

// The commands go first, so that a jam can't grow between a preview and its pluck. If a shift
// reaches 0:00 in this frame, it returns the score.
pub fn Visit.run_frame(edit self, commands: [Command], seconds: F32) -> ignorable Score? {
  // Whatever the visitor and the crew do, and however long the frame is, the only log that's
  // plucked is the one that the last frame previewed, and it still holds just what was shown.
  claim before Drive.pluck(drive, rock, slot) {
    old @preview is some(shown)
      and shown.target == Target { rock, slot }
      and shown.is_true_of(drive)
  }

  claim keeps_logs(old self, self)

  // At most one narrows is blasted in a spring, and only the one that a visitor chose.
  claim keeps_blast(old self, self)
  claim is_spent_by(commands, old self, self)

  // Each touch starts the two minutes again, and nothing else does, not even a new spring. When
  // they're up, the river is running and the crew is driving.
  claim identical(
    @real_seconds_since_touch,
    (if commands.is_empty() { old @real_seconds_since_touch } else { 0 }) + seconds,
  )
  claim if @real_seconds_since_touch >= 120 {
    not @is_paused and @notice is none and @shift is none and @is_crew_driving()
  }

  // Under a notice or a pause, nothing changes unless the visitor changes it. That includes the
  // frame that opens the notice, and the one that tidies up.
  claim if commands.all(is_idle) and (old @is_paused or (old self).is_held_by(commands)) {
    identical(@valley, old @valley)
  }

  // Only a shift gives a score, after just three minutes of river. It's what the mills' signs then
  // show, and the shift is over, so it can't give another.
  claim if result is some(score) {
    (old @shift is not none or commands.has(:start_shift)) and @has_finished_with(score)
  }

  if @valley.blasted is not none { @seconds_since_blast += seconds }
  @obey_all(commands)
  if not commands.is_empty() {
    (@river_steps_since_touch, @real_seconds_since_touch) = (0, 0)
  }

  var finished: Score? = none
  if not @stands_still() {
    if @fuse is some(fuse) and @valley.steps >= fuse.due { @set_off() }
    if @is_crew_driving() and @valley.steps >= @crew_due { @let_crew_act() }

    @lag += seconds
    spec is_in_shift = @shift is not none
    while @lag >= step_seconds and finished is none {
      invariant is_in_shift or @shift is none
      invariant if finished is some(score) { is_in_shift and @has_finished_with(score) }

      finished = @step()
      @lag -= step_seconds
    }

    // The rest of the frame passes under the score's notice.
    if finished is not none { @lag = 0 }
  }

  @real_seconds_since_touch += seconds
  if @is_deserted() and (@stands_still() or @shift is not none) { @tidy_up() }

  aim = @aim_to_show()
  @preview = if aim.target is some(target) {
    Preview.of(@valley, target, pointer: aim.pointer)
  } else {
    none
  }

  finished
}

// While a fuse burns, its jam stays lit wherever the visitor points.
fn Visit.aim_to_show(self) -> Aim {
  if @fuse is some(fuse) and not @stands_still() {
    Aim { target: preview.key_log(@valley, fuse.place) }
  } else {
    @aim
  }
}

// The visitor's preview may have been out of sight, so it's dropped, and the crew shows its own.
fn Visit.tidy_up(edit self) {
  (@is_paused, @notice, @shift) = (false, none, none)
  (@aim, @crew_due) = (Aim {}, @valley.steps)
}

// If this step brings a shift to 0:00, it returns the score.
fn Visit.step(edit self) -> Score? {
  claim @spring == old @spring
    and is_drift(old @valley.drive.ledger.logs, @valley.drive.ledger.logs)
  claim identical(@real_seconds_since_touch, old @real_seconds_since_touch)
  claim @fuse == old @fuse and @valley.blasted == old @valley.blasted

  // A step takes a shift's clock down by one, and at 0:00 its notice has the score that's returned.
  claim match old @shift {
    none => @shift is none and @notice == old @notice and result is none
    some(before) if before.steps_left > 1 => identical(@shift, some(Shift {
      ..before,
      steps_left: before.steps_left - 1,
    }))
      and @notice == old @notice
      and result is none
    some(before) => result is some(score)
      and @notice == :shift_over(score)
      and score.hints == before.hinted.size
      and @has_finished_with(score)
  }

  @river_steps_since_touch += 1
  if @valley.is_done() { @steps_since_done += 1 }

  // A jam may grow in this step, so the frame makes a new preview when it ends.
  @preview = none
  @valley.step()
  if edit @release is some(release) { release.age += step_seconds }
  if @release is some(release) and release.age > release_seconds { @release = none }

  if edit @shift is some(running) { running.steps_left -= 1 }
  if @shift is some(running) and running.steps_left == 0 {
    score = running.score(@valley)
    (@notice, @shift) = (:shift_over(score), none)

    // However long they've only watched, the visitor gets a fresh twenty seconds after the notice.
    @river_steps_since_touch = 0
    return score
  }

  none
}

fn Visit.let_crew_act(edit self) {
  proved require @shift is none
  claim @shift is none
  claim keeps_logs(old self, self)
  claim keeps_blast(old self, self) and is_spent_by([], old self, self)
  claim if @notice is some(:shift_over(_)) { @notice == old @notice }

  @crew_due = @valley.steps + crew_interval
  @obey_all(crew.orders(@valley, @preview))
  if @steps_since_done >= rest_steps { @start_next_spring() }
}

fn Visit.obey_all(edit self, commands: [Command]) {
  // A command can use up the preview, but can't make one that nobody has seen.
  claim @preview is none or identical(@preview, old @preview)
  claim keeps_logs(old self, self)
  claim keeps_blast(old self, self) and is_spent_by(commands, old self, self)
  claim identical(@real_seconds_since_touch, old @real_seconds_since_touch)
  claim if @shift is not none { old @shift is not none or commands.has(:start_shift) }
  claim if @notice is some(:shift_over(_)) { @notice == old @notice }
  claim if commands.all(is_idle) {
    identical(self, Visit { ..old self, aim: @aim, notice: @notice })
      and (@notice is not none) == (old self).is_held_by(commands)
  }

  for k, command in commands {
    invariant @preview is none or identical(@preview, old @preview)
    invariant if @shift is not none { old @shift is not none or commands[..k].has(:start_shift) }
    invariant if commands.all(is_idle) {
      identical(self, Visit { ..old self, aim: @aim, notice: @notice })
        and (@notice is not none) == (old self).is_held_by(commands[..k])
    }

    @obey(command)
  }
}

fn Visit.obey(edit self, command: Command) {
  claim @preview is none or identical(@preview, old @preview)
  claim keeps_logs(old self, self)
  claim keeps_blast(old self, self) and is_spent_by([command], old self, self)
  claim identical(@real_seconds_since_touch, old @real_seconds_since_touch)

  // A choice spends the stick and closes the notice, and a narrows that has no jam goes at once.
  claim if command is :blast(place) and old @has_dynamite() {
    @chosen() == place
      and @notice is none
      and (not tangle.is_clear(old @valley.drive.jams, place) or @valley.blasted == place)
  }

  // The dynamite's notice opens only while there's a stick.
  claim if command is :offer_dynamite {
    @notice == if old @has_dynamite() { :dynamite } else { old @notice }
  }

  // A shift starts with nothing left of the crew's work, or of an earlier visitor's.
  claim if command is :start_shift {
    identical(@valley, opening.under_way(opening.first_seed))
      and @valley.blasted is none
      and @fuse is none
      and @shift?.hinted.size == 0
      and not @stands_still()
      and @preview is none
  }

  // A hint adds its jam to those that are paid for, and a pluck is free.
  claim if command is :tap_key_log(place)
      and old @shift is some(before)
      and preview.key_log(old @valley, place) is some(key) {
    @shift is some(after) and every jam: JamId {
      after.hinted.has(jam)
        == (before.hinted.has(jam)
          or (jam == JamId.on(old @valley, key.rock) and old @preview?.target != key))
    }
  }

  // No other command charges for a hint, or takes a charge back.
  claim if command is not :start_shift | :tap_key_log(_) {
    @shift is none or identical(@shift, old @shift)
  }

  @notice = notice.after(command, @notice, @has_dynamite())
  match command {
    :hover(at, reach) => @aim = Aim { target: preview.pick(@valley, at, reach), pointer: at }
    :tap(at, reach) => @tap(at, reach)
    :toggle_dam(owner) => @valley.toggle_dam(owner)
    :toggle_boom(boom) => @valley.toggle_boom(boom)
    :swing_boom(boom, swing) => @valley.swing_boom(boom, swing)
    :drag_boom(boom, to) => @valley.swing_boom(boom, booms.moorings[boom].swing_toward(to))
    :toggle_pause => @is_paused = not @is_paused
    :blast(place) => if @has_dynamite() { @light_fuse(place) }
    :start_shift => @start_shift()
    :give_up => @shift = none
    :next_spring => if @valley.is_done() { @start_next_spring() }
    :tap_key_log(place) => @tap_sign(place)
    :open_help | :offer_shift | :offer_dynamite | :close_notice | :touch => {}
  }
}

// Everything starts afresh but the time since the last touch, since a new spring isn't one.
fn Visit.start_spring(edit self, seed: Int) {
  self = Visit {
    valley: opening.under_way(seed),
    spring: @spring + 1,
    river_steps_since_touch: @river_steps_since_touch,
    real_seconds_since_touch: @real_seconds_since_touch,
  }
}

// Outside a shift, a spring's number is its seed.
fn Visit.start_next_spring(edit self) { @start_spring(@spring + 1) }

// Half a step's lead keeps the frames' rounding errors from holding the clock back at a whole
// second.
fn Visit.start_shift(edit self) {
  @start_spring(opening.first_seed)
  (@shift, @lag) = (Shift {}, step_seconds / 2)
}

fn Visit.light_fuse(edit self, place: Narrows) {
  proved require @has_dynamite()

  @fuse = Fuse { place, due: @valley.steps + fuse_steps }
  @set_off()
  if @fuse is not none { @aim = Aim { target: preview.key_log(@valley, place) } }
}

// A jam can't outlast its rock, and no log comes free unseen. So the stick waits until its narrows
// is clear, or the whole jam is being previewed.
fn Visit.set_off(edit self) {
  claim keeps_logs(old self, self) and keeps_blast(old self, self)
  claim @spring == old @spring and @chosen() == old @chosen()
  claim @preview is none or identical(@preview, old @preview)

  // It costs no hint, and no time.
  claim identical(@shift, old @shift)

  place = @fuse?.place else return
  if @preview?.target == preview.key_log(@valley, place) { @pluck_previewed() }
  if preview.key_log(@valley, place) is none {
    @fuse = none
    @valley.blast(place)
  }
}

fn Visit.tap(edit self, at: Vec2, reach: F32) {
  @tap_log(Aim { target: preview.pick_again(@valley, @preview, at, reach), pointer: at })
  if booms.find(@valley.booms, at, reach) is some(boom) { @valley.toggle_boom(boom) }
  for owner in Owner.all {
    dam = stations[@valley.waters.dam(owner).station]
    if (dam.at - at).length() < dam_half_length + reach { @valley.toggle_dam(owner) }
  }
}

// A sign plucks the key log if that's being shown, and otherwise shows it, which is a hint.
fn Visit.tap_sign(edit self, place: Narrows) {
  target = preview.key_log(@valley, place)
  if target is some(key) and @preview?.target != key and edit @shift is some(running) {
    running.hinted.add(JamId.on(@valley, key.rock))
  }

  @tap_log(Aim { target })
}

// Only the log that's being previewed can be plucked. A finger can't hover, so it taps twice.
fn Visit.tap_log(edit self, tapped: Aim) {
  claim if old @preview is some(shown) and shown.target == tapped.target {
    is_release(
      old @valley.drive.ledger.logs,
      @valley.drive.ledger.logs,
      shown.target.rock,
      shown.is_freed,
    )
      and @release?.count == shown.count()
      and @preview is none
  } else {
    identical(self, Visit { ..old self, aim: tapped })
  }

  @aim = tapped
  if @preview?.target == tapped.target { @pluck_previewed() }
}

fn Visit.pluck_previewed(edit self) {
  shown = @preview else return
  @release = Release { at: shown.at, count: @valley.pluck(shown.target.rock, shown.target.slot) }
  if @aim.target == shown.target { @aim = Aim {} }
  @preview = none
}
