// The valley as a visitor meets it, frame by frame. Each other job is in a part of this module.
import shading { Vec2 }
import ../river/course { dam_half_length, stations }
import ../river/narrows { Narrows }
import ../rules/drive { Drive, is_release }
import ../rules/owners { Owner }
import ../rules/score { Score }
import ../valley/booms
import ../valley/drift { step_seconds, steps_per_second }
import ../valley/opening
import ../valley/tangle
import ../valley/valley { Valley, is_drift }
import ./command { Command }
import ./crew
import ./notice { Notice }
import ./preview { Preview, Target }
import ./shift { JamId, Shift }

part fuse, handover, obeying, promises, tapping, tidying

// `preview` follows `aim`, but only at the end of a frame, so it's always what's on the screen.
// `lag` is the time since the valley's last step, and `spring` counts the drives from 1.
// Steps stop while the river stands still, and seconds don't. So a pause holds off the crew, who go
// by `river_steps_since_touch`, but not the tidying, which goes by `real_seconds_since_touch`.
pub type Visit {
  pub readonly valley: Valley,
  pub readonly preview: Preview? = none,
  pub readonly release: Release? = none,
  pub readonly lag: F32 = 0,
  pub readonly spring: Int = 1,
  pub readonly is_paused: Bool = false,
  pub readonly notice: Notice? = none,
  pub readonly shift: Shift? = none,
  pub readonly fuse: Fuse? = none,
  pub readonly seconds_since_blast: F32 = 0,
  aim: Aim = Aim {},
  real_seconds_since_touch: F32 = 0,
  river_steps_since_touch: Int = 0,
  crew_due: Int = 0,
  steps_since_done: Int = 0,
}
  // A preview is never out of date.
  claim if @preview is some(shown) { shown.is_true_of(@valley.drive) }
  // The clock has all of a shift's three minutes that its river hasn't yet run. See promises.stet
  // for why this has its own 180.
  claim if @shift is some(running) {
    running.steps_left > 0 and steps_run(@valley) + running.steps_left == 180 * steps_per_second
  }
  // There's only one stick.
  claim @fuse is none or @valley.blasted is none

pub fn Visit.new(take valley: Valley) -> Visit { Visit { valley } }

fn Visit.stands_still(self) -> Bool { @is_paused or @notice is not none }

// The commands go first, so that a jam can't grow between a preview and its pluck. If a shift
// reaches 0:00 in this frame, it returns the score.
pub fn Visit.run_frame(edit self, commands: [Command], seconds: F32) -> ignorable Score? {
  // Whatever the visitor and the crew do, and however long the frame is, the only log that's
  // plucked is the one that the last frame previewed, and it still holds just what was shown.
  claim before Drive.pluck(drive, rock, slot) {
    old @preview is some(shown)
      and shown.target == Target { rock, slot }
      and shown.is_true_of(drive)
  }

  claim keeps_logs(old self, self)

  // At most one narrows is blasted in a spring, and only the one that a visitor chose.
  claim keeps_blast(old self, self)
  claim is_spent_by(commands, old self, self)

  // Each touch starts the two minutes again, and nothing else does, not even a new spring. When
  // they're up, the river is running and the crew is driving. The 120 checks `tidying_seconds`.
  claim identical(
    @real_seconds_since_touch,
    (if commands.is_empty() { old @real_seconds_since_touch } else { 0 }) + seconds,
  )
  claim if @real_seconds_since_touch >= 120 {
    not @is_paused and @notice is none and @shift is none and @is_crew_driving()
  }

  // Under a notice or a pause, nothing changes unless the visitor changes it. That includes the
  // frame that opens the notice, and the one that tidies up.
  claim if commands.all(is_idle) and (old @is_paused or (old self).is_held_by(commands)) {
    identical(@valley, old @valley)
  }

  // Only a shift gives a score, after just three minutes of river. It's what the mills' signs then
  // show, and the shift is over, so it can't give another.
  claim if result is some(score) {
    (old @shift is not none or commands.has(:start_shift)) and @has_finished_with(score)
  }

  if @valley.blasted is not none { @seconds_since_blast += seconds }
  @obey_all(commands)
  if not commands.is_empty() {
    (@river_steps_since_touch, @real_seconds_since_touch) = (0, 0)
  }

  var finished: Score? = none
  if not @stands_still() {
    if @fuse is some(fuse) and @valley.steps >= fuse.due { @set_off() }
    if @is_crew_driving() and @valley.steps >= @crew_due { @let_crew_act() }

    @lag += seconds
    spec is_in_shift = @shift is not none
    while @lag >= step_seconds and finished is none {
      invariant is_in_shift or @shift is none
      invariant if finished is some(score) { is_in_shift and @has_finished_with(score) }

      finished = @step()
      @lag -= step_seconds
    }

    // The rest of the frame passes under the score's notice.
    if finished is not none { @lag = 0 }
  }

  @real_seconds_since_touch += seconds
  if @is_deserted() and (@stands_still() or @shift is not none) { @tidy_up() }

  aim = @aim_to_show()
  @preview = if aim.target is some(target) {
    Preview.of(@valley, target, pointer: aim.pointer)
  } else {
    none
  }

  finished
}

// If this step brings a shift to 0:00, it returns the score.
fn Visit.step(edit self) -> Score? {
  claim @spring == old @spring
    and is_drift(old @valley.drive.ledger.logs, @valley.drive.ledger.logs)
  claim identical(@real_seconds_since_touch, old @real_seconds_since_touch)
  claim @fuse == old @fuse and @valley.blasted == old @valley.blasted

  // A step takes a shift's clock down by one, and at 0:00 its notice has the score that's returned.
  claim match old @shift {
    none => @shift is none and @notice == old @notice and result is none
    some(before) if before.steps_left > 1 => identical(@shift, some(Shift {
      ..before,
      steps_left: before.steps_left - 1,
    }))
      and @notice == old @notice
      and result is none
    some(before) => result is some(score)
      and @notice == :shift_over(score)
      and score.hints == before.hinted.size
      and @has_finished_with(score)
  }

  @river_steps_since_touch += 1
  if @valley.is_done() { @steps_since_done += 1 }

  // A jam may grow in this step, so the frame makes a new preview when it ends.
  @preview = none
  @valley.step()
  prove @valley.steps == old @valley.steps + 1
  if edit @release is some(release) { release.age += step_seconds }
  if @release is some(release) and release.age > release_seconds { @release = none }

  if edit @shift is some(running) { running.steps_left -= 1 }
  if @shift is some(running) and running.steps_left == 0 {
    score = running.score(@valley)
    (@notice, @shift) = (:shift_over(score), none)

    // However long they've only watched, the visitor gets a fresh twenty seconds after the notice.
    @river_steps_since_touch = 0
    return score
  }

  none
}

// Everything starts afresh but the time since the last touch, since a new spring isn't one.
fn Visit.start_spring(edit self, seed: Int) {
  self = Visit {
    valley: opening.under_way(seed),
    spring: @spring + 1,
    river_steps_since_touch: @river_steps_since_touch,
    real_seconds_since_touch: @real_seconds_since_touch,
  }
}

// Outside a shift, a spring's number is its seed.
fn Visit.start_next_spring(edit self) { @start_spring(@spring + 1) }

// Half a step's lead keeps the frames' rounding errors from holding the clock back at a whole
// second.
fn Visit.start_shift(edit self) {
  @start_spring(opening.first_seed)
  (@shift, @lag) = (Shift {}, step_seconds / 2)
}
