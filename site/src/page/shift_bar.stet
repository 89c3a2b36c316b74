// The panel's row for a shift: its clock and score, or today's best, and the button that starts or
// ends one.
import ../visit/report { ShiftReport }
import ./exhibit
import ./scores

fn clock_face(seconds: Int) -> Text { "{seconds / 60}:{(seconds % 60).zero_pad(2)}" }

expect [180, 65, 1, 0].map(clock_face) == ["3:00", "1:05", "0:01", "0:00"]

pub view ShiftBar(shift: ShiftReport?) {
  live is_running = shift is some(shown) and shown.seconds_left > 0

  <div class="shift">
    if shift is some(shown) {
      <p>
        <small>"Time"</small>" "<b class="clock" role="timer">{clock_face(shown.seconds_left)}</b>
      </p>
      <p><small>"Score"</small>" "<b class="score">{shown.score.total().with_commas()}</b></p>
    } else if scores.best is some(best) {
      <p><small>"Today's best"</small>" "<b class="best">{best.with_commas()}</b></p>
    }
    <button
      class.primary={not @is_running}
      on.click={exhibit.send(if @is_running { :give_up } else { :offer_shift })}
    >
      if @is_running { "Give up" } else { "Take a shift" }
    </button>
  </div>
}
