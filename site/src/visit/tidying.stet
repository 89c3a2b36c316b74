// Putting the exhibit back in order after a visitor has walked away.
part of visit

// The exhibit tidies itself when nobody has touched it for this long. The claim that checks this
// has its own 120, on purpose.
const tidying_seconds: F32 = 120

// While this is true, the page keeps to its opening view.
pub fn Visit.is_deserted(self) -> Bool { @real_seconds_since_touch >= tidying_seconds }

// The visitor's preview may have been out of sight, so it's dropped, and the crew shows its own.
fn Visit.tidy_up(edit self) {
  (@is_paused, @notice, @shift) = (false, none, none)
  (@aim, @crew_due) = (Aim {}, @valley.steps)
}
