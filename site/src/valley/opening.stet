// The valley as a visitor first finds it.
import ../river/course
import ../river/narrows { Narrows }
import ../rules/owners { Owner }
import ./drift { steps_per_second }
import ./valley { Valley }

// The page opens with this spring, and so does every shift.
pub const first_seed = 1

pub const head_start_steps = 6 * steps_per_second

// Logs take a minute to come down the river, so the first ones are put in along the way. The river
// then runs for long enough that it jams by itself.
pub fn under_way(seed: Int) -> Valley {
  claim result.steps == head_start_steps
  claim result.blasted is none

  var valley = Valley(seed)
  (needle, hogback, gorge) =
    (Narrows.needle.throat(), Narrows.hogback.throat(), Narrows.gorge.throat())
  valley.scatter(:amber, 800, needle - 32, needle - 2)
  valley.scatter(:garnet, 300, needle - 14, needle - 2)
  valley.scatter(:jade, 800, hogback - 32, hogback - 2)
  valley.scatter(:heather, 300, hogback - 14, hogback - 2)
  for k, owner in Owner.all {
    valley.scatter(owner, 900, gorge - 11 - k * 4, gorge - 1 - k * 4)
    valley.scatter(owner, 700, gorge + 12 + k * 6, gorge + 52 + k * 17)
  }

  for step in 0..head_start_steps {
    if step == 3 * steps_per_second { valley.toggle_dam(:garnet) }
    valley.step()
  }

  valley
}
