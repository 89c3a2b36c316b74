// A visitor's three minutes. They're counted in the river's steps, so the clock stops when it does.
import ../rules/jam { key_slot }
import ../rules/score { Score }
import ../valley/drift { steps_per_second }
import ../valley/valley { Valley }

// The claims that check this have their own 180, on purpose.
pub const shift_steps = 180 * steps_per_second

// A rock can have many jams in turn, so each is known by the step at which its key log lodged.
pub data JamId { rock: Size, since: Int }

pub fn JamId.on(valley: Valley, rock: Size) -> JamId {
  JamId { rock, since: valley.tangle.lodged[rock][key_slot].since }
}

// `hinted` has the jams whose key logs have been paid for.
pub data Shift { steps_left: Int = shift_steps, hinted: Set<JamId> = Set() }

pub fn Shift.seconds_left(self) -> Int { @steps_left.ceil_div(steps_per_second) }

// A shift begins with nothing milled, so all that the mills have sawn is its own work.
pub fn Shift.score(self, valley: Valley) -> Score { Score.of(valley.drive.ledger, @hinted.size) }
