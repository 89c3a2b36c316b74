// All that a visitor or the crew can ask of a visit.
import shading { Vec2 }
import ../river/narrows { Narrows }
import ../rules/owners { Owner }
import ../valley/booms { BoomId }

// `at` is on the map, and `reach` is how far from there the pointer can pick something. Every
// command counts as a touch, which holds off the crew and the tidying, and `touch` is only that.
pub type Command =
  | hover(at: Vec2, reach: F32)
  | tap(at: Vec2, reach: F32)
  | tap_key_log(Narrows)
  | toggle_dam(Owner)
  | toggle_boom(BoomId)
  | swing_boom(BoomId, swing: F32)
  | drag_boom(BoomId, Vec2)
  | toggle_pause
  | open_help
  | offer_shift
  | offer_dynamite
  | blast(Narrows)
  | close_notice
  | start_shift
  | give_up
  | next_spring
  | touch
