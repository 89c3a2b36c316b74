// The valley as a visitor meets it: what they can do, and what they're pointing at.
import shading { Vec2 }
import ../river/course { stations }
import ../river/narrows { Narrows }
import ../rules/jam { key_slot }
import ../rules/owners { Owner }
import ../valley/booms { BoomId }
import ../valley/drift { step_seconds }
import ../valley/tangle
import ../valley/valley { Valley }
import ./preview { Preview, Target }

// `at` is on the map, and `reach` is how far from there the pointer can pick something.
pub type Command =
  | hover(at: Vec2, reach: F32)
  | tap(at: Vec2, reach: F32)
  | tap_key_log(Narrows)
  | toggle_dam(Owner)
  | toggle_boom(BoomId)
  | drag_boom(BoomId, Vec2)

// A pluck, and how many seconds ago it was.
pub data Release { at: Vec2, count: Size, age: F32 = 0 }

pub const release_seconds: F32 = 4

// `preview` follows `aim`, but only at the end of a frame, so it's always what's on the screen.
// `lag` is the time since the valley's last step.
pub type Visit {
  pub readonly valley: Valley,
  pub readonly preview: Preview? = none,
  pub readonly release: Release? = none,
  pub readonly lag: F32 = 0,
  aim: Target? = none,
}

pub fn Visit.new(take valley: Valley) -> Visit { Visit { valley } }

// The commands go first, so that a jam can't grow between a preview and its pluck.
pub fn Visit.run_frame(edit self, commands: [Command], seconds: F32) {
  for command in commands { @obey(command) }

  @lag += seconds
  while @lag >= step_seconds {
    @step()
    @lag -= step_seconds
  }

  @preview = if @aim is some(target) { Preview.of(@valley, target) } else { none }
}

fn Visit.step(edit self) {
  @valley.step()
  if edit @release is some(release) { release.age += step_seconds }
  if @release is some(release) and release.age > release_seconds { @release = none }
}

fn Visit.obey(edit self, command: Command) {
  match command {
    :hover(at, reach) => @aim = preview.pick(@valley, at, reach)
    :tap(at, reach) => @tap(at, reach)
    :toggle_dam(owner) => @valley.toggle_dam(owner)
    :toggle_boom(boom) => @valley.toggle_boom(boom)
    :drag_boom(boom, to) => @valley.swing_boom(boom, booms.moorings[boom].swing_toward(to))
    :tap_key_log(place) => @tap_log(tangle.jammed_rock(@valley.drive, place)
      .map(rock => Target { rock, slot: key_slot }))
  }
}

fn Visit.tap(edit self, at: Vec2, reach: F32) {
  @tap_log(preview.pick(@valley, at, reach))
  if booms.find(@valley.booms, at, reach) is some(boom) { @valley.toggle_boom(boom) }
  for owner in Owner.all {
    dam = stations[@valley.waters.dam(owner).station]
    if (dam.at - at).length() < dam.radius + reach { @valley.toggle_dam(owner) }
  }
}

// Only the log that's being previewed can be plucked. A finger can't hover, so it taps twice.
fn Visit.tap_log(edit self, tapped: Target?) {
  @aim = tapped
  if @preview is some(shown) and shown.target == tapped {
    @release = Release { at: shown.at, count: @valley.pluck(shown.target.rock, shown.target.slot) }
    (@aim, @preview) = (none, none)
  }
}
