// Pointing at a log and plucking it, by a tap on the map or on its jam's sign, which gives hints.
part of visit

// The log that's to be previewed when the frame ends, if any, and where the pointer was when it
// picked that.
data Aim { target: Target? = none, pointer: Vec2? = none }

// A pluck, and how many seconds ago it was.
pub data Release { at: Vec2, count: Size, age: F32 = 0 }

pub const release_seconds: F32 = 4

// While a fuse burns, its jam stays lit wherever the visitor points.
fn Visit.aim_to_show(self) -> Aim {
  if @fuse is some(fuse) and not @stands_still() {
    Aim { target: preview.key_log(@valley, fuse.place) }
  } else {
    @aim
  }
}

fn Visit.tap(edit self, at: Vec2, reach: F32) {
  @tap_log(Aim { target: preview.pick_again(@valley, @preview, at, reach), pointer: at })
  if booms.find(@valley.booms, at, reach) is some(boom) { @valley.toggle_boom(boom) }
  for owner in Owner.all {
    dam = stations[@valley.waters.dam(owner).station]
    if (dam.at - at).length() < dam_half_length + reach { @valley.toggle_dam(owner) }
  }
}

// A sign plucks the key log if that's being shown, and otherwise shows it, which is a hint.
fn Visit.tap_sign(edit self, place: Narrows) {
  target = preview.key_log(@valley, place)
  if target is some(key) and @preview?.target != key and edit @shift is some(running) {
    running.hinted.add(JamId.on(@valley, key.rock))
  }

  @tap_log(Aim { target })
}

// Only the log that's being previewed can be plucked. A finger can't hover, so it taps twice.
fn Visit.tap_log(edit self, tapped: Aim) {
  claim if old @preview is some(shown) and shown.target == tapped.target {
    is_release(
      old @valley.drive.ledger.logs,
      @valley.drive.ledger.logs,
      shown.target.rock,
      shown.is_freed,
    )
      and @release?.count == shown.count()
      and @preview is none
  } else {
    identical(self, Visit { ..old self, aim: tapped })
  }

  @aim = tapped
  if @preview?.target == tapped.target { @pluck_previewed() }
}

fn Visit.pluck_previewed(edit self) {
  shown = @preview else return
  @release = Release { at: shown.at, count: @valley.pluck(shown.target.rock, shown.target.slot) }
  if @aim.target == shown.target { @aim = Aim {} }
  @preview = none
}
