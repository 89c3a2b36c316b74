// The stick of dynamite, from its choice to its burst.
part of visit

// A stick that's been lit under a jam. It goes off once the valley has reached the step `due`.
pub data Fuse { place: Narrows, due: Int }

// This is long enough to see which logs are about to come free.
const fuse_steps = steps_per_second / 2

pub const burst_seconds: F32 = 3

pub fn Visit.has_dynamite(self) -> Bool { @fuse is none and @valley.blasted is none }

// A burst plays out even during a pause, so that it never hangs over the map.
pub fn Visit.bursting(self) -> Narrows? {
  if @seconds_since_blast < burst_seconds { @valley.blasted } else { none }
}

fn Visit.light_fuse(edit self, place: Narrows) {
  proved require @has_dynamite()

  @fuse = Fuse { place, due: @valley.steps + fuse_steps }
  @set_off()
  if @fuse is not none { @aim = Aim { target: preview.key_log(@valley, place) } }
}

// A jam can't outlast its rock, and no log comes free unseen. So the stick waits until its narrows
// is clear, or the whole jam is being previewed.
fn Visit.set_off(edit self) {
  claim keeps_logs(old self, self) and keeps_blast(old self, self)
  claim @spring == old @spring and @chosen() == old @chosen()
  claim @preview is none or identical(@preview, old @preview)

  // It costs no hint, and no time.
  claim identical(@shift, old @shift)

  place = @fuse?.place else return
  if @preview?.target == preview.key_log(@valley, place) { @pluck_previewed() }
  if preview.key_log(@valley, place) is none {
    @fuse = none
    @valley.blast(place)
  }
}
