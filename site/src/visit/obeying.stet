// What each command does to a visit.
part of visit

fn Visit.obey_all(edit self, commands: [Command]) {
  // A command can use up the preview, but can't make one that nobody has seen.
  claim @preview is none or identical(@preview, old @preview)
  claim keeps_logs(old self, self)
  claim keeps_blast(old self, self) and is_spent_by(commands, old self, self)
  claim identical(@real_seconds_since_touch, old @real_seconds_since_touch)
  claim if @shift is not none { old @shift is not none or commands.has(:start_shift) }
  claim if @notice is some(:shift_over(_)) { @notice == old @notice }
  claim if commands.all(is_idle) {
    identical(self, Visit { ..old self, aim: @aim, notice: @notice })
      and (@notice is not none) == (old self).is_held_by(commands)
  }

  for k, command in commands {
    invariant @preview is none or identical(@preview, old @preview)
    invariant if @shift is not none { old @shift is not none or commands[..k].has(:start_shift) }
    invariant if commands.all(is_idle) {
      identical(self, Visit { ..old self, aim: @aim, notice: @notice })
        and (@notice is not none) == (old self).is_held_by(commands[..k])
    }

    @obey(command)
  }
}

fn Visit.obey(edit self, command: Command) {
  claim @preview is none or identical(@preview, old @preview)
  claim keeps_logs(old self, self)
  claim keeps_blast(old self, self) and is_spent_by([command], old self, self)
  claim identical(@real_seconds_since_touch, old @real_seconds_since_touch)

  // A choice spends the stick and closes the notice, and a narrows that has no jam goes at once.
  claim if command is :blast(place) and old @has_dynamite() {
    @chosen() == place
      and @notice is none
      and (not tangle.is_clear(old @valley.drive.jams, place) or @valley.blasted == place)
  }

  // The dynamite's notice opens only while there's a stick.
  claim if command is :offer_dynamite {
    @notice == if old @has_dynamite() { :dynamite } else { old @notice }
  }

  // A shift starts with nothing left of the crew's work, or of an earlier visitor's.
  claim if command is :start_shift {
    identical(@valley, opening.under_way(opening.first_seed))
      and @valley.blasted is none
      and @fuse is none
      and @shift?.hinted.size == 0
      and not @stands_still()
      and @preview is none
  }

  // A hint adds its jam to those that are paid for, and a pluck is free.
  claim if command is :tap_key_log(place)
      and old @shift is some(before)
      and preview.key_log(old @valley, place) is some(key) {
    @shift is some(after) and every jam: JamId {
      after.hinted.has(jam)
        == (before.hinted.has(jam)
          or (jam == JamId.on(old @valley, key.rock) and old @preview?.target != key))
    }
  }

  // No other command charges for a hint, or takes a charge back.
  claim if command is not :start_shift | :tap_key_log(_) {
    @shift is none or identical(@shift, old @shift)
  }

  @notice = notice.after(command, @notice, @has_dynamite())
  match command {
    :hover(at, reach) => @aim = Aim { target: preview.pick(@valley, at, reach), pointer: at }
    :tap(at, reach) => @tap(at, reach)
    :toggle_dam(owner) => @valley.toggle_dam(owner)
    :toggle_boom(boom) => @valley.toggle_boom(boom)
    :swing_boom(boom, swing) => @valley.swing_boom(boom, swing)
    :drag_boom(boom, to) => @valley.swing_boom(boom, booms.moorings[boom].swing_toward(to))
    :toggle_pause => @is_paused = not @is_paused
    :blast(place) => if @has_dynamite() { @light_fuse(place) }
    :start_shift => @start_shift()
    :give_up => @shift = none
    :next_spring => if @valley.is_done() { @start_next_spring() }
    :tap_key_log(place) => @tap_sign(place)
    :open_help | :offer_shift | :offer_dynamite | :close_notice | :touch => {}
  }
}
