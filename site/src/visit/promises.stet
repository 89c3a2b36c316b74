// The spec functions that a visit's claims are written in. They never run.
//
// These and the claims write out their own 120 seconds for the tidying and 180 for a shift. Keep
// those apart from the constants that they check, or a slip in a constant would still be proved.
part of visit

spec fn steps_run(valley: Valley) -> Int { valley.steps - opening.head_start_steps }

// Unless another spring has begun, each owner has the same logs, and every jammed log that wasn't
// lit is where it was.
spec fn keeps_logs(before: Visit, after: Visit) -> Bool {
  (logs, later) = (before.valley.drive.ledger.logs, after.valley.drive.ledger.logs)
  if after.spring != before.spring { return after.spring > before.spring }

  later.size == logs.size and every id, log in logs {
    must_stay = log.place is :jammed(rock, slot) and not is_lit(before.preview, rock, slot)
    later[id].owner == log.owner and (not must_stay or later[id] == log)
  }
}

spec fn is_lit(seen: Preview?, rock: Size, slot: Size) -> Bool {
  seen is some(shown) and shown.target.rock == rock and shown.is_freed.get(slot) == true
}

// The narrows that this spring's stick was spent on, whether or not it has gone off yet.
spec fn Visit.chosen(self) -> Narrows? {
  if @fuse is some(fuse) { fuse.place } else { @valley.blasted }
}

// Within a spring, neither the stick nor any rock comes back, and the choice can't be changed.
spec fn keeps_blast(before: Visit, after: Visit) -> Bool {
  after.spring != before.spring
    or ((before.chosen() is none or after.chosen() == before.chosen())
      and (before.valley.blasted is none or after.valley.blasted == before.valley.blasted))
}

// A stick that's spent was spent earlier in the same spring, or else by one of these commands.
spec fn is_spent_by(commands: [Command], before: Visit, after: Visit) -> Bool {
  if after.chosen() is some(place) {
    (after.spring == before.spring and before.chosen() == place) or commands.has(:blast(place))
  } else {
    true
  }
}

spec fn Visit.has_finished_with(self, score: Score) -> Bool {
  @shift is none
    and steps_run(@valley) == 180 * steps_per_second
    and score == Score.of(@valley.drive.ledger, score.hints)
}

spec fn opens_notice(command: Command, has_stick: Bool) -> Bool {
  command is :open_help | :offer_shift or (has_stick and command is :offer_dynamite)
}

// It only points, touches or asks for a notice.
spec fn is_idle(command: Command) -> Bool {
  command is :hover(_, _) | :touch or opens_notice(command, true)
}

// A notice is open once these commands have been obeyed, if they're all idle.
spec fn Visit.is_held_by(self, commands: [Command]) -> Bool {
  @notice is not none or commands.any(command => opens_notice(command, @has_dynamite()))
}
