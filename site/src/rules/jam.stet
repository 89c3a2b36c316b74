// What rests on what in the jam on one rock, and what comes free when a log is plucked.

// `on` and `also_on` are slots of the same jam. They're equal if the log rests on only one other.
pub type Support = rock | logs(on: Size, also_on: Size)

// A log that has come free keeps its slot, with `is_held` false, so that no slot is renumbered.
pub data Slot { log: Size, support: Support, is_held: Bool = true }

// The key log is the first to lodge, and the only one that touches the rock.
pub const key_slot = 0

// The slots are in the order in which their logs lodged.
pub type Jam { pub readonly slots: List<Slot> }
  claim every at in 0..@slots.size {
    if @slots[at].is_held { is_supported(@slots, at) }
  }

// A log rests on the rock, or on older logs, of which at least one is still there.
pub spec fn is_supported(slots: [Slot], at: Int) -> Bool {
  require 0 <= at < slots.size

  match slots[at].support {
    :rock => at == key_slot
    :logs(a, b) => a < at and b < at and (slots[a].is_held or slots[b].is_held)
  }
}

// Whether any chain of held logs leads from a slot to the rock, and avoids the slot `without`.
pub spec fn reaches_rock(slots: [Slot], at: Int, without: Int) -> Bool {
  decreases max(at, 0)

  if at < 0 or at >= slots.size or at == without or not slots[at].is_held { return false }

  match slots[at].support {
    :rock => true
    :logs(a, b) =>
      (a < at and reaches_rock(slots, a, without)) or (b < at and reaches_rock(slots, b, without))
  }
}

pub const no_slot = -1

pub proof fn held_log_reaches_rock(jam: Jam, at: Size) {
  claim if jam.holds(at) { reaches_rock(jam.slots, at, no_slot) }
}

pub spec fn rests_on(slot: Slot, lower: Int) -> Bool {
  slot.support is :logs(a, b) and (a == lower or b == lower)
}

pub fn Jam.new() -> Jam { Jam { slots: [] } }

pub fn Jam.holds(self, at: Size) -> Bool { at < @slots.size and @slots[at].is_held }

pub fn Jam.log_count(self) -> Int { @slots.count(slot => slot.is_held) }

pub fn Jam.can_bear(self, support: Support) -> Bool {
  match support {
    :rock => @slots.is_empty()
    :logs(a, b) => @holds(a) and @holds(b)
  }
}

pub fn Jam.lodge(edit self, log: Size, support: Support) {
  require @can_bear(support)
  claim @slots == old @slots + [Slot { log, support }]

  @slots.push(Slot { log, support })
}

// One chain of supports from a jammed log down to the rock. The claims say that there always is
// one.
pub fn Jam.chain(self, from: Size) -> List<Size> {
  require @holds(from)
  claim terminates
  claim result.size > 0 and result[0] == from
  claim every at in result { @holds(at) }
  claim every k in 1..result.size { rests_on(@slots[result[k - 1]], result[k]) }
  claim @slots[result[result.size - 1]].support is :rock

  var chain: List<Size> = [from], at = from
  while @slots[at].support is :logs(a, b) {
    invariant chain.last() == at

    at = if @slots[a].is_held { a } else { b }
    chain.push(at)
  }

  chain
}

// Says of each slot whether plucking one log would free it. Those are just the logs whose every
// chain to the rock goes through that one.
pub fn Jam.preview(self, plucked: Size) -> List<Bool> {
  claim result.size == @slots.size
  claim every at in 0..@slots.size {
    result[at] == (@holds(at) and not reaches_rock(@slots, at, plucked))
  }

  // A log's supports are older than it is, so one pass from the oldest settles them all.
  var freed = List<Bool>()
  for at, slot in @slots {
    freed.push(slot.is_held and (at == plucked or not @still_bears(slot.support, freed)))
  }

  freed
}

fn Jam.still_bears(self, support: Support, freed: [Bool]) -> Bool {
  match support {
    :rock => true
    :logs(a, b) => (@slots[a].is_held and not freed[a]) or (@slots[b].is_held and not freed[b])
  }
}

// Returns which slots came free.
pub fn Jam.pluck(edit self, plucked: Size) -> List<Bool> {
  // What comes free is what was previewed, and no other log moves.
  claim result == old @preview(plucked)
  claim every at in 0..old @slots.size { @holds(at) == (old @holds(at) and not result[at]) }
  claim if plucked != key_slot { @slots.size == old @slots.size }
  claim every at in 0..@slots.size {
    if @holds(at) { @slots[at] == (old @slots)[at] }
  }

  // The key log holds the whole jam together.
  claim if plucked == key_slot { @slots.is_empty() }

  // Whatever a preview says, the plucked log never stays, and no other log leaves a support that's
  // still there.
  claim not @holds(plucked)
  claim every at, slot in old @slots {
    is_borne = match slot.support {
      :rock => true
      :logs(a, b) => @holds(a) or @holds(b)
    }

    if slot.is_held and at != plucked and is_borne { @holds(at) }
  }

  freed = @preview(plucked)
  if plucked == key_slot {
    @slots.clear()
    return freed
  }

  for at in 0..@slots.size {
    if freed[at] { @slots[at].is_held = false }
  }

  freed
}
