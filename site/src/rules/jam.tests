// Slots 1 and 2 rest on the key log, 3 rests on both of them, 4 on 1 alone, and 5 on 3.
fn diamond() -> Jam {
  var jam = Jam()
  jam.lodge(10, :rock)
  jam.lodge(11, :logs(0, 0))
  jam.lodge(12, :logs(0, 0))
  jam.lodge(13, :logs(1, 2))
  jam.lodge(14, :logs(1, 1))
  jam.lodge(15, :logs(3, 3))
  jam
}

fn positions(flags: [Bool]) -> List<Int> {
  List.filled_by(flags.size, at => at).filter(at => flags[at])
}

test "a log with two supports stays until both have gone" {
  var jam = diamond()
  expect positions(jam.pluck(1)) == [1, 4]
  expect jam.chain(5) == [5, 3, 2, 0]
  expect positions(jam.pluck(2)) == [2, 3, 5]
  expect jam.log_count() == 1
}

test "the key log frees them all, and leaves the rock bare" {
  var jam = diamond()
  expect not jam.can_bear(:rock)
  expect positions(jam.pluck(key_slot)) == [0, 1, 2, 3, 4, 5]
  expect jam.can_bear(:rock)
}

test "plucking a log that has gone frees nothing" {
  var jam = diamond()
  _ = jam.pluck(4)
  expect positions(jam.pluck(each(4, 99))) == []
}

// A slow model, which drops unsupported logs in the least helpful order until none is left to drop.
fn settle(take slots: List<Slot>) -> List<Slot> {
  for _ in 0..slots.size {
    for at in reverse 0..slots.size {
      if slots[at].support is :logs(a, b) and not slots[a].is_held and not slots[b].is_held {
        slots[at].is_held = false
      }
    }
  }

  slots
}

type Move = lodge(u8, u8) | pluck(u8)

test "any jam comes apart as the slow model does" (moves: List<Move>) {
  var jam = diamond()
  for move in moves {
    held = positions(jam.slots.map(slot => slot.is_held))
    if held.is_empty() {
      jam.lodge(0, :rock)
      continue
    }

    match move {
      :lodge(a, b) => jam.lodge(0, :logs(held[a % held.size], held[b % held.size]))
      :pluck(choice) => {
        plucked = held[choice % held.size]
        var model = copy jam.slots
        model[plucked].is_held = false
        _ = jam.pluck(plucked)
        for at, slot in settle(model) { expect jam.holds(at) == slot.is_held }
      }
    }
  }
}
