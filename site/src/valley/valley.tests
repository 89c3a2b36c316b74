import ./auditing { expect_sound }
import ./places { rock_of_jam }

fn Valley.run(edit self, seconds: Int) {
  for _ in 0..seconds * drift.steps_per_second { @step() }
}

test "a hundred thousand logs begin on the banks" {
  valley = Valley(1)
  for owner in Owner.all { expect valley.drive.ledger.account(owner).banked == 25_000 }
  expect_sound(valley)
}

test "a surge lifts logs from the banks of its own creek" {
  var valley = Valley(1)
  valley.toggle_dam(:amber)
  valley.run(14)
  amber = valley.drive.ledger.account(:amber)
  expect amber.afloat + amber.jammed > 1800
  expect 0 < valley.drive.ledger.account(:garnet).afloat < 200
  expect_sound(valley)
}

test "every log reaches a mill in the end" {
  var valley = Valley(2, cut: 300)
  for owner in Owner.all { valley.toggle_dam(owner) }
  for _ in 0..15 {
    valley.run(10)
    for rock in 0..rocks.size { _ = valley.pluck(rock, key_slot) }
    expect_sound(valley)
  }

  expect valley.drifters == [] and valley.progress() == 1
}

// A valley in which two surges have run into the Needle, and the rock that they're jammed on.
fn jammed_valley() -> (Valley, Size) {
  var valley = Valley(3, cut: 1500)
  valley.toggle_dam(:garnet)
  valley.toggle_dam(:amber)
  valley.run(18)
  rock = rock_of_jam(valley, :needle)
  (valley, rock)
}

test "each jammed log lies in the shallows, against what it rests on" {
  (valley, rock) = jammed_valley()
  expect valley.drive.jams[rock].log_count() > 1000
  expect_sound(valley)
}

test "once the shallows are full, logs seep under the jam" {
  var valley = Valley(3, cut: 6000)
  for _ in 0..2 {
    valley.toggle_dam(:garnet)
    valley.toggle_dam(:amber)
    valley.run(40)
  }

  rock = rock_of_jam(valley, :needle)
  var heights = Map<u32, Int>()
  for log in valley.tangle.lodged[rock] { heights.get_or_insert(log.struck.cell, 0) += 1 }
  expect heights.values().max() == 3

  // These have yet to reach the jam, or are under it.
  above = Set.of(
    valley.drifters
      .filter(log => log.owner is :garnet | :amber and log.at.x < 800)
      .map(log => log.log)
  )
  valley.run(20)
  expect valley.drifters.count(log => above.has(log.log) and log.at.x > 860) > above.size / 2
}

// Each jammed log that rests on two others, as its slot and theirs.
fn Valley.bridges(self, rock: Size) -> List<(Size, Size, Size)> {
  var found = List<(Size, Size, Size)>()
  for at, slot in @drive.jams[rock].slots {
    if slot.is_held and slot.support is :logs(a, b) and a != b { found.push((at, a, b)) }
  }

  found
}

test "about one jammed log in five rests on two others" {
  (valley, rock) = jammed_valley()
  percent = valley.bridges(rock).size * 100 / valley.drive.jams[rock].log_count()
  expect 15 <= percent <= 25
}

test "a log that rests on two others stays when either goes, and floats when both have" {
  (jammed, rock) = jammed_valley()
  jam = jammed.drive.jams[rock]

  // If one support depended on the other, a single pluck could take both.
  bridges =
    jammed.bridges(rock).filter(((_, a, b)) => not jam.preview(a)[b] and not jam.preview(b)[a])
  expect bridges.size > 100
  for k in 0..bridges.size by bridges.size / 8 {
    (slot, a, b) = bridges[k]
    log = jam.slots[slot].log
    for (first, second) in [(a, b), (b, a)] {
      var valley = copy jammed
      _ = valley.pluck(rock, first)
      valley.step()
      expect valley.drive.ledger.logs[log].place == :jammed(rock, slot)
      expect valley.drive.jams[rock].chain(slot)[1] == second

      _ = valley.pluck(rock, second)
      expect valley.drifters.count(drifter => drifter.log == log) == 1
      expect_sound(valley)
    }
  }
}

test "the logs that start to float after a pluck are the ones that were previewed" {
  (jammed, rock) = jammed_valley()
  var valley = jammed
  for slot in [700, 300, 40, 9, 3, 3, key_slot] {
    jam = copy valley.drive.jams[rock]
    var previewed = List<Int>()
    for k, is_freed in jam.preview(slot) {
      if is_freed { previewed.push(jam.slots[k].log) }
    }

    already_afloat = valley.drifters.size
    expect valley.pluck(rock, slot) == previewed.size
    expect valley.drifters[already_afloat..].map(drifter => Int(drifter.log)) == previewed
    valley.run(1)
    expect_sound(valley)
  }

  valley.run(10)
  expect tangle.jammed_rock(valley.drive, :needle) is none
  expect valley.drifters.all(drifter => drifter.freed_from != Narrows.needle or drifter.at.x > 850)
}

test "a blast leaves open water that logs float over, and the other narrows go on jamming" {
  set_time_limit(5m)
  place = each(Narrows.all)
  var valley = Valley(3, cut: 3000)
  expect rocks.all(rock => not valley.bed.floats_logs(rock.at))
  valley.blast(place)
  for rock in rocks {
    expect valley.bed.floats_logs(rock.at) == (rock.narrows == place)
  }

  for k, other in Narrows.all {
    valley.scatter(Owner.all[k], 2000, other.throat() - 24, other.throat() - 4)
  }

  var uncrossed = rocks.filter(rock => rock.narrows == place)
  for _ in 0..10 * drift.steps_per_second {
    valley.step()
    uncrossed.retain(rock => not valley.drifters.any(log => (log.at - rock.at).length() < 1))
  }

  expect uncrossed == []
  for other in Narrows.all {
    expect (tangle.jammed_rock(valley.drive, other) is none) == (other == place)
  }

  expect_sound(valley)
}

// Starts this many of each owner's logs in the lake, and lets just those run down to the mills.
fn sort_from_lake(count: Size, swings: [F32]) -> Valley {
  var valley = Valley(4, cut: 4000)
  for boom in 0..booms.moorings.size { valley.swing_boom(boom, swings[boom]) }
  lake = Narrows.gorge.throat() + 5
  for owner in Owner.all { valley.scatter(owner, count, lake, lake + 25) }
  for edit pile in valley.piles { pile.logs.clear() }
  valley.run(60)
  expect valley.drifters.map(drifter => drifter.at) == []
  valley
}

fn Valley.sawn_at(self, mill: Owner) -> Int {
  @drive.ledger.logs.count(log => log.place == :milled(mill))
}

fn Valley.strays(self) -> Int {
  @drive.ledger.logs.count(log => log.place is :milled(mill) and mill != log.owner)
}

test "when logs come slowly, the booms send every one to its own mill" {
  valley = sort_from_lake(300, [1, 1, 1])
  expect valley.strays() == 0
  for owner in Owner.all {
    expect valley.outputs[Int(owner)].sawn == valley.sawn_at(owner) and valley.sawn_at(owner) > 250
  }
}

test "a boom that's shut lets nothing into its race, and one that's half out takes a part" {
  valley = sort_from_lake(300, [0, 0.5, 0])
  expect valley.sawn_at(:garnet) == 0 and valley.sawn_at(:jade) == 0
  expect 50 < valley.sawn_at(:amber) < 230
}

test "a great rush swamps the sorters, and logs go to the wrong mill" {
  expect sort_from_lake(1800, [1, 1, 1]).strays() > 1000
}

test "a boom that's left shut, or nearly shut, holds no log back" {
  swing: F32 = each(0, 0.1)
  valley = sort_from_lake(1800, [swing, swing, swing])
  expect valley.drifters == []
}

test "no log is left behind, however the booms are swung in a rush" {
  set_time_limit(5m)
  seed = each(1..=6)
  var valley = Valley(seed, cut: 2000), rng = random.new(seed)
  lake = Narrows.gorge.throat() + 5
  for owner in Owner.all { valley.scatter(owner, 2000, lake, lake + 80) }
  for edit pile in valley.piles { pile.logs.clear() }
  for _ in 0..30 {
    valley.swing_boom(rng.below(3), F32(rng.float()) * 2 - 0.5)
    valley.run(1)
  }

  valley.run(35)
  expect valley.drifters.map(drifter => drifter.at) == []
}

// With no crowd to jostle it loose, a lone log is the likeliest to be caught in a nook.
test "a lone log reaches a mill from anywhere that it can float, whatever has been blasted" {
  set_time_limit(5m)
  var valley = Valley(1, cut: 0)
  if each(none, some(Narrows.needle), some(:hogback), some(:gorge)) is some(place) {
    valley.blast(place)
  }

  var trapped = Set<(Int, Int)>()
  for cell in 0..valley.bed.cells.size {
    if drift_alone(edit valley, cell, :amber) is some(at) { _ = trapped.add(at) }
  }

  expect trapped == Set<(Int, Int)>()
}

test "a lone log of any brand gets past the booms, wherever they're left" {
  set_time_limit(5m)
  twentieths = each(0..=20)
  var valley = Valley(1, cut: 0)
  for boom in 0..booms.moorings.size { valley.swing_boom(boom, F32(twentieths) / 20) }
  valley.run(2)

  var trapped = Set<(Int, Int)>()
  for cell in 0..valley.bed.cells.size {
    if booms.at_station[valley.bed.cells[cell].station] is none { continue }
    for owner in Owner.all {
      if drift_alone(edit valley, cell, owner) is some(at) { _ = trapped.add(at) }
    }
  }

  expect trapped == Set<(Int, Int)>()
}

// Where a log that starts in this cell is after two minutes. It's none if a mill could have taken
// it, or if the cell floats no logs.
fn drift_alone(edit valley: Valley, cell: Size, owner: Owner) -> (Int, Int)? {
  start = bed.center_of(cell)
  if not valley.bed.floats_logs(start) { return none }

  // The sorters get their breath back after the last log.
  for edit boom in valley.booms { boom.step() }

  var log = Drifter(cell, owner, start, Vec2.zero(), shading.vec2(1, 0))
  for _ in 0..120 * drift.steps_per_second {
    valley.carry(edit log)
    if mills.pond_at(log.at, valley.bed.cells[log.cell].station)?.can_take(log.at) == true {
      return none
    }
  }

  (log.at.x.to_int_clamped(), log.at.y.to_int_clamped())
}
