fn Valley.run(edit self, seconds: Int) {
  for _ in 0..seconds * drift.steps_per_second { @step() }
}

// Every log is just where the ledger says: once in a pile, once on the water, or nowhere.
fn expect_ledger_matches(valley: Valley) {
  logs = valley.drive.ledger.logs
  var sightings = List.filled(logs.size, 0)
  for pile in valley.piles {
    for log in pile.logs {
      expect logs[log].place is :banked and logs[log].owner == pile.owner
      sightings[log] += 1
    }
  }

  for drifter in valley.drifters {
    expect logs[drifter.log].place is :afloat and logs[drifter.log].owner == drifter.owner
    expect valley.bed.at(drifter.at).shore < 0
    sightings[drifter.log] += 1
  }

  for id, log in logs { expect sightings[id] == Int(log.place is not :milled(_)) }
}

test "a hundred thousand logs begin on the banks" {
  valley = Valley(1)
  for owner in Owner.all { expect valley.drive.ledger.account(owner).banked == 25_000 }
  expect_ledger_matches(valley)
}

test "a surge lifts logs from the banks of its own creek" {
  var valley = Valley(1)
  valley.toggle_dam(:amber)
  valley.run(14)
  expect valley.drive.ledger.account(:amber).afloat > 1800
  expect 0 < valley.drive.ledger.account(:garnet).afloat < 200
  expect_ledger_matches(valley)
}

test "every log reaches a mill in the end" {
  var valley = Valley(2, cut: 300)
  for owner in Owner.all { valley.toggle_dam(owner) }
  for _ in 0..15 {
    valley.run(10)
    expect_ledger_matches(valley)
  }

  expect valley.drifters == [] and valley.progress() == 1
}
