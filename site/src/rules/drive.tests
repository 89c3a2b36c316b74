import ./ledger { Account }

test "a log goes from the bank, through a jam, to a mill" {
  var drive = Drive(2)
  for _ in 0..5 { drive.launch(drive.cut(:garnet)) }
  key = drive.lodge(3, 1, :rock)
  _ = drive.lodge(0, 1, :logs(key, key))
  _ = drive.lodge(4, 0, :rock)
  expect drive.ledger.account(:garnet) == Account { cut: 5, afloat: 2, jammed: 3 }

  expect drive.pluck(1, key) == [true, true]
  drive.saw(3, :garnet)
  expect drive.ledger.logs[4].place == :jammed(0, 0)
  expect drive.ledger.account(:garnet)
    == Account { cut: 5, afloat: 3, jammed: 1, milled: 1, home: 1 }
}
