test "each log is counted once, for the owner whose brand it has" {
  var ledger = Ledger()
  for _ in 0..6 { _ = ledger.cut(:amber) }
  other = ledger.cut(:jade)
  ledger.move(0, :afloat)
  ledger.move(1, :jammed(0, 0))
  ledger.move(2, :milled(:amber))
  ledger.move(3, :milled(:jade))
  ledger.move(other, :afloat)

  expect ledger.account(:amber)
    == Account { cut: 6, banked: 2, afloat: 1, jammed: 1, milled: 2, home: 1 }
  expect ledger.account(:jade) == Account { cut: 1, afloat: 1 }
  expect ledger.account(:garnet) == Account {}
}

test "a stray is counted at the mill that sawed it, and not at its owner's" {
  var ledger = Ledger()
  for mill in [Owner.amber, :jade, :jade] { ledger.move(ledger.cut(:amber), :milled(mill)) }

  expect ledger.sawn_at(:amber) == Sawn { own: 1, strays: 0 }
  expect ledger.sawn_at(:jade) == Sawn { own: 0, strays: 2 }
  expect ledger.sawn_at(:garnet) == Sawn { own: 0, strays: 0 }
}
