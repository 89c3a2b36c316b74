test "each log is counted once, for the owner whose brand it has" {
  var ledger = Ledger()
  for _ in 0..6 { _ = ledger.cut(:amber) }
  other = ledger.cut(:jade)
  ledger.move(0, :afloat)
  ledger.move(1, :jammed(0, 0))
  ledger.move(2, :milled(:amber))
  ledger.move(3, :milled(:jade))
  ledger.move(other, :afloat)

  expect ledger.account(:amber)
    == Account { cut: 6, banked: 2, afloat: 1, jammed: 1, milled: 2, home: 1 }
  expect ledger.account(:jade) == Account { cut: 1, afloat: 1 }
  expect ledger.account(:garnet) == Account {}
}
