// What a shift has earned.
import ./ledger { Ledger }
import ./owners { Owner }

// The claims that check this have their own 200, so that a slip here can't be proved right.
pub const hint_price = 200

pub const crew_mark = 16_000

pub data Score { own: Int, strays: Int, hints: Int }

pub fn Score.of(ledger: Ledger, hints: Int) -> Score {
  claim result.total()
    == Owner.all.sum(mill => ledger.sawn_at(mill).own - ledger.sawn_at(mill).strays) - 200 * hints

  Score {
    own: Owner.all.sum(mill => ledger.sawn_at(mill).own),
    strays: Owner.all.sum(mill => ledger.sawn_at(mill).strays),
    hints,
  }
}

pub fn Score.total(self) -> Int { @own - @strays - hint_price * @hints }

pub fn Score.beats_crew(self) -> Bool { @total() > crew_mark }

expect not Score { own: 16_300, strays: 100, hints: 1 }.beats_crew()
expect Score { own: 16_301, strays: 100, hints: 1 }.beats_crew()
