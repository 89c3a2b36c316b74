// What a shift has earned.
import ./ledger { Ledger }
import ./owners { Owner }

pub const hint_price = 200

pub data Score { own: Int, strays: Int, hints: Int }

pub fn Score.of(ledger: Ledger, hints: Int) -> Score {
  Score {
    own: Owner.all.sum(mill => ledger.sawn_at(mill).own),
    strays: Owner.all.sum(mill => ledger.sawn_at(mill).strays),
    hints,
  }
}

pub fn Score.total(self) -> Int { @own - @strays - hint_price * @hints }
