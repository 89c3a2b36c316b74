// What a shift has earned.
import ./ledger { Ledger }
import ./owners { Owner }

pub data Score { own: Int, strays: Int }

pub fn Score.of(ledger: Ledger) -> Score {
  Score {
    own: Owner.all.sum(mill => ledger.sawn_at(mill).own),
    strays: Owner.all.sum(mill => ledger.sawn_at(mill).strays),
  }
}

pub fn Score.total(self) -> Int { @own - @strays }
