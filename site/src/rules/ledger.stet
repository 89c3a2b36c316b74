// Where every log is, and each owner's running totals. Other modules can only change a Ledger
// through these methods, so its rules hold whatever the river does.
import ./owners { Owner, owner_count }

// A jammed log is in a numbered slot of the jam on a numbered rock. A log that's sawn at another
// owner's mill still counts as its own owner's.
pub type Place = banked | afloat | jammed(rock: Size, slot: Size) | milled(mill: Owner)

pub data Timber { owner: Owner, place: Place }

// `home` is how many of the milled logs reached their owner's own mill.
pub data Account {
  cut: Int = 0,
  banked: Int = 0,
  afloat: Int = 0,
  jammed: Int = 0,
  milled: Int = 0,
  home: Int = 0,
}

// What one mill has sawn. Its strays are other owners' logs.
pub data Sawn { own: Int, strays: Int }

// A log's id is its position in `logs`.
pub type Ledger {
  pub readonly logs: List<Timber>,
  accounts: [Account; owner_count],
  strays: [Int; owner_count],
}
  // The totals are what a count of the logs themselves would give.
  claim every owner: Owner { is_true_count(@accounts[Int(owner)], owner, @logs) }
  claim every mill: Owner { @strays[Int(mill)] == strays_at(mill, @logs) }
  // No log is ever lost, or in two places.
  claim every owner: Owner { adds_up(@accounts[Int(owner)]) }

spec fn is_true_count(account: Account, owner: Owner, logs: [Timber]) -> Bool {
  account.cut == logs.count(log => log.owner == owner)
    and account.banked == logs.count(log => log.owner == owner and log.place is :banked)
    and account.afloat == logs.count(log => log.owner == owner and log.place is :afloat)
    and account.jammed == logs.count(log => log.owner == owner and log.place is :jammed(_, _))
    and account.milled == logs.count(log => log.owner == owner and log.place is :milled(_))
    and account.home == logs.count(log => log.owner == owner and log.place == :milled(owner))
}

spec fn strays_at(mill: Owner, logs: [Timber]) -> Int {
  logs.count(log => log.owner != mill and log.place == :milled(mill))
}

spec fn adds_up(account: Account) -> Bool {
  account.banked + account.afloat + account.jammed + account.milled == account.cut
}

pub fn Ledger.new() -> Ledger {
  claim result.logs.is_empty()

  Ledger { logs: [], accounts: [Account {}; owner_count], strays: [0; owner_count] }
}

pub fn Ledger.account(self, owner: Owner) -> Account {
  claim is_true_count(result, owner, @logs) and adds_up(result)

  @accounts[Int(owner)]
}

// The accounts have a log on the banks, afloat or jammed just when there is one.
pub spec fn finds_logs(accounts: [Account], logs: [Timber]) -> Bool {
  accounts.any(each => each.banked > 0) == logs.any(log => log.place is :banked)
    and accounts.any(each => each.afloat > 0) == logs.any(log => log.place is :afloat)
    and accounts.any(each => each.jammed > 0) == logs.any(log => log.place is :jammed(_, _))
}

pub fn Ledger.all_accounts(self) -> List<Account> {
  claim finds_logs(result, @logs)

  accounts = Owner.all.map(owner => @account(owner))
  prove every owner: Owner { accounts[Int(owner)] == @account(owner) }
  prove every log in @logs {
    if log.place is :banked { accounts[Int(log.owner)].banked > 0 }
  }

  prove every log in @logs {
    if log.place is :afloat { accounts[Int(log.owner)].afloat > 0 }
  }

  prove every log in @logs {
    if log.place is :jammed(_, _) { accounts[Int(log.owner)].jammed > 0 }
  }

  accounts
}

pub fn Ledger.sawn_at(self, mill: Owner) -> Sawn {
  claim result.own == @logs.count(log => log.owner == mill and log.place == :milled(mill))
  claim result.strays == strays_at(mill, @logs)

  Sawn { own: @accounts[Int(mill)].home, strays: @strays[Int(mill)] }
}

// Adds a log to the bank, and returns its id.
pub fn Ledger.cut(edit self, owner: Owner) -> Size {
  claim @logs == old @logs + [Timber { owner, place: :banked }]
  claim result == old @logs.size

  @logs.push(Timber { owner, place: :banked })
  @accounts[Int(owner)].cut += 1
  @accounts[Int(owner)].banked += 1
  @logs.size - 1
}

pub fn Ledger.move(edit self, log: Size, place: Place) {
  require log < @logs.size

  // The log keeps its brand, and no other log is touched.
  claim @logs == (old @logs).with_item_at(log, Timber { owner: old @logs[log].owner, place })

  Timber { owner, place: from } = @logs[log]
  @accounts[Int(owner)].add(owner, from, -1)
  @accounts[Int(owner)].add(owner, place, 1)
  if from is :milled(mill) and mill != owner { @strays[Int(mill)] -= 1 }
  if place is :milled(mill) and mill != owner { @strays[Int(mill)] += 1 }
  @logs[log] = Timber { owner, place }
}

fn Account.add(edit self, owner: Owner, place: Place, change: Int) {
  match place {
    :banked => @banked += change
    :afloat => @afloat += change
    :jammed(_, _) => @jammed += change
    :milled(mill) => {
      @milled += change
      if mill == owner { @home += change }
    }
  }
}
