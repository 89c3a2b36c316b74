// The table of where each owner's logs are.
import fields
import extra/data_table
import ../rules/ledger { Account }
import ../rules/owners { Owner }
import ./wording { percent_home }

data Row {
  owner: Owner,
  banked: Text,
  afloat: Text,
  jammed: Text,
  milled: Text,
  cut: Text,
  home: Text,
}

Row is fields.Fields

fn row_of(owner: Owner, account: Account) -> Row {
  Row {
    owner,
    banked: account.banked.with_commas(),
    afloat: account.afloat.with_commas(),
    jammed: account.jammed.with_commas(),
    milled: account.milled.with_commas(),
    cut: account.cut.with_commas(),
    home: percent_home([account]),
  }
}

fn figures(field: Str, label: Str) -> data_table.Column {
  data_table.column(field, label, sortable: false, numeric: true)
}

// `accounts` has one for each owner.
pub view Tally(accounts: List<Account>) {
  live columns = [
    data_table.column("owner", "Brand", sortable: false),
    figures("banked", "Banks"),
    figures("afloat", "Afloat"),
    figures("jammed", "Jammed"),
    figures("milled", "Milled"),
    figures("cut", "= Cut"),
    figures("home", "Own mill"),
  ]
  live rows = Owner.all.map(owner => row_of(owner, accounts[Int(owner)]))
  live table = data_table.table(@rows, row => row.owner.name, @columns)

  <data_table.Table table={@table} label="Where each owner's logs are" cards={false} class="tally">
    view cell(row, field) {
      match field {
        "owner" => <b class="owner {row.owner.name}">{row.owner.title}</b>
        else => "{@table.cell_text(row, field)}"
      }
    }
  </data_table.Table>
}
