// Figures in words, for the signs, the labels, the table and the notices.
import ../rules/ledger { Account }

pub fn count_of_logs(count: Int) -> Text {
  if count == 1 { "1 log" } else { "{count.with_commas()} logs" }
}

// It's rounded down, so that 100% means every log.
pub fn percent_home(accounts: [Account]) -> Text {
  (home, milled) = (accounts.sum(each => each.home), accounts.sum(each => each.milled))
  if milled == 0 { "–" } else { "{home * 100 / milled}%" }
}

expect percent_home([Account {}]) == "–"

expect percent_home([Account { milled: 900, home: 900 }, Account { milled: 100, home: 99 }])
  == "99%"
