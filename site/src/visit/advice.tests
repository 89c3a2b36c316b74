import ../rules/ledger { Account }
import ../valley/valley { Valley }
import ./report { JamReport }
import ./visit { Visit }

// Only this owner has any logs left, and any jam of them is in the gorge.
fn with_left(owner: Size, banked: Int, afloat: Int, jammed: Int) -> Report {
  var report = Report.of(Visit(Valley(1, cut: 5)))
  report.accounts = List.filled(4, Account {})
  report.accounts[owner] = Account { banked, afloat, jammed }
  if jammed > 0 {
    report.jams = [JamReport { place: :gorge, count: jammed, charges_for_hint: false }]
  }

  report
}

test "one log on any owner's bank calls for a dam, unless a jam has over 500" {
  owner = each(0..4)
  expect Advice.given(with_left(owner, banked: 1, afloat: 0, jammed: 0)) == :open_dam
  expect Advice.given(with_left(owner, banked: 1, afloat: 9, jammed: 500)) == :open_dam
  expect Advice.given(with_left(owner, banked: 1, afloat: 9, jammed: 501)) == :point_at_jam
}

test "with the banks bare, the least jam comes before the logs afloat" {
  owner = each(0..4)
  expect Advice.given(with_left(owner, banked: 0, afloat: 900, jammed: 1)) == :point_at_jam
  expect Advice.given(with_left(owner, banked: 0, afloat: 1, jammed: 0)) == :wait
  expect Advice.given(with_left(owner, banked: 0, afloat: 0, jammed: 0)) == :done
}
