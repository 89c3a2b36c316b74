// The figures in the table and on the mills' signs.
import test_tabs { css }
import ./helpers/looking { count_near, is_lit, look }
import ./helpers/reading { advice, figures, mill_signs, numbers_in }
import ./helpers/running { next_frame, open_valley, pass_time }
import ./rules/ledger { Sawn }
import ./rules/owners { Owner }
import ./valley/places { heart_of_the_needle_jam }

with test_tabs

test "the table adds up, and a pluck moves just the previewed logs from jammed to afloat" {
  set_time_limit(40m)
  tab = open_valley()
  pass_time(tab, 8s)
  tab.press("p")
  next_frame(tab)
  tab.click(css(".sign.needle"))
  look(tab)
  expect count_near(tab, heart_of_the_needle_jam, is_lit) > 5
  expect tab.texts(css(".tally thead th"))
    == ["Brand", "Banks", "Afloat", "Jammed", "Milled", "= Cut", "Own mill"]
  expect tab.texts(css(".tally .owner")) == ["Garnet", "Amber", "Jade", "Heather"]
  expect advice(tab) == "The river is paused. Press Resume (▷) to go on."

  expect tab.texts(css(".tally tbody td:last-child")) == ["100%", "100%", "100%", "100%"]

  (before, previewed) = (figures(tab), numbers_in(tab, ".preview")[0])
  for row in before {
    expect row.adds_up() and row.banked > 20_000 and row.milled > 0
  }

  expect before.sum(row => row.jammed) == numbers_in(tab, ".sign .count").sum()

  tab.click(css(".sign.needle"))
  pass_time(tab, 1s)
  after = figures(tab)
  expect after.sum(row => row.afloat) == before.sum(row => row.afloat) + previewed
  expect after.sum(row => row.jammed) == before.sum(row => row.jammed) - previewed

  // The picture follows too, though no step has been taken.
  look(tab)
  expect count_near(tab, heart_of_the_needle_jam, is_lit) < 2

  // Only the first two owners' creeks lead to the Needle.
  expect after[2..] == before[2..]
}

test "each mill's sign counts its own logs and its strays, which add up to the table's Milled" {
  set_time_limit(40m)
  tab = open_valley()
  expect tab.texts(css(".mill b"))
    == ["Garnet's mill", "Amber's mill", "Jade's mill", "Heather's mill"]

  // With Jade's boom in, the logs that it hasn't yet turned go on to Heather's mill.
  tab.press("e")
  pass_time(tab, 18s)
  (milled, signs) = (figures(tab).map(row => row.milled), mill_signs(tab))
  [garnet, amber, jade, heather] = milled else panic("four rows")
  strays = signs[Int(Owner.heather)].strays
  expect milled.all(count => count > 0) and strays > 400
  expect signs == [
    Sawn { own: garnet, strays: 0 },
    Sawn { own: amber, strays: 0 },
    Sawn { own: jade - strays, strays: 0 },
    Sawn { own: heather, strays },
  ]
}
