// Reading the signs, the panel and the notices.
import test_tabs { BrowserTab, css }
import ../rules/ledger { Sawn }
import ../rules/owners { Owner }

// The numbers in the text of whatever matches a selector.
pub fn numbers_in(tab: BrowserTab, selector: Str) -> List<Int> {
  text = tab.texts(css(selector)).join(" ").replace(",", "")
  text.split(' ').list().filter_map(word => word.to_int())
}

// A row of the panel's table.
pub data Figures { banked: Int, afloat: Int, jammed: Int, milled: Int, cut: Int }

pub fn Figures.adds_up(self) -> Bool {
  @banked + @afloat + @jammed + @milled == 25_000 and @cut == 25_000
}

// There's a row for each owner.
pub fn figures(tab: BrowserTab) -> List<Figures> {
  Owner.all.map(owner => {
    cells = numbers_in(tab, ".tally tbody tr:nth-child({Int(owner) + 1}) td")
    [banked, afloat, jammed, milled, cut] = cells else panic("{owner.title}'s row reads {cells}")
    Figures { banked, afloat, jammed, milled, cut }
  })
}

// The table's columns, added up over the owners.
pub data Totals { banked: Int = 0, afloat: Int = 0, jammed: Int = 0, milled: Int = 0 }

pub fn totals(tab: BrowserTab) -> Totals {
  rows = figures(tab)
  Totals {
    banked: rows.sum(row => row.banked),
    afloat: rows.sum(row => row.afloat),
    jammed: rows.sum(row => row.jammed),
    milled: rows.sum(row => row.milled),
  }
}

pub fn mill_signs(tab: BrowserTab) -> List<Sawn> {
  Owner.all.map(owner => {
    counts = numbers_in(tab, ".mill.{owner.name} span")
    [own, strays] = counts else panic("{owner.title}'s mill reads {counts}")
    Sawn { own, strays }
  })
}

pub fn advice(tab: BrowserTab) -> Text {
  [line] = tab.texts(css(".advice")) else panic("the panel has no single line of advice")
  line
}

pub fn is_crew_driving(tab: BrowserTab) -> Bool {
  advice(tab) == "The crew is driving. Touch anything to take over."
}

pub fn has_notice(tab: BrowserTab) -> Bool { tab.count(css("dialog")) > 0 }

// Where the dams' signs are, since they're always there, and move with the map.
pub fn view_of(tab: BrowserTab) -> List<(F64, F64)> {
  tab.bounding_boxes(css(".sign.dam"))
    .map(box => ((box.x + box.width / 2.0).round(), (box.y + box.height / 2.0).round()))
}
