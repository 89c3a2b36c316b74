// Reading the signs, the panel and the notices.
import test_tabs { BrowserTab, css }
import ../rules/owners { Owner }

// The numbers in the text of whatever matches a selector.
pub fn numbers_in(tab: BrowserTab, selector: Str) -> List<Int> {
  text = tab.texts(css(selector)).join(" ").replace(",", "")
  text.split(' ').list().filter_map(word => word.to_int())
}

// Each owner's banked, afloat, jammed, milled and cut, as the table shows them.
pub fn figures(tab: BrowserTab) -> List<List<Int>> {
  List.filled_by(4, k => numbers_in(tab, ".tally tbody tr:nth-child({k + 1}) td"))
}

pub fn advice(tab: BrowserTab) -> Text {
  [line] = tab.texts(css(".advice")) else panic("the panel has no single line of advice")
  line
}

pub fn is_crew_driving(tab: BrowserTab) -> Bool {
  advice(tab) == "The crew is driving. Touch anything to take over."
}

pub fn has_notice(tab: BrowserTab) -> Bool { tab.count(css("dialog")) > 0 }

// Each mill's own logs and strays, as its sign shows them.
pub fn mill_signs(tab: BrowserTab) -> List<List<Int>> {
  Owner.all.map(owner => numbers_in(tab, ".mill.{owner.name} span"))
}

// Where the dams' signs are, since they're always there, and move with the map.
pub fn view_of(tab: BrowserTab) -> List<(F64, F64)> {
  tab.bounding_boxes(css(".sign.dam"))
    .map(box => ((box.x + box.width / 2.0).round(), (box.y + box.height / 2.0).round()))
}
