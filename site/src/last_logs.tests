// A visitor who finishes a drive. Each of these takes a whole spring.
import test_tabs { BrowserTab, css }
import ./looking { figures, next_frame, open_valley, pass_time }

with test_tabs

fn advice(tab: BrowserTab) -> Text { tab.texts(css(".advice"))[0] }

// How many logs the table has on the banks, afloat, jammed and milled.
fn totals(tab: BrowserTab) -> List<Int> {
  rows = figures(tab)
  List.filled_by(4, column => rows.sum(row => row[column]))
}

fn hold_off_crew(tab: BrowserTab) {
  tab.click(css("h1"))
  pass_time(tab, 10s)
}

test "once the banks are bare, the advice leads to the last jam, and on to the drive's end" {
  set_time_limit(1h)
  tab = open_valley()
  pass_time(tab, 585s)
  for _ in 0..15 {
    hold_off_crew(tab)
    expect totals(tab)[0] == 0 and tab.is_visible(css(".sign.gorge"))
    expect advice(tab) == "Point at a jam, and find the log that holds it together."
  }

  expect totals(tab) == [0, 0, 15, 99_985]
  for _ in 0..2 {
    tab.click(css(".sign.gorge"))
    next_frame(tab)
  }

  expect totals(tab) == [0, 15, 0, 99_985]
  for _ in 0..18 {
    if totals(tab)[1] == 0 { break }
    expect advice(tab) == "The last logs are on their way to the mills."
    hold_off_crew(tab)
  }

  expect totals(tab) == [0, 0, 0, 100_000] and advice(tab) == "The drive is in."
}
