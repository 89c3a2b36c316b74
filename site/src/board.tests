// The board on the page: what a shift's notice shows of it, and how long it lasts.
import test_tabs { BrowserTab, css, wait }
import ./helpers/acting { keep_awake, start_shift }
import ./helpers/reading { is_crew_driving, mill_signs, numbers_in, totals }
import ./helpers/running { full_board, next_frame, open_valley, pass_time }
import ./river/narrows { Narrows }

with test_tabs

fn best(tab: BrowserTab) -> List<Text> { tab.texts(css(".panel .best")) }

// Browsers differ over which kind of space comes before PM.
fn rows(tab: BrowserTab) -> List<Text> {
  tab.texts(css(".board tbody tr")).map(row => row.replace("\u{202f}", " "))
}

fn reload(tab: BrowserTab) {
  tab.reload()
  pass_time(tab, 500ms)
  expect tab.is_visible("Take a shift")
}

// Tests begin at 09:00 UTC, which is 11 PM here, so midnight comes in an hour, and not in UTC.
const late_zone = "Pacific/Kiritimati"

test "a shift that only ties the fifth misses the board, which lasts until local midnight" {
  set_time_limit(40m)
  tab = open_valley(zone: late_zone, saved_board: full_board)
  expect best(tab) == ["7,062"]
  start_shift(tab)
  expect best(tab) == []
  for place in Narrows.all { tab.click(css(".sign.{place.name}")) }
  keep_awake(tab, 180s)
  expect tab.texts(css("dialog h2, .parts dd")) == ["Your shift scored 6,462", "7,062", "0", "-600"]
  expect tab.texts(css(".missed")) == ["This shift missed the board."]
  expect rows(tab) == [
    "1 7,062 10:20 PM",
    "2 7,062 10:40 PM",
    "3 6,862 10:10 PM",
    "4 6,662 10:50 PM",
    "5 6,462 10:30 PM",
  ]

  tab.press("escape")
  pass_time(tab, 2s)
  expect best(tab) == ["7,062"] and not is_crew_driving(tab) and mill_signs(tab)[0].own > 2503

  tab.hide()
  wait(56m)
  expect best(tab) == ["7,062"]
  wait(1m)
  expect best(tab) == []
  tab.show()
  reload(tab)
  expect best(tab) == []

  start_shift(tab)
  keep_awake(tab, 180s)
  expect rows(tab) == ["1 This shift 7,062 12:03 AM"] and not tab.is_visible(css(".missed"))
}

test "a busy visitor beats the crew's mark, and is today's best after a reload" {
  set_time_limit(40m)
  tab = open_valley(saved_board: full_board)
  start_shift(tab)
  var next_dam = 0, hints = 0, second = 0
  while not tab.is_visible("Another shift") {
    signs = mill_signs(tab)
    (own, strays) = (signs.sum(sign => sign.own), signs.sum(sign => sign.strays))
    expect own + strays == totals(tab).milled
    expect numbers_in(tab, ".score") == [own - strays - 200 * hints]

    if not tab.texts(css(".dam small")).has("Shut the dam") {
      next_dam = (next_dam + 1) % 4
      tab.press("{next_dam + 1}")
    }

    if second % 15 == 9 {
      for place in Narrows.all.filter(place => tab.is_visible(css(".sign.{place.name}"))) {
        hints += 1
        for _ in 0..2 {
          tab.click(css(".sign.{place.name}"))
          next_frame(tab)
        }
      }
    }

    pass_time(tab, 3s)
    second += 3
  }

  score = numbers_in(tab, "dialog h2")[0]
  expect score > 20_000 and numbers_in(tab, ".parts dd").sum() == score
  expect tab.texts(css(".verdict")) == ["That is above the crew's mark of 16,000."]
  expect rows(tab)[0] == "1 This shift {score.with_commas()} 9:03 AM"
  expect numbers_in(tab, ".board td:nth-child(2)") == [score, 7062, 7062, 6862, 6662]

  // A shift that's given up, or cut short by a reload, saves nothing.
  saved = tab.stored(:local, "board")
  tab.click("Back to the river")
  start_shift(tab)
  tab.click("Give up")
  next_frame(tab)
  start_shift(tab)
  reload(tab)
  expect best(tab) == [score.with_commas()] and tab.stored(:local, "board") == saved
}

test "a board that can't be read starts empty, and one that can't be saved lasts until a reload" {
  set_time_limit(40m)
  tab = open_valley(saved_board: "not a board")
  tab.set_storage_full(true)
  expect best(tab) == []
  start_shift(tab)
  for key in ["q", "w", "e"] { tab.press(key) }
  keep_awake(tab, 180s)
  score = numbers_in(tab, "dialog h2")[0]
  expect -3600 < score < -3200
  expect rows(tab) == ["1 This shift {score.with_commas()} 9:03 AM"]

  // The last touch was a minute before the end.
  pass_time(tab, 58s)
  expect tab.is_visible("Another shift")
  pass_time(tab, 4s)
  expect not tab.is_visible("Another shift") and is_crew_driving(tab)
  expect best(tab) == [score.with_commas()]

  // The first shift is still there, once.
  start_shift(tab)
  keep_awake(tab, 180s)
  expect rows(tab) == ["1 This shift 7,062 9:07 AM", "2 {score.with_commas()} 9:03 AM"]
  reload(tab)
  expect best(tab) == []
}
