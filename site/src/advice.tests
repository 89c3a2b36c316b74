// Which advice comes first on the page. visit/advice.tests has the choice between a dam and a jam.
import test_tabs { BrowserTab, css, role }
import ./helpers/acting { pluck_in_a_pause, start_shift }
import ./helpers/reading { advice }
import ./helpers/running { next_frame, open_valley, pass_time }

with test_tabs

// The gorge's jam is plucked at 3:00, and by 2:42 its logs are coming down on Garnet's boom.
fn rush_on_the_first_boom() -> BrowserTab {
  tab = open_valley(1440, 810)
  start_shift(tab)
  pluck_in_a_pause(tab, :gorge)
  expect clock(tab) == "3:00"
  tab.click(role(:button, "Resume"))
  pass_time(tab, 18s)
  expect clock(tab) == "2:42"
  tab
}

fn clock(tab: BrowserTab) -> Text { tab.texts(css(".clock")).join(" ") }

fn boom_signs(tab: BrowserTab) -> List<Text> { tab.texts(css(".boom b")) }

test "a swamped boom's sign and the advice say so, for as long as the rush lasts" {
  set_time_limit(40m)
  tab = rush_on_the_first_boom()
  pass_time(tab, 2s)
  expect clock(tab) == "2:40" and boom_signs(tab)[0] == "Swamped!"
  expect advice(tab) == "A swamped boom sends logs to the wrong mill."

  pass_time(tab, 10s)
  expect clock(tab) == "2:30"
    and boom_signs(tab) == ["Garnet's boom", "Amber's boom", "Jade's boom"]
  expect advice(tab) == "Point at a jam, and find the log that holds it together."
}

test "a preview's advice comes before a swamped boom's, and a pause's comes before both" {
  set_time_limit(40m)
  tab = rush_on_the_first_boom()
  tab.click(css(".sign.needle"))
  next_frame(tab)
  expect boom_signs(tab)[0] == "Swamped!"
  expect advice(tab) == "This log holds the whole jam. Pluck it!"

  tab.press("p")
  next_frame(tab)
  expect boom_signs(tab)[0] == "Swamped!"
  expect advice(tab) == "The river is paused. Press Resume (▷) to go on."
}
