// The dynamite on the page. Whole shifts and springs are slow here, so visit/dynamite.tests has
// more.
import test_tabs { BrowserTab, TestColor, css, role, wait }
import ./helpers/acting { Hand, keep_awake, pluck_in_a_pause, start_shift }
import ./helpers/looking { color_at, count_near, is_stone, look }
import ./helpers/reading { advice, figures, has_notice, is_crew_driving, numbers_in, totals }
import ./helpers/running { next_frame, open_valley, pass_time }
import ./helpers/touching { touches_while_reading, ways_out }
import ./river/narrows { Narrows, rocks }
import ./valley/opening
import ./valley/places { woods }
import ./visit/visit { Visit }

with test_tabs

fn stick(tab: BrowserTab) -> Text { tab.texts(css(".stick"))[0] }

fn is_jammed(tab: BrowserTab, place: Narrows) -> Bool { tab.is_visible(css(".sign.{place.name}")) }

fn blast(tab: BrowserTab, place: Narrows) {
  tab.click("Dynamite")
  tab.click(role(:button, place.title))
  next_frame(tab)
}

// Which narrows each rock in the picture belongs to, at the opening view.
fn rocks_in_picture(tab: BrowserTab) -> List<Narrows> {
  look(tab)
  rocks.filter(rock => is_stone(color_at(tab, rock.at))).map(rock => rock.narrows)
}

test "a shift that blasts the gorge scores more, and the next has all its rocks and a stick" {
  set_time_limit(40m)
  tab = open_valley()
  start_shift(tab)
  pluck_in_a_pause(tab, :gorge)
  expect numbers_in(tab, ".score") == [-200] and stick(tab) == "Dynamite"
  tab.click("Dynamite")
  expect tab.texts(css(".choices button")) == ["The Needle", "Hogback Ledge", "Devil's Gorge"]
  expect tab.texts(css(".choices small")) == tab.texts(css(".sign .count")) + ["No jam just now"]
  tab.click(role(:button, "Devil's Gorge"))
  next_frame(tab)
  expect numbers_in(tab, ".score") == [-200] and stick(tab) == "No dynamite left"
  expect not has_notice(tab)

  tab.click(role(:button, "Resume"))
  for _ in 0..18 {
    keep_awake(tab, 10s)
    expect Narrows.all.filter(place => is_jammed(tab, place)) == [:needle, :hogback]
  }

  expect 9500 <= numbers_in(tab, "dialog h2")[0] <= 12_000
  expect rocks_in_picture(tab) == [:needle, :needle, :hogback, :hogback]

  tab.click("Another shift")
  expect rocks_in_picture(tab).size == 7 and is_jammed(tab, :gorge) and stick(tab) == "Dynamite"
}

fn is_flame(c: TestColor) -> Bool { c.r > 220 and c.r > c.g + 40 and c.b < 110 }

test "a blast bursts over its own narrows and lights the whole map, and clears even in a pause" {
  set_time_limit(40m)
  tab = open_valley()
  (needle, gorge) = (rocks[0].at, rocks[4].at)
  pluck_in_a_pause(tab, :gorge)
  blast(tab, :gorge)
  tab.set_gpu_drawing(true)
  wait(250ms)
  expect count_near(tab, gorge, is_flame, apart: 20) > 6
  expect count_near(tab, needle, is_flame, apart: 40) == 0
  in_the_flash = color_at(tab, woods)

  pass_time(tab, 3s)
  look(tab)
  expect count_near(tab, gorge, is_flame, apart: 20) == 0
  expect in_the_flash.b > color_at(tab, woods).b + 25
}

test "the notice holds the river and the clock, and closing it in any way spends nothing" {
  set_time_limit(40m)
  tab = open_valley()
  start_shift(tab)
  pass_time(tab, 29750ms)
  before = figures(tab)
  for way_out in ways_out("Not now") {
    tab.press_in("Dynamite", "enter")
    tab.press("enter")
    pass_time(tab, 40s)
    expect tab.is_visible("One stick of dynamite")
    way_out.make(tab)
    expect not has_notice(tab) and tab.texts(css(".clock")) == ["2:30"] and figures(tab) == before
  }

  pass_time(tab, 2s)
  expect stick(tab) == "Dynamite" and tab.texts(css(".clock")) == ["2:28"]
}

test "the tidying closes the notice and spends nothing, and after a blast it brings nothing back" {
  set_time_limit(40m)
  tab = open_valley()
  tab.click("Dynamite")
  for touch in touches_while_reading {
    pass_time(tab, 65s)
    touch.make(tab)
  }

  pass_time(tab, 119s)
  expect has_notice(tab)
  pass_time(tab, 1500ms)
  expect not has_notice(tab) and is_crew_driving(tab) and stick(tab) == "Dynamite"
  expect rocks_in_picture(tab).size == 7

  pluck_in_a_pause(tab, :needle)
  blast(tab, :needle)
  pass_time(tab, 60s)
  tab.lose_gpu()
  pass_time(tab, 75s)
  expect is_crew_driving(tab) and stick(tab) == "No dynamite left" and not is_jammed(tab, :needle)
  expect rocks_in_picture(tab) == [:hogback, :hogback, :gorge, :gorge, :gorge]
}

test "a jammed narrows lights up, and goes off for no points once the river is running" {
  set_time_limit(40m)
  tab = open_valley()
  start_shift(tab)
  tab.click("Pause")
  blast(tab, :gorge)
  jammed = numbers_in(tab, ".gorge .count")[0]
  expect advice(tab) == "The fuse is lit. Press Resume (▷) to set it off."
  expect numbers_in(tab, ".preview") == [jammed] and stick(tab) == "No dynamite left"

  tab.click(role(:button, "Resume"))
  next_frame(tab)
  expect advice(tab) == "The fuse is lit. Stand back!"
  expect numbers_in(tab, ".preview") == numbers_in(tab, ".gorge .count")

  // The jam grows until the fuse has burned down, so this follows the page's river that far.
  var visit = Visit(opening.under_way(1))
  visit.run_frame([:start_shift, :tap_key_log(:gorge)], 0.25)
  for _ in 0..2 { visit.run_frame([], 0.25) }
  next_frame(tab)
  expect numbers_in(tab, ".release")[0] == visit.preview?.count() and not is_jammed(tab, :gorge)
  expect numbers_in(tab, ".score") == [totals(tab).milled]
}

test "the keyboard alone can blast, as can a finger on a phone, and giving up brings nothing back" {
  set_time_limit(40m)
  (hand, sign) = (each(Hand.keyboard, Hand.finger), css(".sign.hogback"))
  tab = if hand is :finger { open_valley(667, 375, has_touch_screen: true) } else { open_valley() }
  for target in ["Take a shift", "Start", role(:button, "Pause"), sign, sign] {
    hand.press(tab, target)
  }

  if hand is :finger { hand.press(tab, "Show the table") }
  for target in ["Dynamite", role(:button, "Hogback Ledge")] { hand.press(tab, target) }
  if hand is :keyboard { expect tab.is_focused("No dynamite left") }
  for is_bursting in [true, false] {
    expect tab.count(css(".drawer.faded")) == Int(is_bursting)
    pass_time(tab, 3s)
  }

  for target in ["Give up", role(:button, "Resume"), "No dynamite left"] { hand.press(tab, target) }
  expect not has_notice(tab) and tab.is_visible("Take a shift")
  tab.resize(960, 540)
  pass_time(tab, 5s)
  expect rocks_in_picture(tab) == [:needle, :needle, :gorge, :gorge, :gorge]
}
