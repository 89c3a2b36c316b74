// What the page first shows. The other .tests files in this folder each take one subject.
import shading { vec2 }
import test_tabs { open_tab }
import ./helpers/looking { color_at, count_near, is_green, is_painted, is_stone, is_water, look }
import ./helpers/running { open_valley }
import ./river/course { stations }
import ./river/narrows
import ./valley/mills
import ./valley/places { dark_woods, heart_of_the_gorge_jam, jades_pond, snow, woods }

with test_tabs

test "the first screen has water, woods, snow, piles, dams, rocks, a jam and the mills" {
  set_time_limit(40m)
  tab = open_valley()
  look(tab)
  expect count_near(tab, jades_pond, is_water) == 9
  expect count_near(tab, woods, is_green) == 9
  expect count_near(tab, dark_woods, c => is_green(c) and c.r < 35, apart: 10) > 1
  expect count_near(tab, snow, c => min(c.r, c.b) > 160) > 5
  expect count_near(tab, heart_of_the_gorge_jam, is_water) == 0
  for rock in narrows.rocks { expect is_stone(color_at(tab, rock.at)) }
  for mill in mills.all {
    (owner, dam) = (mill.owner, course.dam_of(mill.owner))
    expect is_painted(color_at(tab, mill.house + vec2(6, -5)), owner)
    expect count_near(tab, stations[dam + 18].beside(-30), c => is_painted(c, owner), apart: 2) > 0
    if owner != :garnet {
      expect is_painted(color_at(tab, stations[dam].beside(5)), owner)
    }
  }
}

test "a browser that has no GPU is told so" {
  expect open_tab("/").is_visible("This page needs WebGPU.")
}
