import ./auditing { expect_sound }
import ./places { rock_of_jam }

test "a spring opens with a jam in every narrows" {
  valley = under_way(each(1..=4))
  expect_sound(valley)
  for place in Narrows.all {
    expect valley.drive.jams[rock_of_jam(valley, place)].log_count() > 100
  }
}
