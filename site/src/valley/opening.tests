import ./auditing { expect_sound }
import ./tangle

test "a spring opens with a jam in every narrows" {
  valley = under_way(each(1..=4))
  expect_sound(valley)
  drive = valley.drive
  for place in Narrows.all {
    rock = tangle.jammed_rock(drive, place) else panic("no jam")
    expect drive.jams[rock].log_count() > 100
  }
}
