import ./tangle

test "a spring opens with a jam in every narrows" {
  drive = under_way(each(1..=4)).drive
  for place in Narrows.all {
    rock = tangle.jammed_rock(drive, place) else panic("no jam")
    expect drive.jams[rock].log_count() > 100
  }
}
