fn date(text: Str) -> Date { Date.parse(text) else panic("no date") }

fn entry(score: Int, second: Int) -> Entry { Entry { score, ended: Moment.from_seconds(second) } }

test "of six shifts the five best stay, and of equal scores the earlier stands higher" {
  var board = Board(), positions = List<Size?>()
  today = date("2027-03-01")
  for k, hints in [1, 0, 3, 0, 2, 3] {
    positions.push(board.add(today, entry(7062 - 200 * hints, k + 1)))
  }

  expect positions == [0, 0, 2, 1, 3, none]
  expect board.entries_on(today)
    == [entry(7062, 2), entry(7062, 4), entry(6862, 1), entry(6662, 5), entry(6462, 3)]
}

test "on any other day the board is empty, and even a score below zero takes first place" {
  var board = Board()
  _ = board.add(date("2027-03-01"), entry(7062, 1))
  other = date(each("2027-03-02", "2027-02-28", "2027-04-01", "2028-03-01"))
  expect board.entries_on(other) == []
  expect board.add(other, entry(-3400, 2)) == 0 and board.entries_on(other) == [entry(-3400, 2)]
}

type FewScores = Int where -2 <= it <= 2

test "the board is the top of a stable sort of the day's shifts, and reads back as it was saved" (
  scores: List<FewScores>,
) {
  var board = Board(), all = List<Entry>()
  today = date("2027-03-01")
  for k, score in scores {
    all.push(entry(score, k))
    best = all.sorted_by(each => -each.score)[..min(all.size, 5)]
    expect board.add(today, entry(score, k)) == best.find(entry(score, k))
    board = json.decode<Board>(json.encode(board))
    expect board.entries_on(today) == best
  }
}

test "a saved board that's out of order or too long can't be read" {
  scores: List<Int> = each([1, 2], [6, 5, 4, 3, 2, 1])
  entries = json.encode(scores.map(score => entry(score, 0)))
  expect json.try_decode<Board>("\{\"day\":\"2027-03-01\",\"entries\":{entries}}") is none
}
