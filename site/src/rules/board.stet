// One day's best finished shifts.
import json { Json }
import time { Date }

pub const places = 5

pub data Entry { score: Int, ended: Moment }

Entry is Json

// `day` is the local date on which all of the entries ended.
pub type Board { day: Date? = none, entries: List<Entry> = [] }
  // allow(slow-guard): a list of more than five is refused before its order is tested.
  claim is_ranked(@entries)

pub Board is Json

spec fn is_ranked(entries: [Entry]) -> Bool {
  entries.size <= 5 and every later in 0..entries.size {
    every earlier in 0..later { entries[earlier].score >= entries[later].score }
  }
}

pub fn Board.new() -> Board { Board {} }

// Best first.
pub fn Board.entries_on(self, today: Date) -> List<Entry> {
  claim is_ranked(result)

  if @day == today { @entries } else { [] }
}

// Returns the entry's position, or none if it missed the board.
pub fn Board.add(edit self, today: Date, entry: Entry) -> Size? {
  spec before = old @entries_on(today)

  // It misses only if five others did at least as well, and then nobody is moved.
  claim (result is none) == (before.size == 5 and before.all(other => other.score >= entry.score))
  claim if result is none { @entries_on(today) == before }

  // Otherwise it goes in once, below its equals, and pushes off only the last of a full board.
  claim if result is some(place) {
    after = @entries_on(today)
    after.size == min(before.size + 1, 5)
      and place < after.size
      and after[place] == entry
      and every k, other in before {
        if other.score >= entry.score {
          k < place and after[k] == other
        } else {
          k >= place and (k == 4 or after[k + 1] == other)
        }
      }
  }

  // No other day has any entries.
  claim every other: Date { other == today or @entries_on(other).is_empty() }

  var entries = @entries_on(today)
  place = entries.find_where(other => other.score < entry.score) else entries.size
  entries.insert(place, entry)
  entries.truncate(places)
  self = Board { day: today, entries }
  if place < places { place } else { none }
}
