// Keeps the board in the browser, and shows it.
import fields
import locale
import storage
import time { Date }
import extra/data_table
import ../rules/board { Board, Entry }
import ../rules/score { Score }

// If a save fails, the slot keeps the board until a reload, and a visitor needn't be told.
live saved = storage.slot("board", Board(), shows_notice: false)

var today = date_of(Clock.now())

pub live best: Int? = @saved.value.entries_on(@today).first()?.score

// The board as the last shift left it, and that shift's position.
data Standing { entries: List<Entry> = [], place: Size? = none }

var standing = Standing {}
var finished: Entry? = none

// A browser that doesn't know its own time zone gets the date in UTC.
fn date_of(moment: Moment) -> Date { locale.local_date(moment) else time.date(moment) }

// One long sleep would miss midnight if the device slept too, or its clock was set.
task follow_date {
  loop {
    await sleep(1s)
    @today = date_of(Clock.now())
  }
}

pub fn record(score: Score) {
  @finished = Entry { score: score.total(), ended: Clock.now() }
}

// A save can run the page's handlers, so it's kept out of the task that runs the frames.
task save {
  run while @finished is some(entry)

  day = date_of(entry.ended)
  place = @saved.change(it => it.add(day, entry))
  @today = day
  @standing = Standing { entries: @saved.value.entries_on(day), place }
  @finished = none
}

data Row { place: Text, score: Text, ended: Text, is_this_shift: Bool }

Row is fields.Fields

fn Standing.row(self, k: Size) -> Row {
  Row {
    place: "{k + 1}",
    score: @entries[k].score.with_commas(),
    ended: locale.moment_time(@entries[k].ended),
    is_this_shift: @place == k,
  }
}

pub view TodaysBoard() {
  live columns = [
    data_table.column("place", "Today's best", sortable: false),
    data_table.column("score", "Score", sortable: false, numeric: true),
    data_table.column("ended", "Ended", sortable: false, numeric: true),
  ]
  live rows = List.filled_by(@standing.entries.size, k => @standing.row(k))
  live table = data_table.table(@rows, row => row.place, @columns)

  <div class="board">
    <data_table.Table table={@table} label="Today's best shifts" cards={false}>
      view cell(row, field) {
        "{@table.cell_text(row, field)}"
        if field == "place" and row.is_this_shift { " " <b class="this-shift">"This shift"</b> }
      }
    </data_table.Table>
    if @standing.place is none { <p class="missed">"This shift missed the board."</p> }
  </div>
}
