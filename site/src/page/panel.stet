// The panel in the corner: its buttons, the advice, and the table that folds away on a phone.
import icons { Icon }
import ../visit/advice { Advice }
import ../visit/report { Report }
import ./exhibit
import ./shift_bar { ShiftBar }
import ./tally { Tally }

// This only matters in a window that's so small that the table folds away.
pub var shows_table = false

pub fn fold_table() { @shows_table = false }

fn toggle_table() {
  @shows_table = not @shows_table
  exhibit.send(:touch)
}

pub view Panel(report: Report) {
  live pause_label = if report.is_paused { "Resume" } else { "Pause" }
  live fold_label = if @shows_table { "Hide the table" } else { "Show the table" }
  live is_blasting = report.is_bursting or (report.is_fuse_lit and not report.is_paused)

  <section class="panel">
    <header>
      <h1>"The Spring Log Drive"</h1>
      <ShiftBar shift={report.shift}/>
      <button
        class="ghost icon fold"
        aria-label={@fold_label}
        data-tip={@fold_label}
        on.click={toggle_table()}
      >
        if @shows_table {
          <Icon name={icons.chevron_down}/>
        } else {
          <Icon name={icons.sheet}/>
        }
      </button>
      <button
        class="ghost icon"
        aria-label={@pause_label}
        data-tip={@pause_label}
        on.click={exhibit.send(:toggle_pause)}
      >
        if report.is_paused { <Icon name={icons.play}/> } else { <Icon name={icons.pause}/> }
      </button>
      <button
        class="ghost icon"
        aria-label="Help"
        data-tip="Help"
        on.click={exhibit.send(:open_help)}
      >
        <Icon name={icons.info}/>
      </button>
    </header>
    <p class="advice">{Advice.given(report).line}</p>
    <div class="drawer" class.folded={not @shows_table} class.faded={@is_blasting}>
      <Tally accounts={report.accounts}/>
      // A disabled button would lose the focus, and with it the keyboard's shortcuts.
      <button
        class="stick"
        aria-disabled={not report.has_dynamite}
        on.click={if report.has_dynamite { exhibit.send(:offer_dynamite) }}
      >
        if report.has_dynamite { "Dynamite" } else { "No dynamite left" }
      </button>
    </div>
  </section>
}
