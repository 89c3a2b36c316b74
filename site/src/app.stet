// The page: the valley fills the window, and everything else lies over it.
import icons { Icon }
import widgets/shortcuts
import widgets/tooltips { Tooltips }
import ./page/dialogs { DriveIsIn, Dynamite, Help, Offer, ShiftIsOver }
import ./page/keys
import ./page/labels { Labels }
import ./page/scores
import ./page/shift_bar { ShiftBar }
import ./page/signs { Signs }
import ./page/stage { Stage }
import ./page/tally { Tally }
import ./rules/board { Board }
import ./rules/drive { Drive }
import ./valley/valley { Valley }
import ./visit/advice { Advice }
import ./visit/crew
import ./visit/report { Report }
import ./visit/visit { Visit }

// No handler can go around what's proved of a frame.
claim never uses Drive.pluck except [Visit.run_frame]
claim never uses Valley.blast except [Visit.run_frame]
claim never uses crew.orders except [Visit.let_crew_act]
claim never uses scores.record except [stage.play]
claim never uses Board.add except [scores.save]

view Page() {
  var listener = shortcuts.Listener()

  // Any press takes over from the crew, even one that does nothing else.
  <main
    class="dark"
    on.mount={stage.refuse_to_magnify()}
    on.pointerdown={stage.send(:touch)}
    on.keydown={stage.send(@listener.press(event, keys.all) else :touch)}
  >
    <Stage/>
    if stage.report is some(report) {
      <Signs report={report}/>
      <Labels report={report}/>
      <Panel report={report}/>
      if report.is_done {
        <DriveIsIn
          accounts={report.accounts}
          on.read={stage.send(:touch)}
          on.close={stage.send(:next_spring)}
        />
      }
    }
    <Tooltips/>
  </main>
}

view Panel(report: Report) {
  live pause_label = if report.is_paused { "Resume" } else { "Pause" }
  live fold_label = if stage.shows_table { "Hide the table" } else { "Show the table" }
  live is_blasting = report.is_bursting or (report.is_fuse_lit and not report.is_paused)

  <section class="panel">
    <header>
      <h1>"The Spring Log Drive"</h1>
      <ShiftBar shift={report.shift}/>
      <button
        class="ghost icon fold"
        aria-label={@fold_label}
        data-tip={@fold_label}
        on.click={stage.toggle_table()}
      >
        if stage.shows_table {
          <Icon name={icons.chevron_down}/>
        } else {
          <Icon name={icons.sheet}/>
        }
      </button>
      <button
        class="ghost icon"
        aria-label={@pause_label}
        data-tip={@pause_label}
        on.click={stage.send(:toggle_pause)}
      >
        if report.is_paused { <Icon name={icons.play}/> } else { <Icon name={icons.pause}/> }
      </button>
      <button class="ghost icon" aria-label="Help" data-tip="Help" on.click={stage.open_help()}>
        <Icon name={icons.info}/>
      </button>
    </header>
    <p class="advice">{Advice.given(report).line}</p>
    <div class="drawer" class.folded={not stage.shows_table} class.faded={@is_blasting}>
      <Tally accounts={report.accounts}/>
      // A disabled button would lose the focus, and with it the keyboard's shortcuts.
      <button
        class="stick"
        aria-disabled={not report.has_dynamite}
        on.click={if report.has_dynamite { stage.offer_dynamite() }}
      >
        if report.has_dynamite { "Dynamite" } else { "No dynamite left" }
      </button>
    </div>
  </section>
  match stage.notice {
    some(:help) => <Help on.read={stage.send(:touch)} on.close={stage.close_notice()}/>
    some(:offer) => <Offer
      on.read={stage.send(:touch)}
      on.start={stage.start_shift()}
      on.close={stage.close_notice()}
    />
    some(:dynamite) => <Dynamite
      jams={report.jams}
      on.read={stage.send(:touch)}
      on.choose={stage.blast(value)}
      on.close={stage.close_notice()}
    />
    some(:shift_over(score)) => <ShiftIsOver
      score={score}
      on.read={stage.send(:touch)}
      on.start={stage.start_shift()}
      on.close={stage.close_notice()}
    />
    none => {}
  }
}
