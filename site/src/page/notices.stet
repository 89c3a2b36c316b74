// The five notices: Help, the offer of a shift, its score, the dynamite, and the end of a drive.
import widgets/dialog { AlertDialog, Dialog }
import widgets/shortcuts
import ../river/narrows { Narrows }
import ../rules/ledger { Account }
import ../rules/score { Score, crew_mark, hint_price }
import ../visit/command { Command }
import ../visit/report { JamReport, Report }
import ./exhibit
import ./keys
import ./panel
import ./scores { TodaysBoard }
import ./stage
import ./wording { count_of_logs, percent_home }

pub view Notices(report: Report) {
  match exhibit.open_notice {
    some(:help) => <Help/>
    some(:offer) => <Offer/>
    some(:dynamite) => <Dynamite jams={report.jams}/>
    some(:shift_over(score)) => <ShiftIsOver score={score}/>
    none => {}
  }

  // No command opens this one, and the river runs on under it. visit/notice.stet says why.
  if report.is_done { <DriveIsIn accounts={report.accounts}/> }
}

// Every notice is drawn in this. The page doesn't hear what's done in a dialog, so each press, key
// and scroll is sent from here. A result comes up while the visitor is busy, so it's an alert,
// which a press outside doesn't close.
view NoticeBox(
  title: Str,
  heading: Str? = none,
  shape: Literal = "",
  is_result: Bool = false,
  closed_by: Command = :close_notice,
  children: view(),
) {
  fn touch() { exhibit.send(:touch) }

  if is_result {
    <AlertDialog
      aria-label={title}
      class={shape}
      on.pointerdown={touch()}
      on.keydown={touch()}
      on.wheel={touch()}
      on.close={exhibit.send(closed_by)}
    >
      <Heading words={heading else title}/>
      children()
    </AlertDialog>
  } else {
    <Dialog
      aria-label={title}
      class={shape}
      on.pointerdown={touch()}
      on.keydown={touch()}
      on.wheel={touch()}
      on.close={exhibit.send(closed_by)}
    >
      <Heading words={heading else title}/>
      children()
    </Dialog>
  }
}

// It takes the focus, so that a second Enter or an accidental Space presses no button.
view Heading(words: Str) { <h2 tabindex="-1" autofocus>{words}</h2> }

fn start_shift() {
  exhibit.send(:start_shift)
  stage.go_to_opening_view()
  panel.fold_table()

  // The notice would give the focus back to a button, such as "Give up", for Space to press.
  stage.take_focus()
}

view Help() {
  <NoticeBox title="How to drive logs" shape="help">
    <p>
      "Four companies have piled the winter's cut along their creeks. Bring each log to the mill whose roof matches its paint."
    </p>
    <p>
      <b>"Open a dam"</b>
      " to send a surge down its creek and lift logs off the banks. The pond then takes a while to fill."
    </p>
    <p>
      <b>"Point at a jam"</b>
      " to light up what one log holds. The blue thread runs through its supports to the key log, which holds them all. Click to pluck a log, or tap it twice."
    </p>
    <p>
      <b>"Click or drag a boom"</b>
      " to swing it. It turns logs toward its mill, and its sorters let other brands through. A rush swamps them, so swing it in, or just far enough to skim off its own color."
    </p>
    <p>
      <b>"Dynamite"</b>
      " blows up the rocks of one narrows, so that it can't jam again. There's one stick each spring."
    </p>
    <p>
      <b>"Take a shift"</b>
      " for three minutes on the same river as everyone else, with no crew. "
      <Scoring/>
      " The clock stops whenever the river does. If you give up, or touch nothing for two minutes, the shift ends unscored. Today's five best finished shifts go on the board."
    </p>
    <p>"Scroll or pinch to look closer, and drag to move."</p>
    <details><summary>"Keys"</summary><shortcuts.Sheet commands={keys.all}/></details>
    <footer>
      <button class="primary" on.click={exhibit.send(:close_notice)}>"To the river"</button>
    </footer>
  </NoticeBox>
}

view Scoring() {
  "You gain 1 point for each log sawn at its own mill, and lose 1 for each stray, which is a log sawn at another's. The mills' signs count both. "
  "A sign's “Show the key log” costs {hint_price} points, once for each jam. Finding the key log by pointing is free, and so is any pluck."
}

view Offer() {
  <NoticeBox title="A three-minute shift" shape="brief">
    <p>"This spring ends, and you get the same river as everyone else, with no crew to help."</p>
    <p><Scoring/></p>
    <p>"Can you beat the crew's mark of {crew_mark.with_commas()}?"</p>
    <footer>
      <button on.click={exhibit.send(:close_notice)}>"Not now"</button>
      <button class="primary" on.click={start_shift()}>"Start"</button>
    </footer>
  </NoticeBox>
}

view ShiftIsOver(score: Score) {
  live verb = if score.beats_crew() { "is" } else { "isn't" }

  <NoticeBox
    title="Your shift is over"
    heading="Your shift scored {score.total().with_commas()}"
    shape="brief"
    is_result={true}
  >
    <p class="verdict">"That {@verb} above the crew's mark of {crew_mark.with_commas()}."</p>
    <div class="score-and-board">
      <dl class="parts">
        <dt>"Logs at their own mill"</dt>
        <dd>{score.own.with_commas()}</dd>
        <dt>"Strays"</dt>
        <dd>{(-score.strays).with_commas()}</dd>
        <dt>"{score.hints.with_noun("hint", "hints")} at {hint_price}"</dt>
        <dd>{(-hint_price * score.hints).with_commas()}</dd>
      </dl>
      <TodaysBoard/>
    </div>
    <footer>
      <button on.click={exhibit.send(:close_notice)}>"Back to the river"</button>
      <button class="primary" on.click={start_shift()}>"Another shift"</button>
    </footer>
  </NoticeBox>
}

view Dynamite(jams: List<JamReport>) {
  <NoticeBox title="One stick of dynamite" shape="brief">
    <p>
      "It blows up all the rocks of one narrows, and frees any jam on them. No log will lodge there for the rest of this spring. It costs no points, but there's only one, so choose well."
    </p>
    <div class="choices">
      for place in Narrows.all {
        <div>
          <button class="primary" on.click={exhibit.send(:blast(place))}>{place.title}</button>
          <small>
            match jams.first_where(jam => jam.place == place) {
              some(jam) => "{count_of_logs(jam.count)} jammed"
              none => "No jam just now"
            }
          </small>
        </div>
      }
    </div>
    <footer><button on.click={exhibit.send(:close_notice)}>"Not now"</button></footer>
  </NoticeBox>
}

view DriveIsIn(accounts: List<Account>) {
  live milled = accounts.sum(account => account.milled)

  <NoticeBox title="The drive is in" is_result={true} closed_by={:next_spring}>
    <p>
      "All {@milled.with_commas()} logs have been sawn, and {percent_home(accounts)} of them reached their own mill."
    </p>
    <footer>
      <button class="primary" on.click={exhibit.send(:next_spring)}>"Start next spring"</button>
    </footer>
  </NoticeBox>
}
