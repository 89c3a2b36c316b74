// The instructions, and the notices about a shift, about the dynamite and at the end of a drive.
import widgets/dialog { AlertDialog, Dialog }
import widgets/shortcuts
import ../river/narrows { Narrows }
import ../rules/ledger { Account }
import ../rules/score { Score, crew_mark, hint_price }
import ../visit/report { JamReport }
import ./keys
import ./scores { TodaysBoard }
import ./signs { logs }
import ./tally { percent_home }

// The page doesn't hear what's done in a dialog, so `on.read` reports each press, key and scroll.
view Modal(title: Str, shape: Literal = "", children: view(), on.read, on.close) {
  <Dialog
    aria-label={title}
    class={shape}
    on.pointerdown={on.read()}
    on.keydown={on.read()}
    on.wheel={on.read()}
    on.close={on.close()}
  >
    children()
  </Dialog>
}

// A result opens while the visitor is busy, so a stray key or a press outside it is only a touch.
view Outcome(title: Str, heading: Str, shape: Literal = "", children: view(), on.read, on.close) {
  <AlertDialog
    aria-label={title}
    class={shape}
    on.pointerdown={on.read()}
    on.keydown={on.read()}
    on.wheel={on.read()}
    on.close={on.close()}
  >
    <h2 tabindex="-1" autofocus>{heading}</h2>
    children()
  </AlertDialog>
}

pub view Help(on.read, on.close) {
  <Modal title="How to drive logs" shape="help" on.read={on.read()} on.close={on.close()}>
    <h2 tabindex="-1" autofocus>"How to drive logs"</h2>
    <p>
      "Four companies have piled the winter's cut along their creeks. Bring each log to the mill whose roof matches its paint."
    </p>
    <p>
      <b>"Open a dam"</b>
      " to send a surge down its creek and lift logs off the banks. The pond then takes a while to fill."
    </p>
    <p>
      <b>"Point at a jam"</b>
      " to light up what one log holds. The blue thread runs through its supports to the key log, which holds them all. Click to pluck a log, or tap it twice."
    </p>
    <p>
      <b>"Click or drag a boom"</b>
      " to swing it. It turns logs toward its mill, and its sorters let other brands through. A rush swamps them, so swing it in, or just far enough to skim off its own color."
    </p>
    <p>
      <b>"Dynamite"</b>
      " blows up the rocks of one narrows, so that it can't jam again. There's one stick each spring."
    </p>
    <p>
      <b>"Take a shift"</b>
      " for three minutes on the same river as everyone else, with no crew. "
      <Scoring/>
      " The clock stops whenever the river does. If you give up, or touch nothing for two minutes, the shift ends unscored. Today's five best finished shifts go on the board."
    </p>
    <p>"Scroll or pinch to look closer, and drag to move."</p>
    <details><summary>"Keys"</summary><shortcuts.Sheet commands={keys.all}/></details>
    <footer><button class="primary" on.click={on.close()}>"To the river"</button></footer>
  </Modal>
}

view Scoring() {
  "You gain 1 point for each log sawn at its own mill, and lose 1 for each stray, which is a log sawn at another's. The mills' signs count both. "
  "A sign's “Show the key log” costs {hint_price} points, once for each jam. Finding the key log by pointing is free, and so is any pluck."
}

pub view Offer(on.read, on.start, on.close) {
  <Modal title="A three-minute shift" shape="brief" on.read={on.read()} on.close={on.close()}>
    <h2 tabindex="-1" autofocus>"A three-minute shift"</h2>
    <p>"This spring ends, and you get the same river as everyone else, with no crew to help."</p>
    <p><Scoring/></p>
    <p>"Can you beat the crew's mark of {crew_mark.with_commas()}?"</p>
    <footer>
      <button on.click={on.close()}>"Not now"</button>
      <button class="primary" on.click={on.start()}>"Start"</button>
    </footer>
  </Modal>
}

pub view ShiftIsOver(score: Score, on.read, on.start, on.close) {
  live verb = if score.beats_crew() { "is" } else { "isn't" }

  <Outcome
    title="Your shift is over"
    heading="Your shift scored {score.total().with_commas()}"
    shape="brief"
    on.read={on.read()}
    on.close={on.close()}
  >
    <p class="verdict">"That {@verb} above the crew's mark of {crew_mark.with_commas()}."</p>
    <div class="outcome">
      <dl class="parts">
        <dt>"Logs at their own mill"</dt>
        <dd>{score.own.with_commas()}</dd>
        <dt>"Strays"</dt>
        <dd>{(-score.strays).with_commas()}</dd>
        <dt>"{score.hints.with_noun("hint", "hints")} at {hint_price}"</dt>
        <dd>{(-hint_price * score.hints).with_commas()}</dd>
      </dl>
      <TodaysBoard/>
    </div>
    <footer>
      <button on.click={on.close()}>"Back to the river"</button>
      <button class="primary" on.click={on.start()}>"Another shift"</button>
    </footer>
  </Outcome>
}

// The heading takes the focus, so that a second press of Enter doesn't spend the stick.
pub view Dynamite(jams: List<JamReport>, on.read, on.choose: Narrows, on.close) {
  <Modal title="One stick of dynamite" shape="brief" on.read={on.read()} on.close={on.close()}>
    <h2 tabindex="-1" autofocus>"One stick of dynamite"</h2>
    <p>
      "It blows up all the rocks of one narrows, and frees any jam on them. No log will lodge there for the rest of this spring. It costs no points, but there's only one, so choose well."
    </p>
    <div class="choices">
      for place in Narrows.all {
        <div>
          <button class="primary" on.click={on.choose(place)}>{place.title}</button>
          <small>
            match jams.first_where(jam => jam.place == place) {
              some(jam) => "{logs(jam.count)} jammed"
              none => "No jam just now"
            }
          </small>
        </div>
      }
    </div>
    <footer><button on.click={on.close()}>"Not now"</button></footer>
  </Modal>
}

pub view DriveIsIn(accounts: List<Account>, on.read, on.close) {
  live milled = accounts.sum(account => account.milled)

  <Outcome
    title="The drive is in"
    heading="The drive is in"
    on.read={on.read()}
    on.close={on.close()}
  >
    <p>
      "All {@milled.with_commas()} logs have been sawn, and {percent_home(accounts)} of them reached their own mill."
    </p>
    <footer><button class="primary" on.click={on.close()}>"Start next spring"</button></footer>
  </Outcome>
}
