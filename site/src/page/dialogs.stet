// The instructions, and the notice at the end of a drive.
import widgets/dialog { Dialog }
import widgets/shortcuts
import ../rules/ledger { Account }
import ./keys
import ./tally { percent_home }

// The page doesn't hear what's done in a dialog, so `on.read` reports each press, key and scroll.
view Notice(title: Str, children: view(), on.read, on.close) {
  <Dialog
    aria-label={title}
    on.pointerdown={on.read()}
    on.keydown={on.read()}
    on.wheel={on.read()}
    on.close={on.close()}
  >
    children()
  </Dialog>
}

pub view Help(on.read, on.close) {
  <Notice title="How to drive logs" on.read={on.read()} on.close={on.close()}>
    <h2 tabindex="-1" autofocus>"How to drive logs"</h2>
    <p>
      "Four companies have piled the winter's cut along their creeks. Bring each log to the mill whose roof matches its paint."
    </p>
    <p>
      <b>"Open a dam"</b>
      " to send a surge down its creek and lift logs off the banks. The pond then takes a while to fill."
    </p>
    <p>
      <b>"Point at a jam"</b>
      " to light up what one log holds. The blue thread runs through its supports to the key log, which holds them all. Click to pluck a log, or tap it twice."
    </p>
    <p>
      <b>"Click or drag a boom"</b>
      " to swing it. It turns logs toward its mill, and its sorters let other brands through. A rush swamps them, so swing it in, or just far enough to skim off its own color."
    </p>
    <p>"Scroll or pinch to look closer, and drag to move."</p>
    <details><summary>"Keys"</summary><shortcuts.Sheet commands={keys.all}/></details>
    <footer><button class="primary" on.click={on.close()}>"To the river"</button></footer>
  </Notice>
}

pub view DriveIsIn(accounts: List<Account>, on.read, on.close) {
  live milled = accounts.sum(account => account.milled)

  <Notice title="The drive is in" on.read={on.read()} on.close={on.close()}>
    <h2>"The drive is in"</h2>
    <p>
      "All {@milled.with_commas()} logs have been sawn, and {percent_home(accounts)} of them reached their own mill."
    </p>
    <footer><button class="primary" on.click={on.close()}>"Start next spring"</button></footer>
  </Notice>
}
