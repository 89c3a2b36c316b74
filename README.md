# The Spring Log Drive

This is an exhibit for a logging museum. Four companies have piled 100,000 branded logs along their
creeks, and the snow is melting. A visitor opens dams, breaks jams and swings booms, to float each
log down a branching river to the mill whose roof matches its paint. When nobody is there, a crew
drives the river. It's a web page written in Stet, and it needs a browser that has WebGPU.

## Run it, and break a jam

Start it from this folder, and open http://127.0.0.1:8080.

    stet run

1. Press P within twenty seconds, to pause the river before the crew takes over.
2. Click the sign "Devil's Gorge", near the top of the map. The whole jam lights up, and a label
   reads something like "The key log! Frees 2,305 logs". The later you paused, the larger that is.
3. Click the sign again to pluck that log. The label says that the same number came free.
4. Press P again, and watch them fan out over the lake.

These two commands check the program. The second takes half an hour or more, since the page's tests
draw in software, and it needs Chromium and Python 3.

    stet prove
    stet test --scripts

## What's proved, and what's only tested

[The rules](#the-rules) explain the words that are used here.

**The bookkeeping is proved,** whatever the rest of the program asks of it.

- Each owner's logs on the banks, afloat, jammed and milled add up to the number cut. Those totals,
  and each mill's, are what a count of the logs would give, and no move changes a log's brand.
- A jammed log keeps the supports that it was given, and has a chain of jammed ones to a rock.
- A preview has just the logs whose every chain goes through the chosen one. A pluck sets those
  afloat, and moves no other. So the plucked log always comes free, no other does while one of its
  supports remains, and a key log frees its whole jam.
- The board keeps its size and its order, and has only one day's shifts. A new one goes in once,
  pushes off only the last, and misses only if five did at least as well.
- The water that the ponds have collected is all stored, in a surge or drained away.

**These are proved of the running world,** for any commands and any length of frame.

- Only the log that the last frame previewed can be plucked, and just the previewed logs go on the
  water and are counted. Even in a blast, no other log leaves its jam. Each frame is sent to be
  drawn before the next is run, and within a spring no log is added, lost or branded anew.
- While the river is held, and the visitor only points, looks around or does nothing, no log, rock,
  pond or boom changes, even in the frame that opens a notice or tidies up.
- When the tidying's two minutes are up, nothing holds the river, there's no shift, and the crew is
  in charge. Each touch starts them again, and nothing else does.
- A shift starts unpaused on the opening river, with no hints and one stick, and the crew gives no
  order in it. Its running score follows the rule, and only a jam's first hint is charged for. It
  gets a final score only after exactly three minutes of river, from the mills' counts at that
  moment. No other score is sent to the board, and none twice.
- A spring has at most one blast, where a visitor chose, and no log is jammed there afterward.
  Choosing spends the stick for that spring, closes the notice, and blasts a clear narrows at once.
- The advice never sends a visitor to bare banks or to a missing jam. With the banks bare and
  nothing more pressing, it follows the rule's order.
- A spot that's found for a label is in the window, and covers no box that it was told to avoid.

The proofs don't show that anything moves, or that nothing panics. A request that makes no sense,
such as to saw a jammed log, is checked for on every call, and panics.

**The rest is only tested,** including these things, which could be mistaken for proved.

- Tests check the way from the hand to the world: what counts as a touch, which log, dam or boom a
  tap picks, and that a press leads to its command.
- They check the way from the world to the screen: that the logs in the piles, on the water and in
  the jams are those in the books, that they're painted and lit rightly, and that the signs, the
  table and the notices show the world's figures.
- They check that frames and steps keep real time, at 4 to 144 frames a second, and that every log
  stays in the water and reaches a mill, wherever the booms are left and whatever is blasted.
- They check when the crew takes over, and that a spring begins only with a shift or after the last
  log. They check that the tidying comes no sooner than it should, puts the view back, and makes no
  difference to a spring that nobody touches.
- They check that a shift opens with nothing milled and does reach 0:00, that a new jam charges
  afresh, and that the final score counts the hints and is entered once and saved.
- They check that a fuse burns down, and that blasted rocks leave the river bed and the picture.
- They check the advice's words, what's more pressing, and its choice between a dam and a large jam.
- They check the boxes that a label avoids, and that a spot is found for it.

Two sets of tests compare visitors who act at random with a plain record of the rules. Three whole
springs each have to take 9 to 13 minutes, and bring 72% to 78% of the logs home. The page has been
tried only in Chromium, with a software GPU, one machine's fonts, and emulated fingers and trackpad.
The smoke, wakes, geese, drivers, spray, flying stones and spreading rings were only looked at.

## The rules

### Driving

- **Clicking a dam** sends a surge down its creek, which lifts logs off the banks. Every log is kept
  by itself, but a pile is ten deep, and only its top is drawn.
- **A narrows has one jam at a time,** on one of its rocks, so each jam has one key log. Every other
  log lies against an older one and rests on it. About one in five rests on two, and stays while
  either does. A jam grows only in the shallows, and once they're full, logs seep under it. A log
  that's been freed doesn't lodge in the same narrows again.
- **Pointing at a jammed log** previews it. The logs that depend on it alone light up, and a blue
  thread runs through its supports to the key log and the rock. A click of the left button plucks
  it. A finger taps twice, and the second tap can be near the first or on the ringed log. A jam's
  sign shows the key log, and then plucks it.
- **Clicking or dragging a boom** swings it. It turns logs toward its mill, and its sorters let
  other brands through, until a rush swamps them. Swung part way, it skims off one side of the
  river. Heather's mill is at the river's end, so it has no boom, and takes whatever is left.
- **A mill's sign** counts its owner's logs that it has sawn this spring, and the strays, which are
  other owners' logs. A stray counts as milled for its own owner, and lowers their "Own mill".
- **The panel's advice** is first about a fuse, a pause, the crew, a preview or a swamped boom, in
  that order. After those, while any log is on a bank, it says to point at a jam if one has over 500
  logs, and else to open a dam. Once the banks are bare, it says to point at any jam. With none, it
  reads "The last logs are on their way to the mills.", and at last "The drive is in."

### The view

- Scrolling, pinching and dragging move the map, and so do the arrows, + and - while it has the
  focus. The signs of the dams, booms and jams are buttons, and Help lists the other keys.
- No pinch magnifies the page, on a screen or a trackpad. Nor does the wheel with Ctrl, which is how
  a browser reports a trackpad's pinch. A finger still scrolls a long notice.
- No words can be selected, even a notice's, since Ctrl+A in one would highlight the next.
- In a wide window up to 500 pixels high, such as a phone held sideways, the mills' signs are left
  out, and the table and "Dynamite" fold away behind a button. Unfolded, they cover part of the map.
- The label of a preview or a pluck stands by its log, or as near as it can without leaving the
  window or hiding a sign, the panel or the ringed log. If the log is out of sight, it goes too.
- At 1440x810, 1024x768, 844x390, 667x375 and 390x844, the table's headings stand apart, and a
  shift's clock, score, buttons and notices are in sight. So are the dynamite's notice and, unless
  it's folded away, its button. A mill's sign hides no other sign, dam, jam or boom. At all but the
  last size, every sign is whole, and the panel hides no dam, jam, boom, mill or sign.

### Notices, and what holds the river

There are five notices: Help, the offer of a shift, the dynamite's, and two results, which are a
shift's score and "The drive is in". No shortcut works behind one. Each closes by its buttons or by
Escape, and all but the results by a press outside. A result comes up while the visitor is busy, so
a press outside it, or Space or Enter before moving to a button, is only a touch.

A pause holds the river, and so does every notice but "The drive is in". The crew, a shift's clock
and a fuse all wait with the river. A visitor who lets it go again has a fresh twenty seconds before
the crew takes over. Closing a notice doesn't end a pause.

### When nobody touches it

A touch is a press, a key, moving the mouse over the map, or turning its wheel over the map or a
notice.

- **After twenty seconds of river** with no touch, the crew drives until the next one. They take ten
  or twelve minutes over a drive. They always show a key log before they pluck it, never use the
  dynamite, and keep out of a shift.
- **When the last log is sawn,** "The drive is in" gives the result. Closing it starts the next
  spring, and so does the crew, once it has been up, and untouched, for twenty seconds.
- **Two minutes after the last touch,** the exhibit tidies itself. Whatever holds the river ends,
  and so does a shift, unscored. Ending any of those drops the visitor's preview, which may have
  been out of sight. The map goes back to its opening view, a phone's table folds away, and the crew
  drives on in the same spring. The two minutes run while the river is held.
- **While the tab is hidden,** or the browser has taken its GPU away, neither the river nor the two
  minutes run. The drive goes on afterward.

### Shifts

- **"Take a shift"** explains the scoring, and "Start" ends the running spring. Everyone gets the
  river that the page first opens with, unpaused and at the opening view, with a phone's table
  folded. However it was started, the map has the focus, so the shortcuts work at once, and Space
  and Enter do nothing until the visitor has moved to a button.
- **The clock** counts down three minutes of river, rounding up.
- **The score** is the own logs on the mills' signs, less their strays, less 200 for each hint. It
  can go below zero, and none of it is the crew's or an earlier visitor's work.
- **A hint** is a sign's "Show the key log". Each jam charges once, and its sign gives the price. It
  says "Free" once that's paid, or when it would pluck. Pointing, plucking and dynamite are free,
  and so are hints outside a shift.
- **"Give up"** ends a shift unscored, at one press, and the same spring runs on.
- **At 0:00** a notice gives the score and its parts, says whether it's above the crew's mark of
  16,000, and shows the board as that shift left it, even past midnight. The panel keeps 0:00 and
  the score meanwhile. "Another shift" starts one at once, and otherwise the same spring runs on. A
  press that's still down at 0:00 is dropped. If the tidying comes in the same frame, the shift is
  scored, and its notice isn't shown.
- **The board** has today's five best shifts, of those that reached 0:00, with their scores and the
  local times at which they ended. Of equal scores, the earlier stands higher, and a shift counts
  for the day on which it ended. Outside a shift, the panel shows the best. The board outlasts a
  reload, and is empty again after local midnight. If it can't be saved, it lasts until a reload,
  and if it can't be read, it starts empty.

### Dynamite

- **There's one stick each spring,** in or out of a shift. "Dynamite" opens a notice with a button
  for each narrows, and closing that without a choice spends nothing. After a choice, the button
  reads "No dynamite left", and does nothing. Only a new spring or shift brings back the stick and
  the rocks.
- **Choosing a narrows** blows up all of its rocks, even during a pause. It leaves open water, where
  no log lodges for the rest of the spring. The other narrows keep their rocks, and the banks keep
  their boulders.
- **A jam goes with its rock,** since a shift starts with all three narrows jammed. No log comes
  free unseen, so unless the whole jam is already lit, a fuse lights it up for half a second of
  river. That isn't a hint.
- **A burst** lasts three seconds, even in a pause, and its flash covers the window at any zoom. A
  phone's unfolded table fades meanwhile.

### Limits

- The keyboard can finish a drive, but it previews and plucks only key logs, and swings a boom only
  right in or right out. It can't point, so in a shift it pays for each jam that it plucks.
- The crew gets about three logs in four home.
- A frame counts for a quarter of a second at most. So below four frames a second the river runs
  slow, and the twenty seconds, the two minutes and a shift take longer.
- The board belongs to one browser, and goes by that device's clock. A shift that's finished under a
  wrong date empties it.
- An upright screen shows only part of the map.
- Windows of other sizes than those five under [The view](#the-view) may have overlaps.
- A finger resting on the map blocks other taps.
- The wheel does nothing over a sign's button.
- A held key repeats.
- A click that lands on a result's button just as it appears still presses it.
- The browser's own zoom still works by its keys and its menu, and the tidying doesn't undo it.

## The code

A button or a gesture sends a command through page/exhibit.stet. On each frame, page/frames.stet
gives those commands to `Visit.run_frame`, draws the result, and makes a report for the views.

| In site | What it holds |
|-|-|
| src/app.stet | The page is put together here. |
| src/rules | The ledger, the jams, the stored water, the score and the board are kept in whole numbers. |
| src/river | The map is here, with the grid of currents that's worked out from it. |
| src/valley | The simulation runs on the CPU 30 times a second. Start at valley.stet. |
| src/visit | visit.stet runs a frame. Its parts are obeying, tapping, fuse, handover, tidying, and promises, which has the spec functions. Beside it are the commands, the notices, the preview, the shift, the crew, the report and the advice. |
| src/draw | The shaders use no images, and cut each shape from a quad. |
| src/page | stage.stet is the canvas, and the signs, the labels, the panel and the notices lie over it. The frame loop, the watch on the GPU, the guard against magnifying and the saved board each have a file. |
| src/*.tests | The page's tests have a file for each subject. Other tests are beside their code. |
| src/helpers | The page's tests share these. The world's share visit/helpers.tests and valley/auditing.tests, and both use valley/places.tests. |
| test | Python scripts drive Chromium, since a page test has no trackpad or middle button, and can't see what's selected. |

The spec functions, the claims' own numbers, `Trial`, `Record`, valley/auditing.tests and the layout
tests' measure of the ring all repeat the code on purpose. Don't merge them with what they check.

The page uses Stet's look, data_table, gestures, icons, dialog, tooltips and shortcuts. Of zoomable
it uses only the buttons, since its frame enlarges markup, and the canvas has to be drawn afresh at
each scale. It has no toasts, since news of a pluck belongs beside the jam and not in a corner. The
labels aren't widgets/floating, which keeps a box in the window but doesn't steer it around signs.
