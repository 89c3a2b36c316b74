# The Spring Log Drive

Four companies have piled 100,000 branded logs along their creeks, and the snow is melting. Float
each log down a branching river to the mill whose roof matches its paint. It's written in Stet, and
needs a browser that has WebGPU.

- **Click a dam** to send a surge down its creek, which lifts logs off the banks.
- **Point at a jam.** The logs that depend on that one alone light up, and a blue thread runs
  through its supports to the rock. Click to pluck it. A finger taps twice, and the second tap can
  be near the first or on the ringed log. The log at the end of the thread is the key log, and
  frees them all.
- **Click or drag a boom** to swing it. It turns logs toward its mill, and its sorters let other
  brands through, until a rush swamps them. Swung part way, it skims off one side of the river.
- **Scroll, pinch or drag** to look closer, or use the arrows, + and - while the map has the focus.
  The signs on the map are buttons, and Help lists the other keys. Only the map zooms: no pinch
  magnifies the page, on a screen or a trackpad, though a finger still scrolls a long notice.
- **On a phone held sideways,** or in any wide window up to 500 pixels high, the table folds away
  behind a button. Unfolded, it lies over part of the map. The mills' signs are left out there.

Each mill's sign counts the owner's own logs that it has sawn this spring, and the strays, which are
other owners' logs.

The panel's advice is first about a fuse, a pause, the crew, a preview or a swamped boom. After
those, while any log is on a bank, it says to point at a jam if one has over 500 logs, and else to
open a dam. Once all four owners' banks are bare, it says to point at any jam, however small. With
none, it reads "The last logs are on their way to the mills.", and at last "The drive is in."

Leave it running for twenty seconds and a crew takes over, until someone presses anything. They take
ten or twelve minutes over a drive, and get about three logs in four to the right mill. Then another
spring begins. While it's paused, or Help, the dynamite's notice or a shift's is open, the river
stands still and the crew waits, and afterward the visitor has a fresh twenty seconds.

When the last log is sawn, "The drive is in" gives the result. A press outside it, or a stray Space
or Enter, is only a touch. Its button and Escape start the next spring, and so does the crew, once
the notice has been up, and untouched, for twenty seconds.

Two minutes after the last touch, the exhibit tidies itself: a pause or a shift ends, Help or one of
those notices closes, the map goes back to its opening view, a phone's table folds away, and the
crew drives on in the same spring. The two minutes run while the river stands still, but not while
the tab is hidden or the browser has taken its GPU away. A touch is whatever holds off the crew: a
press, a key, moving the mouse over the map, or turning its wheel over the map, Help or any notice.

    stet run      # serves it at http://127.0.0.1:8080
    stet test     # takes some minutes, since the page's tests draw in software
    stet prove

`stet test --scripts` also runs site/test, which needs Python. It drives Chromium itself, since a
page test has no trackpad, and can't see what's selected.

## Shifts

"Take a shift" explains the scoring, and "Start" ends the running spring. Everyone gets the river
that the page first opens with, unpaused and at the opening view, with all of its rocks and one
stick of dynamite. The crew keeps out of it.

- **The clock** counts down three minutes of river, rounding up, and stops whenever the river does.
- **The score** is the own logs on the mills' signs, less their strays, less 200 for each hint. It
  can go below zero, and none of it is the crew's or an earlier visitor's work.
- **A hint** is a sign's "Show the key log". Each jam charges once, and its sign gives the price
  until then. Pointing and plucking are free, and so are hints outside a shift.
- **The map has the focus** when a shift starts, however it was started. So the shortcuts work at
  once, and Space and Enter do nothing until the visitor has moved to a button.
- **"Give up"** ends a shift unscored, at one press. So does the tidying. The same spring runs on.
- **At 0:00** a notice gives the score and its parts, says whether it's above the crew's mark of
  16,000, and shows the board. "Another shift" starts one at once. "Back to the river", Escape and
  the tidying close it, and the same spring runs on. A press outside it is only a touch.
- **The board** has today's five best, with the local times at which they ended. Of equal scores,
  the earlier stands higher. Only a shift that ran its whole three minutes gets there, once, with
  its score at 0:00. Outside a shift, the panel shows the best of them.
- The board outlasts a reload, and is empty again after local midnight. If the browser can't save
  it, it lasts until a reload, and if what's saved can't be read, it starts empty.

## Dynamite

There's one stick each spring, in or out of a shift, and it costs no points. "Dynamite", which folds
away with a phone's table, opens a notice with a button for each narrows. Closing that without a
choice spends nothing.

- **Choosing a narrows** blows up all of its rocks, even during a pause, and leaves open water. No
  log lodges there for the rest of the spring. The other narrows keep their rocks.
- **A jam goes with its rock.** No log comes free unseen, so unless the whole jam is already lit, a
  fuse burns for half a second of river and lights it up. That isn't a hint, and costs nothing. A
  pause or a notice holds the fuse with the river, and the panel says that it's lit.
- **Once it's spent,** the button reads "No dynamite left", and does nothing. A new spring or shift
  brings back the rocks and the stick, and the tidying and "Give up" bring back neither.
- The crew never uses it.

## Limits

- The keyboard can finish a drive, but it previews and plucks only key logs, and swings a boom only
  right in or right out. It can't point, so in a shift it pays for each jam that it plucks.
- The crew gets about three logs in four home.
- A frame counts for a quarter of a second at most. So below four frames a second the river runs
  slow, and the twenty seconds, the two minutes and a shift take longer.
- The board belongs to one browser, and goes by that device's clock. A shift that's finished under a
  wrong date empties it.
- An upright screen shows only part of the map.
- Other sizes than 1440x810, 1024x768, 844x390, 667x375 and 390x844 may have overlaps.
- A finger resting on the map blocks other taps.
- The wheel does nothing over a sign's button.
- A held key repeats.
- A click that lands on a result's button just as it appears still presses it.
- The browser's own zoom setting is left alone, so the tidying doesn't undo it.

## What's proved

These hold of the bookkeeping in site/src/rules, whatever the rest of the program asks of it.

- Each owner's logs on the banks, afloat, jammed and milled add up to the number cut. Each of those
  totals is what a count of the logs themselves would give, and no move changes a log's brand.
- A log that lodges is recorded on the support that it was given, and keeps that until it's freed.
- Every jammed log has a chain of jammed supports that leads to a rock.
- A preview has just the logs whose every chain to the rock goes through the chosen one.
- A pluck sets afloat just the logs in that jam's preview, and moves no other log. The plucked log
  always comes free, and no other does while one of its supports remains.
- Plucking a jam's key log frees the whole jam.
- Each mill's own logs and strays are what a count of the logs themselves would give.
- A day's board has at most five shifts, best first. A new one goes in once, below its equals, and
  pushes off only the last. It misses only if five did at least as well. Other days have none.
- The water that the ponds have collected is all stored, in a surge or drained away.

These hold of the running world, whatever a visitor or the crew does, and however long a frame is.

- Only the log that the last frame previewed can be plucked. Just the logs in that preview come
  free and go on the water, and they're counted. The page sends each frame to be drawn before it
  runs the next.
- Within a spring, no log is added, lost or given another brand. Even in a blast, a log leaves its
  jam only if it was in the last frame's preview.
- At most one narrows is blasted in a spring, and only by a visitor's choice. For the rest of that
  spring, the stick stays spent, and no log is jammed on the blasted rocks.
- Choosing a narrows spends the stick and closes the notice, and one that has no jam is blasted at
  once. That a fuse burns down, and that the rocks leave the river bed and the picture, are only
  tested.
- Two minutes after the last touch, any pause or shift is over, Help and the notices of a shift and
  of the dynamite are closed, and the crew is in charge. Each touch starts the two minutes again,
  and nothing else does. That the opening view comes back isn't proved.
- Under Help, one of those notices or a pause, no log, rock, pond or boom changes while the visitor
  only points, looks around or does nothing. That includes the moment when a notice opens, and the
  moment when the tidying closes it or ends the pause.
- A shift starts unpaused on the opening river, with no hints, nothing blasted and one stick. The
  crew gives no order in it.
- During a shift, the score is the mills' own logs, less their strays, less 200 for each jam whose
  hint was asked for. Each jam charges once, and a pluck or a blast is free. That a new jam in the
  same narrows charges afresh is only tested.
- A shift gets a final score only after exactly three minutes of river, from the mills' counts at
  that moment, and it's then over. No other score is sent to the board, and none twice. That the
  final score still counts the hints, and is entered once and saved, is only tested.
- The advice never says to open a dam when the banks are bare, and never sends a visitor to a jam
  when no log is jammed. With the banks bare and nothing more pressing, it's about the jam if any
  log is jammed, else the last logs if any is afloat, and else the drive's end. Its wording, what
  counts as more pressing, and the choice between a dam and a large jam are only tested.

When a spot is found for a label, it's inside the window and covers none of the boxes that it was
told to avoid. Measuring those boxes, and finding a spot whenever there is one, are only tested.

Those rules share these gaps:

- **When a spring ends.** A new one brings back the logs, the rocks and the stick. It's only tested
  that one begins just with a shift or after a drive's last log, and never with "Give up" or the
  tidying.
- **From the hand to the world.** What counts as a touch, which log a tap picks, and that a press
  leads to its pluck, hint, blast or shift are only tested.
- **From the world to the screen.** How a preview looks, and that the signs, the table and the
  notices show the world's figures, are only tested.
- **Time.** The proofs count frames and the river's steps. That those keep real time is only tested.
- **Moving and panicking.** The proofs don't show that anything moves, or that nothing panics. A
  request that makes no sense, such as to saw a jammed log or to rest one on a log that has gone, is
  checked on every call, and panics.

## What's only tested

- That the logs in the piles and on the water are the ones that the books say, and that each log
  has its owner's paint.
- That a jammed log lies in the shallows, against the logs or the rock that it's recorded as resting
  on, that about one in five rests on two others, and that a narrows has one jam at a time.
- That the lit logs, and the numbers on the signs, are those that a pluck frees. One test tries
  drawn mixes of commands, pauses, Help and frame lengths.
- Which log, dam or boom a tap works, with drawn slips of a mouse or a finger.
- How surges, logs and booms move, that logs stay in the water, and that they all reach a mill,
  wherever the booms are left.
- When the crew takes over, that they cope with the booms and dams as a visitor left them, and that
  a new spring waits for the last log. Three whole springs at full size each have to take 9 to 13
  minutes, and bring 72% to 78% of the logs to the right mill. Others run on the page, through the
  advice for the last logs, the notice at the end, and each way to close it.
- That the tidying comes no sooner than it should, closes Help's dialog, puts the map back and folds
  the table, that it waits while the tab is hidden, and that it makes no difference to a spring that
  nobody touches. That closing Help gives a fresh twenty seconds, and keeps a pause.
- That the opening river has nothing milled, that a shift which isn't given up or left does reach
  0:00, and that its clock keeps time at 4 to 144 frames a second. One test checks long drawn runs
  of shifts, hints, pauses and absences against a plain record of the rules.
- That logs float over where blasted rocks stood, that the other narrows go on jamming, that the
  crew brings a whole spring in past each blasted narrows, and that the next has its rocks and a
  stick. The dynamite's button, notice and burst, by mouse, finger and keyboard.
- That a press outside a shift's or a drive's result, or a stray Space or Enter, leaves it up, and
  counts as a touch. That neither key does anything when a shift starts, however it was started.
- That no pinch magnifies the page, and that no drag, click or Ctrl+A selects words. Both were tried
  only in Chromium, with emulated fingers and an emulated trackpad.
- What a shift's notices and the board show, and the board after a reload, after local midnight,
  with full storage and with unreadable text.
- That labels hide no sign or ringed log, and that the table's headings stand apart, at 1440x810,
  1024x768, 844x390, 667x375 and 390x844. In the first four, that every sign is whole, and that the
  panel hides no dam, jam, boom, mill or sign. In all five, that a shift's buttons, clock, score and
  notices are in sight, as are the dynamite's notice and, unless it's folded away, its button, and
  that a mill's sign, where there is one, hides no other sign, dam, jam or boom. Other fonts than
  the test machine's weren't tried.
- That a drive outlives the loss of the GPU, even while its tab is hidden.
- What the page shows, and its keys and gestures. Its tests look in the picture for the water, woods,
  piles, logs, rocks, jams, previews and their rings, dams, booms and mills, and read the signs and
  the table.

The smoke, wakes, geese, drivers, a blast's spray and stones, and the rings that spread from a pluck
or a blast were only looked at. It has only been drawn by a software GPU.

## What was decided

- A narrows has one jam at a time, on one of its rocks, so that each jam has one key log. Every
  other log rests on one or two older ones, and stays while either does.
- A jam grows only in the shallows. Once they're full, logs seep under it. A log that's been freed
  doesn't lodge in the same narrows again.
- A log that's sawn at the wrong mill counts as milled for its own owner, and lowers their "Own
  mill" figure. Heather's mill is at the river's end, so it has no boom, and takes whatever is left.
- When the tidying ends a pause or a shift, or closes Help or a notice, it drops the visitor's
  preview, which may have been out of sight. The crew shows a key log afresh before it plucks one.
- Starting a shift also folds a phone's table, so that every dam is in sight.
- In a shift, a jam's sign says "Free" once its hint is paid for, or when it would pluck.
- While a finished shift's notice is up, the panel keeps 0:00 and the score, and the notice keeps the
  board as that shift left it, even past midnight. A shift counts for the day on which it ended.
- A press that's still down at 0:00 is dropped, so that it can't pluck a log under the notice.
- If 0:00 and the tidying come in the same frame, the shift is scored, and its notice isn't shown.
- A jammed narrows can be blasted, by way of the fuse. Refusing would have left a visitor with no
  choice at the start of a shift, when all three are jammed. Lighting the fuse spends the stick.
- A burst lasts three seconds, even in a pause, and its flash covers the window, wherever the map is
  zoomed. A phone's unfolded table fades meanwhile. The boulders on the banks are scenery, and stay.
- The label of a preview or a pluck stands by its log, or as near as it can without leaving the
  window or hiding a sign, the panel or the ringed log. If the log is out of sight, it goes too.
- A browser reports a trackpad's pinch as the wheel turned with Ctrl, so that doesn't magnify the
  page either. The browser's own zoom still works by its keys and its menu.
- No words can be selected, on the signs, the labels or the panel. Nor can a notice's, since Ctrl+A
  in one would leave the next one highlighted.
- Every log is kept by itself, but a pile is ten deep, and only its top is drawn.

## The code

| In site/src | |
|-|-|
| rules | The ledger, the jams, the stored water, the score and the board, in whole numbers |
| river | The map, and the grid of currents that's worked out from it |
| valley | The simulation, which runs on the CPU 30 times a second. Start at valley.stet |
| visit | What a visitor can do, their shift, their dynamite and their advice, and the crew |
| draw | The shaders. There are no images: each shape is cut from a quad |
| page | The canvas, the camera, the signs, the labels, the table, the notices and the saved board |

The page uses Stet's look, data_table, gestures, icons, dialog, tooltips and shortcuts. Of zoomable
it uses only the buttons, since its frame enlarges markup, and the canvas has to be drawn afresh at
each scale. It has no toasts, since news of a pluck belongs beside the jam and not in a corner. The
labels aren't widgets/floating, which keeps a box in the window but doesn't steer it around signs.
