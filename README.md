# The Spring Log Drive

Four companies have piled 100,000 branded logs along their creeks, and the snow is melting. Float
each log down a branching river to the mill whose roof matches its paint. It's written in Stet, and
needs a browser that has WebGPU.

- **Click a dam** to send a surge down its creek, which lifts logs off the banks.
- **Point at a jam.** The logs that depend on that one alone light up, and a blue thread runs
  through its supports to the rock. Click to pluck it, or tap it twice. The log at the end of the
  thread is the key log, and frees them all.
- **Click or drag a boom** to swing it. It turns logs toward its mill, and its sorters let other
  brands through, until a rush swamps them. Swung part way, it skims off one side of the river.
- **Scroll, pinch or drag** to look closer. The signs on the map are buttons, and Help lists the keys.

Leave it alone for twenty seconds and a crew takes over. They take ten or twelve minutes over a
drive, and get about three logs in four to the right mill. Then another spring begins.

    stet run      # serves it at http://127.0.0.1:8080
    stet test     # takes some minutes, since the page's tests draw in software
    stet prove

## What's proved

These hold of the bookkeeping in site/src/rules, whatever the rest of the program asks of it. A
request that makes no sense, such as to saw a jammed log, is checked on every call, and panics.

- Each owner's logs on the banks, afloat, jammed and milled add up to the number cut. Each of those
  totals is what a count of the logs themselves would give, and no move changes a log's brand.
- Every jammed log has a chain of jammed supports that leads to a rock.
- A preview has just the logs whose every chain to the rock goes through the chosen one.
- A pluck sets afloat just the logs in that jam's preview, and moves no other log.
- Plucking a jam's key log frees the whole jam.
- The water that the ponds have collected is all stored, in a surge or drained away.

## What's only tested

- That the logs in the piles, on the water and in the jams are the ones that the books say.
- That a jammed log lies against the logs, or the rock, that it's recorded as resting on.
- That a jam doesn't grow between the preview on the screen and the pluck.
- How surges, logs and booms move, that logs stay in the water, and that they all reach a mill. One
  test runs a whole spring at full size.
- What the page shows. Its tests look in the picture for the water, woods, piles, logs, rocks, jams,
  previews, dams, booms and mills, and read the signs and the table.

The smoke, wakes, rings, geese and drivers, and the notice at the end of a drive, were only looked
at. It has only been drawn by a software GPU.

## What was decided

- A narrows has one jam at a time, on one of its rocks, so that each jam has one key log. Every
  other log rests on one or two older ones, and stays while either does.
- A jam grows only in the shallows. Once they're full, logs seep under it. A log that's been freed
  doesn't lodge in the same narrows again.
- A log that's sawn at the wrong mill counts as milled for its own owner, and lowers their "Own
  mill" figure. Heather's mill is at the river's end, so it has no boom, and takes whatever is left.
- Every log is kept by itself, but a pile is ten deep, and only its top is drawn.

## The code

| In site/src | |
|-|-|
| rules | The ledger, the jams and the stored water, in whole numbers |
| river | The map, and the grid of currents that's worked out from it |
| valley | The simulation, which runs on the CPU 30 times a second. Start at valley.stet |
| visit | What a visitor can do, and the crew |
| draw | The shaders. There are no images: each shape is cut from a quad |
| page | The canvas, the camera, the signs and the table |

The page uses Stet's look, data_table, gestures, icons, dialog, tooltips and shortcuts. Of zoomable
it uses only the buttons, since its frame enlarges markup, and the canvas has to be drawn afresh at
each scale. It has no toasts, since news of a pluck belongs beside the jam and not in a corner.
