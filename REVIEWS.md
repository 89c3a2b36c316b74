# Reviews

## 2027-01-08, at 7007eaa, a second look

One small bug was found. The program wasn't changed, so the pinch in the review below is still open.

### Bug: with the banks bare, the advice says to open a dam, and not to break the last jam

**Input.** Open the page at 1440x810, and leave it to the crew for 9 minutes 45 seconds. Take over
by clicking the panel's title, and click it again every ten seconds. After two and a half minutes,
the table has no logs on the banks, none afloat, and 15 jammed in Devil's Gorge. Open all four dams.

**The right answer.** The advice sends the visitor to the jam, since only freeing it can finish the
drive. At the least, it doesn't tell them to float logs off banks that have none.

**What it did.** From the takeover on, when the banks were already bare, it read "Open a dam to
float more logs off the banks." Opening all four, three times over, moved no log. Five minutes after
the takeover, it read the same, and the 15 logs were still jammed. A visitor who follows it never
finishes. The jam's sign was there, and plucking its key log did end the drive.

### For the owner to decide

Each of these was seen, and could be what's wanted.

- **Should a press outside "The drive is in" close it?** One click on the woods does, and begins
  the next spring, so a visitor who's still clicking loses the drive's result unread. The score's
  notice was changed for just that reason.
- **Should "Start" leave the focus on "Give up"?** It does, even for a mouse. A minute into a shift,
  one press of Space ended it unscored. This adds to the question about "Give up" below.
- **Should the signs' words be selectable?** Drag the mouse from the panel's title onto the map, and
  the signs are highlighted, which hides the owners' colors. That outlasts the tidying, and clicks
  on the map or a sign, so the next visitor gets it. A click on the table clears it.
- **Will the screen ever stand upright?** At 768x1024 and 1080x1920, three of the four dams and the
  booms' signs are out of sight or cut off at the opening view, even in a shift. At 768x1024, "Show
  all" is disabled there, so the visitor has to drag to find them.
- **Should a resting finger block the others?** While one lies on the map, a second finger's tap on
  a boom or on its sign does nothing. Two visitors at one screen would meet this.

### What else was tried, and held

All of it ran on the site from `stet build`, in Chromium, with a software GPU. A script supplied the
frames' times, and turned drawing off between pictures. Touches were emulated.

- **A long day.** Ten untouched springs in a row, or 109 minutes. Each brought 74% to 76% home, the
  GPU's buffers stayed at 2 MB, and the page's heap went from 25 to 26 MB. After three minutes, the
  crew's own score was 16,229, against its mark of 16,000.
- **Whole springs with no crew.** Two, with the booms left a tenth and half way out, all four dams
  opened together, and up to 29,000 logs afloat. Every log came in, and the table and the mills'
  signs added up throughout. All 140 plucks by mouse, at three zooms, freed the number previewed.
- **The board.** Two tabs taking turns. Storage that's denied, or full for two shifts and then
  freed. A saved board that's cut short, and then a shift and a reload. Four time zones, from UTC-11
  to UTC+14.
- **Input.** Fingers up to 40 pixels wide, on dams and jams and just beside a sign. Long and
  cancelled presses, two mouse buttons at once, and a release over the panel. A finger held through
  the end of a drive, and through the loss of the GPU. Enter held on "Start", and Tab out of the
  score's notice. The GPU lost under that notice.
- **Layout on a touch screen,** at README.md's five sizes, with a full board and five-figure scores.
  No sign overlapped another or the panel, and no shift's or dynamite's notice had to scroll.

## 2027-01-08, at e892cf7

One bug was found. The program wasn't changed.

### Bug: a pinch on a notice or the panel leaves the exhibit magnified for good

**Input.** On a touch screen at 1024x768, press Help, put two fingers on it, and spread them from 80
to 240 pixels apart. Walk away for two minutes. The same happens with a pinch on the darkened map
outside the score's notice, and, at 1440x810, with one on Help or on the panel's table. Help itself
says "pinch to look closer", and a visitor may still be pinching at 0:00.

**The right answer.** After the tidying, the whole valley and the panel are in sight. README.md says
that "the map goes back to its opening view", and the ticket in 8b6a790 says "However a visitor
leaves the exhibit, two minutes later the river is running at its opening view".

**What it did.** The whole page was magnified four or five times (`visualViewport.scale`). The
tidying closed the notice and the crew drove, but the page stayed magnified. After the pinch outside
the score's notice, the screen showed only woods, the head of Fox Creek and its sign, with no panel,
Help or zoom buttons. The next visitor can't undo it by pinching or dragging the map, and two more
minutes changed nothing. At 1024x768, neither did a reload. Pinching inward did undo it while Help
was still open.

This was seen in the release build, in Chromium, with touches sent by its DevTools protocol, as a
tablet and as a desktop with a touch screen. No physical screen was tried.

### For the owner to decide

Each of these was seen, and could be what's wanted.

- **Should a jammed narrows blow up during a pause?** The ticket says that choosing it blows it up.
  It waits for Resume, as README.md says. Meanwhile, moving the mouse over the woods unlights the
  jam, and in a shift its sign then charges 200 for a jam that's about to go for nothing.
- **Should "Give up" ask first?** One press ends a shift unscored, and it's just above "Dynamite".
- **Should the board outlast a wrong date?** Finish a shift, set the clock back a day, finish
  another, and put the clock right. Today's board is empty.
- **Should a sign count as part of the map?** Over a dam's sign, the wheel doesn't zoom and isn't a
  touch. The crew took over from a visitor who turned it there every eight seconds.
- **Should a held key repeat?** Holding P pauses and resumes at each repeat.
- **Do smaller windows matter?** In a shift at 360x640, the panel overlaps the signs of The Needle
  and Devil's Gorge. At 568x320 those two overlap each other, and at 800x600 two mills' signs
  overlap a boom's sign and the panel. README.md promises none of these sizes.

### What else was tried, and held

- **The world without the page.** The crew finished 208 springs, each from its own seed, and three
  in four with a blast at a random time. There were 48 runs of 6,000 frames of random taps, hints,
  dams, booms, pauses, notices, blasts and shifts, which the crew then finished. In those, the books
  added up in every frame, no jam shrank by more than its preview, no blasted narrows jammed, and no
  stick came back within a spring.
- **The page in Chromium, with a software GPU.** Double clicks on the shift's and the dynamite's
  buttons. A mouse, finger or Space held on a sign across 0:00. Presses, keys and the wheel outside
  the score's notice. A finger on the map as Help opens, and two fingers on one spot. Tied scores, a
  reload, and two frames a second. A whole spring with a blast, on into the next. Overlaps among the
  signs, the panel and its buttons, at 17 window sizes.
- **What README.md calls proved.** In a scratch copy, visit.stet still proved with two slips: "Give
  up" began a new spring, which brings the stick back, and the final score left out its hints. The
  program does neither, but no claim rules them out.
