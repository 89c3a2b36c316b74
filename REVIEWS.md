# Reviews

## 2027-01-08, at e892cf7

One bug was found. The program wasn't changed.

### Bug: a pinch on a notice or the panel leaves the exhibit magnified for good

**Input.** On a touch screen at 1024x768, press Help, put two fingers on it, and spread them from 80
to 240 pixels apart. Walk away for two minutes. The same happens with a pinch on the darkened map
outside the score's notice, and, at 1440x810, with one on Help or on the panel's table. Help itself
says "pinch to look closer", and a visitor may still be pinching at 0:00.

**The right answer.** After the tidying, the whole valley and the panel are in sight. README.md says
that "the map goes back to its opening view", and the ticket in 8b6a790 says "However a visitor
leaves the exhibit, two minutes later the river is running at its opening view".

**What it did.** The whole page was magnified four or five times (`visualViewport.scale`). The
tidying closed the notice and the crew drove, but the page stayed magnified. After the pinch outside
the score's notice, the screen showed only woods, the head of Fox Creek and its sign, with no panel,
Help or zoom buttons. The next visitor can't undo it by pinching or dragging the map, and two more
minutes changed nothing. At 1024x768, neither did a reload. Pinching inward did undo it while Help
was still open.

This was seen in the release build, in Chromium, with touches sent by its DevTools protocol, as a
tablet and as a desktop with a touch screen. No physical screen was tried.

### For the owner to decide

Each of these was seen, and could be what's wanted.

- **Should a jammed narrows blow up during a pause?** The ticket says that choosing it blows it up.
  It waits for Resume, as README.md says. Meanwhile, moving the mouse over the woods unlights the
  jam, and in a shift its sign then charges 200 for a jam that's about to go for nothing.
- **Should "Give up" ask first?** One press ends a shift unscored, and it's just above "Dynamite".
- **Should the board outlast a wrong date?** Finish a shift, set the clock back a day, finish
  another, and put the clock right. Today's board is empty.
- **Should a sign count as part of the map?** Over a dam's sign, the wheel doesn't zoom and isn't a
  touch. The crew took over from a visitor who turned it there every eight seconds.
- **Should a held key repeat?** Holding P pauses and resumes at each repeat.
- **Do smaller windows matter?** In a shift at 360x640, the panel overlaps the signs of The Needle
  and Devil's Gorge. At 568x320 those two overlap each other, and at 800x600 two mills' signs
  overlap a boom's sign and the panel. README.md promises none of these sizes.

### What else was tried, and held

- **The world without the page.** The crew finished 208 springs, each from its own seed, and three
  in four with a blast at a random time. There were 48 runs of 6,000 frames of random taps, hints,
  dams, booms, pauses, notices, blasts and shifts, which the crew then finished. In those, the books
  added up in every frame, no jam shrank by more than its preview, no blasted narrows jammed, and no
  stick came back within a spring.
- **The page in Chromium, with a software GPU.** Double clicks on the shift's and the dynamite's
  buttons. A mouse, finger or Space held on a sign across 0:00. Presses, keys and the wheel outside
  the score's notice. A finger on the map as Help opens, and two fingers on one spot. Tied scores, a
  reload, and two frames a second. A whole spring with a blast, on into the next. Overlaps among the
  signs, the panel and its buttons, at 17 window sizes.
- **What README.md calls proved.** In a scratch copy, visit.stet still proved with two slips: "Give
  up" began a new spring, which brings the stick back, and the final score left out its hints. The
  program does neither, but no claim rules them out.
