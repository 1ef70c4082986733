# Reviews

## 2027-01-09, of 7ab0708

**No bug was found.** To see a course below, put its code after `/?run=` and skip to sunset.

### What was tried

- **The rules, on 30,000 drawn courses** of up to 16 bends. Nothing panicked and no share was
  negative. All 10,699 advised moves gave just what they promised.
- **The built site in Chromium, on 275 of those,** with the slowest and the longest among them. The
  results, thrill and advice matched a native build's, and the advice took at most about 0.2 s. On
  the 215 with "Try it", the next day kept the promise and one Undo put the course back.
- **Doing things twice or midway:** a double click on "Try it", 20 quick edits and skips, an edit
  during a day, Undo and Delete while a slider is held, a drag that leaves the picture, keys behind
  each dialog, and the thrill's gains after Undo, "Watch again" and a visit to another volcano.
- **Saved work:** two tabs, a link over one's own course and then Back, and damaged links and saves.
- **Also** the ticket's seven codes, courses with no bends, a whole day at 4×, a phone-sized touch
  screen, and a worker or Wasm file that won't load. No real phone or other browser was tried.

### For the owner to decide

Each of these looks deliberate, but could mislead a player or lose their work.

1. **Should a move have to spare the riders whom the advice takes first?** README.md says so, to
   stop the advice circling, but the ticket doesn't. On `step_19.53.8.30_-19.86.12.6_28.129.7.9` the
   advice is "Bruno flew off bend 2 at 54 km/h. Move the bend." Moving bend 1 right would get him
   2 m closer, so the ticket would name a move. That one stalls Pip, who is then told to put it back.
2. **Should "Tilt it more" and "Tilt it less" say how far?** Taken a degree at a time, they can go
   round in a circle. `ember_15.59.13.29_16.88.14.5` says "Tilt it more" for Mo, and at 6° it says
   "Tilt it less" for Pip. That happened on 4 of 3,000 courses with advice on tilt.
3. **Should a swipe over the hill on a phone replace the course?** In a 390 × 750 window the advice
   is below the screen, and the hill fills 44% of it. One swipe up the hill, as if to scroll, turned
   Little Ember's four bends into one and saved that. Undo has the old course only until a reload.
4. **Should the table name the bend where a rider left the track?** Flying off is blamed on where
   they were 0.75 s before, which the player isn't told. On
   `ember_-2.55.12.22_3.107.13.6_3.121.10.24_2.142.4.4`, Pip "Spilled at bend 3" and Oskar "Spilled
   at bend 4", though Pip's mark is beside bend 4 and further down than Oskar's. Widening bend 4 to
   9 m brings Pip down, but the advice is only about bend 3.
5. **Should the advice try both sliders together, before it names a move?** On
   `smoky_19.56.9.5_6.103.8.-3` it offers a move that gains Pip 8 m, but Pip finishes if bend 2 is
   10 m wide and tilted 18°. Help says that a move is for "a spill that no slider cures", which
   leaves out that, and narrowing too.
6. **Should "Try it" warn that a move does other harm?** On `smoky_8.78.4.20_8.130.10.0` it gains Pip
   2 m, and takes the day from seven finishers to none. On `smoky_26.71.9.1_35.122.6.22`, "14 m
   closer" ends in the lava.
7. **Should Undo restart a day that an edit ended?** Move a bend during a day, and the whole record
   is shown and its stars are awarded. Undo then hides the results and plays on from where it was.
   README.md says only that a change ends the day.

The other gaps that README.md names are as it says, and an earlier ticket accepted them: a reload
empties Undo, a link that's cut short can open another course, a damaged save starts afresh, and
narrowing is never suggested for a spill.

## 2027-01-09, second review, of 656fad0

**One small bug was found.** This review left the advice's rules to the first, and looked at
editing, saving and the replay, on the built site in Chromium.

### Bug: a slider's drag can save a setting that the player only passed through

Use a mouse, on Little Ember's opening course, where bend 1 is 8 m wide and tilted 24°.

1. Drag Width to 10 m.
2. With no click between, press Tilt's bar at 40°, away from its knob. Drag back to 24° and let go.
3. Reload.

- **Right answer:** 10 m and 24°. The page showed that before the reload, and README.md says that
  courses are saved.
- **What it did:** bend 1 comes back tilted **40°**, with no warning and nothing to undo. A second
  tab that's opened in place of step 3 shows 40° too.
- **Undo goes wrong too, wherever the drag ends.** In step 2, let go at 30°, and then click Undo. It
  should give 24°, as it does without step 1. It gives 40°, and the one drag takes two Undos.
- **The advice leads to it.** Skip to sunset on Old Smoky's opening course, which says "Tilt it more,
  or widen it", and click "Fix bend 2". Press Width's bar at 14 m, drag back to 8 m, let go and
  reload. Bend 2 is 14 m wide.
- **On a touch screen** steps 1 and 2 save the right tilt. But a drag of Tilt that the system cancels
  is shown and not saved: after one from 24° to 44°, a visit to another volcano brought back 24°.
  That cancel was simulated.

### What was tried

- **Over 10,000 random steps by mouse and keyboard,** mixing strokes, drags, sliders, Undo, Redo,
  "Try it" and visits. Each was checked against a model of Undo and against the save. On 1,200 days,
  the table, goals, advice, gains and canvases were checked against a fresh page's. Only the bug
  above showed, and 6,400 of the steps, which avoided it, found nothing. The heap ended under 13 MB.
- **The replay,** sought to the same moments in two orders, in each view of each volcano.
- **Saving:** storage that's blocked or full, which the page reports, a frozen tab, coming Back
  after another tab's edit, and 262 Undos in a row.
- **Screens** of 17 sizes from 280 to 3,840 px wide. Only the 280 px one scrolls sideways. Also
  pinches, slipping taps and a bend that's removed under a finger. All touch was emulated, and no
  other browser was tried.

### For the owner to decide

The first review's seven questions are still open. These are new.

8. **Should a phone that's on its side fit the hill to its screen?** This is a worse case of
   question 3. At 844 × 390 the hill is 738 px tall and fills all but 12 px at each side, with "Send
   the riders" below it. A swipe toward that button didn't scroll, and replaced two bends with one.
   Upright, a pinch to zoom also redraws the course, and a swipe to scroll that starts on Tilt's bar
   took it from 24° to -6°. Each was saved.
9. **Should a tap be allowed to slip further?** At 390 px wide, a tap on the slope that slips 4 px
   adds no bend and says nothing. On a bend's number, the same slip moves the bend by 1 m.
10. **Should Add stay in one place?** On `ember`, which has no bends, click Add twice without moving
    the mouse. The second click lands on Remove, which leaves no bends again.

## Since these reviews

The ticket "My course changes when I didn't mean it to" fixed the slider's bug, and settled
questions 1 to 9. README.md has the rules. Question 10 is still open.
