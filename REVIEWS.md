# Reviews

## 2027-01-09, of 7ab0708

**No bug was found.** To see a course below, put its code after `/?run=` and skip to sunset.

### What was tried

- **The rules, on 30,000 drawn courses** of up to 16 bends. Nothing panicked and no share was
  negative. All 10,699 advised moves gave just what they promised.
- **The built site in Chromium, on 275 of those,** with the slowest and the longest among them. The
  results, thrill and advice matched a native build's, and the advice took at most about 0.2 s. On
  the 215 with "Try it", the next day kept the promise and one Undo put the course back.
- **Doing things twice or midway:** a double click on "Try it", 20 quick edits and skips, an edit
  during a day, Undo and Delete while a slider is held, a drag that leaves the picture, keys behind
  each dialog, and the thrill's gains after Undo, "Watch again" and a visit to another volcano.
- **Saved work:** two tabs, a link over one's own course and then Back, and damaged links and saves.
- **Also** the ticket's seven codes, courses with no bends, a whole day at 4×, a phone-sized touch
  screen, and a worker or Wasm file that won't load. No real phone or other browser was tried.

### For the owner to decide

Each of these looks deliberate, but could mislead a player or lose their work.

1. **Should a move have to spare the riders whom the advice takes first?** README.md says so, to
   stop the advice circling, but the ticket doesn't. On `step_19.53.8.30_-19.86.12.6_28.129.7.9` the
   advice is "Bruno flew off bend 2 at 54 km/h. Move the bend." Moving bend 1 right would get him
   2 m closer, so the ticket would name a move. That one stalls Pip, who is then told to put it back.
2. **Should "Tilt it more" and "Tilt it less" say how far?** Taken a degree at a time, they can go
   round in a circle. `ember_15.59.13.29_16.88.14.5` says "Tilt it more" for Mo, and at 6° it says
   "Tilt it less" for Pip. That happened on 4 of 3,000 courses with advice on tilt.
3. **Should a swipe over the hill on a phone replace the course?** In a 390 × 750 window the advice
   is below the screen, and the hill fills 44% of it. One swipe up the hill, as if to scroll, turned
   Little Ember's four bends into one and saved that. Undo has the old course only until a reload.
4. **Should the table name the bend where a rider left the track?** Flying off is blamed on where
   they were 0.75 s before, which the player isn't told. On
   `ember_-2.55.12.22_3.107.13.6_3.121.10.24_2.142.4.4`, Pip "Spilled at bend 3" and Oskar "Spilled
   at bend 4", though Pip's mark is beside bend 4 and further down than Oskar's. Widening bend 4 to
   9 m brings Pip down, but the advice is only about bend 3.
5. **Should the advice try both sliders together, before it names a move?** On
   `smoky_19.56.9.5_6.103.8.-3` it offers a move that gains Pip 8 m, but Pip finishes if bend 2 is
   10 m wide and tilted 18°. Help says that a move is for "a spill that no slider cures", which
   leaves out that, and narrowing too.
6. **Should "Try it" warn that a move does other harm?** On `smoky_8.78.4.20_8.130.10.0` it gains Pip
   2 m, and takes the day from seven finishers to none. On `smoky_26.71.9.1_35.122.6.22`, "14 m
   closer" ends in the lava.
7. **Should Undo restart a day that an edit ended?** Move a bend during a day, and the whole record
   is shown and its stars are awarded. Undo then hides the results and plays on from where it was.
   README.md says only that a change ends the day.

The other gaps that README.md names are as it says, and an earlier ticket accepted them: a reload
empties Undo, a link that's cut short can open another course, a damaged save starts afresh, and
narrowing is never suggested for a spill.
