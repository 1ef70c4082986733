# Banking the Cinder Run

A game in a web page. Carve one sled run down a volcano that thrills Bruno, a heavy daredevil, and
still brings Pip and Mo, two timid beginners, to the bottom. Ten riders go down in a day. Each one
packs the loose cinders for the next, so a course that's safe in the morning is wild by afternoon.

It's written in Stet, whose pages are experimental. It has been tried only in Chromium.

    stet run --watch    # serves it at http://127.0.0.1:8080, and needs Node 22.15 or later
    stet test           # the page tests need Chromium
    stet prove
    stet release        # writes site/dist, to be served at the top of a site

## How to play

- **Shape the course.** Drag on the slope to draw, click it to add a bend, or drag a bend's number.
  Add puts a bend in the longest gap, and the arrow keys move a number that has the focus. Two
  sliders set each bend's width and tilt.
- **On a touch screen,** a finger draws only after you press Draw, under the hill. That lasts for
  one stroke, or until you press it again. Otherwise a swipe scrolls and a pinch zooms. Tapping to
  add a bend and dragging a number need no button, and nor does a mouse.
- **Send the riders,** and watch or skip to sunset. The slider under the hill goes back and forth
  through the day.
- **Read the day.** Tracks run from blue in the morning to red in the evening, with a mark at each
  stall and spill. You can also see the packed ground, each rider's speed and, by clicking a name,
  where they braked. A line of advice names the bend at fault. If a stall or spill is more than 20 m
  along the track from that bend's number, the table and the advice say "before" or "after" the bend.
  If a bend needs moving, the advice says which way when a small move helps, and "Try it" moves it.
- **Find the thrill.** The Thrill tab has a bar for each bend, and the hill's Thrill view lights a
  rider's line where it earned. If Bruno wanted more, the advice names the small change that gives
  him most, and "Try it" makes it.
- **Win three volcanoes.** There's a star for bringing both beginners down, one for Bruno finishing
  with enough thrill, and one for all ten finishing. The first two win the hill.

Courses, stars and bests are saved in the browser, and Share gives a link to a course.

- Saved stars and bests are kept, even if the course that earned them no longer would.
- Each volcano has its own Undo. Reloading or closing the page empties it, as does another tab that
  changes that course. After Start over, a stroke or a friend's link, only Undo has the old course.
- A link has no check digit, so one that's cut short can open as another course.
- A save that can't be read starts afresh, with the first courses, no stars and no message.

## The rules that it keeps

**Riders brake by their own nerve and the bend that they can see ahead.**

A rider brakes if some meter of the track that they can see would pull harder than their nerve
allows on its bank, even after slowing at the rate that they plan on. They see from the meter that
they're on to the limit of their sight. Track that's in steam is hidden until it's within 4 m, and
all the track beyond a hidden meter is hidden too.

- Proved: at every tick after pushing off, a rider brakes exactly when that rule says to. No meter
  that's out of sight, hidden in steam or behind a hidden one changes that choice. With no track in
  steam, they heed every meter within their sight. Less nerve or more speed never means less
  braking. A rider always brakes on a flat bend that pulls harder than their nerve allows, and never
  at rest. A meter looks steamy just when its middle is in steam.
- Proved: a tick of braking leaves a sled at least 4 cm/s slower than a tick of coasting would,
  unless coasting would stall it anyway.
- Only tested: measuring each bend's radius and lean from the course, and the distance to steam. A
  meter's radius is the average over 4 m each way, as a sled feels it, whether or not that's in view.

**Only ground that a sled has crossed gets faster.**

- Proved: the hill is a grid of square meters, and each bears the weight of just those sleds that
  were on it at some tick of the day. A square has less friction than at dawn if a sled has crossed
  it, and not otherwise. Each further sled lowers its friction again, up to 20 tonnes.
- Proved: each rider goes from the gate down the day's track, on just the ground that the earlier
  ones left. Packing off their own line makes no difference to their run, and nor do later riders.
- Proved: less friction under a sled leaves it faster after a tick, unless it would have stalled.
- Only tested: that this adds up to a faster run. It needn't, since a faster rider may brake or
  spill, so that's tried on a straight. Working out a sled's place on the hill, from how far along
  and across the track it is, is only tested too.

**Every rider is recorded exactly once as finished, stalled or spilled, in starting order.**

- Proved: a day has one run for each rider in the queue, in the queue's order. Every run comes to an
  end without a panic. It has one outcome, and stops at the first tick that has one.
- Proved: a rider has spilled just when the middle of their sled is on a boulder or lava, or its
  side is over an edge, even on the finish line. Anyone else has finished if they're at the bottom,
  and has stalled if they're above it and under 0.6 m/s. A spill is blamed on a boulder or lava only
  if that's there. At an edge, it's sliding in just when the rider is on the low inside of a turn
  and too slow for its bank.
- Checked as each course is surveyed: that its track is at most 10 km long, which the proof that
  runs end relies on. A test finds that a full zigzag from edge to edge is under 2 km.
- Only tested: that surveying a course comes to an end, measuring the distance to a boulder or lava,
  and that the table shows the record.

The proofs about the view ahead, brakes and friction are for sleds at up to 100 m/s, and the last
two for slopes whose sine is at most 1. That real days stay within those is only tested.

**These are proved too.**

- Each bend is at least 8 m further down the hill than the one before. A new one is refused only if
  it would break that, however far to the side it is, and Add finds room whenever there is any. The
  sliders change only their own bend's width and tilt, and don't move the middle line. Moving a bend
  keeps its width and tilt.
- A day's stars and its win are just as "How to play" says. The only thrill that a day can record is
  the daredevil's, on a day that wins. An award never lowers a saved best, or changes a course.
- The code in a link reads back as the same volcano and course.
- In the replay's timetable, a sled is on a meter of the track at least 2.5 s after any earlier sled
  was last there, and every run is over by closing time.

The proofs stop at `rules/`. That the page passes those functions the right day, course and volcano,
and shows what they return, is only tested. So are the size of the forces on a sled, the thrill
score, the goal cards, saving, Undo, refusing a link that isn't a course, gestures, keys and all
that's drawn, and the fact that each volcano can be won with three stars.

## Changing the course

A drag of a slider, a number or the slope saves only where it ends. That's one step of Undo, or none
if it leaves the course as it was.

- A drag changes nothing if the system cancels it, you press Escape or the window loses the focus.
- An edit by key during a drag, such as Delete, calls the drag off and changes the saved course.
- Sending the riders during a drag sends them down the course on show, and the drag goes on.

**Between drags, the course that you see is saved, unless you're told that saving failed.**

- Checked by the compiler: nothing but letting go calls for a drag to be saved. That each other edit
  starts from the saved course is only tested.
- Only tested: the rule itself, after every event of every page test. One test draws drags of each
  kind, by mouse and finger, with a key or a cancel midway, and reads back the save and Undo.
- Not tested: the window losing the focus. It was tried by hand.

**Scrolling and zooming never change the course.**

- Draw and the hill's edge are gold while Draw is on. Any stroke turns it off, even a canceled one.
  A tap, a pinch or a drag of a number leaves it on.
- A swipe up or down from a slider scrolls. One from a number drags that number.
- A pinch changes nothing, even with Draw on or a finger on a number or a slider. Chromium won't
  zoom from a slider. Once a number or a stroke is on the move, a second finger is ignored.
- A finger that lands while the page is still gliding only stops it.
- A finger that strays 10 px or less on the hill taps where it landed, on a screen of any size. But
  once the browser starts to scroll, it's no tap. Some do that after 8 px, which costs a tap on the
  open slope that slips further.
- A double tap on the hill is two taps, and doesn't zoom.
- A pen counts as a mouse. Where the browser scrolls with a pen, it needs Draw too.
- Only tested: drawn swipes and pinches, from the slope, the numbers and the sliders, and drawn taps
  on four sizes of screen.
- Not tested: that a pinch zooms, and the finger that stops a glide. Both were tried by hand. All
  touch was emulated in Chromium, and no real phone or pen was tried.

## Thrill by bend

Each moment's thrill belongs to the bend whose number is nearest along the track, or the upper one
on a tie. Numbers stand where the speed chart marks them. Each bend's *share* is rounded down, and
the points left over from the rider's thrill go, one each, to the largest fractions, upper bend
first on a tie.

- The Thrill tab and the Thrill view are about the rider who's picked out, or else Bruno. They show
  a run only once it's over, however it ended. Only Bruno's total is set against the hill's goal.
- Clicking a bar selects its bend, unless the day is marked as old.
- A share shows its gain or loss since the last different course that you sent on this volcano, if
  that had as many bends. A course counts once it's sent, even if you didn't watch it to the end.
  Watching again and visiting another volcano keep the comparison, and a reload forgets it.
- The view's line is dull where it earned nothing, and brighter the more it earned in a second. The
  scale is the same for every rider and day. The view leaves out other riders' lines and mishaps,
  and the beads that show braking. The bends' numbers fade in it, until you change the course.

**On a course with bends, a rider's shares add up to exactly their thrill in the table.**

- Proved: there's one share for each bend, and they add up to the run's thrill.
- Proved: the points left over go to the largest fractions, upper bend first on a tie. No bend gets
  two, unless more points are left over than there are bends.
- Proved: the search for a moment's bend finds the nearest number, or the upper on a tie.
- Proved: a gain is the difference between two shares, and there's none if the days had different
  numbers of bends.
- Only tested: where the numbers stand, adding up what each bend earned, and that no more points are
  left over than there are bends. One test compares the shares on drawn courses with a plain version
  of the rule. Which day is compared with, and all that the tab and the view show, are only tested
  too.

## The advice

The advice takes the riders in this order: Pip, Mo, Bruno, then the rest as they start. It's about
the first who spoiled a goal. If that rider went off an edge, the game runs the day again with other
settings of the named bend's sliders. A setting is a *cure* if, with nothing else changed, the rider
gets further down the course and doesn't spill at that bend, and everyone who comes before them in
that order still finishes. If Bruno is among those, he still needs enough thrill. A cure may harm
those who come after.

- If some tilt is a cure, it names the one that's nearest to the present tilt, or the lesser on a
  tie, as in "Tilt it more, to 22°."
- If some greater width is a cure, it names the least, as in "Widen it to 13 m." or "Tilt it less,
  to 29°, or widen it to 10 m." Each is a cure by itself, and the two aren't tried together.
- If there's no such tilt or width, it says to move a bend, as "The advice on moving a bend" tells.
  It never suggests narrowing, even if only that would be a cure.
- The button after it goes to the control that's suggested first. On a day that wins a hill, the
  button to the next hill takes its place. Old Smoky is the last, so it keeps the advice's button.
- "The steam is to blame." comes before the suggestion just when, on the same course with no steam
  all day, that rider gets further and doesn't spill at that bend.

The trials run in a worker, from the moment that the riders are sent. If sunset comes first, the
line reads "Working out what would help…" until they're over.

The proofs about advice, here and in the next two sections, share these gaps:

- They assume that each trial comes to an end. Its runs are proved to, but not its survey.
- They say which bend and which change the button is given. What it then does is only tested.
- The words that name a nudge or a move, such as "Move bend 1 left by 2 m", are only tested.
- Trials run as Wasm. That they agree with the day that the page then sends is only tested.

**Any setting that the advice names for a spill is a cure.**

- Proved: the advice is about the rider described above, and there's none just when no goal was
  spoiled. The trials get that rider, the whole queue, the thrill that's wanted and the day's track.
  Advice that needs no trials never leads to a slider.
- Proved: a trial's verdict is what a whole day would show, with only that bend's sliders changed. A
  finish always counts as getting further.
- Proved: the search over tilts finds the nearest cure, the lesser on a tie, and finds none only if
  no other tilt is a cure. The search over widths finds the least greater width that's a cure,
  whenever there is one. The advice picks Tilt for its button just when some tilt is a cure, and
  Width just when only a greater width is.
- Proved: after a stall or a spill, the words start with that rider's name. After the search for a
  cure, they name the bend, and end with just the settings that were found, and the way to tilt.
  They never open with "flew off" when the cure is less tilt, or "too slow" when it's more.
- Proved: after that search, the steam is blamed just when the rule above says so. Its trial has the
  same course, slope, boulders and lava, and no steam anywhere.
- Only tested: which bend a mishap is blamed on, both on the day and in a trial, and whether it's
  before or after that bend. That's measured from the first whole meter at or past the bend's
  number, which is where the speed chart marks it. The rest of the words are only tested too. One
  test compares the advice on drawn courses with running the whole day at every setting, and with no
  steam.
- Not tested: that the page runs the trials itself if the worker can't load. It was tried by hand.
- Measured by hand: on the slowest course that a search found, the advice showed about 0.3 s after a
  click on "Skip to sunset".

## The advice on thrill

A *nudge* changes one bend by one step. In order, the eight are to narrow or widen it by 1 m, to
tilt it by 3° less or more, and to move it left, right, up or down by 2 m. One that would pass a
slider's end, leave the slope or come too near a neighbor isn't tried, even in part. A nudge *helps*
if, over a whole new day, Bruno's thrill is a higher whole number and everyone who finished still
finishes.

- When Bruno wanted more thrill, the advice names the helping nudge that gives him most, and his new
  thrill. On a tie it takes the upper bend, and then the order above. If none helps, it says to try
  another line, and has no button.
- "Try it" makes the nudge as one step of Undo, selects that bend, and takes the focus to the slider
  or number that changed. It doesn't send the riders, and it's there only while the course is the
  one that was advised on.
- A day that the game only tried out earns no star or record, and is never the one compared with.
- The advice shows within a second of sunset, and the page stays responsive meanwhile.

**After this "Try it", Bruno gets exactly the promised thrill, and nobody who finished fails to.**

- Proved: a nudge takes one bend one whole step, and changes nothing else. It's refused only if
  that wouldn't be a course. Its trial's verdict is what a whole day on that course would show.
- Proved: the search finds the helping nudge that gives most, with ties as above, and finds none
  only if none helps. The words end with that nudge and its thrill, and the button is given the
  same nudge. If none helps, it's given no bend or nudge.
- Proved: a day on the nudged course gives Bruno just that thrill, which is more than he had, and
  everyone who finished still finishes.
- Only tested: the first sentence, with Bruno's name and how much more he wanted. So is that left,
  right, up and down match the screen, and that a trial earns no star or record. One test compares
  the advice on drawn courses with running the whole day after every nudge.
- Measured by hand: on the slowest courses that a search found, with 13 and 16 bends, the advice
  showed 0.3 to 0.6 s after a click on "Skip to sunset". If the worker can't load, the page pauses
  for most of a second to run the trials itself. No real phone was timed.

## The advice on moving a bend

After a stall, or a spill off an edge that neither tilting nor widening cures, the game tries the
four nudges that move a bend, on the named bend and on the one above it. A run that doesn't finish
ends some meters *short*, measured along its own track and rounded up. A spill on the finish line is
0 m short. A move gets the rider *closer* if, over a whole new day, they finish or end fewer meters
short, whether by a stall or a spill.

- The advice names the move that gets the rider closest, and says that they finish or how many
  meters they gain. Finishing beats any distance. On a tie it takes the upper bend, and then left,
  right, up and down.
- Like a cure, a move has to spare everyone who comes before that rider in the advice's order, and
  may harm those who come after. Otherwise the advice could circle: on
  `step_-18.66.13.18_20.106.10.11`, moving bend 1 left gains Bruno most but stalls Pip, whose best
  move is to put it back.
- "Try it" works as it does for thrill, and gives way to the button to the next hill.
- If no move will do, the advice ends "Point that stretch more steeply downhill." or "Move the
  bend.", and its button goes to the named bend. No moves are tried for a boulder or lava.
- The advice shows within a second of sunset.

**After this "Try it", the rider finishes or ends exactly that much closer, as promised.**

- Proved: a move's trial gives the verdict that a whole day on the moved course would show. The
  meters short are the distance left along the track, rounded up.
- Proved: of those two bends' moves that will do, the search finds the one that gets the rider
  closest, with ties as above. It finds none only if none will do.
- Proved: after a spill, a move is named only if neither another tilt nor a greater width cures it.
  Narrowing the bend, or changing both sliders, isn't tried and might still cure it.
- Proved: the words end with the move that was found and its gain, and the button is given the same
  move. If none will do, it's given the named bend.
- Proved: on a day on the moved course, the rider finishes or gains just those meters. Those who
  come before them in the advice's order still finish, and Bruno has enough thrill if he's one of
  those. Anyone else may do worse, even if they start earlier.
- Only tested: the rest of a stall's words. One test compares the advice on drawn courses with
  running the whole day after every move.
- Measured by hand: on the slowest courses that a search found, the advice showed about 0.2 s after
  a click on "Skip to sunset". No real phone was timed.

**Taking the advice again and again, cures and nudges in any mix, never brings back a course.**

- Proved: that holds as long as each step is the advised nudge or move, or sets the sliders to a
  cure, such as one that's named. It relies on Bruno being the only daredevil, which is tested.
- Not covered: a slider that's left short of the named setting or past it, or taking both the tilt
  and the width where the advice offers either.
- Not covered: "Move the bend", "Point that stretch" and steering round an obstacle, which say only
  where to look.

## What the brief left open

- Every day starts on freshly raked cinders, and nothing is random. The same course always gives the
  same day, so a change in the result comes from your change.
- The queue is fixed. Pip goes first on the slowest ground, and Mo and Bruno last on the fastest.
- A day is worked out one rider at a time, and then replayed as a time-lapse with several on the
  hill. No sled in the replay catches up with an earlier one.
- Changing the course ends the day that's playing. Its whole record stays on show, marked as old.
  Undo picks that day up again from where it was.
- Flying off is blamed on the bend where the rider was 0.75 s before, since a skid takes a while to
  reach the edge. So the mark may be beside the next bend.
- The hill is never taller than the window. In a short one it shrinks, keeping its shape, until the
  first row of buttons under it fits too.
- A straight counts as a very gentle bend, so a timid rider brakes there too if it's fast enough.
- A rider who goes over an edge on the finish line has spilled.
- A bend's neighbors decide which way it's banked, so one that hardly turns can lean out of the
  curve at its number.
- A course only ever heads toward the foot of the hill, so its middle line can't cross itself.
- Thrill comes from cornering at over half a g, and grows with speed and with narrowness.

## The code

In site/src, `rules/` has the game, with no vars or views, and all the claims. Its lemmas about
rounding are in `rules/proofs/`. `picture/` draws on a canvas, `state/` has what the page remembers,
and `views/` has its parts.

The page uses Stet's look, data_table, undo, icons, dialog, toasts, tabs, tooltips and shortcuts.
It leaves two parts that might have fitted. extra/sortable would let players reorder the queue, but
that order is the puzzle. extra/zoomable pans on a drag, which here draws the course, and the whole
hill is always in view.
