# Banking the Cinder Run

This is a puzzle game in a web page. You carve one sled run down a volcano. It has to thrill Bruno,
a heavy daredevil, and still bring Pip and Mo, two timid beginners, to the bottom. Ten riders go
down in a day, and each packs the loose cinders for the next, so a course that's safe in the morning
is wild by afternoon.

It's written in Stet, whose pages are experimental, and whose compiler proves many of its rules. See
[what's proved and what's only tested](#whats-proved-and-whats-only-tested).

## Run it

    stet run --watch    # serves it at http://127.0.0.1:8080, and needs Node 22.15 or later
    stet test           # the page tests need Chromium
    stet prove
    stet release        # writes site/dist, to be served at the top of a site

## Play it

1. **Shape the course.** Drag on the slope to draw, click it to add a bend, or drag a bend's number.
   Add puts a bend in the longest gap, and the arrow keys move a number that has the focus. Two
   sliders set each bend's width and tilt.
2. **Send the riders,** and watch or skip to sunset. A slider goes back and forth through the day.
3. **Read the day.** Tracks run from blue in the morning to red in the evening, with a mark at each
   stall and spill. You can also see the packed ground, each rider's speed and thrill and, by
   clicking a name, where they braked. A line of advice says what to change.
4. **Win three volcanoes.** There's a star for bringing both beginners down, one for Bruno finishing
   with enough thrill, and one for all ten finishing. The first two win the hill.

For example, start with nothing saved, and press "Skip to sunset" for each of these six days.

| The day ends | Then you |
|-|-|
| Bruno flew off bend 2 at 56 km/h. Tilt it more, to 29°. | press "Fix bend 2", and set Tilt to 29°. |
| Bruno flew off bend 3 at 51 km/h. Tilt it more, to 19°. | press "Fix bend 3", and set Tilt to 19°. |
| Bruno flew off bend 4 at 46 km/h. Tilt it more, to 12°, or widen it to 14 m. | press "Fix bend 4", and set Tilt to 12°. |
| Bruno wanted 3 more thrill. Narrow bend 1 by 1 m, and he gets 68. | press "Try it". |
| Bruno wanted 2 more thrill. Tilt bend 4 by 3° more, and he gets 70. | press "Try it". |
| Little Ember is yours! A perfect day. Bruno's record here is 70 thrill. | have three stars, and can go "On to Giant's Step". |

## The rules

### A day

- Every day starts on freshly raked cinders, and nothing is random. The queue is fixed, with Pip
  first on the slowest ground, and Mo and Bruno last on the fastest.
- **Riders brake by their own nerve and the bend that they can see ahead.** They brake if some meter
  in sight, even on a straight, would pull harder than their nerve allows on its bank, after slowing
  at the rate that they plan on. Steam hides track until it's within 4 m, and all that's beyond it.
  A meter's radius is the average over 4 m each way, whether or not that's in view.
- **Only ground that a sled has crossed gets faster.** Each sled lowers the friction of the square
  meters that it's on, until they've borne 20 tonnes.
- **Every rider is recorded exactly once as finished, stalled or spilled, in starting order.** They
  spill if their sled's middle is on a boulder or lava, or its side is over an edge, even on the
  finish line. Otherwise they finish at the bottom, or stall above it under 0.6 m/s. At an edge they
  fly off, or slide in if they're on the low inside of a turn and too slow for its bank.
- Flying off is blamed on the bend where the rider was 0.75 s before, so the mark may be beside the
  next. A mishap over 20 m along the track from its bend's number is "before" or "after" that bend.
  A number stands at the first whole meter at or past its bend, as on the speed chart.
- A day is worked out one rider at a time, and replayed with several on the hill. Each sled keeps at
  least 2.5 s behind the earlier ones, and every run is over by closing time.
- Changing the course ends the day that's playing. Its whole record stays on show, marked as old,
  and Undo picks it up again where it was.

### The course

- Each bend is at least 8 m further down than the last, so the middle line can't cross itself. Its
  neighbors decide which way it's banked, so one that hardly turns can lean out of the curve.
- Courses, stars and bests are saved in the browser, and Share gives a link to a course. Stars and
  bests are kept even if their course would no longer earn them. A record is Bruno's best thrill on
  a winning day.
- Each volcano has its own Undo. Reloading or closing the page empties it, as does another tab that
  changes that course. After Start over, a stroke or a friend's link, only Undo has the old course.
- **Between drags, the course that you see is saved, unless you're told that saving failed.** A drag
  saves only where it ends, as one step of Undo, or none if the course is as it was.
- A drag changes nothing if the system cancels it, you press Escape or the window loses the focus.
  An edit by key, such as Delete, calls it off and changes the saved course. Sending the riders uses
  the course on show, and the drag goes on.
- The hill keeps its shape, and shrinks in a short window until the first row of buttons fits too.

### Touch

- **Scrolling and zooming never change the course.** A swipe scrolls, even up or down from a slider,
  but one from a number drags it. A pinch changes nothing, wherever it lands and even with Draw on.
  Once a number or a stroke is on the move, a second finger is ignored.
- A finger draws only after you press Draw, which turns gold along with the hill's edge. Pressing it
  again or any stroke, even a canceled one, turns it off. A tap, a pinch or dragging a number
  doesn't. A mouse never needs Draw, and a pen only does where the browser scrolls with it.
- A finger that strays 10 px or less on the hill taps where it landed, and a double tap is two taps.
  A finger that lands while the page is gliding only stops it.

### Thrill

- Thrill comes from cornering at over half a g, and grows with speed and narrowness. Each moment's
  belongs to the bend whose number is nearest along the track. A bend's *share* is rounded down, and
  the points left over go, one each, to the largest fractions. The upper bend wins any tie.
- The Thrill tab and the hill's Thrill view show the rider who's picked out, or else Bruno, once
  their run is over, however it ended. Only Bruno's total is set against the goal.
- Clicking a bar selects its bend, unless the day is old. A bar shows its gain or loss since the
  last different course that you sent on this volcano, watched or not, if that had as many bends.
  Watching again or visiting another volcano keeps the comparison, and a reload forgets it.
- The view's line is dull where it earned nothing, and brighter the faster it earned, on one scale
  for every rider and day. It leaves out other riders and the beads that show braking, and fades the
  bends' numbers until you change the course.

### The advice

The advice is about the first rider who spoiled a goal, in this order: Pip, Mo, Bruno, then the rest
as they start. It runs trial days, each with one change. A change *spares* the riders who come
earlier in that order if they still finish, and Bruno, if he's one, still has enough thrill. That
keeps the advice from circling, but anyone else may do worse.

A *nudge* takes one bend one step. In order, the eight narrow or widen it by 1 m, tilt it by 3° less
or more, and move it left, right, up or down by 2 m. One that would pass a slider's end, leave the
slope or come too near a neighbor isn't tried. A tie goes to the upper bend, and then by that order.

- **After a spill off an edge,** a slider's setting is a *cure* if the rider finishes, or gets
  further without spilling at that bend, and it spares the earlier riders. The advice names the
  nearest tilt that's a cure, the lesser on a tie, and the least greater width. It adds "The steam
  is to blame." just when the rider would do better in that way with no steam all day.
- **After a stall, or such a spill where neither helps,** it tries moving the named bend and the one
  above. Of the moves that spare the earlier riders, it names the one that finishes or gains most
  meters. Those are the meters of track still to go, rounded up, whether the run ends in a stall or
  a spill. If none gains any, it ends "Point that stretch more steeply downhill." or "Move the
  bend."
- **When Bruno wanted more thrill,** it names the nudge that raises his thrill most while everyone
  who finished still finishes. If there's none, it says to try another line, and has no button.
- **For a boulder or lava** it runs no trials, and says to steer round it.

"Try it" makes the named nudge as one step of Undo, selects that bend and takes the focus to the
control that changed. It doesn't send the riders, and is there only on the course that was advised
on. Other advice on a bend has a button to the control that it suggests first. On a winning day, the
button to the next hill takes the place of either, except on Old Smoky, which is the last.

The trials run in a worker from the moment that the riders are sent, so the page stays responsive.
They earn no star or record, and no bar is compared with them. The advice shows within a second of
sunset, and until it does the line reads "Working out what would help…".

## What's proved and what's only tested

The proofs stop at `rules/`. That the page passes those functions the right day, course and volcano,
and shows what they return, is only tested.

**Braking.** It's proved that, after pushing off, riders brake exactly when the rule says to, and
that no meter which they can't see changes that. Less nerve or more speed never means less braking.
A tick of braking costs at least 4 cm/s, unless the sled would stall anyway. Measuring a bend's
radius and lean, and the distance to steam, a boulder or lava, is only tested.

**Packing.** It's proved that a square is faster just when a sled has crossed it, and that each
rider meets just the ground that the earlier ones left. Packing off their line makes no difference,
and nor do later riders. Less friction leaves a sled faster after a tick, unless it stalls. That
this adds up to a faster run is only tested, on a straight, since a faster rider may brake or spill.
So are a sled's place on the hill, the size of the forces on it, and that real days stay within the
100 m/s and the slopes that the proofs on braking and friction assume.

**The record.** It's proved that a day has one run for each rider, in order, and that each ends
without a panic at its first outcome, as the rules give it. That needs a track of at most 10 km,
which is checked as each is surveyed, and a test finds a full zigzag to be under 2 km. The replay's
timetable, a day's stars, win and record, and that an award never lowers a best or changes a course
are proved too. That a survey ends, which bend a mishap is blamed on, whether it's before or after
it, and that each volcano can be won with three stars are only tested.

**The course.** It's proved that bends keep 8 m apart, that a new one is refused only for that
reason, and that Add finds room whenever there is any. The sliders change only their own bend and
don't move the middle line, a move keeps a bend's width and tilt, and a link reads back as the same
volcano and course. The compiler checks that only letting go calls for a drag to be saved. That the
course on show is saved between drags is tested after every event of every page test. That other
edits start from the saved course is only tested too, as are saving, Undo, refusing a bad link,
gestures, keys and all that's drawn.

**Thrill.** It's proved that a course's bends have one share each, and that these add up to exactly
the rider's thrill. So are finding the nearest number, dealing the points left over, and that a gain
is the difference of two shares. The thrill score, where the numbers stand, adding up what each bend
earned, and that at most a point for each bend is left over are only tested.

**The advice.** These are proved, assuming that surveying each trial's course comes to an end:

- The advice is about the right rider, and there's none just when no goal was spoiled. Each trial's
  verdict is what a whole day would show, and each search finds just what the rules above say.
- **Any setting that's named for a spill is a cure,** and the steam is blamed just when it should
  be. The words end with what was found, and the button is given the same bend and nudge. After a
  spill it leads to Tilt just when a tilt is a cure, and to Width just when only a greater width is.
- After a stall or a spill, the words start with the rider's name. Where a cure was looked for, they
  name the bend, and never say "flew off" if the cure is less tilt, or "too slow" if it's more.
- **"Try it" keeps its promise.** After a nudge for thrill, Bruno gets exactly what was named, which
  is more, and nobody who finished fails to. After a move, the rider finishes or gains exactly those
  meters, and the earlier riders are spared.
- **Taking cures, moves and nudges, in any mix, never brings back a course.** That relies on Bruno
  being the only daredevil, which is tested. It doesn't cover a slider that's left off a cure,
  taking both the tilt and the width, or advice that says only where to look.

The rest of the words are only tested, including those that name a nudge. It's also only tested that
a move's direction matches the screen, that the button does what it's given, and that the trials,
which run as Wasm, agree with the day that's then sent. Tests compare the advice and the shares on
drawn courses with plain, slow models.

**Tried only by hand** were the window losing the focus, that a pinch zooms, a finger that stops a
glide, and the worker failing to load. So was speed: on the slowest courses known, the advice showed
within 0.6 s of "Skip to sunset".

## Limits

- The game has been tried only in Chromium. All touch was emulated, and no real phone or pen was
  tried. Chromium won't zoom from a slider.
- Scrolling wins over a tap where a browser starts it early. Some start after 8 px, so a tap on the
  open slope that slips further adds no bend.
- Add shifts when the first bend is added, so a second click in the same place lands on Remove.
- The advice on a spill never tries narrowing, or both sliders together, though either might cure
  it.
- If the worker can't load, the page pauses for up to a second to run the trials itself.
- A link has no check digit, so one that's cut short can open as another course.
- A save that can't be read starts afresh, with the first courses, no stars and no message.

## The code

In site/src, `picture/` draws on a canvas, `state/` has what the page remembers, and `views/` has
its parts. `rules/` has the game, with no vars or views. Its `proofs/` has lemmas about rounding,
about runs coming to an end, and about the advice never circling. Tests share `rules/fixtures.tests`
for courses and days, and `helpers.tests` for the page.

For the advice, `finding` picks the rider, `cure`, `move` and `shortfall` search by trials, and
`advice` words what they find. `promises` proves what a player can then count on.

The page uses Stet's look, data_table, undo, icons, dialog, toasts, tabs, tooltips and shortcuts. It
leaves extra/sortable, which would let players reorder the queue, because that order is the puzzle.
It leaves extra/zoomable, which pans on a drag, because here a drag draws the course and the whole
hill is always in view.
