# Banking the Cinder Run

A game in a web page. Carve one sled run down a volcano that thrills Bruno, a heavy daredevil, and
still brings Pip and Mo, two timid beginners, to the bottom. Ten riders go down in a day. Each one
packs the loose cinders for the next, so a course that's safe in the morning is wild by afternoon.

It's written in Stet, whose pages are experimental. It has been tried only in Chromium.

    stet run --watch    # serves it at http://127.0.0.1:8080, and needs Node 22.15 or later
    stet test           # the page tests need Chromium
    stet prove
    stet release        # writes site/dist, to be served at the top of a site

## How to play

- **Shape the course.** Drag on the slope to draw, click it to add a bend, or drag a bend's number.
  The arrow keys move a number that has the focus. Two sliders set each bend's width and tilt.
- **Send the riders,** and watch or skip to sunset. The slider under the hill goes back and forth
  through the day.
- **Read the day.** Tracks run from blue in the morning to red in the evening, with a mark at each
  stall and spill. You can also see the packed ground, each rider's speed and, by clicking a name,
  where they braked. A line of advice names the bend at fault.
- **Win three volcanoes.** There's a star for bringing both beginners down, one for Bruno finishing
  with enough thrill, and one for all ten finishing. The first two win the hill.

Courses and stars are saved in the browser, and Share gives a link to a course.

## The rules that it keeps

**Riders brake by their own nerve and the bend that they can see ahead.**

- Proved: at every tick after pushing off, a rider brakes exactly when the braking rule says to, for
  their speed and place. Under that rule, nothing beyond a rider's sight or deep in steam makes any
  difference. Less nerve or more speed never means less braking. A rider always brakes on a flat
  bend that pulls harder than their nerve allows, and never at rest.
- Only tested: the exact speeds at which braking starts, measuring each bend's radius and lean from
  the course, and that braking slows the sled.

**Only ground that a sled has crossed gets faster.**

- Proved: the hill is a grid of square meters, and each bears the weight of just those sleds that
  were on it at some tick of the day. A square has less friction than at dawn if a sled has crossed
  it, and not otherwise. Each further sled lowers its friction again, up to 20 tonnes. No square but
  the one under a sled affects its next tick.
- Only tested: that each rider is sent down on the ground that the earlier ones left, and that less
  friction makes for a faster run.

**Every rider is recorded exactly once as finished, stalled or spilled, in starting order.**

- Proved: a day has one run for each rider in the queue, in the queue's order. A run has one
  outcome, and stops at the first tick that has one. Nobody is recorded as finished unless they're
  at the bottom.
- Only tested: that every run comes to an end, telling a stall from each kind of spill, and that the
  table shows the record.

It's also proved that a course's bends are always in order down the hill and at least 8 m apart,
that the test for winning a hill asks just what's said above, and that an award never lowers a saved
best. The forces on a sled, the thrill score, the goal cards, links, gestures and all that's drawn
are only tested. So is the fact that each volcano can be won with three stars.

## The advice

The advice is about the first rider who spoiled a goal, taking the beginners first, then Bruno, then
the rest. If that rider went off an edge, the game runs the day again with other settings of the
named bend's sliders. A setting is a *cure* if, with nothing else changed, the rider gets further
down the course and doesn't spill at that bend.

- If some tilt is a cure, it says "Tilt it more" or "Tilt it less", toward the cure that's nearest
  to the present tilt. On a tie, it says less.
- It mentions widening when some greater width is a cure, and not otherwise.
- If there's no such tilt or width, it says to move the bend. It never suggests narrowing, even if
  only that would be a cure.
- The button after it goes to the control that's suggested first. On a day that wins a hill, the
  button to the next hill takes its place.
- A rider who flies off a bend in steam gets "Steam hides it, so move it or make it gentler." That
  button goes to Tilt if some tilt is a cure, and otherwise to the bend's number, to move it.

The trials run in a worker, from the moment that the riders are sent. If sunset comes first, the
line reads "Working out what would help…" until they're over.

**Advice never sends you to a slider that can't cure the spill that way.**

- Proved, taking each trial's verdict as given: the search over tilts finds the way to the nearest
  cure, less on a tie, and finds none only if no other tilt is a cure. The search over widths
  succeeds just when a greater width is a cure. The advice picks Tilt for its button just when some
  tilt is a cure, and Width only if a greater width is.
- Only tested: that a trial judges a cure rightly, the words, the choice of rider and bend, and that
  the button moves the focus. One test compares the advice on drawn slaloms with running the whole
  day at every setting.
- Measured by hand: on the slowest course that a search found, the advice showed about 0.3 s after a
  click on "Skip to sunset".

## What the brief left open

- Every day starts on freshly raked cinders, and nothing is random. The same course always gives the
  same day, so a change in the result comes from your change.
- The queue is fixed. Pip goes first on the slowest ground, and Mo and Bruno last on the fastest.
- A day is worked out one rider at a time, and then replayed as a time-lapse with several on the
  hill. No sled in the replay catches up with an earlier one.
- Changing the course ends the day that's playing. Its whole record stays on show, marked as old.
- A straight counts as a very gentle bend, so a timid rider brakes there too if it's fast enough.
- A course only ever heads toward the foot of the hill, so its middle line can't cross itself.
- Thrill comes from cornering at over half a g, and grows with speed and with narrowness.

## The code

In site/src, `rules/` has the game, with no vars or views, and all the claims. `picture/` draws on a
canvas, `state/` has what the page remembers, and `views/` has its parts.

The page uses Stet's look, data_table, undo, icons, dialog, toasts, tabs, tooltips and shortcuts.
It leaves two parts that might have fitted. extra/sortable would let players reorder the queue, but
that order is the puzzle. extra/zoomable pans on a drag, which here draws the course, and the whole
hill is always in view.
