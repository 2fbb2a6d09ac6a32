# Measuring a Road Race

A web page that trains you to measure a road race the way it's really done, with a bicycle and a
counter on its wheel. It has three courses and no server. It's written in Stet, whose pages are
experimental, and has been tried only in Chromium.

    stet run --watch    # serves the page, and prints its address
    stet test           # the page tests need Chromium, and take about twenty minutes
    stet prove

It fits any window that's at least 320 by 550 pixels, or at least 568 by 320, with a mouse or a
touch screen.

## How to use it

1. **Calibrate.** Ride a 300 m straight two to four times, to learn your counts per kilometer.
2. **Ride** the shortest line that a runner could take. Click the map to ride to a spot, or hold to
   lead the bicycle. Or use the arrow keys, or W, A, S and D. A pinch stops it, and zooms.
   Then **add a ride** if you like, for up to three, and compare them section by section.
3. **Recalibrate,** now that the day has warmed the tire.
4. **Mark.** Choose a constant, add counts for any meters you wasted, and nail down the markers and
   the finish. If you spoiled an afternoon ride, go **back to the straight** first.
5. **Debrief.** A string is pulled tight through the streets. You get the verdict, the meters gained
   or lost at each bend, and where the finish should have been.

The browser keeps your closest certified result on each course. A day that's under way isn't saved,
so the browser asks before a reload or a closed tab loses its readings.

### Riding more than once

A real measurer has no taut line, and finds her mistakes by riding again. One ride is enough, but
each section is **kept** from the ride with the fewest counts there, or the earliest on a tie, so a
second ride can mend a bend that the first took wide.

- **Riding.** The counter runs on, and each ride meets the same weather. "Start over" drops only the
  latest ride. If another is finished, you can recalibrate in the middle of one, which drops it. The
  debrief's "Ride it again" clears them all.
- **Comparing.** A table ticks the kept figures. A section is kept even if you cut its corner, so
  until you recalibrate, you can strike out any finished ride but the last one left. The two rides
  with the smallest totals **agree** if they differ by no more than 0.08% of the smaller. The
  certificate says whether they do, but that changes neither the verdict nor your best.
- **Marking.** Counts run along the kept sections in order, and what's left over is counted along
  the next section's own ride. A count that just uses up a section stays in it. From here on, your
  trail and the debrief are of the kept sections alone. Where two rides cross a chalk line at
  different places, nothing is drawn or measured between them.

### Going back to the straight

A warm tire makes fewer counts, so an afternoon constant above the morning's means a spoiled ride.
"Back to the straight", on the marking page, returns you to Recalibrate as often as you like.

- **There,** the afternoon's rides are listed as you left them. Strike any out, ride more in the
  afternoon's weather, or change nothing. There can be four, and you need two to go on. The
  morning's calibration and your rides of the course can't be changed.
- **Back at marking,** the constants and the counts due come from the rides that are then listed.
  Your choice of constant and of the safety factor is as you left it, and the extra counts are 0.
- **Once a nail is in,** the button is disabled until you undo every nail, and the page says so. The
  markers share one constant, and another afternoon ride would change it.

## The rules that it keeps

The rules are in site/src/rules, which has no vars or views. Each proof is about calls that return.
That the page never panics is only tested. So are the bicycle, what each control does, and all that
the page shows.

Chalk lines divide a course into sections, one for each bend. "The line" is the reference line,
which the debrief draws as a string.

### Readings are whole numbers, and the sections add up exactly

- **Proved:** Within a ride, readings never go down, and riding on never changes one. The counter is
  read at the start, at each chalk line and at the end. Each section is the difference of two
  readings, and a finished ride's sections add up to every count that it made.
- **Only tested:** The counter turns by the right amount for each meter, as the tire warms.

### Each section is kept from its shortest ride

- **Proved:** Each kept section has the fewest counts that any finished ride gave it, and is the
  earliest ride's on a tie. The kept total is their sum, and is never more than any ride's total.
- **Proved:** The two rides with the smallest totals are compared, and agree exactly when they're
  within 0.08%. The section that's named is the one where they differ most.
- **Proved:** A ride counts from when it's finished, and there are never more than three. Striking
  out drops just the one chosen. The nails and the debrief use only the rides that are left.
- **Proved:** A count from the start leads to a reading within a kept section, on that section's own
  ride. With one ride, that's the first reading plus the count.
- **Only tested:** Recalibrating in the middle of a ride drops just that ride. Every ride meets the
  same weather, and a click finds only the kept sections.

### "Start over" never drops a finished ride without saying which

- **Proved:** While a ride is under way, starting over drops no finished ride. Otherwise it drops
  just one, and the number and the total that are worked out for the question are that ride's.
- **Only tested:** It's the latest ride that's left. The question says that it's finished, says
  which, and gives its total counts. The bicycle doesn't coast while she's asked, so a ride that's
  under way can't finish meanwhile.

### The reference line never leaves the permitted roadway

The roadway is a row of four-sided cells, which end 30 cm from the curbs as they're drawn, and from
the edge of a lane that's coned off. The cones themselves are drawn larger than life, and overhang
that edge. A bend is made of short straight pieces, on the map and in the measuring alike.

- **Proved,** in exact whole numbers: Every point of the line is in one of the cells. It starts on
  the start line, goes through each cell in turn, and ends on its finish line. It's also proved that
  the cells' corners are the street's limits, to the nearest millimeter.
- **Checked at run time,** whenever a street is built: The cells are convex, which the proof needs.
- **Only tested:** The limits match each course's plan, to 1 mm. The line is the *shortest*: it
  agrees with lengths worked out by hand, and with a slow search to 4 mm, for finishes in every cell
  of every course.

### A course fails if that line is shorter than the advertised distance

- **Proved:** The debrief always has a verdict. It's a failure exactly when the line's measured
  length is under the advertised distance, whatever the ride measured. The line is on the course's
  own road, and ends at the finish nail. The certificate's rounded length never contradicts the
  verdict or the grade.
- **Proved:** The measured length is never more than the line's true length, so a certified line is
  truly long enough. It's less than 2 mm under, for a line of up to 3,000 cells. The longest course
  has about 500.
- **Only tested:** A certified course has no legal way through it that's short. A slack line would
  satisfy every claim, so the slow search measures each course at its first certified finish.
- **Only tested:** A nail goes where the wheel was at its count. That agrees to 3 mm with a separate
  track of the wheel, at every count of every course, with one ride and with three. Those rides keep
  to the middle, cross the curbs and double back.

### The debrief accounts for every centimeter

- **Proved:** The advertised distance, with all the gains and losses, adds up to the line's length.
  At each bend, the line is measured between that bend's chalk lines, or on to the finish for the
  last bend that's reached.
- **Proved:** The safety factor, the placing of the finish and the tire each get just their own
  part. The tire's is all that the constant got wrong, so it includes any wobble in the calibration
  rides, and the parts of a count that the readings drop.
- **Only tested:** The meters ridden at each bend, on the roadway and off it, are those of its kept
  ride, and a gap between two rides adds nothing. Every bend of every course, and 399 markers along
  each, agree to 1.6 cm with the wheel's track and the slow search. Where the finish should have
  been is only tested too.

### Green is only for a cut

- **Proved:** A bend counts as gained exactly when its figures have both a gain and a centimeter or
  more off the roadway. It counts as lost exactly when it shows a loss of 10 cm or more. If none of
  her rides has recorded anything off the roadway, no bend is gained.
- **Only tested:** A ride that keeps to the roadway records nothing off it, even along its limits. A
  trip over the curb isn't charged if that section was kept from another ride. The table and the map
  both show a gained bend in green, a lost one in red, and the others plain.

### While she can ride, nothing hides the bicycle

The counter's panel and the small map have a row along the top of the map, and the zoom buttons have
one along the bottom. The map slides as far as it must to keep the bicycle between those rows.

- **Proved:** Given a clear part of the map that's at least 76 pixels each way, the camera puts the
  front hub at least 36 pixels inside it, and doesn't change the zoom. That's for maps of up to
  100,000 pixels, places within 100 km, and 0.1 to 1,000 pixels to the meter.
- **Only tested:** The page measures that part rightly, it's large enough, and the bicycle is drawn
  within those 36 pixels. That's tried in windows and at zooms that are drawn at random, moving and
  at rest. On a phone at the usual zoom, she sees the shortest line 21 m ahead whenever she stops.

### The day's work

These are proved:

- The constant is the morning's, the afternoon's or their average, as she chose, with the safety
  factor only if she asked for it. A calibration's constant, the average, the safety factor and the
  counts for a distance are each rounded up, by less than one.
- While she's marking, she can change those two choices exactly when no nail is in. The debrief uses
  the calibrations and the choices that stood when each nail went in.
- No stage is skipped. Marking comes only after a finished ride of the course and two rides of each
  calibration. There are never more than four afternoon rides.
- "Ride it again" keeps the morning's calibration. It clears her rides of the course, the
  afternoon's calibration and the nails.
- She can go back to the straight exactly when she's marking and no nail is in. Going back leaves
  her rides, both calibrations and her choices as they were. The counter is where it stood when she
  left the straight.
- While she's marking and a marker is due, a nail is accepted exactly when it's past the one before
  and within the kept total. The nails are the course's markers in turn, and none moves in the
  debrief.
- A course's best is the closest certified result that was entered, and never a short one.

These are only tested:

- She can always go on once a stage's work is done.
- Each ride of the straight is listed as she rode it, and leaves the earlier ones alone. After she
  goes back, a new one meets the afternoon's weather.
- A nail goes in at the counts due plus her extra counts.
- Each debrief's result is entered, and her bests are saved in the browser.

### What the page tests check

They work two whole days on each course, one along the shortest line and one down the middle. They
also work days of two or three rides on Harbor Kilometer, one of three on Heron Park, and days on
Harbor Kilometer when she goes back to the straight. On a touch screen, they work a day on each
course, and one of three rides on Harbor Kilometer. They check that:

- At 1280 by 800, with the whole course in view, every label on the map is whole and uncovered. On a
  phone, the counter or the legend can still hide one until she moves the map.
- Nothing scrolls sideways, and no button, choice, figure or step is cut off or has words that run
  out of its sides. That's tried in 22 windows, from the smallest up. A touch screen tries every
  stage of every course, and a mouse all but the longer courses' calibration and marking.
- On a phone, either way up, the notebook keeps each figure with its unit.
- The string that's drawn has the report's length, which is read back only on Harbor Kilometer.

## Settled limits

- A day isn't saved, since it takes minutes and the browser asks before its readings are lost. It
  can't ask if it crashes, or if a phone discards the tab. A debrief is left without asking, and
  only a best is kept from it.
- A bend is made of short straight pieces, since the curbs are drawn the same way.
- That the line is the shortest is tested, and not proved.

## What the brief left open

- A runner may start and finish anywhere across the road, so the string's ends slide along those
  lines. The other markers are measured along the string.
- The bicycle follows a curb that it brushes, but can be steered over it. Cutting a corner is how a
  course gains meters. That part of her trail is drawn in red, and doesn't fail the course.
- A bend's gain is green only if a centimeter or more of its own section was ridden off the roadway.
  A loss is red only if it's 10 cm or more. Every other figure is plain. A plain gain comes of
  crossing the chalk lines elsewhere than the line does, and a sentence by the table then says so.
- The markers share one constant. It and the safety factor are held from the first nail, until she
  undoes every nail or rides again. The extra counts may change between nails.
- The ticket for "Back to the straight" doesn't say what becomes of nails that are in. The button is
  held with the constant, so no nail is lost unasked. It could instead ask, and pull them all up.
- Back on the straight, the counter goes on from where it stood when she left, even if that ride was
  struck out or unfinished. She starts a new ride, from the near nail.
- A double click or a double tap drives one nail, or pulls up one. Clicks a second apart all count.
  So does every press of a key, and every quick click on the buttons from −10 to +100.
- Each bend's section runs from the middle of the straight before it to the middle of the one after,
  to within 2.5 m. The last section ends at the finish, and any bends beyond it are left out.
- With several rides, a bend names the ride that its own section was kept from. If the finish is
  past that section's chalk line but short of the next bend, its figures run on to the finish.
- Striking out a ride doesn't ask first, as in a calibration. If she strikes out her latest ride,
  "Start over" drops the latest that's left, and its question gives that ride's number and counts.
- After "Ride it again", the counter goes on from the end of the last ride that counted, and not
  from the afternoon's calibration.
- A course that passes is "spot on" within 0.3% of its distance, and "safely long" within 1%, by the
  whole centimeters on its certificate.
- Each course's weather is always the same, and time is compressed.

## Stet's parts

The page uses the starter's look, icons, widgets/dialog, extra/data_table and extra/gestures. It
leaves these:

- extra/zoomable, since the map's camera follows the bicycle and its labels keep their size. Its
  guide points to extra/gestures for a map with no edges.
- widgets/shortcuts, which runs a command for each press. The bicycle's keys are held.
- widgets/tabs, since the stages come in order and can't be chosen. Each ride's readings are in a
  `<details>`, so that they're folded away at first, and two can be open at once.
