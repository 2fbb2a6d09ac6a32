# Measuring a Road Race

This web page trains you to measure a road race the way it's really done, with a bicycle and a
counter on its wheel. You ride the shortest line that a runner could take, and nail down the finish.
The page then pulls a string tight through the streets, and the course fails if the string is short.
There are three courses, and no server.

## Running it

The page is written in Stet. This command serves it, and prints the address to open:

    stet run --watch

`stet prove` checks the proofs. `stet test` runs the tests, which need Chromium and take about
twenty minutes.

## Measuring a course

A day's work has five stages. Here is one on Harbor Kilometer, so begin by choosing "Measure Harbor
Kilometer".

1. **Calibrate.** Choose "Ride straight to the far nail", and choose it again once the bicycle is
   there. Each ride of this 300 m straight makes 3,382 counts, so your constant is 11,274 counts per
   km. Choose "Go to the start".
2. **Ride.** Click the map to ride to a spot, or hold to lead the bicycle. You can also use the
   arrow keys, or W, A, S and D. This time, keep to the middle of the road all the way to "End of
   ride". Then choose "Go and recalibrate".
3. **Recalibrate.** Ride the straight twice more. The day has warmed the tire, so each ride now
   makes 3,377 counts. Choose "Mark the course".
4. **Mark.** Leave the constant at "Average", which is 11,266, with the safety factor and no extra
   counts. Choose "Nail the 250 m marker", and then nail the other two and the finish. They go in at
   2,820, 5,639, 8,459 and 11,278 counts. Choose "Pull the line taut".
5. **Debrief.** The certificate says "Failed: a short course", since a runner can cut inside the way
   that you rode. The debrief shows the meters lost at each bend, and where the finish should have
   been.

Now choose "Ride it again". Hug the inside of each bend, ride dead straight to the next, and finish
the day as before. The shortest line gives about 1,001 m, which is "Certified: spot on". If you know
that you rode wide, you can add a ride before you recalibrate, or add extra counts to the nails.

## What is proved, and what is only tested

Here and below, *the line* is the reference line that the debrief draws as a string. Chalk lines
divide a course into *sections*, one for each bend.

Each proof is about calls that return. That the page never panics is only tested, and so are the
bicycle, what each control does, and all that the page shows.

### Proved

- **The counts add up.** Readings are whole numbers. Within a ride they never go down, and riding on
  never changes one. Each section is the difference of two readings, and a finished ride's sections
  add up to every count that it made.
- **The line never leaves the permitted roadway.** The roadway is a row of four-sided cells, whose
  corners are the street's limits to the nearest millimeter. The line goes through each cell in
  turn, from the start line to its finish line, and every point of it is in a cell. The proof needs
  convex cells, which is checked whenever a street is built.
- **A course fails exactly when the line measures less than the advertised distance,** whatever the
  ride measured. The debrief always has a verdict, and its line is on the course's own road and ends
  at the finish nail. The certificate's rounded length never contradicts the verdict or the grade.
- **A certified line is truly long enough.** The measured length is never over the true one. It's
  less than 2 mm under for a line of up to 3,000 cells, and the longest course has about 500.
- **The debrief accounts for every centimeter.** The advertised distance, with all the gains and
  losses, adds up to the line's length. The safety factor, the placing of the finish and the tire
  each get just their own part, and each bend gets its own stretch of the line. The debrief uses
  only the rides that are left, and the calibrations and choices that stood when each nail went in.
- **A bend is gained or lost exactly when its figures meet the rule below.** None is gained if no
  ride recorded anything off the roadway.
- **"Start over" drops no finished ride while one is under way.** Otherwise it drops just the last
  one left, and the number and the total that are worked out for its question are that ride's.
- **The camera keeps the bicycle clear.** Given a clear part of the map that's at least 76 pixels
  each way, it puts the front hub at least 36 pixels inside, and doesn't change the zoom. That's for
  maps of up to 100,000 pixels, places within 100 km, and 0.1 to 1,000 pixels to the meter.
- **The arithmetic follows the rules below** for the constants and their rounding, the sections that
  are kept, whether two rides agree, and the reading that a count leads to.
- **So does the order of the work.** No stage is skipped or left with too few rides, and there are
  never too many rides of the course or of the afternoon. The proofs cover when a ride counts, what
  striking out drops, when a nail is accepted, and when you can change your choices or go back. They
  also cover what going back and riding again keep, and where each leaves the counter.
- **A course's best** is the closest certified result that was entered, and never a short one.

### Only tested

- **The line is the shortest,** so a certified course has no legal way through it that's short. A
  slack line would satisfy every proof. It agrees with lengths worked out by hand, and to 4 mm with
  a slow search, for finishes in every cell of every course. That search also measures each course
  at its first certified finish. The street's limits match each course's plan to 1 mm.
- **The counter turns by the right amount** as the tire warms, and each ride meets its own stage's
  weather. Each ride of the straight is listed as you rode it, and leaves the earlier ones alone.
- **A nail goes where the wheel was,** at the counts due plus your extra counts. That agrees to 3 mm
  with a separate track of the wheel, at every count of every course, with one ride and with three.
  Those rides keep to the middle, cross the curbs and double back.
- **The meters ridden at each bend are its kept ride's,** on the roadway and off it. Every bend of
  every course, and 399 markers along each, agree to 1.6 cm with the wheel's track and the slow
  search. A ride that keeps to the roadway records nothing off it, even along its limits.
- **The questions say what they'll drop,** and recalibrating in the middle of a ride drops just that
  ride. You can always go on once a stage's work is done.
- **The debrief shows where the finish should have been,** and its result is entered and saved. The
  string that's drawn has the certificate's length, which is read back only on Harbor Kilometer.
- **Nothing hides the bicycle.** The page measures the clear part of the map rightly, it's large
  enough, and the bicycle is drawn within those 36 pixels. That's tried in random windows and zooms,
  moving and at rest.
- **The page fits its window.** Nothing scrolls sideways, and no button, choice, figure or step is
  cut off or has words that run out of its sides, in 24 windows from the smallest up. A touch screen
  tries every stage of every course, and a mouse all but the longer courses' calibration and
  marking.

The page tests work whole days on every course, including the example above, days of several rides,
and days when you go back to the straight.

## The rules

### Calibrating

- A calibration is two to four rides of the straight, and you can strike out any of them. The
  morning's can't be changed once you've gone to the start.
- A calibration's constant, the average of the two, the 0.1% safety factor and the counts for a
  distance are each rounded up, by less than one.
- Each course's weather is always the same, and time is compressed. Every ride of the course meets
  the same weather.

### Riding

- The counter is read at the start, at each chalk line and at the end. A section runs from the
  middle of the straight before its bend to the middle of the one after, to within 2.5 m.
- The roadway ends 30 cm from the curbs, and from the edge of a lane that's coned off. The cones are
  drawn larger than life, and overhang that edge.
- The bicycle follows a curb that it brushes, but can be steered over it. Cutting a corner is how a
  course gains meters. That part of your trail is drawn in red, and doesn't fail the course.
- A pinch stops the bicycle, and zooms. Its keys do nothing while Ctrl, Alt or Meta is held.
- The map slides as far as it must to keep the bicycle between the panels at its top and the zoom
  buttons at its bottom. On a phone at the usual zoom, you see the shortest line 21 m ahead whenever
  you stop.

### Riding more than once

- You can ride the course up to three times, and the counter runs on. A ride counts from when it's
  finished, and one is enough.
- Each section is *kept* from the ride with the fewest counts there, or the earliest on a tie, even
  if you cut its corner. A table ticks the kept figures. The kept total is their sum, so it's never
  more than any ride's total.
- Until you recalibrate, you can strike out any finished ride but the last one left.
- The two rides with the smallest totals *agree* if they differ by no more than 0.08% of the
  smaller. If they don't, the page names the section where they differ most. The certificate says
  whether they agree, but that changes neither the verdict nor your best.
- From marking on, your trail and the debrief are of the kept sections alone, so a trip over the
  curb isn't charged if that section was kept from another ride. Where two rides cross a chalk line
  at different places, nothing is drawn or measured between them.

### Marking

- You choose the morning's constant, the afternoon's or their average, with or without the safety
  factor. The markers share that constant, so while any nail is in you can neither change those
  choices nor go back to the straight, and the page says so.
- You can type extra counts or click your trail, and they may change between nails.
- Counts run along the kept sections in order, and what's left over is counted along the next
  section's own ride. A count that just uses up a section stays in it.
- The nails are the course's markers in turn. One is accepted exactly when it's past the one before
  and within the kept total, and none moves in the debrief.
- A double click or a double tap drives one nail, or pulls up one. Clicks a second apart all count.
  So does every press of a key, and every quick click on the buttons from −10 to +100.

### Going back to the straight

- A warm tire makes fewer counts, so an afternoon constant above the morning's means a spoiled ride.
  "Back to the straight" returns you from marking to Recalibrate, as often as you like.
- The afternoon's rides are listed as you left them, and only they can be changed. You start a new
  ride from the near nail, in the afternoon's weather. The counter goes on from where it stood when
  you left, even if that ride was struck out or unfinished.
- Back at marking, the constants and the counts due come from the rides that are then listed. Your
  choices are as you left them, and the extra counts are 0.

### The debrief

- A runner may start and finish anywhere across the road, so the string's ends slide along those
  lines. The other markers are measured along the string.
- A course that passes is "spot on" within 0.3% of its distance, "safely long" within 1%, and "very
  long" beyond that, by the whole centimeters on its certificate.
- A bend is measured between its chalk lines. The last one that's reached runs on to the finish,
  even past its own chalk line, and any bends beyond are left out. With several rides, a bend names
  the ride that its own section was kept from.
- A bend is gained, and green, if it shows a gain and a centimeter or more of it was ridden off the
  roadway. It's lost, and red, if it shows a loss of 10 cm or more. Every other bend is plain, in
  the table and on the map. A plain gain comes of crossing the chalk lines elsewhere than the line
  does, and a sentence by the table then says so.
- The tire's part is all that the constant got wrong. So it includes any wobble in the calibration
  rides, and the parts of a count that the readings drop.
- The browser keeps your closest certified result on each course.
- "Ride it again" keeps the morning's calibration and your choices. It clears your rides of the
  course, the afternoon's calibration and the nails. The counter goes on from the end of the last
  ride of the course that counted.

### Dropping your work

- "Start over" asks, and then drops the ride that's under way, or else the last one left. If that
  ride is finished, the question says so, and gives its number and its counts. The bicycle doesn't
  coast while you're asked.
- If another ride is finished, you can recalibrate in the middle of one. The page asks, and then
  drops it.
- Leaving a course asks first if there are readings to lose, and so does the browser before a reload
  or a closed tab. Leaving a debrief doesn't ask, and nor does striking out a ride.

## Limits

- Stet's pages are experimental, and this one has been tried only in Chromium.
- It fits any window that's at least 320 by 550 pixels, or at least 568 by 320, with a mouse or a
  touch screen. On a phone, either way up, the notebook keeps each figure with its unit.
- At 1280 by 800, with the whole course in view, every label on the map is whole and uncovered. On a
  phone, the counter or the legend can hide one until you move the map.
- With a phone on its side, the notice that a best couldn't be saved covers some buttons until you
  dismiss it.
- The bicycle rolls the last 2 m of a ride by itself. So a ride can coast to its end behind the
  question of "Go and recalibrate", and is still dropped if you agree.
- A day isn't saved, and only a best is kept from a debrief. The browser can't ask about your
  readings if it crashes, or if a phone discards the tab.
- A bend is made of short straight pieces, on the map and in the measuring alike.

## The code

The code is in site/src. The rules and their claims are in rules/, which has no vars or views. The
page's state is in state/, and what it shows is in views/ and map/. A test file sits beside the code
that it tests. The helpers that test files share are in fixtures/, or in steps/ if they need a page.

The page uses Stet's starter look, icons, widgets/dialog, extra/data_table and extra/gestures. It
leaves extra/zoomable, since the camera follows the bicycle and the labels keep their size. It
leaves widgets/shortcuts, since the bicycle's keys are held. It leaves widgets/tabs, since the
stages come in order, and two rides' readings can be unfolded at once.
