# Measuring a Road Race

A web page that trains you to measure a road race the way it's really done, with a bicycle and a
counter on its wheel. It has three courses and no server. It's written in Stet, whose pages are
experimental, and has been tried only in Chromium.

    stet run --watch    # serves the page, and prints its address
    stet test           # the page tests need Chromium, and take a few minutes
    stet prove

## How to use it

1. **Calibrate.** Ride a 300 m straight two to four times, to learn your counts per kilometer.
2. **Ride** the shortest line that a runner could take. Click the map to ride to a spot, or hold to
   lead the bicycle. Or use the arrow keys, or W, A, S and D.
3. **Recalibrate,** now that the day has warmed the tire.
4. **Mark.** Choose a constant, add counts for any meters you wasted, and nail down the markers and
   the finish.
5. **Debrief.** A string is pulled tight through the streets. You get the verdict, the meters gained
   or lost at each bend, and where the finish should have been.

The browser keeps your closest certified result on each course. A day that's under way isn't saved,
so a reload loses it.

## The rules that it keeps

The rules are in site/src/rules, which has no vars or views.

**Readings are whole numbers, and the sections add up exactly.** It's proved that readings never go
down, that each section is the difference of two readings, and that the sections add up to the last
reading less the first. A finished ride's last reading is proved to be the counter's. That the
counter turns by the right amount for each meter is only tested.

**The reference line never leaves the permitted roadway,** which ends 30 cm from any curb or cone.
It's proved, in exact whole numbers, that every point of the line is in one of the roadway's cells.
That rests on the cells' being convex, which is checked whenever a street is built. It's only tested
that the cells match the street's plan, and that the line is the *shortest*: it agrees with a slow
search to 4 mm, and with lengths worked out by hand.

**A course fails if that line is shorter than the advertised distance,** whatever the ride measured.
It's proved that the verdict is a failure exactly when the line's measured length is under the
distance that the last nail stands for, and that the report's rounded length never says otherwise.
Measuring the line, which is done in floats and rounded down to a millimeter, is only tested. So are
that it ends where the finish was put, and that the last nail stands for the race's distance.

These are proved too:

- The debrief's gains and losses add up to the line's length, to the centimeter. That each is put
  down to the right bend or cause is only tested.
- A calibration's constant, the safety factor and the counts for a distance are each rounded up, by
  less than one.
- A saved best is never a negative margin.

The bicycle, the order of the stages and all that the page shows are only tested.

## What the brief left open

- A runner may start and finish anywhere across the road, so the string's ends slide along those
  lines. The other markers are measured along the string.
- The bicycle follows a curb that it brushes, but can be steered over it. Cutting a corner is how a
  course gains meters. It's shown in red, and doesn't fail the course.
- Each bend's section runs from the middle of the straight before it to the middle of the one after.
- A course that passes is "spot on" within 0.3% of its distance, and "safely long" within 1%.
- Each course's weather is always the same, and time is compressed.

## Stet's parts

The page uses the starter's look, icons, widgets/dialog, extra/data_table and extra/gestures. It
leaves these:

- extra/zoomable, since the map's camera follows the bicycle and its labels keep their size. Its
  guide points to extra/gestures for a map with no edges.
- widgets/shortcuts, which runs a command for each press. The bicycle's keys are held.
- widgets/tabs, since the stages come in order and can't be chosen.
