# Reviews

## 2027-01-08, of a3e3a99

Two small bugs. I found no wrong count, length or verdict, and no panic.

### Bugs, worst first

1. **"Start over" doesn't name the ride that it drops, when that's her only one left.**
   - Input: On Harbor Kilometer, calibrate, and ride the shortest line (12,230 counts). Add a ride,
     and finish it down the middle. Choose "Strike out Ride 2", and then "Start over", as she might
     to ride the bad one again.
   - Right: The question says that ride 1 will go. README.md says, "If she strikes out her latest
     ride, 'Start over' drops the latest that's left, and its question gives that ride's number."
   - Seen: It asks "Start this ride over? You’ll keep the morning’s calibration.", with no number,
     while the counter still shows the end of ride 2. "Back to the start" then drops her good ride,
     which can't be got back.
2. **On a touch screen, the page doesn't fit 320 pixels.**
   - Input: Open Harbor Kilometer at 320 by 640, with a touch screen (`add_touch_screen()` in a
     test). Work on to marking.
   - Right: Nothing overflows. The ticket says that "the page still fits 320 pixels", and a screen
     that narrow is a phone's.
   - Seen: The page is 326 pixels wide and scrolls sideways, and the fifth step at the top is cut
     off. That's on Harbor Kilometer alone. On the marking page, "Afternoon" also runs out of its
     box, there and on Heron Park. With a mouse, the same window fits.

### For the owner to decide

README.md gives each of these, so none is a bug.

- One click strikes out a finished ride of the course, with no question and no undo. "Start over"
  asks before it loses the same work.
- A spoiled morning calibration can't be mended once she's at the start, and "Ride it again" keeps
  it. She has to leave the course, and lose her rides.
- After "Ride it again", the counter runs backward. I saw it go from 148,154 to 124,168.

### What I tried

- **The built page in Chromium, by mouse, keys and touch:** days of one to three rides; going back
  with a nail in, after undoing it, in the middle of a ride and after a spoiled one; double clicks
  and taps on the buttons that turn a page, nail or strike out; a pointer let go off the map; odd
  extra counts; and a finish four counts from the start.
- **The proved rules, on that page:** Finishes one count apart gave 999.90 m, which failed, and
  1,000.02 m, which passed. The drawn string had the certificate's length. It kept within 1.5 cm of
  limits that I worked out from the plan with true arcs.
- **In page tests:** three rides of each course on a touch screen, and bests that were better, worse
  and short, with a second tab open and with storage full.
- **On the rules:** 90 random rides, over all three courses. The bicycle always came to rest, and
  the 30 that aimed only at the road or its curbs recorded nothing off it. On 27 random days of one
  to three rides, with finishes on and beside every chalk line, each length agreed with the slow
  search to 1.5 cm.
- **The claims:** In a scratch copy I made four slips at once, and all 221 claims were still proved.
  I didn't run the tests on them. README.md now calls these four things only tested.
  - `latest_ride_number` ignored a ride that's under way, so "Start over" would drop a finished one.
  - `kept_split` read a section's end from the next section's ride.
  - `Survey.advance` cleared three calibration rides on listing a fourth.
  - `can_go_on` refused the debrief without the safety factor.

## 2027-01-08, a second review, of e30e2bf

Two more bugs, both in how the page is laid out on a small screen. I found no wrong count, length or
verdict, no lost work and no panic. The code hasn't changed since the review above, so its two bugs
are still open.

### Bugs, worst first

1. **On a phone, the counter's panel hides the bicycle while she rides.**
   - Input: Open Heron Park at 390 by 664 with a touch screen, about what a phone's browser leaves
     for a page. Calibrate, and tap along the shortest line, past Lookout and toward The Dell.
   - Right: She can see the bicycle, since her job is to steer it close to the curb. README.md allows
     only that the counter hides a label "until she moves the map", and the map can't be dragged
     during a ride.
   - Seen: The bicycle is wholly behind the panel at three stops in a row, over about 50 m, and stays
     there while she waits. It's hidden again after Hairpin Out and before Tea House. The same
     happens on Old Town at 360 by 640, where the small map also covers the front wheel once, and on
     Harbor Kilometer at 375 by 553, between Chapel and Fish Market.
   - At that spot on Heron Park it's also hidden at 360 by 640, 667 by 375 and 844 by 390, but not at
     390 by 800 or 1280 by 800. Zooming out brings it back, and zooming in doesn't.
2. **With a phone on its side, or in a small low window, the notebook doesn't fit.**
   - Input: Open Harbor Kilometer at 667 by 375 with a touch screen, and work on to marking.
   - Right: Every button and figure is whole. README.md says that every page of the notebook fits a
     window 320 pixels wide, and this one is twice that.
   - Seen: The notebook is 319 pixels wide and its page is 377, so it scrolls sideways. "Pull the line
     taut" is cut to "Pull the li", and all three constants' names run out of their boxes. The
     marking page also overflows at 640 by 360 and 740 by 360, and fits at 844 by 390.
   - At 568 by 320, the ride's "Go and recalibrate" is 35 pixels wide. Its white words spill onto the
     pale paper and the next button, where they can't be read.
   - Unlike bug 2 of the first review, this happens with a mouse too. The marking page overflows at
     700 by 500, and at 640 by 400, which is 1280 by 800 zoomed to 200%. At 320 by 256, the notebook
     is 138 pixels wide and its page is 184.

### For the owner to decide

- README.md allows the legend to hide a label on a phone. In Old Town's debrief at 360 by 640, it
  covers the figures of two bends until she moves the map. The table still has them.

### What I tried

All of it was on the built page, in Chromium.

- **Screens:** every stage at eight sizes, most of them a phone's on its side; a whole day of each
  course by touch on an upright phone; resizing and zooming during a ride; dark mode, forced colors
  and reduced motion.
- **Controls:** keys with nothing focused, and held through a dialog or on leaving the course; Enter
  held on "Strike out"; both mouse buttons at once; right clicks, drags and a pinch over the trail
  while marking; clicks on the trail at four zooms; and sorting the bends before choosing one.
- **Odd days:** four minutes of riding in circles, with three nails among them; a ride along the
  start line, with the finish on it, for 0.00 m; a finish on the ride's last count, and one past it;
  and a marker on the last count, which has to be undone. Each ledger added up, and nothing slowed.
- **Saved bests:** text that's cut short, a negative best, and storage that's blocked. The page opened
  each time, and with storage blocked it said that it couldn't save.
