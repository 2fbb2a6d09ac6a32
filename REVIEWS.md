# Reviews

## 2027-01-08, of a3e3a99

Two small bugs. I found no wrong count, length or verdict, and no panic.

### Bugs, worst first

1. **"Start over" doesn't name the ride that it drops, when that's her only one left.**
   - Input: On Harbor Kilometer, calibrate, and ride the shortest line (12,230 counts). Add a ride,
     and finish it down the middle. Choose "Strike out Ride 2", and then "Start over", as she might
     to ride the bad one again.
   - Right: The question says that ride 1 will go. README.md says, "If she strikes out her latest
     ride, 'Start over' drops the latest that's left, and its question gives that ride's number."
   - Seen: It asks "Start this ride over? You’ll keep the morning’s calibration.", with no number,
     while the counter still shows the end of ride 2. "Back to the start" then drops her good ride,
     which can't be got back.
2. **On a touch screen, the page doesn't fit 320 pixels.**
   - Input: Open Harbor Kilometer at 320 by 640, with a touch screen (`add_touch_screen()` in a
     test). Work on to marking.
   - Right: Nothing overflows. The ticket says that "the page still fits 320 pixels", and a screen
     that narrow is a phone's.
   - Seen: The page is 326 pixels wide and scrolls sideways, and the fifth step at the top is cut
     off. That's on Harbor Kilometer alone. On the marking page, "Afternoon" also runs out of its
     box, there and on Heron Park. With a mouse, the same window fits.

### For the owner to decide

README.md gives each of these, so none is a bug.

- One click strikes out a finished ride of the course, with no question and no undo. "Start over"
  asks before it loses the same work.
- A spoiled morning calibration can't be mended once she's at the start, and "Ride it again" keeps
  it. She has to leave the course, and lose her rides.
- After "Ride it again", the counter runs backward. I saw it go from 148,154 to 124,168.

### What I tried

- **The built page in Chromium, by mouse, keys and touch:** days of one to three rides; going back
  with a nail in, after undoing it, in the middle of a ride and after a spoiled one; double clicks
  and taps on the buttons that turn a page, nail or strike out; a pointer let go off the map; odd
  extra counts; and a finish four counts from the start.
- **The proved rules, on that page:** Finishes one count apart gave 999.90 m, which failed, and
  1,000.02 m, which passed. The drawn string had the certificate's length. It kept within 1.5 cm of
  limits that I worked out from the plan with true arcs.
- **In page tests:** three rides of each course on a touch screen, and bests that were better, worse
  and short, with a second tab open and with storage full.
- **On the rules:** 90 random rides, over all three courses. The bicycle always came to rest, and
  the 30 that aimed only at the road or its curbs recorded nothing off it. On 27 random days of one
  to three rides, with finishes on and beside every chalk line, each length agreed with the slow
  search to 1.5 cm.
- **The claims:** In a scratch copy I made four slips at once, and all 221 claims were still proved.
  I didn't run the tests on them. README.md now calls these four things only tested.
  - `latest_ride_number` ignored a ride that's under way, so "Start over" would drop a finished one.
  - `kept_split` read a section's end from the next section's ride.
  - `Survey.advance` cleared three calibration rides on listing a fourth.
  - `can_go_on` refused the debrief without the safety factor.
