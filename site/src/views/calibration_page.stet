// The notebook's page for the morning's calibration, and for the afternoon's.
import ../rules/calibration { straight_meters }
import ../rules/counter { Logbook }
import ../rules/survey { constant_of }
import ../state/handlebars
import ../state/session
import ./prose { Prose }
import ./readings { Entry, Readings }

// Careful rides of the straight differ by no more counts than this.
const usual_spread = 3

pub view CalibrationPage() {
  live rides: List<Logbook> = session.day.calibration_rides()
  live is_morning = session.day.stage == :morning

  if @is_morning { <MorningBrief/> } else { <AfternoonBrief/> }
  <button
    class.primary={not session.day.can_go_on()}
    disabled={not session.day.can_ride()}
    on.click={ride_to_nail()}
  >
    "Ride straight to the far nail"
  </button>
  <p class="muted">
    "Or steer for practice: click or hold on the map, or use the arrow keys. Every wobble adds counts."
  </p>
  <Readings
    label="Calibration rides"
    heading="Ride"
    entries={entries(@rides)}
    empty="No rides yet."
    can_strike={true}
    on.strike={session.strike_calibration_ride(value)}
  />
  <Constant rides={@rides}/>
  <footer>
    <button
      class.primary={session.day.can_go_on()}
      disabled={not session.day.can_go_on()}
      on.click={session.go_on()}
    >
      if @is_morning { "Go to the start" } else { "Mark the course" }
    </button>
  </footer>
}

view MorningBrief() {
  <h2>"Learn your counter"</h2>
  <p>
    <Prose text="The counter knows only clicks. Two nails by the river are exactly {straight_meters} m apart. "/>
    "Ride between them "
    <strong>"two to four times"</strong>
    " to find how many counts make a kilometer."
  </p>
}

view AfternoonBrief() {
  course = session.day.course
  constant = constant_of(session.day.morning) else return

  <h2>"The day has warmed"</h2>
  <p>
    <Prose text="It’s {(course.afternoon_celsius - course.morning_celsius).to_fixed(0)} degrees warmer, and the tire has swelled. "/>
    <Prose text="This morning a kilometer was {constant.with_commas()} counts. "/>
    "Ride the straight " <strong>"two to four times"</strong> " to see what it is now."
  </p>
}

view Constant(rides: [Logbook]) {
  constant = constant_of(rides) else return
  counts = rides.map(Logbook.whole_ride).sorted()
  spread = counts[counts.size - 1] - counts[0]

  <p class="sum">
    <Prose text="{counts.sum().with_commas()} counts in {(rides.size * straight_meters).with_commas()} m, rounded up:"/>
    <strong><Prose text="{constant.with_commas()} counts per km"/></strong>
  </p>
  if spread > usual_spread {
    <p class="alert warning" role="status">
      <Prose text="These rides differ by {spread} counts. Strike out the longest, and ride it again."/>
    </p>
  }
}

fn ride_to_nail() {
  road = session.day.road
  handlebars.ride_to(road.slice_at(road.end()).center)
}

fn entries(rides: [Logbook]) -> List<Entry> {
  List.filled_by(rides.size, index => {
    ride = rides[index]
    Entry {
      index,
      name: "Ride {index + 1}",
      from: ride.first(),
      to: ride.latest(),
      counts: ride.whole_ride(),
    }
  })
}
