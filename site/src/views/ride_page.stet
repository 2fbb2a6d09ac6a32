// The notebook's page for the ride along the course.
import ../rules/comparison { Comparison }
import ../state/session
import ./compared_rides { ComparedRides }
import ./prose { Prose }
import ./questions
import ./sections { FinishedRides, Sections }

pub view RidePage() {
  live logbooks = session.day.rides.all.map(ride => ride.logbook)
  live bends = session.day.road.bends
  live is_finished = session.day.ride.is_finished

  if not @is_finished {
    <Brief/>
    <Sections logbook={session.day.ride.logbook} bends={@bends}/>
  } else {
    <h2>"That’s the ride done"</h2>
    <p>"The finish is somewhere behind you. Before you work out where, check the counter again."</p>
    if session.day.can_add_ride() {
      <p class="muted">
        "Or add a ride first, to find your mistakes. You keep the shortest of each section."
      </p>
    }
  }
  if @logbooks.size > 1 {
    <ComparedRides compared={Comparison(@logbooks)} bends={@bends}/>
    <p class="muted">
      "A section is kept even if you cut its corner, unless you strike out that ride."
    </p>
  }
  if @is_finished and @logbooks.size == 1 {
    <Sections logbook={@logbooks[0]} bends={@bends}/>
  } else if not @logbooks.is_empty() {
    <FinishedRides
      logbooks={@logbooks}
      bends={@bends}
      can_strike={session.day.can_strike_course_ride()}
      on.strike={session.strike_course_ride(value)}
    />
  }
  <footer>
    <button on.click={await questions.start_over()}>"Start over"</button>
    <button disabled={not session.day.can_add_ride()} on.click={session.add_ride()}>
      "Add a ride"
    </button>
    <button
      class.primary={@is_finished}
      disabled={not session.day.can_go_on()}
      on.click={await questions.recalibrate()}
    >
      "Go and recalibrate"
    </button>
  </footer>
}

view Brief() {
  number = session.day.latest_ride_number()

  if number > 1 { <p class="eyebrow">"Ride {number}"</p> }
  <h2>"Ride the runner’s line"</h2>
  <p>
    "Hug the inside of each bend, then sight the next one and ride "
    <strong>"dead straight"</strong>
    " at it. Every meter you waste is a meter missing from the course."
  </p>
  <ul class="muted">
    <li>
      <b>"Click"</b>
      " to ride to a spot, or "
      <b>"hold"</b>
      " to lead the bicycle. Point close by to go slowly."
    </li>
    <li>
      <kbd>"↑"</kbd>
      " pedals, "
      <kbd>"←"</kbd> " "
      <kbd>"→"</kbd>
      " steer, and "
      <kbd>"↓"</kbd>
      " brakes."
    </li>
    <li>
      <Prose text="Brush a curb or the cones, and you’ll follow them at the legal 30 cm. Steer hard beyond them, and you’ll go over."/>
    </li>
  </ul>
}
