// The notebook's page for the ride along the course.
import ../rules/counter { Logbook }
import ../rules/plan { Bend }
import ../state/session
import ./prose { Prose }
import ./readings { Entry, Readings }

pub view RidePage() {
  live logbook = session.day.ride.logbook
  live bends = session.day.road.bends
  live is_finished = session.day.ride.is_finished

  if @is_finished {
    <h2>"That’s the ride done"</h2>
    <p>"The finish is somewhere behind you. Before you work out where, check the counter again."</p>
  } else {
    <Brief/>
  }
  <Readings
    label="Sections of the ride"
    heading="Section"
    entries={entries(@logbook, @bends)}
    empty="The counter is read at each chalk line."
  />
  if @logbook.readings.size > 1 {
    <p class="sum">
      <span>
        if @is_finished { "The whole ride" } else { "So far" }
        ", {@logbook.latest().with_commas()} − {@logbook.first().with_commas()}:"
      </span>
      <strong><Prose text="{@logbook.whole_ride().with_commas()} counts"/></strong>
    </p>
  }
  <footer>
    <button on.click={await start_over()}>"Start over"</button>
    <button class.primary={@is_finished} disabled={not @is_finished} on.click={session.go_on()}>
      "Go and recalibrate"
    </button>
  </footer>
}

view Brief() {
  <h2>"Ride the runner’s line"</h2>
  <p>
    "Hug the inside of each bend, then sight the next one and ride "
    <strong>"dead straight"</strong>
    " at it. Every meter you waste is a meter missing from the course."
  </p>
  <ul class="muted">
    <li>
      <b>"Click"</b>
      " to ride to a spot, or "
      <b>"hold"</b>
      " to lead the bicycle. Point close by to go slowly."
    </li>
    <li>
      <kbd>"↑"</kbd>
      " pedals, "
      <kbd>"←"</kbd> " "
      <kbd>"→"</kbd>
      " steer, and "
      <kbd>"↓"</kbd>
      " brakes."
    </li>
    <li>
      <Prose text="Brush a curb or the cones, and you’ll follow them at the legal 30 cm. Steer hard beyond them, and you’ll go over."/>
    </li>
  </ul>
}

fn start_over() {
  if await session.confirm(
    "Start this ride over?",
    "You’ll keep the morning’s calibration.",
    "Back to the start",
  ) {
    session.ride_again()
  }
}

fn entries(logbook: Logbook, bends: [Bend]) -> List<Entry> {
  sections = logbook.sections()
  List.filled_by(sections.size, index => Entry {
    index,
    name: "{index + 1} {bends[index].name}",
    from: logbook.readings[index],
    to: logbook.readings[index + 1],
    counts: sections[index],
  })
}
