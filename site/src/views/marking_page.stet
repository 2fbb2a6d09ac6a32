// The notebook's page for choosing a constant, and placing the markers and the finish.
import icons { Icon }
import ../rules/calibration { Basis, Method, millimeters_for }
import ../rules/report { Constants }
import ../rules/survey { constant_of }
import ../state/placing
import ../state/session
import ./clicks { Clicks }
import ./figures { marker_name }
import ./prose { Prose }

pub view MarkingPage() {
  constants = session.day.constants() else return

  <h2>"Nail down the course"</h2>
  if session.day.rides.all.size > 1 {
    <p class="muted">"Counts from the start run along the sections that you kept."</p>
  }
  <MethodChoice/>
  if session.day.next_marker() is some(distance) {
    <NextMarker distance={distance} constants={constants}/>
  } else {
    <p>"Once the line is pulled, there’s no moving the nails."</p>
  }
  <ul class="nails" aria-label="Nails so far">
    for nail in session.day.nails key nail.meters {
      <li class="badge">
        <Prose text="{marker_name(nail.meters, session.day.course.meters)} at {nail.counts.with_commas()}"/>
      </li>
    }
  </ul>
  <footer>
    <UndoButton/>
    <NailButton/>
    <button
      class.primary={session.day.can_go_on()}
      disabled={not session.day.can_go_on()}
      on.click={session.go_on()}
    >
      "Pull the line taut"
    </button>
  </footer>
}

view MethodChoice() {
  method = session.day.method
  morning = constant_of(session.day.morning) else return
  afternoon = constant_of(session.day.afternoon) else return

  <fieldset>
    <legend>"Counts per km. More counts make a longer course."</legend>
    for basis in Basis.all {
      <label>
        <input
          type="radio"
          name="basis"
          aria-label={basis.label}
          checked={basis == method.basis}
          disabled={not session.day.can_choose()}
          on.change={session.choose(Method { ..method, basis })}
        />
        <span>
          {basis.label} " " <strong>{basis.constant(morning, afternoon).with_commas()}</strong>
        </span>
      </label>
    }
  </fieldset>
  <label>
    <input
      type="checkbox"
      checked={method.has_safety_factor}
      disabled={not session.day.can_choose()}
      on.change={session.choose(Method { ..method, has_safety_factor: checked })}
    />
    "Add the 0.1% safety factor"
  </label>
  <button class="back" disabled={not session.day.can_go_back()} on.click={session.go_back()}>
    "Back to the straight"
  </button>
  if not session.day.can_choose() {
    <p class="muted">"To change the constant or the safety factor, or go back, undo every nail."</p>
  }
}

view NextMarker(distance: Int, constants: Constants) {
  due = session.day.counts_due() else return

  <p class="sum">
    <Prose text="{distance.with_commas()} m at {constants.working.with_commas()} per km, rounded up:"/>
    <strong><Prose text="{due.with_commas()} counts from the start"/></strong>
  </p>
  <form on.submit={drive_nail()}>
    <ExtraCounts constant={constants.plain}/>
    <p role="status" class.danger={problem() is not none}>
      <Prose text={problem() else position(constants)}/>
    </p>
  </form>
}

view UndoButton() {
  var clicks = Clicks()

  <button
    class="icon"
    aria-label="Undo a nail"
    title="Undo a nail"
    disabled={session.day.nails.is_empty()}
    on.click={if not @clicks.is_repeat(event) { session.pull_up_marker() }}
  >
    <Icon name={icons.undo_2}/>
  </button>
}

view NailButton() {
  var clicks = Clicks()

  <button
    class="nail"
    class.primary={not session.day.can_go_on()}
    disabled={problem() is not none}
    on.click={if not @clicks.is_repeat(event) { drive_nail() }}
  >
    match session.day.next_marker() {
      none => "Every nail is in"
      some(distance) if distance == session.day.course.meters => "Nail the finish"
      some(distance) => <Prose text="Nail the {distance.with_commas()} m marker"/>
    }
  </button>
}

fn drive_nail() {
  if placing.counts is some(counts) { session.place_marker(counts) }
}

view ExtraCounts(constant: Int) {
  <p class="muted">
    <Prose text="Rode wide? Add about {constant / 1000} counts for each meter you think you’ve wasted so far, or click your trail on the map."/>
  </p>
  <div class="extra">
    <label>
      "Extra counts"
      <input autocomplete="off" value={placing.typed_extra} on.input={placing.type_extra(value)}/>
    </label>
    for by in [-10, -1, 1, 10, 100] {
      <button type="button" on.click={placing.nudge(by)}>
        if by < 0 { "−{-by}" } else { "+{by}" }
      </button>
    }
  </div>
}

fn problem() -> Text? {
  counts = placing.counts else return "Enter a whole number of up to five digits, or 0."
  match try session.day.refusal(counts) {
    :not_past_previous => "A nail has to go past the start, and past the nail before it."
    :beyond_ride => {
      ended = if session.day.rides.all.size == 1 { "ride ended" } else { "kept sections end" }
      "Your {ended} at {session.day.rides.kept_total().with_commas()} counts."
    }
  }
}

fn position(constants: Constants) -> Text {
  counts = placing.counts else return ""
  "That’s {counts.with_commas()} counts, or {figures.meters(millimeters_for(counts, constants.plain) / 10)} m by your wheel."
}
