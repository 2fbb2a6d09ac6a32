// The large map, which is both what the trainee sees and how she steers.
import icons { Icon }
import page
import vectors { vec2 }
import extra/gestures
import ../rules/calibration
import ../rules/plan { Point }
import ../rules/street { Street }
import ../rules/survey { Stage }
import ../state/handlebars
import ../state/placing
import ../state/session
import ../state/viewport
import ./dashboard { Dashboard, MiniMap }
import ./labels { Label }
import ./nails { Nails, Pin, nail_labels }
import ./pulled_line { Legend, PulledLine }
import ./rider { Rider }
import ./scenery { Scenery }
import ./signs { Checkpoints, CrossLine, Signs }
import ./trail { FinishedTrails, KeptTrail }

var pointers = gestures.Pointers()

pub view FieldMap() {
  var hovered: Point? = none

  live road = session.day.road
  live site = if session.day.is_calibrating() { none } else { some(session.day.course) }
  live stage = session.day.stage
  live on_street = street_labels(@road, @stage)
  live all_labels = @on_street + nail_labels()

  task measure {
    await page.watch_rect("#map", found => {
      if found is some(box) { viewport.resize(box.width, box.height) }
    })
  }

  task measure_clearing {
    await page.watch_rect("#clearing", found => {
      if found is some(box) and page.rect("#map") is some(map) {
        corner = vec2(box.x - map.x, box.y - map.y)
        viewport.set_clearing(corner, corner + vec2(box.width, box.height))
      }
    })
  }

  // A pointer that led her to the end of the ride mustn't go on to drag the map.
  task forget_pointers {
    restart on viewport.is_following()

    @pointers = gestures.Pointers()
  }

  <div class="frame">
    <svg
      id="map"
      class="land"
      class.steered={viewport.is_following()}
      viewBox={viewport.view_box}
      role="application"
      aria-label="Map"
      tabindex="0"
      on.pointerdown={press(event)}
      on.pointermove={
        @hovered = if event.touch { none } else { vec2(event.x, event.y) }
        drag(event)
      }
      on.pointerleave={@hovered = none}
      on.pointerup={lift(event)}
      on.pointercancel={cancel(event)}
      on.wheel.prevent={viewport.move(gestures.wheel(event, always_zooms: true))}
      on.keydown={viewport.move_by_key(event)}
    >
      <Scenery course={@site} daytime={session.day.daytime().round_to(1)}/>
      if not session.day.is_calibrating() { <Checkpoints road={@road}/> }
      <CrossLine road={@road} progress={0.0}/>
      if not session.day.is_on_foot() { <CrossLine road={@road} progress={@road.end()}/> }
      if @stage == :riding {
        <FinishedTrails rides={session.day.rides} latest_number={session.day.latest_ride_number()}/>
      } else if session.day.is_on_foot() {
        <KeptTrail rides={session.day.rides}/>
      }
      <Nails/>
      if session.report is some(report) {
        <PulledLine report={report} road={@road} rides={session.day.rides} others={@all_labels}/>
      } else {
        <Signs road={@road} shown={@all_labels}/>
      }
      if viewport.is_following() { <Rider hovered={@hovered}/> }
      <Pin/>
    </svg>
    <div class="instruments">
      if counter_reading() is some(reading) { <Dashboard reading={reading}/> }
      if session.day.stage == :riding and session.day.can_ride() { <MiniMap road={@road}/> }
    </div>
    if session.report is some(report) { <Legend report={report}/> }
    <div id="clearing"></div>
    <ZoomButtons/>
  </div>
}

// While a marker is being placed, the counter shows what it read there on that section's ride.
fn counter_reading() -> Int? {
  if not session.day.is_on_foot() { return session.day.ride.counter.reading() }
  if placing.point is none { return none }
  session.day.rides.comparison().locate(try placing.counts).reading
}

fn press(event: PointerEvent) {
  if event.button != 0 { return }
  @pointers.press(event)

  // A second finger makes it a pinch, which only zooms.
  if @pointers.count() > 1 {
    handlebars.let_go()
  } else if session.day.can_ride() {
    handlebars.press(vec2(event.x, event.y))
  }
}

fn drag(event: PointerEvent) {
  handlebars.drag(vec2(event.x, event.y))
  if @pointers.move(event) is some(motion) { viewport.move(motion) }
}

fn lift(event: PointerEvent) {
  handlebars.lift()
  is_tap = @pointers.lift(event)
  if is_tap {
    placing.move_near(viewport.point_under(vec2(event.x, event.y)))
  }
}

fn cancel(event: PointerEvent) {
  handlebars.let_go()
  @pointers.cancel(event)
}

view ZoomButtons() {
  <div class="zoom">
    if viewport.is_close_up {
      <button on.click={viewport.show_whole_course()}>"Whole course"</button>
    }
    <button class="icon" aria-label="Zoom out" on.click={viewport.zoom(1.0 / 1.5)}>
      <Icon name={icons.minus}/>
    </button>
    <button class="icon" aria-label="Zoom in" on.click={viewport.zoom(1.5)}>
      <Icon name={icons.plus}/>
    </button>
  </div>
}

fn street_labels(road: Street, stage: Stage) -> List<Label> {
  match stage {
    :morning | :afternoon => [
      labels.at_line(road, 0.0, "Near nail"),
      labels.at_line(road, road.end(), "Far nail · {calibration.straight_meters} m"),
    ]
    :riding => [labels.at_line(road, 0.0, "Start"), labels.at_line(road, road.end(), "End of ride")]
      + List.filled_by(
        road.bends.size,
        i => labels.at_bend(road, i, "{i + 1} {road.bends[i].name}"),
      )
    :marking | :debrief => [labels.at_line(road, 0.0, "Start")]
  }
}
