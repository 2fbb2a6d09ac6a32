// The large map, which is both what the trainee sees and how she steers.
import page
import vectors { vec2 }
import ../rules/calibration
import ../rules/street { Street }
import ../state/handlebars
import ../state/session
import ../state/viewport
import ./dashboard { Dashboard, MiniMap }
import ./rider { Rider }
import ./scenery { Scenery }
import ./signs { BendSign, Checkpoints, CrossLine }

pub view FieldMap() {
  live road = session.day.road
  live site = if session.day.is_calibrating() { none } else { some(session.day.course) }

  task measure {
    await page.watch_rect("#map", found => {
      if found is some(box) { viewport.resize(box.width, box.height) }
    })
  }

  <div class="frame">
    <svg
      id="map"
      class="land"
      viewBox={viewport.view_box}
      role="application"
      aria-label="Map"
      tabindex="0"
      on.pointerdown={press(event)}
      on.pointermove={handlebars.drag(vec2(event.x, event.y))}
      on.pointerup={handlebars.lift()}
      on.pointercancel={handlebars.let_go()}
    >
      <Scenery course={@site} daytime={session.day.daytime().round_to(1)}/>
      if session.day.is_calibrating() {
        <StraightSigns road={@road}/>
      } else {
        <CourseSigns road={@road}/>
      }
      <Rider/>
    </svg>
    <Dashboard reading={session.day.ride.counter.reading()}/>
    if session.day.stage == :riding and session.day.can_ride() { <MiniMap road={@road}/> }
  </div>
}

fn press(event: PointerEvent) {
  if event.button == 0 and session.day.can_ride() { handlebars.press(vec2(event.x, event.y)) }
}

view StraightSigns(road: Street) {
  <CrossLine road={road} progress={0.0} words="Near nail"/>
  <CrossLine road={road} progress={road.end()} words="Far nail · {calibration.straight_meters} m"/>
}

view CourseSigns(road: Street) {
  <Checkpoints road={road}/>
  <CrossLine road={road} progress={0.0} words="Start"/>
  if session.day.stage == :riding {
    <CrossLine road={road} progress={road.end()} words="End of ride"/>
    for i, bend in road.bends key i {
      <BendSign road={road} index={i} words="{i + 1} {bend.name}"/>
    }
  }
}
