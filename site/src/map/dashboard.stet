// What she can see from the saddle: the counter, the thermometer and how close she's riding.
import icons { Icon }
import ../rules/plan { clearance }
import ../rules/street { Street }
import ../state/session
import ./paths

pub view Dashboard(reading: Int) {
  <div class="dashboard">
    <div class="counter" role="img" aria-label="The counter reads {reading}">
      for i, digit in reading.zero_pad(6).bytes key i { <span>{Char(digit)}</span> }
    </div>
    if session.day.is_in_the_saddle() {
      <p class="celsius">
        <Icon name={icons.thermometer_sun}/>"{session.day.ride.celsius().to_fixed(0)} °C"
      </p>
      if session.day.stage == :riding { <Gap/> }
    }
  </div>
}

view Gap() {
  (road, place) = (session.day.road, session.day.ride.bike.place)

  if road.is_off_limits(place) {
    <p class="gap off-limits">"Off the course!"</p>
  } else {
    <p class="gap" class.tight={road.room_at(place) < 0.25}>
      "{(road.room_at(place) + clearance).to_fixed(1)} m from the edge"
    </p>
  }
}

pub view MiniMap(road: Street) {
  live route = paths.line(road.slices.map(slice => slice.center))
  live bounds = road.bounds()
  (low, high) = (@bounds.0 - 25.0, @bounds.1 + 25.0)
  position = session.day.ride.bike.position

  <svg
    class="mini-map"
    viewBox="{low.x} {low.y} {high.x - low.x} {high.y - low.y}"
    aria-hidden="true"
  >
    <path d={@route}/>
    <circle cx={position.x} cy={position.y} r="16"/>
  </svg>
}
