// The markers on the map, and the one that's about to be placed.
import ../state/placing
import ../state/session
import ../state/viewport
import ../views/figures { marker_name }
import ./paths
import ./signs { CrossLine }

pub view Nails() {
  day = session.day

  <g class="nails">
    for nail in day.nails key nail.meters {
      <CrossLine
        road={day.road}
        progress={day.ride.at_count(day.road, nail.counts).place.progress}
        words={marker_name(nail.meters, day.course.meters)}
        tone={if nail.meters == day.course.meters { :dark } else { :accent }}
      />
    }
  </g>
  if placing.point is some(point) {
    <g class="pin" transform={paths.pinned(point, viewport.meters_per_pixel)}>
      <path d="M0,0L-10,-19A12,12 0 1 1 10,-19Z" fill="#d94f1e" stroke="#fff" stroke-width="2"/>
      <circle cy="-25.5" r="4.5" fill="#fff"/>
    </g>
  }
}
