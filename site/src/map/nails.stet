// The markers on the map, and the one that's about to be placed.
import ../rules/report { Nail }
import ../state/placing
import ../state/session
import ../state/viewport
import ../views/figures { marker_name }
import ./labels { Label }
import ./paths
import ./signs { CrossLine }

pub view Nails() {
  <g class="nails">
    for nail in session.day.nails key nail.meters {
      <CrossLine road={session.day.road} progress={progress_at(nail)}/>
    }
  </g>
}

pub fn nail_labels() -> List<Label> {
  day = session.day
  day.nails.map(
    nail => labels.at_line(
      day.road,
      progress_at(nail),
      marker_name(nail.meters, day.course.meters),
      tone: if nail.meters == day.course.meters { :dark } else { :accent },
      group: :nails,
    )
  )
}

fn progress_at(nail: Nail) -> F64 {
  session.day.rides.at_count(session.day.road, nail.counts).place.progress
}

pub view Pin() {
  if placing.point is some(point) {
    <g class="pin" transform={paths.pinned(point, viewport.meters_per_pixel)}>
      <path d="M0,0L-10,-19A12,12 0 1 1 10,-19Z" fill="#d94f1e" stroke="#fff" stroke-width="2"/>
      <circle cy="-25.5" r="4.5" fill="#fff"/>
    </g>
  }
}
