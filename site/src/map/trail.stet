// The track of the front wheel, which is red wherever a runner may not go.
import ../rules/ride { Sample }
import ../rules/rides { Rides }
import ./paths

pub view Trail(samples: [Sample], is_faint: Bool = false) {
  <path class="trail" class.faint={is_faint} d={paths.line(samples.map(sample => sample.point))}/>
  <path class="trail-off-limits" class.faint={is_faint} d={off_limits(samples)}/>
}

pub view KeptTrail(rides: Rides) {
  for stretch in rides.stretches() key stretch.first { <Trail samples={stretch.trail}/> }
}

// All but her latest ride are faint.
pub view FinishedTrails(rides: Rides, latest_number: Int) {
  for i, ride in rides.all key ride.logbook.first() {
    <Trail samples={ride.trail} is_faint={i + 1 < latest_number}/>
  }
}

fn off_limits(samples: [Sample]) -> Text {
  var path = ""
  for i in 1..samples.size {
    (from, to) = (samples[i - 1], samples[i])
    if to.off_limits_meters > from.off_limits_meters {
      path.add(paths.line([from.point, to.point]))
    }
  }

  path
}
