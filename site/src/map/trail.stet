// The track of the front wheel, which is red wherever a runner may not go.
import ../rules/ride { Sample }
import ./paths

pub view Trail(samples: [Sample]) {
  <path class="trail" d={paths.line(samples.map(sample => sample.point))}/>
  <path class="trail-off-limits" d={off_limits(samples)}/>
}

fn off_limits(samples: [Sample]) -> Text {
  var path = ""
  for i in 1..samples.size {
    (from, to) = (samples[i - 1], samples[i])
    if to.off_limits_meters > from.off_limits_meters {
      path.add(paths.line([from.point, to.point]))
    }
  }

  path
}
