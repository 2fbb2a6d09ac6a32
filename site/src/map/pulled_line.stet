// The debrief's drawing. A string is laid along the ride, and pulled tight from start to finish.
import ../rules/outcome { Outcome, outcome }
import ../rules/plan { Point }
import ../rules/report { Report, gain }
import ../rules/ride { Ride, Sample }
import ../rules/street { Street }
import ../rules/taut_line
import ../state/frames { each_frame, prefers_stillness }
import ../state/viewport
import ../views/figures { signed_meters }
import ./paths
import ./signs { BendSign, Sign, Tone }

const pulling_seconds = 2.8

// The part of the string that's on the move at any moment.
const wave = 0.25

pub view PulledLine(report: Report, road: Street, ride: Ride) {
  var pulled = if prefers_stillness() { 1.0 } else { 0.0 }

  live taut = report.line.points()
  live slack = slack_points(ride.trail, report.finish, @taut.size)

  task pull {
    run while @pulled < 1.0

    await each_frame(seconds => { @pulled = min(@pulled + seconds / pulling_seconds, 1.0) })
  }

  string = tighten(@slack, @taut, @pulled)

  <path class="between" d={paths.polygon(@slack + string.reversed())}/>
  <path class="string" d={paths.line(string)}/>
  if @pulled == 1.0 {
    <TrueFinish road={road} meters={report.advertised_meters}/>
  }
  <g class="bend-signs">
    for i, bend in report.bends if @pulled >= F64(i + 1) / F64(report.bends.size) key i {
      <BendSign road={road} index={i} words={label(i, gain(bend))} tone={tone_for(outcome(bend))}/>
    }
  </g>
}

// A small map has room only for the figure.
fn label(index: Size, gained: Int) -> Text {
  figure = signed_meters(gained)
  if viewport.meters_per_pixel > 1.3 { figure } else { "{index + 1}: {figure} m" }
}

table tone_for(found: Outcome) -> Tone {
  :lost    => :lost
  :gained  => :gained
  :neither => :plain
}

// Where the finish would be on a course of exactly its distance. Its label is across the road from
// hers, which may be very near.
view TrueFinish(road: Street, meters: Int) {
  slice = road.slice_at(taut_line.progress_for(road, meters))
  (left, right) = (slice.point(-road.half_width), slice.point(road.half_width))

  <path class="true-finish" d={paths.line([left, right])}/>
  <Sign at={left} away={-slice.right} words="True {meters.with_commas()} m" tone={:line}/>
}

// A point of the ride for each point of the line: where she first passed each slice, and the
// finish.
fn slack_points(trail: [Sample], finish: Sample, count: Size) -> List<Point> {
  var points = List<Point>()
  for sample in trail {
    while points.size < count - 1 and sample.place.progress >= F64(points.size) {
      points.push(sample.point)
    }
  }

  points.push(finish.point)
  points
}

fn tighten(slack: [Point], taut: [Point], pulled: F64) -> List<Point> {
  List.filled_by(taut.size, i => {
    looseness = 1.0 - (pulled * (1.0 + wave) - F64(i) / F64(taut.size)) / wave
    taut[i].mix(slack[i], looseness.clamp(0.0, 1.0))
  })
}

pub view Legend(report: Report) {
  <p class="legend">
    <span class="key-ride">"Your ride"</span>
    <span class="key-line">"The taut line"</span>
    if report.bends.any(bend => bend.off_limits > 0) {
      <span class="key-off-limits">"Off the course"</span>
    }
  </p>
}
