// The debrief's drawing. A string is laid along the kept sections, and pulled tight from start to
// finish.
import ../rules/outcome { Outcome, outcome }
import ../rules/plan { Point, Slice }
import ../rules/report { Report, gain }
import ../rules/ride { Sample }
import ../rules/rides { Rides }
import ../rules/street { Street }
import ../rules/taut_line
import ../state/frames { each_frame, prefers_stillness }
import ../state/viewport
import ../views/figures { signed_meters }
import ./labels { Label, Tone }
import ./paths
import ./signs { Signs }

const pulling_seconds = 2.8

// The part of the string that's on the move at any moment.
const wave = 0.25

// The slack string has a piece for each stretch, so that it doesn't bridge the gap between two
// rides. Its points are for those of the line, from `first` on.
data Piece { first: Size, points: List<Point> }

// Its labels appear as the string is pulled, and give way to the `others` on the map.
pub view PulledLine(report: Report, road: Street, rides: Rides, others: List<Label>) {
  var pulled = if prefers_stillness() { 1.0 } else { 0.0 }

  live taut = report.line.points()
  live slack = slack_pieces(rides, road, report.finish, @taut.size)
  live figures = bend_labels(report, road)
  live figures_shown = (@pulled * F64(@figures.size)).to_int_clamped(0, @figures.size)

  // Where the finish would be on a course of exactly its distance.
  live true_finish = road.slice_at(taut_line.progress_for(road, report.advertised_meters))
  live last_label: List<Label> = if @pulled == 1.0 {
    [true_label(@true_finish, road, report)]
  } else {
    []
  }

  task pull {
    run while @pulled < 1.0

    await each_frame(seconds => { @pulled = min(@pulled + seconds / pulling_seconds, 1.0) })
  }

  for piece in @slack key piece.first {
    string = tighten(piece, @taut, @pulled)
    <path class="between" d={paths.polygon(piece.points + string.reversed())}/>
    <path class="string" d={paths.line(string)}/>
  }
  if @pulled == 1.0 {
    ends = [@true_finish.point(-road.half_width), @true_finish.point(road.half_width)]
    <path class="true-finish" d={paths.line(ends)}/>
  }
  <Signs road={road} shown={others + @figures[..@figures_shown] + @last_label}/>
}

fn bend_labels(report: Report, road: Street) -> List<Label> {
  List.filled_by(report.bends.size, i => {
    bend = report.bends[i]
    labels.at_bend(road, i, label(i, gain(bend)), tone: tone_for(outcome(bend)))
  })
}

// A small map has room only for the figure.
fn label(index: Size, gained: Int) -> Text {
  figure = signed_meters(gained)
  if viewport.meters_per_pixel > 1.3 { figure } else { "{index + 1}: {figure} m" }
}

table tone_for(found: Outcome) -> Tone {
  :lost    => :lost
  :gained  => :gained
  :neither => :plain
}

// The true finish's label is across the road from hers, which may be very near.
fn true_label(slice: Slice, road: Street, report: Report) -> Label {
  Label {
    at: slice.point(-road.half_width),
    away: -slice.right,
    words: "True {report.advertised_meters.with_commas()} m",
    tone: :line,
    group: :ends,
  }
}

// A point of the ride for each of the line's `count`: where she first passed each slice, and the
// finish. A chalk line between two stretches has a point in both.
fn slack_pieces(rides: Rides, road: Street, finish: Sample, count: Size) -> List<Piece> {
  var pieces = List<Piece>()
  for stretch in rides.stretches() {
    first = if stretch.first == 0 { 0 } else { road.checkpoints()[stretch.first - 1] }
    if first >= count - 1 { break }
    var points = List<Point>()
    for sample in stretch.trail {
      while first + points.size < count - 1 and sample.place.progress >= F64(first + points.size) {
        points.push(sample.point)
      }
    }

    pieces.push(Piece { first, points })
  }

  pieces[pieces.size - 1].points.push(finish.point)
  pieces
}

fn tighten(slack: Piece, taut: [Point], pulled: F64) -> List<Point> {
  List.filled_by(slack.points.size, along => {
    i = slack.first + along
    looseness = 1.0 - (pulled * (1.0 + wave) - F64(i) / F64(taut.size)) / wave
    taut[i].mix(slack.points[along], looseness.clamp(0.0, 1.0))
  })
}

pub view Legend(report: Report) {
  <p class="legend">
    <span class="key-ride">"Your ride"</span>
    <span class="key-line">"The taut line"</span>
    if report.bends.any(bend => bend.off_limits > 0) {
      <span class="key-off-limits">"Off the course"</span>
    }
  </p>
}
