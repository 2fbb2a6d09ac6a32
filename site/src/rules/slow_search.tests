// Finds the shortest way by trying every straight leg between two ends of openings, and from each
// end to the start and finish. It shares no code with the funnel, which it checks.
import ./funnel { Opening }
import ./plan { Point, Slice }
import ./street { Street }

// The best way to its last point, which is on this opening.
pub data Way { opening: Int, points: List<Point>, meters: F64 }

// There's a way to each end of each opening, so one search serves for any finish.
pub data Search { openings: List<Opening> = [], ways: List<Way> = [] }

pub fn Search.new(road: Street) -> Search {
  var search = Search {}
  for slice in road.slices {
    search.openings.push(between_limits(slice))
    search.ways.append(ways_to_last(search.openings, search.ways))
  }

  search
}

pub fn Search.shortest_way(self, road: Street, progress: F64) -> Way {
  last = progress.floor().to_int_clamped(0, @openings.size - 2) + 1
  finish = between_limits(road.slice_at(progress))
  (openings, earlier) = (@openings[..last] + [finish], @ways[..last * 2])
  ends = ways_to_last(openings, earlier)
  var best = if ends[0].meters < ends[1].meters { ends[0] } else { ends[1] }
  for way in earlier { try_leg(edit best, openings, way, foot(finish, way.end())) }
  best
}

fn between_limits(slice: Slice) -> Opening {
  Opening { left: slice.left_end(), right: slice.right_end() }
}

fn Way.end(self) -> Point { @points[@points.size - 1] }

fn ways_to_last(openings: [Opening], earlier: [Way]) -> List<Way> {
  last = openings[openings.size - 1]
  [last.left, last.right].map(end => {
    var best = Way { opening: openings.size - 1, points: [end], meters: F64.infinity() }
    start = Way { opening: 0, points: [foot(openings[0], end)], meters: 0.0 }
    try_leg(edit best, openings, start, end)
    for way in earlier { try_leg(edit best, openings, way, end) }
    best
  })
}

fn foot(line: Opening, point: Point) -> Point {
  span = line.right - line.left
  line.left + span * ((point - line.left).dot(span) / span.dot(span)).clamp(0.0, 1.0)
}

// Goes on from a way to a point of the last opening, unless that misses an opening in between.
fn try_leg(edit best: Way, openings: [Opening], way: Way, to: Point) {
  (from, last) = (way.end(), openings.size - 1)
  for i in way.opening + 1..last {
    if (to - from).cross(openings[i].left - from) > 1e-7
        or (to - from).cross(openings[i].right - from) < -1e-7 {
      return
    }
  }

  meters = way.meters + (to - from).length()
  if meters < best.meters {
    best = Way { opening: last, points: way.points + [to], meters }
  }
}
