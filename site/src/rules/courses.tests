import ./plan { Corner, Lane, Point }
import ./roadway { Post }
import ./street { Street }
import ./taut_line { TautLine }

test "each race ends after its last bend, with road to spare" {
  course = each(Course.harbor, Course.old_town, Course.park)
  road = Street(course.plan())
  last_bend = road.bends[road.bends.size - 1]
  expect TautLine(road, F64(last_bend.last)).millimeters() < (course.meters - 50) * 1000
  expect TautLine(road, road.end()).millimeters() > (course.meters + 50) * 1000
}

test "no course has more cells than the tape's proof covers" {
  expect Course.all.all(course => Street(course.plan()).roadway.gates.size - 1 <= 3000)
}

test "the markers end with the finish" {
  expect Course.harbor.markers() == [250, 500, 750, 1000]
  expect Course.old_town.markers() == [500, 1000, 1500]
  expect Course.park.markers() == [500, 1000, 1500, 2000]
}

// These tests work out the roadway from the plan's corners alone, without its slices.
test "on every bend, the posts are 30 cm inside the curbs or cones" {
  drawn = each(Course.harbor, Course.old_town, Course.park).plan()
  road = Street(drawn)
  for i, rounded in drawn.corners {
    (pivot, inward) = pivot_of(drawn, i)
    gates = road.roadway.gates[road.bends[i].first..road.bends[i].last + 1]
    for gate in gates {
      for (post, side) in [(gate.left, -1.0), (gate.right, 1.0)] {
        edge = if closes(rounded.lane, side) { 0.0 } else { drawn.half_width }
        radius = rounded.radius - (edge - 0.3) * side * inward
        expect (in_meters(post) - pivot).length().is_near(radius, 0.001)
      }
    }

    // The cells' straight sides stand in for the curve, and cut up to 0.13% off its radius.
    for j in 1..gates.size {
      (from, to) = (in_meters(gates[j - 1].left), in_meters(gates[j].left))
      expect (from.mix(to, 0.5) - pivot).length() > (from - pivot).length() * 0.9987 - 0.001
    }
  }
}

test "on every straight, the posts are 30 cm inside the curbs or the tapering cones" {
  drawn = each(Course.harbor, Course.old_town, Course.park).plan()
  (road, points) = (Street(drawn), points_of(drawn))
  for i in 0..points.size - 1 {
    heading = (points[i + 1] - points[i]).normalize_or_zero()
    first = road.bends.get(i - 1)?.last else 0
    last = road.bends.get(i)?.first else (road.slices.size - 1)
    for gate in road.roadway.gates[first..last + 1] {
      for (post, side) in [(in_meters(gate.left), -1.0), (in_meters(gate.right), 1.0)] {
        edge = drawn.half_width * part_open(drawn, i, post, side)
        expect heading.cross(post - points[i]).is_near((edge - 0.3) * side, 0.001)
      }
    }
  }
}

test "the roadway runs from the plan's start to its end, with a checkpoint between each two bends" {
  drawn = each(Course.harbor, Course.old_town, Course.park).plan()
  (road, points) = (Street(drawn), points_of(drawn))
  middles = road.roadway.gates.map(gate => in_meters(gate.left).mix(in_meters(gate.right), 0.5))
  expect (middles[0] - drawn.start).length() < 0.001
  expect (middles[middles.size - 1] - drawn.end).length() < 0.001
  for i in 1..drawn.corners.size {
    halfway = pivot_of(drawn, i - 1).0.mix(pivot_of(drawn, i).0, 0.5)
    heading = (points[i + 1] - points[i]).normalize_or_zero()

    // A checkpoint is on a gate, and those are up to 5 m apart.
    expect (middles[road.checkpoints()[i - 1]] - halfway).dot(heading).abs() <= 2.5
  }
}

fn in_meters(post: Post) -> Point { vec2(F64(post.x), F64(post.y)) / 1000.0 }

fn points_of(drawn: Plan) -> List<Point> {
  [drawn.start] + drawn.corners.map(rounded => rounded.at) + [drawn.end]
}

// A side is -1 for the left and 1 for the right.
fn closes(lane: Lane, side: F64) -> Bool {
  lane == if side > 0.0 { :left_half } else { :right_half }
}

// The center of a corner's curve, which is on its bisector, and the side that it's on.
fn pivot_of(drawn: Plan, i: Int) -> (Point, F64) {
  (points, rounded) = (points_of(drawn), drawn.corners[i])
  back = (points[i] - rounded.at).normalize_or_zero()
  onward = (points[i + 2] - rounded.at).normalize_or_zero()
  sine = onward.cross(back)
  (rounded.at + (back + onward) * (rounded.radius / sine.abs()), sine.sign())
}

// Cones stay on the center line for 10 m from their bend, and reach the curb at 30 m. Between two
// bends that close the same side, they never leave it.
fn part_open(drawn: Plan, straight: Int, point: Point, side: F64) -> F64 {
  points = points_of(drawn)
  heading = (points[straight + 1] - points[straight]).normalize_or_zero()
  coned = [straight - 1, straight].filter(i => closes(drawn.corners.get(i)?.lane else :full, side))
  match coned {
    [] => 1.0
    [i] => (((point - pivot_of(drawn, i).0).dot(heading).abs() - 10.0) / 20.0).clamp(0.0, 1.0)
    else => 0.0
  }
}
