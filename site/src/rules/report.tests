import ../fixtures/slow_search { Search, Way }
import ../fixtures/streets { ride_through, zigzag }
import ../fixtures/tracks { Imprint, Style, Tracked, ride_all_of, three_rides }
import ./courses { Course }
import ./plan { Point, Slice }
import ./ride { Ride }
import ./street { Place }

// The cold tire makes 11,276.9 counts to the kilometer.
const constants = Constants { plain: 11_277, working: 11_289 }

fn down_the_middle() -> Ride {
  ride_through(zigzag(), [(100.0, 0.0), (100.0, 100.0), (200.0, 100.0)])
}

fn report_at(ride: Ride, counts: Int) -> Report {
  Report(
    zigzag(),
    Rides([ride]),
    [Nail { meters: 50, counts: 565 }, Nail { meters: 250, counts }],
    constants,
  )
}

fn is_about(figure: Int, expected: Int) -> Bool { (figure - expected).abs() <= 30 }

test "a ride down the middle measures the full distance, and the course fails" {
  // 2,823 counts are 250.33 m. The square ride is 300 m from end to end, and the line 276.33 m.
  // The bicycle stops up to 15 cm before each of the two corners.
  report = report_at(down_the_middle(), 2823)
  expect report.bends.sum(bend => bend.ridden) == 25_033
  expect report.verdict == :short and is_about(report.length, 25_033 - 2367)
  expect (report.safety, report.placing, report.tire) == (33, 0, 0)
  expect report.bends.size == 2 and report.bends.all(bend => is_about(gain(bend), -1183))
  expect report.markers.map(marker => marker.actual) == [5010, report.length]
}

test "one count can decide it" {
  ride = down_the_middle()
  enough = 3000 + 200.partition_point(more => report_at(ride, 3000 + more).verdict == :short)
  expect 0 <= report_at(ride, enough).margin() < 9
  expect -9 <= report_at(ride, enough - 1).margin() < 0
  expect is_about(report_at(ride, enough).placing, 2367 - 33)
}

test "a course that's shown as exactly 0.3% or 1% long gets the better grade" {
  // These lines are 180.543 m and 171.703 m.
  (meters, counts, length, grade) =
    each((180, 2191, 18_054, Verdict.spot_on), (170, 2072, 17_170, Verdict.safe))
  report = Report(zigzag(), Rides([down_the_middle()]), [Nail { meters, counts }], constants)
  expect report.length == length and report.verdict == grade
}

test "a ride over the sidewalks measures less than the distance, and the course passes" {
  corners = [
    (87.0, 4.9), (87.5, 7.3), (90.0, 7.4), (92.6, 9.5), (107.4, 90.0), (107.4, 91.0), (110.0, 92.6),
    (200.0, 95.0),
  ]
  report = report_at(ride_through(zigzag(), corners), 2816)
  expect report.bends.sum(bend => bend.ridden) < 25_000
  expect report.verdict != :short
  expect gain(report.bends[0]) > 0 and report.bends[0].off_limits > 0
}

test "a constant that's too small shows as the tire's doing" {
  warm = Constants { plain: 11_250, working: 11_250 }
  report = Report(zigzag(), Rides([down_the_middle()]), [Nail { meters: 80, counts: 900 }], warm)
  expect (report.length, report.safety, report.tire) == (7980, 0, -20)
}

test "a bend beyond the finish is left out" {
  expect report_at(down_the_middle(), 1900).bends.size == 1
  expect report_at(down_the_middle(), 0).length == 0
}

test "every bend of every course agrees with the wheel's track and the slow search" {
  course = each(Course.harbor, Course.old_town, Course.park)
  road = Street(course.plan())
  tracked =
    ride_all_of(road, each(Style.down_the_middle, Style.over_the_curbs, Style.doubling_back))
  nail = Nail { meters: course.meters, counts: tracked.ride.counts() - 300 }
  report = Report(road, Rides([tracked.ride]), [nail], constants)
  expect report.bends.size == course.plan().corners.size

  finish = tracked.at_click(nail.counts)
  way = Search(road).shortest_way(road, progress_of(finish.point, road))
  var wheel_before = tracked.track[0], line_before = 0.0
  for i, bend in report.bends {
    (wheel, line) = if i == report.bends.size - 1 {
      (finish, way.meters)
    } else {
      chalk = road.slices[road.checkpoints()[i]]
      (wheel_at(chalk, tracked), meters_to(chalk, way))
    }

    expect is_rounded(bend.ridden, wheel.meters - wheel_before.meters)
    expect is_rounded(bend.off_limits, wheel.off_limits_meters - wheel_before.off_limits_meters)
    expect is_rounded(bend.line, line - line_before)
    (wheel_before, line_before) = (wheel, line)
  }
}

test "with three rides, every bend agrees with the wheel's track on the ride that's kept" {
  course = each(Course.harbor, Course.old_town, Course.park)
  road = Street(course.plan())
  tracked = three_rides(road)

  // Without the first ride, some of the sections that are kept go over the curbs.
  counted = tracked[each(0, 1)..]
  rides = Rides(counted.map(one => one.ride))
  nail = Nail { meters: course.meters, counts: rides.kept_total() - 300 }
  report = Report(road, rides, [nail], constants)
  expect report.bends.size == road.bends.size
  expect counted.size == 3 or report.bends.any(bend => bend.off_limits > 0)

  chalk = road.checkpoints().map(slice => road.slices[slice])
  for i, bend in report.bends {
    kept = counted.min_by(one => one.ride.logbook.sections()[i]) else panic("there's no ride")
    from = if i == 0 { kept.track[0] } else { wheel_at(chalk[i - 1], kept) }
    to = if i == chalk.size - 1 {
      kept.at_click(kept.ride.counts() - 300)
    } else {
      wheel_at(chalk[i], kept)
    }

    expect is_rounded(bend.ridden, to.meters - from.meters)
    expect is_rounded(bend.off_limits, to.off_limits_meters - from.off_limits_meters)
  }
}

test "a marker anywhere on a course is measured along the shortest line" {
  road = Street(each(Course.harbor, Course.old_town, Course.park).plan())
  tracked =
    ride_all_of(road, each(Style.down_the_middle, Style.over_the_curbs, Style.doubling_back))
  nails = List.filled_by(400, i => Nail {
    meters: i + 1,
    counts: (tracked.ride.counts() - 1) * (i + 1) / 400,
  })

  progresses = nails.map(nail => progress_of(tracked.at_click(nail.counts).point, road))
  way = Search(road).shortest_way(road, progresses[399])
  for i, marker in Report(road, Rides([tracked.ride]), nails, constants).markers[..399] {
    expect is_rounded(marker.actual, meters_to(road.slice_at(progresses[i]), way))
  }
}

test "a finish that's nailed while she doubles back is judged where it stands" {
  // She turns around at 80 m, so 70 m by the wheel is 70 m along, but 100 m is only 60.
  ride =
    ride_through(zigzag(), [(80.0, 0.0), (40.0, 0.0), (100.0, 0.0), (100.0, 100.0), (200.0, 100.0)])
  nails = [Nail { meters: 70, counts: 790 }, Nail { meters: 100, counts: 1128 }]
  report = Report(zigzag(), Rides([ride]), nails, constants)
  expect report.verdict == :short and is_about(report.length, 6000)
  expect report.markers.map(marker => marker.actual) == [7005, report.length]
}

// A figure is cut to whole centimeters, and the line and the trail are each good to 3 mm or so.
fn is_rounded(figure: Int, meters: F64) -> Bool { F64(figure).is_near(meters * 100.0, 1.6) }

fn progress_of(point: Point, road: Street) -> F64 {
  near = road.slices.find_where(slice => (slice.center - point).length() < 10.0)
    else panic("that's off the street")
  road.place_of(point, Place { progress: F64(near), offset: 0.0 }).progress
}

fn wheel_at(cut: Slice, tracked: Tracked) -> Imprint {
  (step, part) = first_crossing(cut, tracked.track.map(imprint => imprint.point))
  tracked.track[step].toward(tracked.track[step + 1], part)
}

fn meters_to(cut: Slice, way: Way) -> F64 {
  (leg, part) = first_crossing(cut, way.points)
  legs = List.filled_by(leg + 1, i => (way.points[i + 1] - way.points[i]).length())
  legs[..leg].sum() + legs[leg] * part
}

// The leg of a path that first goes over a cut across the street, and how far along that leg.
fn first_crossing(cut: Slice, path: [Point]) -> (Size, F64) {
  for i in 0..path.size - 1 {
    (behind, ahead) =
      ((cut.center - path[i]).cross(cut.right), (path[i + 1] - cut.center).cross(cut.right))
    if behind < 0.0 or ahead <= 0.0 { continue }
    part = behind / (behind + ahead)
    if (path[i].mix(path[i + 1], part) - cut.center).length() < 10.0 { return (i, part) }
  }

  panic("the path never crosses there")
}
