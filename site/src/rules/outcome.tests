import ../fixtures/tracks { Tracked }
import ./courses { Course }

fn bend_with(centimeters: Int, off_limits: Int) -> Lengths {
  Lengths { ridden: 10_000, line: 10_000 + centimeters, off_limits }
}

test "a loss is red from 10 cm, whether or not she left the roadway" {
  off_limits = each(0, 1, 500)
  expect [0, -9, -10].map(figure => outcome(bend_with(figure, off_limits)))
    == [:neither, :neither, :lost]
  expect not [0, -9, -10].any(figure => is_false_gain(bend_with(figure, off_limits)))
}

test "a gain is green only after a cut" {
  expect outcome(bend_with(58, 0)) == :neither and is_false_gain(bend_with(58, 0))
  expect outcome(bend_with(1, 1)) == :gained and not is_false_gain(bend_with(1, 1))
}

// Rides along one limit of the roadway from end to end, but for a trip over the curb at one slice.
fn bends_along(course: Course, is_left: Bool, trip_at: F64? = none) -> List<Lengths> {
  road = Street(course.plan())
  var tracked = Tracked(road), trip = trip_at
  while not tracked.ride.is_finished {
    progress = tracked.ride.bike.place.progress
    if trip is some(at) and progress >= at {
      tracked.steer(
        road,
        :toward(road.slice_at(progress).point(if is_left { -7.5 } else { 7.5 })),
        200,
      )
      trip = none
    }

    ahead = road.slice_at(min(progress + 1.0, road.end()))
    tracked.steer(road, :toward(if is_left { ahead.left_end() } else { ahead.right_end() }), 2)
  }

  nail = Nail { meters: course.meters, counts: tracked.ride.counts() }
  Report(road, Rides([tracked.ride]), [nail], Constants { plain: 11_277, working: 11_289 }).bends
}

test "a ride along either limit of any course has no green bend, though it has gains" {
  bends = bends_along(each(Course.harbor, Course.old_town, Course.park), each(true, false))
  expect bends.all(bend => bend.off_limits == 0 and outcome(bend) != :gained)
  expect bends.any(is_false_gain)
}

test "hugging Fish Market's inside curb is plain, even after leaving the roadway at Chapel" {
  chapel = Street(Course.harbor.plan()).bends[4]
  bends = bends_along(:harbor, true, trip_at: F64(chapel.last))
  expect bends[4].off_limits > 0
  expect gain(bends[5]) >= 58 and outcome(bends[5]) == :neither
}
