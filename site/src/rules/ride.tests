import vectors { vec2 }
import ../fixtures/streets { cool, ride_through, zigzag }
import ../fixtures/tracks { Style, Tracked, ride_all_of }
import ./bike { Turn }
import ./courses { Course }
import ./plan { Plan }
import ./rides { Rides }

fn straight() -> Street {
  Street(Plan { start: vec2(0.0, 0.0), end: vec2(300.0, 0.0), half_width: 5.3 })
}

test "300 m on a cold tire is 3,383 counts, at any frame rate" {
  // 300 / 2.096 × 260 / 11 is 3,383.07.
  ride = ride_through(straight(), [(300.0, 0.0)], frame: each(0.004, 0.017, 0.1))
  expect ride.is_finished and ride.logbook.readings == [5000, 8383]
}

test "a tire that's 20 degrees warmer makes 9 fewer" {
  warm = Conditions { ..cool, start_celsius: 30.0, end_celsius: 30.0 }
  expect ride_through(straight(), [(300.0, 0.0)], conditions: warm).counts() == 3374
}

test "the tire warms as she rides, and doesn't cool if she turns back" {
  // On average it's 10 degrees warmer, so there are 3,383.07 / 1.0013 counts.
  warming = Conditions { ..cool, end_celsius: 30.0 }
  expect ride_through(straight(), [(300.0, 0.0)], conditions: warming).counts() == 3378
  turned_back = ride_through(straight(), [(150.0, 0.0), (30.0, 0.0)], conditions: warming)
  expect turned_back.celsius().is_near(20.0, 0.02)
}

test "the counter goes on adding when she doubles back, and a checkpoint is noted only once" {
  ride = ride_through(zigzag(), [
    (100.0, 0.0), (100.0, 60.0), (100.0, 40.0), (100.0, 100.0), (200.0, 100.0),
  ])
  expect ride.now.meters.is_near(340.0, 1.0)
  expect ride.logbook.sections().size == 2
  expect ride.splits[1].meters.is_near(150.0, 0.3)
}

test "a count leads back to where it clicked" {
  rides = Rides([ride_through(straight(), [(300.0, 0.0)])])
  expect rides.at_count(straight(), 0).point.x == 0.0
  expect rides.at_count(straight(), 1300).point.x.is_near(115.28, 1e-4)
  expect rides.at_count(straight(), 3383).meters.is_near(299.994, 1e-3)
}

test "a click beside the trail picks the count there, unless it's out of reach" {
  // 115.28 m is 1,300 counts, and at full speed the trail's samples are about five counts apart.
  rides = Rides([ride_through(straight(), [(300.0, 0.0)])])
  expect rides.count_near(vec2(115.28, 2.9), 3.0) is some(1297..=1302)
  expect rides.count_near(vec2(115.28, 3.1), 3.0) is none
  expect rides.count_near(vec2(-1.0, 0.0), 3.0) == 0
  expect rides.count_near(vec2(301.0, 0.0), 3.0) == 3383
}

test "every count of every course leads back to where the wheel was" {
  road = Street(each(Course.harbor, Course.old_town, Course.park).plan())
  style = each(Style.down_the_middle, Style.over_the_curbs, Style.doubling_back)
  expect worst_miss(road, ride_all_of(road, style)) < 0.003
}

type Move = aim(i8, i8) | pedal(Turn)
type Moves = List<(Move, u8)> where it.size <= 12

test "every count leads back to the wheel, however she steers through a bend" (moves: Moves) {
  road = zigzag()
  var tracked = Tracked(road)
  tracked.steer(road, :toward(vec2(89.0, 0.0)), 900)
  for (move, frames) in moves {
    steering: Steering = match move {
      :aim(x, y) => :toward(vec2(97.0, 3.0) + vec2(F64(x), F64(y)) / 8.0)
      :pedal(turn) => :by_hand(true, turn)
    }

    tracked.steer(road, steering, frames)
  }

  tracked.ride_the_rest(road, :down_the_middle)
  expect worst_miss(road, tracked) < 0.003
}

// The most meters by which any count's point, place or distance differs from the wheel's own track.
fn worst_miss(road: Street, tracked: Tracked) -> F64 {
  rides = Rides([tracked.ride])
  var worst = 0.0
  for counts in 0..=tracked.ride.counts() {
    wheel = tracked.at_click(counts)
    found = rides.at_count(road, counts)
    for miss in [
      (found.point - wheel.point).length(),
      (road.point_at(found.place) - wheel.point).length(),
      (found.meters - wheel.meters).abs(),
    ] {
      expect miss.is_finite()
      worst = max(worst, miss)
    }
  }

  worst
}

test "only the meters on the sidewalk are off limits" {
  ride =
    ride_through(straight(), [(50.0, 0.0), (50.0, 7.0), (80.0, 7.0), (80.0, 0.0), (300.0, 0.0)])
  expect ride.now.off_limits_meters.is_near(34.0, 0.5)
}

test "wherever she steers, she stays between the walls and never jumps" (targets: List<(u8, i8)>) {
  road = zigzag()
  var ride = Ride(road, 0.0, 0, cool)
  for (x, y) in targets[..min(targets.size, 8)] {
    for _ in 0..30 {
      before = ride.now.point
      _ = ride.advance(road, :toward(vec2(F64(x), F64(y))), 0.1)
      expect ride.now.place.offset.abs() <= 7.5 and (ride.now.point - before).length() <= 3.0
    }
  }
}
