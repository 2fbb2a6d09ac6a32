import vectors { vec2 }
import ../fixtures/streets { either_side, ride_through, zigzag }
import ../fixtures/tracks { three_rides }
import ./courses { Course }

fn is_at(sample: Sample, x: F64, y: F64) -> Bool { (sample.point - vec2(x, y)).length() < 0.2 }

test "each stretch ends on its own ride's side of the chalk line" {
  [near, far] = either_side().stretches() else panic("there aren't two stretches")
  expect (near.ride, near.first, near.end) == (0, 0, 1)
  expect (far.ride, far.first, far.end) == (1, 1, 2)
  expect is_at(near.trail[0], 0.0, 0.0) and is_at(near.trail[near.trail.size - 1], 96.0, 50.0)
  expect is_at(far.trail[0], 104.0, 50.0) and is_at(far.trail[far.trail.size - 1], 200.0, 96.0)
}

test "one count leads over the gap at a chalk line, and the gap isn't measured" {
  (rides, road) = (either_side(), zigzag())
  chalk = rides.comparison().kept()[0]
  expect is_at(rides.at_count(road, chalk), 96.0, 50.0)
  expect is_at(rides.at_count(road, chalk + 1), 104.0, 50.0)

  // A count is 89 mm, and each ride's reading drops a part of one.
  expect 0 < rides.rolled_to(road, chalk + 1).ridden - rides.rolled_to(road, chalk).ridden < 178
  expect (rides.splits()[2].ridden - (142_083 + 142_000)).abs() < 300
}

test "a click finds only the kept sections, and stays on its own side of a gap" {
  (rides, road) = (either_side(), zigzag())
  expect rides.count_near(vec2(104.0, 30.0), 3.0) is none
  expect rides.count_near(vec2(96.0, 70.0), 3.0) is none
  (x, y) = each((96.0, 30.0), (96.0, 50.0), (104.0, 50.0), (104.0, 70.0))
  counts = rides.count_near(vec2(x, y), 20.0) else panic("the click missed")
  expect (rides.at_count(road, counts).point - vec2(x, y)).length() < 0.6
}

test "a lone ride's one stretch is its whole trail" {
  ride = either_side().all[0]
  expect Rides([ride]).stretches() == [Stretch { ride: 0, first: 0, end: 2, trail: ride.trail }]
}

test "a trip over the curb counts for nothing, however soon it comes after a kept section" {
  // The first ride heads for the curb just before the chalk line, and reaches it just after.
  targets = [(95.3, 4.0), (95.3, 49.9), (92.8, 51.6), (96.0, 60.0), (96.0, 104.0), (200.0, 104.0)]
  (road, tripped) = (zigzag(), ride_through(zigzag(), targets))
  rides = Rides([tripped, either_side().all[1]])

  // Its whole trail has no sample on the line, and so blurs the trip across it.
  expect at_reading(tripped.trail, road, tripped.logbook.readings[1]).off_limits_meters > 0.001
  for counts in 0..=rides.kept_total() { expect rides.rolled_to(road, counts).off_limits == 0 }
}

test "every count of three rides leads back to the wheel, on a section that's kept" {
  set_time_limit(120s)
  road = Street(each(Course.harbor, Course.old_town, Course.park).plan())
  tracked = three_rides(road)
  rides = Rides(tracked.map(one => one.ride))
  expect Set.of(rides.stretches().map(stretch => stretch.ride)).size == 3

  var counts = 0
  for section in 0..road.checkpoints().size {
    kept = tracked.min_by(one => one.ride.logbook.sections()[section]) else panic("there's no ride")
    readings = kept.ride.logbook.readings
    for reading in readings[section] + 1..=readings[section + 1] {
      counts += 1
      (wheel, found) = (kept.at_click(reading - readings[0]), rides.at_count(road, counts))
      expect (found.point - wheel.point).length() < 0.003
      expect (road.point_at(found.place) - wheel.point).length() < 0.003
    }
  }

  expect counts == rides.kept_total()
}
