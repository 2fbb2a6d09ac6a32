import math { pi }
import ../fixtures/slow_search { Search }
import ../fixtures/streets { elbow, zigzag }
import ./courses { Course }

test "the line hugs the inside of a bend" {
  // That's two straights of 90 m, and a quarter circle of radius 5 m in 16 chords.
  expect (180.0 + 16.0 * 10.0 * (pi / 64.0).sin()).is_near(187.8508, 0.0001)
  expect TautLine(elbow(), elbow().end()).millimeters() == 187_850
}

test "the line goes around the cones" {
  // The radius is now 10.3 m, which makes the bend 16.17 m. To start and finish in line with the
  // cones is shortest, so the straights are still 90 m.
  coned = elbow(lane: :left_half)
  expect TautLine(coned, coned.end()).millimeters() / 10 == 19_617
}

test "the line crosses the road on a diagonal between opposite bends" {
  // The pivots are 82.46 m apart, so the tangent between their circles is 81.85 m long. It heads
  // 82.93° south of east, which makes each arc 7.24 m.
  expect TautLine(zigzag(), zigzag().end()).millimeters() / 10 == 27_632
}

test "the middle of a symmetrical street is halfway along its line" {
  line = TautLine(zigzag(), zigzag().end())
  middle = zigzag().end() / 2.0
  halfway = line.millimeters_at(zigzag(), middle)
  expect halfway / 10 == 13_816

  // Half a slice on is 2.5 m of road, and 2.519 m of the diagonal.
  expect line.millimeters_at(zigzag(), middle + 0.5) - halfway == 2519
}

test "the true finish is where the line reaches its distance" {
  // The line leaves the bend at y = 10, after 97.85 m.
  expect elbow().slice_at(progress_for(elbow(), 150)).center.y.is_near(62.149, 0.002)
}

test "on each course, the true finish is the first that would be certified" {
  course = each(Course.harbor, Course.old_town, Course.park)
  road = Street(course.plan())
  progress = progress_for(road, course.meters)
  expect TautLine(road, progress).millimeters() >= course.meters * 1000
  expect TautLine(road, progress - 0.0001).millimeters() < course.meters * 1000
}

// No claim says that the line is taut, and the 4 mm that's allowed below could hide a short course.
test "at the first finish that's certified, the slow search finds no way that's short" {
  course = each(Course.harbor, Course.old_town, Course.park)
  road = Street(course.plan())
  way = Search(road).shortest_way(road, progress_for(road, course.meters))
  expect way.meters >= F64(course.meters)
}

test "a finish on the start line makes a line of no length" {
  expect TautLine(elbow(), 0.0).millimeters() == 0
}

test "the line is as short as a slow search finds, wherever the finish is" (along: u8) {
  for road in [zigzag(), elbow(lane: :left_half), elbow(lane: :right_half)] {
    expect_shortest(road, Search(road), (F64(along) + 0.5) / 256.0 * road.end())
  }
}

test "the line is the shortest on each real course" {
  road = Street(each(Course.harbor, Course.old_town, Course.park).plan())
  search = Search(road)
  for part in 1..=12 {
    expect_shortest(road, search, road.end() * F64(part) / 12.01)
  }
}

test "the line is the shortest to every cell of each course, and on or beside every gate" {
  set_time_limit(5m)
  road = Street(each(Course.harbor, Course.old_town, Course.park).plan())
  search = Search(road)
  for cell in 0..road.slices.size - 1 {
    // Just into the first bend, the start and finish are all but parallel, and the ends creep.
    for along in [0.0, 0.00007, 0.02, 0.5, 0.99997] {
      expect_shortest(road, search, F64(cell) + along)
    }
  }

  expect_shortest(road, search, road.end())
}

test "the line keeps 30 cm from the curbs and cones that are drawn" (course: Course, along: u8) {
  road = Street(course.plan())
  points = TautLine(road, F64(along) / 255.0 * road.end()).points()
  for i in 1..points.size {
    for part in [0.0, 0.5, 1.0] {
      place = road.place_of(points[i - 1].mix(points[i], part), street.Place {
        progress: F64(i),
        offset: 0.0,
      })

      expect road.room_at(place) > -0.001
    }
  }
}

fn expect_shortest(road: Street, search: Search, progress: F64) {
  // The roadway's posts are rounded to millimeters, and the slices aren't.
  shortest = search.shortest_way(road, progress).meters
  expect F64(TautLine(road, progress).millimeters()).is_near(shortest * 1000.0, 4.0)
}
