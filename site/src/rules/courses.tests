import ./street { Street }
import ./taut_line { TautLine }

test "each race ends after its last bend, with road to spare" {
  course = each(Course.harbor, Course.old_town, Course.park)
  road = Street(course.plan())
  last_bend = road.bends[road.bends.size - 1]
  expect TautLine(road, F64(last_bend.last)).millimeters() < (course.meters - 50) * 1000
  expect TautLine(road, road.end()).millimeters() > (course.meters + 50) * 1000
}

test "the markers end with the finish" {
  expect Course.harbor.markers() == [250, 500, 750, 1000]
  expect Course.old_town.markers() == [500, 1000, 1500]
  expect Course.park.markers() == [500, 1000, 1500, 2000]
}
