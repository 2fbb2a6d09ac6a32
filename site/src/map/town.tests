import ../rules/street { Place }

test "no house or tree hides any of the road" {
  course = each(Course.harbor, Course.old_town, Course.park)
  road = Street(course.plan())
  town = Town(road, course)
  expect town.trees.size > 100 and town.houses.is_empty() == (course == :park)
  for i in 0..road.slices.size * 2 {
    for offset in [-road.half_width, 0.0, road.half_width] {
      point = road.point_at(Place { progress: F64(i) / 2.0, offset })
      expect not town.houses.any(house => house.covers(point, 0.0))
      expect town.trees.all(tree => (tree.center - point).length() > tree.radius)
    }
  }
}
