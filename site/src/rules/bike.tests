import vectors { vec2 }
import ../fixtures/streets { elbow }
import ./courses { Course }

fn ridden_to(road: Street, x: F64, y: F64) -> Bike {
  var bike = Bike(road, Place { progress: 0.0, offset: 0.0 })
  for _ in 0..3000 {
    if not bike.step(road, :toward(vec2(x, y)), 28.0, 0.01) { return bike }
  }

  panic("the bicycle never stopped")
}

test "the bicycle stops at its target" {
  expect (ridden_to(elbow(), 60.0, 3.0).position - vec2(60.0, 3.0)).length() < 0.15
}

test "a target just past the curb leaves it on the limit" {
  bike = ridden_to(elbow(), 60.0, 5.8)
  expect bike.position.y.is_near(5.0, 1e-9) and not elbow().is_off_limits(bike.place)
}

test "steering squarely at the curb mounts it, as far as the wall" {
  bike = ridden_to(elbow(), 5.0, 40.0)
  expect bike.position.y.is_near(7.5, 1e-9) and elbow().is_off_limits(bike.place)
}

fn leaves_the_road(road: Street, from: Place, target: Point) -> Bool {
  var bike = Bike(road, from)
  while bike.step(road, :toward(target), 28.0, 0.01) and not road.is_off_limits(bike.place) {}
  road.is_off_limits(bike.place)
}

test "a target on the road beyond a sharp corner doesn't take it over the cones" {
  // This is 59 m away, on the far side of North Wall.
  from = Place { progress: 208.0, offset: -1.0 }
  expect not leaves_the_road(Street(Course.old_town.plan()), from, vec2(237.1, 73.9))
}

fn on_the_road(road: Street, progress: F64, across: u8) -> Place {
  slice = road.slice_at(progress)
  Place { progress, offset: plan.mix(slice.left_limit, slice.right_limit, F64(across) / 255.0) }
}

test "no target on the road takes it off the road" (
  course: Course,
  from_side: u8,
  to_side: u8,
  along: u8,
  slices_on: i8,
) {
  road = Street(course.plan())
  for part in 0..8 {
    progress = (F64(part) + F64(along) / 255.0) / 8.0 * road.end()
    target = on_the_road(road, (progress + F64(slices_on)).clamp(0.0, road.end()), to_side)
    expect not leaves_the_road(road, on_the_road(road, progress, from_side), road.point_at(target))
  }
}

test "it can't back out of the start" {
  expect ridden_to(elbow(), -30.0, 0.0).position.x.is_near(0.0, 1e-9)
}

test "a tap of a key turns it by about a degree, on the spot" {
  var bike = Bike(elbow(), Place { progress: 0.0, offset: 0.0 })
  for _ in 0..8 { _ = bike.step(elbow(), :by_hand(false, :right), 28.0, 0.01) }
  expect bike.aim.y.asin().to_degrees().is_near(1.0, 0.1)
  expect bike.position == vec2(0.0, 0.0)
}
