import vectors { vec2 }
import ../fixtures/streets { elbow, zigzag }

test "the limits of a bend are 30 cm inside its curbs" {
  bent = elbow()
  for slice in bent.slices[bent.bends[0].first..bent.bends[0].last + 1] {
    expect (slice.right_end() - vec2(90.0, 10.0)).length().is_near(5.0, 1e-9)
    expect (slice.left_end() - vec2(90.0, 10.0)).length().is_near(15.0, 1e-9)
  }
}

test "cones close half of the road at their corner, and none of it further off" {
  coned = elbow(lane: :left_half)
  apex = F64(coned.bends[0].apex())
  expect coned.room_at(Place { progress: apex, offset: 2.0 }).is_near(-2.3, 1e-9)
  expect coned.room_at(Place { progress: apex, offset: -2.0 }).is_near(1.7, 1e-9)
  expect coned.room_at(Place { progress: 1.0, offset: 2.0 }).is_near(3.0, 1e-9)
}

test "the limit itself is allowed, and 2 mm past it isn't" {
  side = each(-1.0, 1.0)
  expect not elbow().is_off_limits(Place { progress: 1.0, offset: 5.0 * side })
  expect elbow().is_off_limits(Place { progress: 1.0, offset: 5.002 * side })
}

test "a place is found again from its point" (along: u8, across: i8) {
  bent = zigzag()
  place = Place { progress: F64(along) / 255.0 * bent.end(), offset: F64(across) / 18.0 }
  found = bent.place_of(bent.point_at(place), Place { ..place, progress: place.progress + 2.0 })
  expect found.progress.is_near(place.progress, 1e-9) and found.offset.is_near(place.offset, 1e-9)
}

test "sections end between the bends" {
  bent = zigzag()
  centers = bent.checkpoints().map(i => bent.slices[i].center.map(F64.round))
  expect centers == [vec2(100.0, 50.0), vec2(200.0, 100.0)]
}
