const size = vec2(800.0, 600.0)

test "the point under a gesture stays under it" {
  before = Camera { center: vec2(100.0, 50.0), scale: 4.0 }
  after = before.moved(
    Motion { x: 630.0, y: 90.0, dx: 30.0, dy: -10.0, scale: each(0.0, 1.0, 2.0, 1000.0) },
    size,
  )
  expect before.point_under(vec2(600.0, 100.0), size) == vec2(150.0, 0.0)
  expect (after.point_under(vec2(630.0, 90.0), size) - vec2(150.0, 0.0)).length() < 1e-9
}

test "a fitted box has a margin on its tighter side" {
  fitted = fitting((vec2(0.0, 0.0), vec2(304.0, 100.0)), size)
  expect fitted == Camera { center: vec2(152.0, 50.0), scale: 2.0 }
}

test "zooming out from the whole of Heron Park on a small phone doesn't zoom in" {
  phone = vec2(320.0, 310.0)
  whole = fitting((vec2(10.0, 0.0), vec2(680.0, 430.0)), phone)
  expect whole.moved(Motion { x: 160.0, y: 155.0, scale: 1.0 / 1.5 }, phone).scale <= whole.scale
}

test "a gesture never zooms the wrong way, or further than it asks" (scale: u8, zoom: u8) {
  before = Camera { center: vec2(0.0, 0.0), scale: 0.1 + F64(scale) / 5.0 }
  motion = Motion { x: 0.0, y: 0.0, scale: F64(zoom) / 100.0 }
  asked = before.scale * motion.scale
  expect min(before.scale, asked) <= before.moved(motion, size).scale <= max(before.scale, asked)
}

test "the camera slides only as far as the bicycle needs" {
  before = Camera { center: vec2(100.0, 50.0), scale: 4.0 }
  clearing = (vec2(0.0, 122.0), vec2(800.0, 558.0))
  expect before.showing(vec2(160.0, 20.0), clearing, size) == before

  // These put the hub 38 pixels inside the clearing's top left corner, and its bottom right.
  expect before.showing(vec2(0.0, 0.0), clearing, size).center == vec2(90.5, 35.0)
  expect before.showing(vec2(200.0, 120.0), clearing, size).center == vec2(109.5, 65.0)
}

test "in a clearing that's too small for the bicycle, its hub is in the middle" {
  before = Camera { center: vec2(100.0, 50.0), scale: 4.0 }
  clearing = (vec2(0.0, 280.0), vec2(800.0, 320.0))
  hub = vec2(100.0, each(0.0, 90.0))
  expect before.showing(hub, clearing, size).center == hub
}
