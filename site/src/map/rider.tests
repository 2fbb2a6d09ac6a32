import random
import test_tabs { BoundingBox, BrowserTab, css, wait }
import ../rules/courses { Course }
import ../rules/street { Street }
import ../rules/taut_line { TautLine }
import ../steps/looking { map_view }
import ../steps/opening { open_course }
import ../steps/riding { calibrate, click_map, stops_down_the_middle }

with test_tabs

fn is_within(box: BoundingBox, outer: BoundingBox) -> Bool {
  outer.x <= box.x <= outer.x + outer.width - box.width
    and outer.y <= box.y <= outer.y + outer.height - box.height
}

fn around(box: BoundingBox, pixels: F64) -> BoundingBox {
  BoundingBox {
    x: box.x - pixels,
    y: box.y - pixels,
    width: box.width + 2.0 * pixels,
    height: box.height + 2.0 * pixels,
  }
}

// These are whatever is drawn over the map, except the empty boxes that lay it out.
const panels = "main > :first-child :not(#map, #map *, svg *, .instruments, #clearing)"

// A box leaves out the width of a stroke, and the bicycle's widest is 5 pixels.
fn the_bicycle_is_in_sight(tab: BrowserTab) {
  (map, bicycle) = (tab.bounding_box("Map"), around(tab.bounding_box(css(".rider")), 2.5))
  boxes = tab.bounding_boxes(css(panels))
  expect is_within(bicycle, map) and boxes.filter(panel => panel.overlaps(bicycle)) == []
  expect boxes.all(panel => is_within(panel, map))
}

fn is_in_sight(tab: BrowserTab, point: Point) -> Bool {
  map = tab.bounding_box("Map")
  shown = map_view(tab)
  pixel = (point - shown.corner) * (map.width / shown.size.x)
  spot = BoundingBox { x: map.x + pixel.x, y: map.y + pixel.y, width: 1.0, height: 1.0 }
  is_within(spot, map) and not tab.bounding_boxes(css(panels)).any(panel => panel.overlaps(spot))
}

// Points that are this far apart along the shortest line, and short of its end.
fn stops_along(course: Course, meters: F64) -> List<Point> {
  road = Street(course.plan())
  points = TautLine(road, road.end()).points()
  var stops = List<Point>(), left = meters
  for i in 1..points.size - 1 {
    length = (points[i] - points[i - 1]).length()
    while left < length {
      stops.push(points[i - 1].mix(points[i], left / length))
      left += meters
    }

    left -= length
  }

  stops
}

fn calibrate_in_sight(tab: BrowserTab) {
  for _ in 0..2 {
    tab.click("Ride straight to the far nail")
    for _ in 0..12 {
      wait(500ms)
      the_bicycle_is_in_sight(tab)
    }
  }

  tab.click("Go to the start")
}

fn zoom_and_turn_the_phone(tab: BrowserTab, width: Int, height: Int) {
  for button in ["Zoom in", "Zoom out", "Zoom out", "Zoom in"] {
    before = map_view(tab)
    tab.tap(button)
    wait(1s)
    expect map_view(tab) != before
    the_bicycle_is_in_sight(tab)
  }

  // Its side is made long enough for a window that README.md allows.
  tab.resize(if height > width { max(height, 568) } else { height }, width)
  the_bicycle_is_in_sight(tab)
  tab.resize(width, height)
}

test "on a phone, she sees the bicycle and the road ahead at every stop" {
  set_time_limit(30m)
  (course, width, height) = each(
    (Course.park, 390, 664),
    (Course.old_town, 360, 640),
    (Course.harbor, 320, 550),
    (Course.harbor, 568, 320),
  )
  tab = open_course(course: course, window: (width, height), is_touch: true)
  calibrate_in_sight(tab)

  // She taps 14 m ahead, and can see 21 m.
  stops = stops_along(course, 7.0)
  for i in 1..stops.size - 1 by 2 {
    the_bicycle_is_in_sight(tab)
    expect is_in_sight(tab, stops[i]) and is_in_sight(tab, stops[i + 1])
    tab.finger_down("Map", stops[i].x, stops[i].y)
    tab.finger_up()
    wait(1500ms)
    if i % 50 == 25 { zoom_and_turn_the_phone(tab, width, height) }
  }

  expect tab.count(css(".counter, .celsius, .gap, .mini-map")) == 4
  expect tab.count(css(".readings tbody tr")) == course.plan().corners.size - 1
}

// Draws a window that README.md allows. Half are as low as it allows, and many are narrow.
fn change_window(tab: BrowserTab, edit dice: random.Rng) {
  (width, height) = if dice.below(2) == 0 { (320, 550) } else { (568, 320) }
  tab.resize(width + dice.below(10).pow(3), height + dice.below(2) * dice.below(500))
}

// Six notches go from the least zoom to the most.
fn zoom_by_wheel(tab: BrowserTab, notches: Int) {
  for _ in 0..notches.abs() {
    tab.scroll_by("Map", 0.0, if notches > 0 { -100.0 } else { 100.0 })
  }
}

fn watch(tab: BrowserTab, frames: Int) {
  for _ in 0..frames {
    wait(100ms)
    the_bicycle_is_in_sight(tab)
  }
}

test "nothing hides the bicycle on the straight, in any window and at any zoom or speed" {
  set_time_limit(10m)
  is_touch = each(true, false)
  var dice = random.new(if is_touch { 1 } else { 2 })
  tab = open_course(window: (320, 550), is_touch: is_touch)
  for _ in 0..2 {
    tab.click("Ride straight to the far nail")
    for _ in 0..12 {
      change_window(tab, edit dice)
      zoom_by_wheel(tab, dice.below(10) - 4)
      watch(tab, 5)
    }
  }

  expect tab.is_enabled("Go to the start")
}

test "nothing hides the bicycle on a course, in any window and whichever way it points" {
  set_time_limit(30m)

  // Old Town has the tallest small map.
  (course, is_touch) = each((Course.old_town, true), (Course.harbor, false))
  var dice = random.new(if is_touch { 3 } else { 4 })
  tab = open_course(course: course, is_touch: is_touch)
  calibrate(tab, "Go to the start")
  for i, stop in stops_down_the_middle(course, 35.0) {
    // She aims from further out in a large window, where the next stop is in view.
    zoom_by_wheel(tab, -4)
    tab.resize(1280, 800)
    click_map(tab, stop.x, stop.y)
    change_window(tab, edit dice)
    zoom_by_wheel(tab, dice.below(7))
    for _ in 0..3 {
      watch(tab, 2)
      wait(700ms)
    }

    // Now and then she turns right around, on the spot.
    if i % 10 == 9 {
      tab.key_down("left")
      watch(tab, 35)
      tab.key_up("left")
    }
  }

  expect tab.count(css(".readings tbody tr")) == course.plan().corners.size - 1
}
