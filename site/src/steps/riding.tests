// Rides the bicycle, and works through the day's stages.
import test_tabs { BrowserTab, wait }
import ../fixtures/routes { Route }
import ../rules/courses { Course }
import ../rules/plan { Point }
import ../rules/street { Street }
import ../rules/taut_line { TautLine }
import ./opening { open_course }

// Clicks a point of the map, which is given in meters.
pub fn click_map(tab: BrowserTab, x: F64, y: F64) {
  tab.point_at("Map", x, y)
  tab.pointer_down()
  tab.pointer_up()
}

pub fn ride_straight(tab: BrowserTab) {
  tab.click("Ride straight to the far nail")
  wait(6s)
}

pub fn calibrate(tab: BrowserTab, next_button: Str) {
  ride_straight(tab)
  ride_straight(tab)
  tab.click(next_button)
}

// Rides from corner to corner of the harbor's plan, in hops that are short enough to be in view.
pub fn ride_harbor(tab: BrowserTab) {
  harbor = Course.harbor.plan()
  var from = harbor.start
  for to in harbor.corners.map(corner => corner.at) + [harbor.end] {
    hops = ((to - from).length() / 62.0).ceil().to_int_clamped(1, 10)
    for hop in 1..=hops {
      point = from.mix(to, F64(hop) / F64(hops))
      click_map(tab, point.x, point.y)
      wait(4s)
    }

    from = to
  }
}

// Clicks just where the shortest line goes: at three points of each bend, and along the straights.
pub fn ride_tightly(tab: BrowserTab, course: Course) {
  road = Street(course.plan())
  points = TautLine(road, road.end()).points()
  var from = points[0]
  for i, point in points {
    meters = (point - from).length()
    is_on_bend = road.bends.any(bend => [bend.first, bend.apex(), bend.last].has(i))
    if is_on_bend or meters > 55.0 or i == points.size - 1 {
      click_map(tab, point.x, point.y)
      wait(if meters < 10.0 { 1500ms } else { 4s })
      from = point
    }
  }
}

// Follows some points in few clicks, each of which stays in view and within 50 cm of them.
pub fn ride_along(tab: BrowserTab, points: [Point]) {
  var from = 0
  while from < points.size - 1 {
    var to = from + 1
    while to < points.size - 1 and is_one_hop(points[from..to + 2]) { to += 1 }
    click_map(tab, points[to].x, points[to].y)
    wait(if (points[to] - points[from]).length() < 10.0 { 1500ms } else { 4s })
    from = to
  }
}

fn is_one_hop(points: [Point]) -> Bool {
  chord = points[points.size - 1] - points[0]
  chord.length() < 60.0
    and points.all(point => (point - points[0]).cross(chord).abs() < 0.5 * chord.length())
}

// Calibrates on Harbor Kilometer, and rides each route in turn.
pub fn open_after_riding(routes: [Route]) -> BrowserTab {
  tab = open_course()
  calibrate(tab, "Go to the start")
  for i, route in routes {
    if i > 0 { tab.click("Add a ride") }
    ride_along(tab, route.points())
  }

  tab
}

// Points of the center line, from the slice `first` to about 20 m before the end of the street.
// They're just over `meters` apart, and there's one at each bend too, since a curb would stop her
// if she aimed across its corner.
pub fn stops_down_the_middle(course: Course, meters: F64, first: Size = 0) -> List<Point> {
  road = Street(course.plan())
  last = road.slices.size - 5
  var stops = [road.slices[first].center].list()
  for i in first..=last {
    center = road.slices[i].center
    is_far = (center - stops[stops.size - 1]).length() > meters
    if is_far or road.bends.any(bend => bend.apex() == i) or i == last { stops.push(center) }
  }

  stops
}

// She has to be near the slice `first` already.
pub fn ride_almost_all_of(tab: BrowserTab, course: Course, first: Size = 0) {
  for stop in stops_down_the_middle(course, 40.0, first: first)[1..] {
    click_map(tab, stop.x, stop.y)
    wait(3s)
  }
}

pub fn ride_down_the_middle(tab: BrowserTab, course: Course, first: Size = 0) {
  ride_almost_all_of(tab, course, first: first)
  tab.key_down("up")
  wait(3s)
  tab.key_up("up")
}

// Goes from the end of a ride to its debrief, with one click too many at the end.
pub fn finish_the_day(tab: BrowserTab, course: Course = :harbor, extra: Int = 0) {
  tab.click("Go and recalibrate")
  calibrate(tab, "Mark the course")
  tab.type("Extra counts", "{extra}")
  nail_and_pull(tab, course: course)
}

pub fn nail_and_pull(tab: BrowserTab, course: Course = :harbor) {
  for distance in course.markers().filter(meters => meters < course.meters) {
    tab.click("Nail the {distance.with_commas()} m marker")
  }

  tab.click("Nail the finish")
  tab.double_click("Pull the line taut")
  wait(4s)
}
