// Steps and questions that the page tests share.
import test_tabs { BrowserTab, css, open_blank_tab, open_tab, wait }
import vectors { vec2 }
import ./rules/courses { Course }
import ./rules/plan { Point }
import ./rules/street { Street }
import ./rules/taut_line { TautLine }

pub fn open_course(title: Str = "Harbor Kilometer") -> BrowserTab {
  tab = open_tab("/")
  tab.set_frame_rate(10)
  tab.click("Measure {title}")
  tab
}

pub fn open_in_window(
  course: Course,
  width: Int,
  height: Int,
  is_touch: Bool = true,
) -> BrowserTab {
  tab = open_blank_tab()
  if is_touch { tab.add_touch_screen() }
  tab.resize(width, height)
  tab.visit("/")
  tab.set_frame_rate(10)
  tab.click("Measure {course.title}")
  tab
}

pub fn reading(tab: BrowserTab) -> Int {
  tab.texts(css(".counter span")).join("").to_int() else panic("the counter shows no number")
}

// Clicks a point of the map, which is given in meters.
pub fn click_map(tab: BrowserTab, x: F64, y: F64) {
  tab.point_at("Map", x, y)
  tab.pointer_down()
  tab.pointer_up()
}

pub fn rows(tab: BrowserTab, table: Str) -> List<Text> { tab.texts(css("{table} tbody tr")) }

// Reads a figure such as "−1,204.50 m".
pub fn number(shown: Str) -> F64 {
  shown.cut(' ').0.replace(",", "").replace("−", "-").to_float() else panic("that's no number")
}

pub fn whole_number(shown: Str) -> Int { number(shown).to_int() else panic("that's no number") }

pub fn drawn_points(tab: BrowserTab, selector: Str) -> List<Point> {
  path = (tab.attribute(css(selector), "d") else "").replace("M", "").replace(",", " ")
  xy = path.split(' ').list().map(number)
  List.filled_by(xy.size / 2, i => vec2(xy[i * 2], xy[i * 2 + 1]))
}

// Tabs down the notebook's page, and names each control that's behind its footer when it's reached.
pub fn tabbed_to_unseen(tab: BrowserTab) -> List<Text> {
  control = css(".notebook :is(button, input):focus")
  var unseen = List<Text>()
  tab.press_in("Zoom in", "tab")
  while tab.count(css("footer :focus")) == 0 {
    if tab.count(control) == 1
        and tab.bounding_box(control).overlaps(tab.bounding_box(css("footer"))) {
      unseen.push(tab.name_of(control))
    }

    tab.press("tab")
  }

  unseen
}

// Any small word after a number in the notebook is taken for its unit, and has to be on its line.
pub fn figures_keep_their_units(tab: BrowserTab) {
  words = tab.texts(css(".notebook")).join("").split(' ').list()
  var pairs = List<Text>()
  for i in 1..words.size {
    // The numbers in "Rides 1 and 3 agree" are names, and not figures.
    if words.get(i - 2) == "Rides" or words.get(i - 4) == "Rides" { continue }
    if words[i - 1].bytes.last() is some('0'..='9') and words[i].bytes.first() is some('a'..='z') {
      pairs.push(words[i - 1..i + 1].join(" "))
    }
  }

  expect tab.texts(css(".notebook .figure")).map(figure => figure.split(' ').list()[..2].join(" "))
    == pairs

  // Only the certificate's length has a line that's as high as two of the smallest.
  expect tab.bounding_boxes(css(".notebook .figure:not(.length *)")).all(box => box.height < 30.0)
}

// Nothing scrolls sideways, and each button, choice, figure and step holds its own words.
pub fn all_is_whole(tab: BrowserTab, width: Int, height: Int) {
  tab.resize(width, height)
  wait(200ms)
  holders = [
    "html, header, .courses li, .notebook, .bends, .readings, .compared, footer, dialog",
    "button, label, td, h1, h2, p, dl div, .badge",
  ]
  for selector in holders { expect not tab.overflows_horizontally(css(selector)) }
  expect tab.bounding_boxes(css("button, label, header li, td"))
    .all(box => 0.0 <= box.x <= F64(width) - box.width)

  neighbors =
    tab.bounding_boxes(css(".field > header > *, .notebook footer button, .courses button"))
  for i, box in neighbors { expect not neighbors[..i].any(other => other.overlaps(box)) }
}

// Goes through the widths that README.md allows, at the lowest height for each, and then the
// windows where the notebook is at its narrowest. The window is wide again afterward.
pub fn it_fits_any_window(tab: BrowserTab) {
  for width in 321..1000 by 40 {
    all_is_whole(tab, width, if width < 568 { 550 } else { 320 })
  }

  for (width, height) in [(320, 550), (551, 550), (568, 320), (640, 400), (761, 1024)] {
    all_is_whole(tab, width, height)
  }

  tab.resize(1280, 800)
}

// The narrowest each way up is what a scroll bar leaves of the notebook in the smallest window. The
// window is wide again afterward.
pub fn it_fits_a_phone(tab: BrowserTab) {
  it_fits_any_window(tab)
  for (width, height) in [(390, 800), (360, 640), (320, 640), (305, 640), (568, 320), (522, 320)] {
    tab.resize(width, height)
    wait(1s)
    expect not tab.overflows_horizontally(
      css(".notebook, .bends, .readings, .compared, fieldset label")
    )
    expect width < 320 or not tab.overflows_horizontally(css("html"))
    expect tabbed_to_unseen(tab) == []
    figures_keep_their_units(tab)
  }

  tab.resize(1280, 800)
}

pub fn ride_straight(tab: BrowserTab) {
  tab.click("Ride straight to the far nail")
  wait(6s)
}

pub fn calibrate(tab: BrowserTab, next_button: Str) {
  ride_straight(tab)
  ride_straight(tab)
  tab.click(next_button)
}

// Rides from corner to corner of the harbor's plan, in hops that are short enough to be in view.
pub fn ride_harbor(tab: BrowserTab) {
  harbor = Course.harbor.plan()
  var from = harbor.start
  for to in harbor.corners.map(corner => corner.at) + [harbor.end] {
    hops = ((to - from).length() / 62.0).ceil().to_int_clamped(1, 10)
    for hop in 1..=hops {
      point = from.mix(to, F64(hop) / F64(hops))
      click_map(tab, point.x, point.y)
      wait(4s)
    }

    from = to
  }
}

// Clicks just where the shortest line goes: at three points of each bend, and along the straights.
pub fn ride_tightly(tab: BrowserTab, course: Course) {
  road = Street(course.plan())
  points = TautLine(road, road.end()).points()
  var from = points[0]
  for i, point in points {
    meters = (point - from).length()
    is_on_bend = road.bends.any(bend => [bend.first, bend.apex(), bend.last].has(i))
    if is_on_bend or meters > 55.0 or i == points.size - 1 {
      click_map(tab, point.x, point.y)
      wait(if meters < 10.0 { 1500ms } else { 4s })
      from = point
    }
  }
}

// Follows some points in few clicks, each of which stays in view and within 50 cm of them.
pub fn ride_along(tab: BrowserTab, points: [Point]) {
  var from = 0
  while from < points.size - 1 {
    var to = from + 1
    while to < points.size - 1 and is_one_hop(points[from..to + 2]) { to += 1 }
    click_map(tab, points[to].x, points[to].y)
    wait(if (points[to] - points[from]).length() < 10.0 { 1500ms } else { 4s })
    from = to
  }
}

fn is_one_hop(points: [Point]) -> Bool {
  chord = points[points.size - 1] - points[0]
  chord.length() < 60.0
    and points.all(point => (point - points[0]).cross(chord).abs() < 0.5 * chord.length())
}

// Rides near the middle of any course, and stops about 20 m before the end of its street. She
// begins near the slice `first`.
pub fn ride_almost_all_of(tab: BrowserTab, course: Course, first: Size = 0) {
  road = Street(course.plan())
  last = road.slices.size - 5
  var from = road.slices[first].center
  for i in first..=last {
    slice = road.slices[i]
    if (slice.center - from).length() > 40.0
        or road.bends.any(bend => bend.apex() == i)
        or i == last {
      from = slice.center
      click_map(tab, from.x, from.y)
      wait(3s)
    }
  }
}

pub fn ride_down_the_middle(tab: BrowserTab, course: Course, first: Size = 0) {
  ride_almost_all_of(tab, course, first: first)
  tab.key_down("up")
  wait(3s)
  tab.key_up("up")
}

// Goes from the end of a ride to its debrief, with one click too many at the end.
pub fn finish_the_day(tab: BrowserTab, course: Course = :harbor, extra: Int = 0) {
  tab.click("Go and recalibrate")
  calibrate(tab, "Mark the course")
  tab.type("Extra counts", "{extra}")
  nail_and_pull(tab, course: course)
}

pub fn nail_and_pull(tab: BrowserTab, course: Course = :harbor) {
  for distance in course.markers().filter(meters => meters < course.meters) {
    tab.click("Nail the {distance.with_commas()} m marker")
  }

  tab.click("Nail the finish")
  tab.double_click("Pull the line taut")
  wait(4s)
}
