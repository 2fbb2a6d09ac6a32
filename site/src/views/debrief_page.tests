import test_tabs { BrowserTab, css, wait }
import vectors { vec2 }
import ../fixtures/routes { Route }
import ../rules/courses { Course }
import ../rules/street { Street }
import ../steps/layout { all_is_whole_and_usable, figures_keep_their_units, tabbed_to_unseen }
import ../steps/looking { drawn_points, map_view, number, reading }
import ../steps/opening { open_course }
import ../steps/riding {
  calibrate, click_map, finish_the_day, nail_and_pull, open_after_riding, ride_along,
  ride_down_the_middle, ride_harbor, ride_tightly,
}

with test_tabs

fn figures(tab: BrowserTab, selector: Str) -> List<F64> { tab.texts(css(selector)).map(number) }

test "a ride from corner to corner fails, though its wheel measured the full distance" {
  set_time_limit(5m)
  tab = open_course()
  calibrate(tab, "Go to the start")
  ride_harbor(tab)
  finish_the_day(tab, extra: 100)

  expect tab.texts(css(".certificate h2")) == ["Failed: a short course"]
  expect rides_line(tab) == "There was only one ride."
    and tab.count(css(".kept-from, .compared")) == 0

  // At 11,266 counts to the kilometer, the 11,278 that were due are 1,001.06 m, and 100 more 8.88
  // m.
  expect figures(tab, ".ledger dd")[..3] == [1000.0, 1.06, 8.88]

  // The first section is 105 + 42.7 m from corner to corner. The line runs 94 m, makes a quarter
  // turn of radius 5.8 m, and runs 31.7 m.
  expect figures(tab, ".bends strong")[0].is_near(-12.89, 0.3)
  the_figures_agree(tab)
  the_map_agrees(tab)
  all_is_whole_and_usable(tab)

  tab.click("Ride it again")
  expect tab.texts(css("[aria-current]")) == ["Ride"] and tab.count(css(".nails .sign")) == 0
  tab.reload()
  expect tab.is_visible("Measure Harbor Kilometer") and tab.count(css(".best")) == 0
}

test "a careful ride is certified with no extra counts" {
  set_time_limit(5m)
  tab = open_course()
  calibrate(tab, "Go to the start")
  ride_tightly(tab, :harbor)
  the_labels_are_clear(tab)
  finish_the_day(tab, extra: 0)
  the_labels_are_clear(tab)

  expect tab.texts(css(".certificate h2")) == ["Certified: spot on"]
  expect figures(tab, ".markers dd").map(F64.floor) == [250.0, 500.0, 750.0, 1000.0]
  the_figures_agree(tab)
  the_map_agrees(tab)

  margin = figures(tab, ".length")[0] - 1000.0
  expect string_past(tab, ".true-finish").is_near(margin, 0.03)
  tab.reload()
  expect tab.texts(css("li:first-child .best")) == ["Certified · best +{margin.to_fixed(2)} m"]
  expect tab.count(css(".best")) == 1
}

test "along the shortest line of each longer course, no label is hidden and no bend is green" {
  set_time_limit(10m)
  course = each(Course.old_town, Course.park)
  tab = open_course(course: course)
  calibrate(tab, "Go to the start")
  ride_tightly(tab, course)
  the_labels_are_clear(tab)
  finish_the_day(tab, course: course)
  the_labels_are_clear(tab)

  expect tab.texts(css(".certificate h2")) == ["Certified: spot on"]
  expect bends_in(tab, :green) == []
}

// Works a day with a ride near the middle, which fails on any course.
fn debrief_down_the_middle(course: Course) -> BrowserTab {
  tab = open_course(course: course)
  calibrate(tab, "Go to the start")
  ride_down_the_middle(tab, course)
  all_is_whole_and_usable(tab)
  the_labels_are_clear(tab)
  finish_the_day(tab, course: course)
  the_labels_are_clear(tab)

  expect tab.texts(css(".certificate h2")) == ["Failed: a short course"]
  the_figures_agree(tab, course: course)
  expect tabbed_to_unseen(tab) == []
  all_is_whole_and_usable(tab)
  tab
}

test "down the middle of Old Town, the bends with cones are plain and the others red" {
  set_time_limit(10m)
  tab = debrief_down_the_middle(:old_town)
  expect bends_in(tab, :plain) == [2, 5, 7, 11, 12]
  expect bends_in(tab, :red) == [1, 3, 4, 6, 8, 9, 10, 13]
  expect tab.has_text("Notebook", "chalk lines")
}

test "a day down the middle of Heron Park ends in a debrief that adds up" {
  set_time_limit(10m)
  tab = debrief_down_the_middle(:park)
  expect bends_in(tab, :green) == []
}

test "a day down the middle of Harbor Kilometer has every bend red" {
  set_time_limit(10m)
  tab = debrief_down_the_middle(:harbor)
  expect bends_in(tab, :red).size == 9 and not tab.has_text("Notebook", "chalk lines")
}

test "a cut across the sidewalk is green, and the bends that she rode wide are red" {
  set_time_limit(5m)
  tab = open_course()
  calibrate(tab, "Go to the start")

  // Inside Customs House, the limit is 5.8 m from (104, 259) and the wall 3.3 m.
  for (x, y) in [
    (60.0, 264.8), (101.0, 264.8), (102.0, 262.4), (105.5, 262.1), (107.4, 259.0), (107.6, 250.0),
  ] {
    click_map(tab, x, y)
    wait(3s)
  }

  ride_down_the_middle(tab, :harbor, first: Street(Course.harbor.plan()).bends[0].last)
  finish_the_day(tab)

  the_figures_agree(tab)
  expect bends_in(tab, :green) == [1] and bends_in(tab, :red) == [2, 3, 4, 5, 6, 7, 8, 9]
  expect not tab.has_text("Notebook", "chalk lines")
}

fn rides_line(tab: BrowserTab) -> Text { tab.texts(css(".certificate p:last-child")).join("") }

// Each bend names the ride whose figure is ticked in the comparison.
fn the_kept_rides_agree(tab: BrowserTab) {
  named = tab.texts(css(".kept-from"))
  expect named.size == 9
  for i, words in named {
    column = number(words.replace("From ride ", "")).to_int_clamped(1, 3) + 1
    expect tab.count(css(".compared tr:nth-child({i + 1}) td:nth-child({column}) .kept")) == 1
  }
}

test "two rides that don't agree can be spot on, and her best" {
  set_time_limit(15m)
  tab = open_after_riding([:wide_at_rope_walk, :wide_at_chapel])
  compared = tab.texts(css(".compared tr, .kept-total, .agreement"))

  // A third ride coasts to its end while she's asked about dropping it.
  tab.click("Add a ride")
  points = Route.cutting_customs_house.points()
  ride_along(tab, points[..points.size - 1])
  click_map(tab, 444.87, 97.3)
  wait(2s)
  tab.key_down("up")
  wait(200ms)
  tab.click("Go and recalibrate")
  tab.key_up("up")
  wait(1s)
  expect tab.has_text(css(".compared"), "Ride 3")
  tab.click("Drop it and recalibrate")
  calibrate(tab, "Mark the course")
  nail_and_pull(tab)

  expect tab.texts(css(".certificate h2")) == ["Certified: spot on"]
  expect rides_line(tab) == "The rides don’t agree."
  expect tab.texts(css(".compared tr, .kept-total, .agreement")) == compared
  expect bends_in(tab, :red) == [] and bends_in(tab, :green) == []
  expect tab.texts(css(".kept-from"))[1] == "From ride 2"
    and tab.texts(css(".kept-from"))[4] == "From ride 1"
  the_kept_rides_agree(tab)
  the_figures_agree(tab)

  // The shortest line alone gives 1,000.97 m, and each count that the readings drop adds 9 cm.
  length = figures(tab, ".length")[0]
  expect length.is_near(1001.0, 0.2) and drawn_length(tab, ".string").is_near(length, 0.05)
  tab.reload()
  expect tab.texts(css(".best")) == ["Certified · best +{(length - 1000.0).to_fixed(2)} m"]
}

test "a corner that's cut on the third ride is green, and the debrief fits a phone" {
  set_time_limit(15m)
  tab = open_after_riding([:wide_at_rope_walk, :wide_at_chapel, :cutting_customs_house])
  finish_the_day(tab)

  expect tab.texts(css(".certificate h2")) == ["Certified: safely long"]
  expect bends_in(tab, :green).has(1) and tab.texts(css(".kept-from"))[0] == "From ride 3"
  expect tab.has_text("Notebook", "where no runner may go") and has_red_trail(tab)
  the_kept_rides_agree(tab)
  the_figures_agree(tab)
  the_labels_are_clear(tab)
  for ride in 1..=3 { tab.click("Ride {ride}’s readings") }
  expect tab.count(css(".rides button")) == 0
  all_is_whole_and_usable(tab)

  tab.click("Ride it again")
  expect tab.count(css(".faint, .compared, .rides")) == 0
}

fn has_red_trail(tab: BrowserTab) -> Bool { tab.count(css(`.trail-off-limits[d^="M"]`)) > 0 }

test "a trip over the curb isn't held against her if none of that ride is kept" {
  set_time_limit(15m)
  tab = open_course()
  calibrate(tab, "Go to the start")
  ride_along(tab, Route.middle_and_over_net_loft.points())
  expect has_red_trail(tab)
  for _ in 0..2 {
    tab.click("Add a ride")
    ride_along(tab, Route.shortest.points())
  }

  finish_the_day(tab)
  expect tab.texts(css(".kept-from")) == List.filled(9, "From ride 2")
  expect rides_line(tab) == "The rides agree."
    and tab.has_text(css(".agreement"), "Rides 2 and 3 agree.")
  expect not tab.has_text("Notebook", "where no runner may go") and not has_red_trail(tab)
  expect tab.count(css(".key-off-limits")) == 0
  the_figures_agree(tab)
  the_map_agrees(tab)
}

test "riding again goes on from the last ride that counted, and a longer course isn't her best" {
  set_time_limit(15m)
  tab = open_after_riding([:shortest])
  expect reading(tab) == 122_995
  tab.click("Add a ride")
  ride_harbor(tab)
  expect reading(tab) == 136_400
  tab.click("Strike out Ride 2")
  tab.click("Go and recalibrate")
  expect reading(tab) == 136_400
  calibrate(tab, "Mark the course")
  nail_and_pull(tab)
  expect tab.texts(css(".certificate h2, .length")) == ["Certified: spot on", "1,000.88 m"]
  tab.click("Ride it again")
  expect reading(tab) == 122_995

  ride_along(tab, Route.shortest.points())
  finish_the_day(tab, extra: 200)
  expect tab.texts(css(".certificate h2")) == ["Certified, but very long"]
  expect figures(tab, ".length")[0].is_near(1018.7, 0.1)
  expect tab.texts(css(".ledger div:nth-child(3) > *")) == ["Where you put the finish", "+17.75 m"]
  expect tab.has_text(css(".advice"), "A course is spot on when it’s no more than 0.3% long.")
  a_close_up_has_a_way_back(tab)
  tab.click("Choose a course")
  expect tab.texts(css(".best")) == ["Certified · best +0.88 m"]
}

fn a_close_up_has_a_way_back(tab: BrowserTab) {
  whole = map_view(tab)
  expect not tab.is_visible("Whole course")
  tab.click("5 Chapel")
  wait(3s)
  expect map_view(tab) != whole
  tab.click("Whole course")
  wait(3s)
  expect map_view(tab) == whole and not tab.is_visible("Whole course")
}

table Color | in_table: Str          | on_map: Str {
  green     | ".gained"              | ".sign-gained"
  red       | ".lost"                | ".sign-lost"
  plain     | ":not(.gained, .lost)" | ".sign-plain"
}

// The numbers of the bends that have this color, which have to be the same on the map.
fn bends_in(tab: BrowserTab, color: Color) -> List<Int> {
  numbers = tab.texts(css(".bends tr:has(strong{color.in_table}) button"))
    .map(name => name.cut(' ').0.to_int())
  expect tab.texts(css(".bend-signs {color.on_map}")).map(label => label.cut(':').0.to_int())
    == numbers
  numbers.map(found => found else panic("a bend has no number"))
}

fn the_figures_agree(tab: BrowserTab, course: Course = :harbor) {
  (ledger, length) = (figures(tab, ".ledger dd"), figures(tab, ".length")[0])
  figures_keep_their_units(tab)
  expect ledger[5] == length and ledger[..5].sum().is_near(length, 1e-6)
  expect figures(tab, ".markers dd")[course.markers().size - 1] == length
  margin = length - F64(course.meters)
  side = if margin < 0.0 { "under" } else { "over" }
  expect tab.has_text(css(".certificate"), "is {margin.abs().to_fixed(2)} m {side} ")

  (ridden, line) = (figures(tab, ".bends td:nth-child(2)"), figures(tab, ".bends td:nth-child(3)"))
  gains = figures(tab, ".bends strong")
  expect gains.size == course.plan().corners.size
    and gains.sum().is_near(ledger[4], 1e-6)
    and line.sum().is_near(length, 1e-6)
  for i, gained in gains { expect gained.is_near(line[i] - ridden[i], 1e-6) }
}

fn the_map_agrees(tab: BrowserTab) {
  var labels = List<Text>()
  for i, gained in tab.texts(css(".bends strong")) { labels.push("{i + 1}: {gained} m") }
  expect tab.texts(css(".bend-signs .sign")) == labels
  expect drawn_length(tab, ".string").is_near(figures(tab, ".length")[0], 0.05)
  expect string_past(tab, ".nails > path:last-of-type").abs() < 0.02

  // The corner by the chapel is at (190, 35).
  tab.click("5 Chapel")
  wait(3s)
  shown = map_view(tab)
  expect (shown.corner + shown.size / 2.0 - vec2(190.0, 35.0)).length() < 4.0
    and shown.size.y < 90.0
}

// Once the map has settled on the whole course, each label is whole and uncovered.
fn the_labels_are_clear(tab: BrowserTab) {
  tab.resize(1280, 800)
  wait(3s)
  (map, words) = (tab.bounding_box("Map"), tab.texts(css(".sign")))
  boxes = tab.bounding_boxes(css(".sign"))
  panels = tab.bounding_boxes(css(".dashboard, .legend, .zoom"))
  var faults = List<Text>()
  for i, box in boxes {
    is_whole = map.x <= box.x <= map.x + map.width - box.width
      and map.y <= box.y <= map.y + map.height - box.height
    if not is_whole { faults.push("{words[i]} is cut off") }
    if panels.any(panel => panel.overlaps(box)) { faults.push("{words[i]} is behind a panel") }
    for under in 0..i {
      if box.overlaps(boxes[under]) { faults.push("{words[i]} covers {words[under]}") }
    }
  }

  expect boxes.size > 10 and faults == []

  // A line that was drawn after a label could run through it.
  expect tab.count(css("#map :is(.sign, :has(.sign)) ~ :is(path, :has(path))")) == 0
}

fn drawn_length(tab: BrowserTab, selector: Str) -> F64 {
  var length = 0.0
  for piece in 1..=tab.count(css(selector)) {
    points = drawn_points(tab, "#map :nth-child({piece} of {selector})")
    for i in 1..points.size { length += (points[i] - points[i - 1]).length() }
  }

  length
}

// How far the string goes past a line that's drawn across the road.
fn string_past(tab: BrowserTab, selector: Str) -> F64 {
  (string, line) = (drawn_points(tab, ".string"), drawn_points(tab, selector))
  (string[string.size - 1] - line[0]).cross((line[1] - line[0]).normalize_or_zero())
}
