import test_tabs { BrowserTab, css, wait }
import ../rules/courses { Course }
import ../rules/plan { Point }
import ../rules/street { Street }
import ../steps/layout { all_is_whole_and_usable, figures_keep_their_units }
import ../steps/looking { drawn_points, map_view, number, reading, rows, whole_number }
import ../steps/opening { open_course }
import ../steps/riding {
  calibrate, click_map, nail_and_pull, open_after_riding, ride_down_the_middle, ride_harbor,
  ride_straight, ride_tightly,
}

with test_tabs

// Getting this far takes a whole ride, so the checks share one.
test "marking the course" {
  set_time_limit(5m)
  tab = open_course()
  calibrate(tab, "Go to the start")
  ride_on_to_marking(tab)

  for gesture in Gesture.all { each_gesture_is_one_nail(tab, gesture) }
  quick_keys_all_count(tab)
  a_double_click_is_one_nail(tab)
  the_method_sets_the_counts(tab)
  bad_counts_are_refused(tab)
  a_click_moves_the_pin_and_a_drag_does_not(tab)
  nails_go_in_and_come_out(tab)
  all_is_whole_and_usable(tab)
  tab.click("Undo a nail")
  all_is_whole_and_usable(tab)
}

test "the constant and the safety factor are held for as long as any nail is in" {
  set_time_limit(10m)
  tab = open_course()
  calibrate(tab, "Go to the start")
  ride_on_to_marking(tab)
  tab.click("Afternoon")
  tab.click("Add the 0.1% safety factor")
  expect_choices(tab, are_held: false)
  drive_every_nail(tab)
  expect tab.texts(css(".badge"))
    == ["250 m at 2,815", "500 m at 5,629", "750 m at 8,443", "Finish at 11,257"]

  for left in reverse 0..4 {
    tab.click("Undo a nail")
    expect_choices(tab, are_held: left > 0)
  }

  tab.click("Morning")
  tab.click("Add the 0.1% safety factor")
  drive_every_nail(tab)
  expect tab.texts(css(".badge"))
    == ["250 m at 2,822", "500 m at 5,643", "750 m at 8,465", "Finish at 11,286"]

  tab.click("Pull the line taut")
  wait(1s)
  tab.click("Ride it again")
  ride_on_to_marking(tab)
  expect tab.is_checked("Morning") and tab.is_checked("Add the 0.1% safety factor")
  expect_choices(tab, are_held: false)
  tab.type("Extra counts", "20000")
  tab.press("enter")
  expect status(tab).starts_with("Your ride ended")
  expect_choices(tab, are_held: false)
}

fn ride_on_to_marking(tab: BrowserTab) {
  ride_harbor(tab)
  tab.click("Go and recalibrate")
  calibrate(tab, "Mark the course")
}

fn drive_every_nail(tab: BrowserTab) {
  for name in ["250 m marker", "500 m marker", "750 m marker", "finish"] {
    tab.click("Nail the {name}")
    expect_choices(tab, are_held: true)
  }
}

fn expect_choices(tab: BrowserTab, are_held: Bool = false) {
  for choice in ["Morning", "Average", "Afternoon", "Add the 0.1% safety factor"] {
    expect tab.is_disabled(choice) == are_held
  }

  expect tab.is_disabled("Back to the straight") == are_held
  expect tab.has_text("Notebook", "undo every nail") == are_held
}

fn status(tab: BrowserTab) -> Text { tab.texts(css("form [role=status]")).join("") }

type Gesture = click | tap | double_tap | double_click

fn make(gesture: Gesture, tab: BrowserTab, target: Str) {
  match gesture {
    :click => tab.click(target)
    :tap => tab.tap(target)
    :double_tap => {
      tab.tap(target)
      wait(200ms)
      if tab.is_enabled(target) { tab.tap(target) }
    }
    :double_click => tab.double_click(target)
  }

  wait(1s)
}

fn each_gesture_is_one_nail(tab: BrowserTab, gesture: Gesture) {
  for (button, counts) in [(css(".nail"), [1, 2, 3, 4]), ("Undo a nail", [3, 2, 1, 0])] {
    for count in counts {
      make(gesture, tab, button)
      expect tab.count(css(".badge")) == count
    }
  }

  presses = if gesture is :click | :tap { 1 } else { 2 }
  for (button, by) in [("−10", -10), ("−1", -1), ("+1", 1), ("+10", 10), ("+100", 100)] {
    make(gesture, tab, button)
    expect tab.value("Extra counts") == "{by * presses}"
    tab.type("Extra counts", "0")
  }
}

fn quick_keys_all_count(tab: BrowserTab) {
  for (button, count) in [(css(".nail"), 2), ("Undo a nail", 0)] {
    tab.press_in(button, "enter")
    tab.press("enter")
    expect tab.count(css(".badge")) == count
  }
}

fn a_double_click_is_one_nail(tab: BrowserTab) {
  tab.double_click("Nail the 250 m marker")
  expect tab.texts(css(".badge")) == ["250 m at 2,820"]
  for distance in [500, 750] {
    wait(1s)
    tab.click("Nail the {distance} m marker")
  }

  expect tab.texts(css(".badge")) == ["250 m at 2,820", "500 m at 5,639", "750 m at 8,459"]
  tab.double_click("Undo a nail")
  expect tab.count(css(".badge")) == 2
  tab.double_click("+10")
  expect tab.value("Extra counts") == "20"

  tab.double_click("−10")
  for _ in 0..2 {
    wait(1s)
    tab.click("Undo a nail")
  }

  expect tab.count(css(".badge")) == 0 and tab.value("Extra counts") == "0"
}

fn the_method_sets_the_counts(tab: BrowserTab) {
  expect tab.texts(css("fieldset label"))
    == ["Morning 11,274", "Average 11,266", "Afternoon 11,257"]
  expect tab.texts(css(".sum > *"))
    == ["250 m at 11,278 per km, rounded up:", "2,820 counts from the start"]
  expect status(tab) == "That’s 2,820 counts, or 250.31 m by your wheel."
  expect reading(tab) == 110_764 + 2820

  tab.click("Afternoon")
  tab.click("Add the 0.1% safety factor")
  expect tab.texts(css(".sum > *"))
    == ["250 m at 11,257 per km, rounded up:", "2,815 counts from the start"]
}

fn bad_counts_are_refused(tab: BrowserTab) {
  for (typed, words) in [
    ("", "Enter a whole"), ("1.5", "Enter a whole"), ("123456", "Enter a whole"),
    ("-2815", "A nail has to"), ("20000", "Your ride ended"),
  ] {
    tab.type("Extra counts", typed)
    tab.press("enter")
    expect status(tab).starts_with(words) and tab.is_disabled("Nail the 250 m marker")
    figures_keep_their_units(tab)
  }

  expect tab.count(css(".badge")) == 0 and tab.count(css(".pin")) == 0
}

fn a_click_moves_the_pin_and_a_drag_does_not(tab: BrowserTab) {
  // This is 105 + 45 m along the ride, which is 1,691 counts.
  click_map(tab, 115.0, 225.0)
  extra = tab.value("Extra counts")
  expect number(extra).is_near(1691.0 - 2815.0, 12.0)

  before = map_view(tab)
  tab.point_at("Map", 150.0, 35.0)
  tab.pointer_down()
  tab.point_at("Map", 110.0, 35.0)
  tab.pointer_up()
  expect tab.value("Extra counts") == extra and map_view(tab) != before
}

fn nails_go_in_and_come_out(tab: BrowserTab) {
  tab.type("Extra counts", "0")
  tab.click("+10")
  tab.click("Nail the 250 m marker")
  tab.click("−1")
  for name in ["500 m marker", "750 m marker"] { tab.click("Nail the {name}") }
  expect tab.is_disabled("Pull the line taut")
  tab.click("Nail the finish")
  expect tab.texts(css(".badge"))
    == ["250 m at 2,825", "500 m at 5,638", "750 m at 8,452", "Finish at 11,266"]
  expect tab.texts(css(".nails .sign")) == ["250 m", "500 m", "750 m", "Finish"]
  expect tab.is_enabled("Pull the line taut")
  expect_choices(tab, are_held: true)

  tab.click("Undo a nail")
  expect tab.is_visible("Nail the finish") and tab.is_disabled("Pull the line taut")
  expect_choices(tab, are_held: true)
}

// The meters from a point to the nearest part of a trail.
fn meters_off_trail(tab: BrowserTab, point: Point) -> F64 {
  var least = F64.infinity()
  for i in 1..=tab.count(css(".trail")) {
    for drawn in drawn_points(tab, "#map :nth-child({i} of .trail)") {
      least = min(least, (drawn - point).length())
    }
  }

  least
}

fn counter_at(tab: BrowserTab, counts: Int) -> Int {
  tab.type("Extra counts", "{counts - 2820}")
  reading(tab)
}

test "after two rides, the nails go along the kept sections alone" {
  set_time_limit(10m)
  tab = open_after_riding([:wide_at_rope_walk, :wide_at_chapel])
  for ride in 1..=2 { tab.click("Ride {ride}’s readings") }
  starts = tab.texts(css(".readings td:nth-child(2)")).map(whole_number)
  (first, second) = (starts[..9], starts[9..])
  kept = tab.texts(css(".kept")).map(whole_number)

  road = Street(Course.harbor.plan())
  rope_walk = road.slices[road.bends[1].apex()].center
  chapel = road.slices[road.bends[4].apex()].center
  expect meters_off_trail(tab, rope_walk) < 1.0 and meters_off_trail(tab, chapel) < 1.0
  tab.click("Go and recalibrate")
  calibrate(tab, "Mark the course")
  expect meters_off_trail(tab, rope_walk) > 4.0 and meters_off_trail(tab, chapel) > 4.0
  expect tab.count(css(".faint")) == 0

  // Rope Walk is kept from the second ride, and Chandlery from the first.
  chalk = kept[0] + kept[1]
  expect counter_at(tab, chalk) == second[2] and counter_at(tab, chalk + 1) == first[2] + 1
  expect counter_at(tab, 2820) == first[2] + 2820 - chalk

  // A click on the first ride's wide line finds the second's.
  click_map(tab, rope_walk.x, rope_walk.y)
  expect second[1] < reading(tab) < second[2]

  tab.type("Extra counts", "{kept.sum() - 2820}")
  expect tab.is_enabled("Nail the 250 m marker") and tab.count(css(".pin")) == 1
  tab.click("+1")
  expect tab.is_disabled("Nail the 250 m marker") and tab.count(css(".pin")) == 0
  expect status(tab) == "Your kept sections end at {kept.sum().with_commas()} counts."
  figures_keep_their_units(tab)
  tab.click("−1")
  all_is_whole_and_usable(tab)
}

fn constants_shown(tab: BrowserTab) -> List<Text> { tab.texts(css("fieldset label")) }

fn counts_listed(tab: BrowserTab) -> List<Int> {
  tab.texts(css(".readings td:nth-child(4)")).map(whole_number)
}

fn open_afternoon() -> BrowserTab {
  tab = open_course()
  calibrate(tab, "Go to the start")
  ride_tightly(tab, :harbor)
  tab.click("Go and recalibrate")
  tab
}

// The second ride of the straight runs west, and this one doubles back 10 m.
fn spoil_the_second_ride(tab: BrowserTab) {
  for x in [270.0, 280.0] {
    click_map(tab, x, 0.0)
    wait(4s)
  }

  ride_straight(tab)
}

test "she goes back to the straight, and mends a spoiled ride" {
  set_time_limit(10m)
  is_struck_at_once = each(true, false)
  tab = open_afternoon()
  ride_straight(tab)
  spoil_the_second_ride(tab)
  expect counts_listed(tab) == [3377, 3600]
  (listed, parked) = (rows(tab, ".readings"), reading(tab))
  tab.click("Mark the course")
  expect constants_shown(tab) == ["Morning 11,274", "Average 11,452", "Afternoon 11,629"]
  expect tab.texts(css(".sum strong")) == ["2,866 counts from the start"]

  tab.double_click("Back to the straight")
  wait(6s)
  expect tab.texts(css("[aria-current]")) == ["Recalibrate"]
  expect tab.texts(css(".done")) == ["Calibrate", "Ride"]
  expect rows(tab, ".readings") == listed and reading(tab) == parked
  expect tab.texts(css(".celsius")) == ["23 °C"]
  if is_struck_at_once {
    tab.click("Strike out Ride 2")
    expect tab.is_disabled("Mark the course")
    ride_straight(tab)
  } else {
    ride_straight(tab)
    tab.click("Mark the course")
    expect constants_shown(tab) == ["Morning 11,274", "Average 11,390", "Afternoon 11,505"]
    expect tab.texts(css(".sum strong")) == ["2,851 counts from the start"]
    tab.click("Back to the straight")
    tab.click("Strike out Ride 2")
  }

  expect rows(tab, ".readings")
    == [listed[0], "Ride 2 {parked.with_commas()} {(parked + 3377).with_commas()} 3,377"]
  tab.click("Mark the course")
  expect constants_shown(tab) == ["Morning 11,274", "Average 11,266", "Afternoon 11,257"]
  drive_every_nail(tab)
  expect tab.texts(css(".badge"))
    == ["250 m at 2,820", "500 m at 5,639", "750 m at 8,459", "Finish at 11,278"]
  tab.click("Pull the line taut")
  expect tab.texts(css(".certificate h2")) == ["Certified: spot on"]
}

test "going back by the keyboard keeps her four rides and her choices, but not the extra counts" {
  set_time_limit(10m)
  tab = open_afternoon()
  for _ in 0..4 { ride_straight(tab) }
  tab.click("Mark the course")
  tab.click("Afternoon")
  tab.click("Add the 0.1% safety factor")
  tab.type("Extra counts", "40")
  tab.press("shift+tab")
  expect tab.is_focused("Back to the straight")
  tab.press("enter")
  expect tab.is_focused("Notebook") and counts_listed(tab) == [3377, 3377, 3377, 3377]
  expect tab.is_disabled("Ride straight to the far nail")
  all_is_whole_and_usable(tab)

  tab.click("Mark the course")
  expect tab.is_checked("Afternoon") and not tab.is_checked("Add the 0.1% safety factor")
  expect tab.value("Extra counts") == "0"
  tab.press_in("Back to the straight", "space")
  tab.click("Strike out Ride 4")
  expect tab.is_enabled("Ride straight to the far nail")

  tab.click("Mark the course")
  drive_every_nail(tab)
  expect tab.texts(css(".badge"))
    == ["250 m at 2,815", "500 m at 5,629", "750 m at 8,443", "Finish at 11,257"]
  expect tab.is_visible("Back to the straight")
  tab.click("Pull the line taut")
  expect tab.texts(css(".certificate h2")) == ["Failed: a short course"]
  expect not tab.is_visible("Back to the straight")
}

fn trail_drawn(tab: BrowserTab) -> List<List<Point>> {
  List.filled_by(
    tab.count(css(".trail")),
    i => drawn_points(tab, "#map :nth-child({i + 1} of .trail)"),
  )
}

test "after two rides, going back leaves her trail as it was" {
  set_time_limit(10m)
  tab = open_after_riding([:wide_at_rope_walk, :wide_at_chapel])
  compared = rows(tab, ".compared")
  tab.click("Go and recalibrate")
  calibrate(tab, "Mark the course")
  trail = trail_drawn(tab)
  tab.click("Back to the straight")
  ride_straight(tab)
  expect counts_listed(tab) == [3377, 3377, 3377]
  tab.click("Mark the course")
  expect trail.size > 1 and trail_drawn(tab) == trail
  nail_and_pull(tab)
  expect tab.texts(css(".certificate h2")) == ["Certified: spot on"]
  expect tab.texts(css(".certificate .muted")) == ["The rides don’t agree."]
  expect compared.size == 10 and rows(tab, ".compared") == compared
}

// Works up to marking, and checks the counts of each calibration's two rides on the way.
fn open_marking(course: Course, morning: Int, afternoon: Int) -> BrowserTab {
  tab = open_course(course: course)
  for _ in 0..2 { ride_straight(tab) }
  expect counts_listed(tab) == [morning, morning]
  tab.click("Go to the start")
  ride_down_the_middle(tab, course)
  tab.click("Go and recalibrate")
  for _ in 0..2 { ride_straight(tab) }
  expect counts_listed(tab) == [afternoon, afternoon]
  tab.click("Mark the course")
  tab
}

test "Old Town's weather gives its own constants and nails" {
  set_time_limit(10m)
  tab = open_marking(:old_town, 3383, 3376)
  expect constants_shown(tab) == ["Morning 11,277", "Average 11,266", "Afternoon 11,254"]
  for name in ["500 m marker", "1,000 m marker", "finish"] { tab.click("Nail the {name}") }
  expect tab.texts(css(".badge")) == ["500 m at 5,639", "1,000 m at 11,278", "Finish at 16,917"]
}

test "on Heron Park, extra counts may have spaces around them, and Enter drives the nail" {
  set_time_limit(10m)
  tab = open_marking(:park, 3381, 3372)
  expect constants_shown(tab) == ["Morning 11,270", "Average 11,255", "Afternoon 11,240"]
  tab.type("Extra counts", " 12 ")
  expect status(tab) == "That’s 5,646 counts, or 501.64 m by your wheel."
  tab.press("enter")
  tab.type("Extra counts", "0")
  for name in ["1,000 m marker", "1,500 m marker", "finish"] { tab.click("Nail the {name}") }
  expect tab.texts(css(".badge"))
    == ["500 m at 5,646", "1,000 m at 11,267", "1,500 m at 16,901", "Finish at 22,534"]
}
