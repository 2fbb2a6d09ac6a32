import test_tabs { BrowserTab, css, wait }
import ../fixtures/routes { Route }
import ../steps/layout { all_is_whole_and_usable, figures_keep_their_units }
import ../steps/looking { number, reading, rows, whole_number }
import ../steps/opening { open_course }
import ../steps/riding {
  calibrate, click_map, nail_and_pull, open_after_riding, ride_almost_all_of, ride_along,
  ride_harbor,
}

with test_tabs

test "the sections that are shown add up to what the counter moved" {
  set_time_limit(5m)
  tab = open_course()
  calibrate(tab, "Go to the start")
  ride_harbor(tab)
  sections = tab.texts(css(".readings strong")).map(number)
  whole = reading(tab) - 110_764
  expect sections.size == 9 and sections.sum() == F64(whole)
  expect tab.texts(css(".sum strong")) == ["{whole.with_commas()} counts"]
  expect rows(tab, ".readings")[0].starts_with("1 Customs House 110,764 ")
  from = tab.texts(css(".readings td:nth-child(2)")).map(number)
  to = tab.texts(css(".readings td:nth-child(3)")).map(number)
  expect from[1..] == to[..8]
  for i, counts in sections { expect counts == to[i] - from[i] }

  tab.click("Go and recalibrate")
  expect tab.texts(css(".celsius")) == ["23 °C"]
  expect tab.has_text("Notebook", "It’s 12 degrees warmer")
    and tab.has_text("Notebook", "was 11,274 counts")
  figures_keep_their_units(tab)
}

test "whatever she's still holding at the end of the ride, she's shown the whole course" {
  set_time_limit(5m)
  tab = open_course()
  calibrate(tab, "Go to the start")
  ride_almost_all_of(tab, :harbor)
  arrows = ["down", "left", "right", "up"]
  for key in arrows { tab.key_down(key) }
  tab.point_at("Map", 445.0, 100.0)
  tab.pointer_down()
  wait(3s)
  for key in arrows { tab.key_repeat(key) }
  tab.point_at("Map", 400.0, 150.0)
  expect tab.is_visible("That’s the ride done") and not tab.is_visible("Whole course")

  // A new press does move the map.
  for key in arrows { tab.key_up(key) }
  tab.pointer_up()
  tab.press_in("Map", "up")
  expect tab.is_visible("Whole course")
}

test "the dashboard says how far off the edge is, and when she's over it" {
  set_time_limit(2m)
  tab = open_course()
  calibrate(tab, "Go to the start")
  expect tab.texts(css(".gap")) == ["0.3 m from the edge"]
  click_map(tab, 60.0, 268.0)
  wait(6s)
  expect tab.texts(css(".gap")) == ["3.5 m from the edge"]
  click_map(tab, 61.0, 263.0)
  wait(3s)
  expect tab.texts(css(".gap")) == ["Off the course!"]
}

test "starting over asks first, and the keys do nothing while it's asking" {
  set_time_limit(2m)
  tab = open_course()
  calibrate(tab, "Go to the start")
  start = tab.attribute(css(".mini-map circle"), "cx")
  tab.key_down("up")
  wait(1s)
  tab.click("Start over")
  tab.key_up("up")
  stopped = reading(tab)
  tab.key_down("up")
  wait(1s)
  tab.key_up("up")
  tab.click("Cancel")
  expect reading(tab) == stopped and tab.attribute(css(".mini-map circle"), "cx") != start

  tab.click("Start over")
  tab.click("Back to the start")
  expect tab.attribute(css(".mini-map circle"), "cx") == start
}

test "each arrow steers to its own side, and so do A and D" {
  set_time_limit(2m)
  tab = open_course()
  calibrate(tab, "Go to the start")
  (side, pedal) = each(("left", "up"), ("right", "up"), ("a", "w"), ("d", "w"))
  for (key, time) in [(side, 1s), (pedal, 400ms)] {
    tab.key_down(key)
    wait(time)
    tab.key_up(key)
  }

  // She starts beside the left curb.
  expect tab.is_visible("Off the course!") == (side is "left" | "a")
}

fn faint_trails(tab: BrowserTab) -> Int { tab.count(css(".trail.faint")) }

fn first_reading(tab: BrowserTab) -> Int {
  whole_number(tab.texts(css(".readings td:nth-child(2)"))[0])
}

test "a second ride can be started over or dropped, and the first is left as it was" {
  set_time_limit(10m)
  tab = open_course()
  calibrate(tab, "Go to the start")
  expect tab.is_disabled("Add a ride") and tab.is_disabled("Go and recalibrate")
  start = tab.attribute(css(".mini-map circle"), "cx")
  ride_along(tab, Route.wide_at_rope_walk.points())
  expect faint_trails(tab) == 0 and tab.count(css(".trail")) == 1
  ended = reading(tab)

  tab.double_click("Add a ride")
  expect tab.attribute(css(".mini-map circle"), "cx") == start and reading(tab) == ended
  expect tab.texts(css(".eyebrow, .celsius")) == ["11 °C", "Ride 2"] and faint_trails(tab) == 1
  past_chandlery = Route.wide_at_chapel.points()[..130]
  ride_along(tab, past_chandlery)
  expect first_reading(tab) == ended and tab.is_disabled("Add a ride")
  all_is_whole_and_usable(tab)

  stopped = reading(tab)
  tab.click("Start over")
  expect tab.is_visible("Start ride 2 over?")
  tab.click("Back to the start")
  ride_along(tab, past_chandlery)
  expect first_reading(tab) == stopped and faint_trails(tab) == 1

  tab.click("Go and recalibrate")
  tab.click("Cancel")
  expect first_reading(tab) == stopped
  dropped = reading(tab)
  tab.click("Go and recalibrate")
  tab.click("Drop it and recalibrate")
  expect reading(tab) == dropped and faint_trails(tab) == 0

  calibrate(tab, "Mark the course")
  nail_and_pull(tab)
  expect number(tab.texts(css(".length"))[0]).is_near(995.0, 0.6)
  tab.click("Ride it again")
  expect faint_trails(tab) == 0 and tab.count(css(".eyebrow")) == 0
  expect tab.is_disabled("Go and recalibrate")
}

// Chooses "Start over", and gives the question's words.
fn ask_to_start_over(tab: BrowserTab) -> Text {
  tab.click("Start over")
  tab.texts(css("dialog :is(h2, p)")).join(" ")
}

fn ride_for_counts(tab: BrowserTab, route: Route) -> Text {
  began = reading(tab)
  ride_along(tab, route.points())
  (reading(tab) - began).with_commas()
}

test "starting over names the finished ride that it drops, and its counts" {
  set_time_limit(15m)
  tab = open_course()
  calibrate(tab, "Go to the start")
  first = ride_for_counts(tab, :shortest)
  tab.click("Add a ride")
  second = ride_for_counts(tab, :wide_at_chapel)
  expect first != second
  expect ask_to_start_over(tab)
    == "Drop ride 2 and start over? Ride 2 is finished, with {second} counts, and will be dropped for good. You’ll keep the morning’s calibration, and what you rode before."
  tab.click("Cancel")

  (struck, left) = each((2, first), (1, second))
  tab.click("Strike out Ride {struck}")
  expect ask_to_start_over(tab)
    == "Drop ride 1 and start over? Ride 1 is finished, with {left} counts, and will be dropped for good. You’ll keep the morning’s calibration."
  tab.click("Cancel")
  expect tab.texts(css(".sum strong")) == ["{left} counts"] and tab.is_enabled("Go and recalibrate")

  tab.click("Start over")
  tab.click("Back to the start")
  expect tab.count(css(".sum, .rides")) == 0 and tab.is_disabled("Go and recalibrate")
}

test "the question for a ride that's under way is true until she answers, even at the very end" {
  set_time_limit(10m)
  tab = open_course()
  calibrate(tab, "Go to the start")
  ride_almost_all_of(tab, :harbor)

  // The street ends at (445, 95), and the bicycle rolls its last 2 m by itself.
  click_map(tab, 444.83, 98.0)
  wait(3s)
  click_map(tab, 445.0, 95.0)
  wait(300ms)
  expect ask_to_start_over(tab) == "Start this ride over? You’ll keep the morning’s calibration."
  wait(3s)
  expect tab.texts(css(".notebook h2")) == ["Ride the runner’s line"]
  tab.click("Cancel")
  wait(3s)
  expect tab.texts(css(".notebook h2")) == ["That’s the ride done"]

  // Her answer leaves the ride before the one that was named.
  kept = tab.texts(css(".sum strong"))
  tab.click("Add a ride")
  ride_along(tab, Route.shortest.points())
  expect ask_to_start_over(tab).starts_with("Drop ride 2 and start over?")
  tab.click("Back to the start")
  tab.click("Ride 1’s readings")
  expect tab.texts(css(".sum strong")) == kept and tab.count(css(".rides li")) == 1
}

test "partway through a second ride, each question says what would go, and Cancel keeps it" {
  set_time_limit(10m)
  tab = open_after_riding([:shortest])
  tab.click("Add a ride")
  ride_along(tab, Route.shortest.points()[..60])
  stopped = reading(tab)
  for (button, question, detail) in [
    (
      "Go and recalibrate",
      "Drop ride 2?",
      "It isn’t finished, so none of its sections will count.",
    ),
    (
      "Start over",
      "Start ride 2 over?",
      "You’ll keep the morning’s calibration, and what you rode before.",
    ),
    ("All courses", "Leave this course?", "Your readings will be lost."),
  ] {
    tab.click(button)
    expect tab.texts(css("dialog :is(h2, p)")) == [question, detail]
    tab.click("Cancel")
    wait(1s)
    expect tab.texts(css(".eyebrow")) == ["Ride 2"] and reading(tab) == stopped
  }
}
