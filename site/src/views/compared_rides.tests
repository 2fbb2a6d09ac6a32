import test_tabs { BrowserTab, css, wait }
import ../fixtures/routes { Route }
import ../rules/courses { Course }
import ../rules/street { Street }
import ../steps/layout { all_is_whole_and_usable }
import ../steps/looking { number, reading }
import ../steps/opening { open_course }
import ../steps/riding { calibrate, finish_the_day, ride_along, ride_down_the_middle }

with test_tabs

test "the sentence gives the rides in order, and names a section only if they don't agree" {
  bends = Street(Course.harbor.plan()).bends
  near = Agreement { shortest: 2, runner_up: 1, difference: 1, allowed: 9, section: 4 }
  expect describe(near, bends)
    == "Rides 2 and 3 agree. They differ by 1 count, and the most allowed is 9."
  expect describe(Agreement { ..near, difference: 1013 }, bends)
    == "Rides 2 and 3 don’t agree. They differ by 1,013 counts, and the most allowed is 9. They differ most at Chapel."
}

fn column(tab: BrowserTab, ride: Int) -> List<F64> {
  tab.texts(css(".compared td:nth-child({ride + 1})")).map(number)
}

// The table is checked against each ride's own readings, which are unfolded for that.
fn the_table_agrees(tab: BrowserTab, rides: Int) {
  var sections = List<List<F64>>()
  for ride in 1..=rides {
    tab.click("Ride {ride}’s readings")
    counts = tab.texts(css("details[open] .readings strong")).map(number)
    expect counts.size == 9 and column(tab, ride) == counts + [counts.sum()]
    sections.push(counts)
    tab.click("Ride {ride}’s readings")
  }

  var total = 0.0
  for section in 0..9 {
    var best = 0
    for ride in 1..rides {
      if sections[ride][section] < sections[best][section] { best = ride }
    }

    row = ".compared tbody tr:nth-child({section + 1})"
    expect tab.count(css("{row} [aria-label=Kept]")) == 1
    expect tab.count(css("{row} td:nth-child({best + 2}) [aria-label=Kept]")) == 1
    total += sections[best][section]
  }

  expect column(tab, rides + 1).is_empty() and tab.count(css(".kept")) == 9
  expect tab.texts(css(".kept-total strong")).map(number) == [total]
}

fn expect_disagreement(tab: BrowserTab, one: Int, other: Int, section: Str) {
  difference = (column(tab, one)[9] - column(tab, other)[9]).abs().to_fixed(0)
  expect tab.texts(css(".agreement")) == [
    "Rides {one} and {other} don’t agree. They differ by {difference} counts, and the most allowed is 9. They differ most at {section}.",
  ]
}

test "three rides are compared, and struck out until one is left" {
  set_time_limit(15m)
  tab = open_course()
  calibrate(tab, "Go to the start")
  ride_along(tab, Route.cutting_customs_house.points())
  expect tab.count(css(".compared, .rides button")) == 0
  tab.click("Add a ride")
  expect tab.is_visible("Ride 1’s readings") and tab.count(css(".compared, .rides button")) == 0
  ride_along(tab, Route.wide_at_rope_walk.points())
  the_table_agrees(tab, 2)

  tab.click("Add a ride")
  expect tab.count(css(".trail.faint")) == 2 and tab.count(css(".rides button")) == 2
  the_table_agrees(tab, 2)
  ride_along(tab, Route.wide_at_chapel.points())
  expect tab.is_disabled("Add a ride") and tab.count(css(".trail.faint")) == 2
  the_table_agrees(tab, 3)
  expect_disagreement(tab, 1, 2, "Rope Walk")
  for ride in 1..=3 { tab.click("Ride {ride}’s readings") }
  all_is_whole_and_usable(tab)

  (sums, stopped) = (tab.texts(css("details .sum")), reading(tab))
  tab.double_click("Strike out Ride 1")
  wait(1s)
  expect sums.size == 3 and tab.texts(css("details .sum")) == sums[1..] and reading(tab) == stopped
  for ride in 1..=2 { tab.click("Ride {ride}’s readings") }
  the_table_agrees(tab, 2)
  expect_disagreement(tab, 1, 2, "Chapel")
  expect tab.is_enabled("Add a ride") and tab.count(css(".trail")) == 2

  // What's shown is the ride that's left, and not the one that she rode last.
  tab.click("Strike out Ride 2")
  expect tab.texts(css(".sum")) == [sums[1]] and reading(tab) == stopped
  expect tab.count(css(".compared, .rides button, .faint")) == 0 and tab.count(css(".trail")) == 1
}

test "three rides of the longest course fit a phone, before and after the debrief" {
  set_time_limit(80m)
  tab = open_course(course: :park)
  calibrate(tab, "Go to the start")
  for ride in 1..=3 {
    if ride > 1 { tab.click("Add a ride") }
    ride_down_the_middle(tab, :park)
  }

  expect tab.count(css(".kept")) == 13
  all_is_whole_and_usable(tab)
  finish_the_day(tab, course: :park)
  expect tab.count(css(".kept")) == 13 and tab.count(css(".kept-from")) == 13
  all_is_whole_and_usable(tab)
}
