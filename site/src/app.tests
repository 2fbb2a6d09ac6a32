import test_tabs { BrowserTab, css, open_tab, wait }
import ./steps/looking { number, reading }
import ./steps/opening { open_course }
import ./steps/riding { finish_the_day, ride_down_the_middle, ride_straight, ride_tightly }

with test_tabs

test "the first screen offers three courses" {
  tab = open_tab("/")
  expect tab.texts(css("h3")) == ["Harbor Kilometer", "Old Town 1500", "Heron Park 2K"]
  expect tab.texts(css(".courses .muted"))
    == ["1,000 m · 9 bends", "1,500 m · 13 bends", "2,000 m · 13 bends"]
}

// A real screen has more frames than the other tests take, and the figures are the same.
fn ride_the_straight_twice(tab: BrowserTab) {
  tab.set_frame_rate(60)
  for _ in 0..2 { ride_straight(tab) }
  tab.set_frame_rate(10)
}

test "the example in README.md runs as shown" {
  set_time_limit(15m)
  tab = open_course()
  ride_the_straight_twice(tab)
  expect tab.texts(css(".readings strong, .sum strong"))
    == ["3,382", "3,382", "11,274 counts per km"]
  tab.click("Go to the start")
  ride_down_the_middle(tab, :harbor)
  expect tab.texts(css(".sign")).has("End of ride")
  tab.click("Go and recalibrate")
  ride_the_straight_twice(tab)
  expect tab.texts(css(".readings strong")) == ["3,377", "3,377"]
  tab.click("Mark the course")
  expect tab.texts(css("fieldset label:has(:checked)")) == ["Average 11,266"]
  for name in ["250 m marker", "500 m marker", "750 m marker", "finish"] {
    tab.click("Nail the {name}")
  }

  expect tab.texts(css(".badge"))
    == ["250 m at 2,820", "500 m at 5,639", "750 m at 8,459", "Finish at 11,278"]
  tab.click("Pull the line taut")
  wait(4s)
  expect tab.texts(css(".certificate h2")) == ["Failed: a short course"]

  tab.click("Ride it again")
  ride_tightly(tab, :harbor)
  finish_the_day(tab)
  expect tab.texts(css(".certificate h2")) == ["Certified: spot on"]
  expect number(tab.texts(css(".length"))[0]).is_near(1001.0, 0.5)
}

test "a saved best is shown on its own course, and never for a short one" {
  tab = open_tab("/")
  tab.store(:local, "bests", `{"margins":{"old_town":0}}`)
  tab.reload()
  expect tab.texts(css("li:nth-child(2) .best")) == ["Certified · best 0.00 m"]
  expect tab.count(css(".best")) == 1

  tab.store(:local, "bests", `{"margins":{"old_town":-1}}`)
  tab.reload()
  expect tab.count(css(".best")) == 0 and tab.count(css("h3")) == 3
}

test "leaving asks only if there are readings to lose, and the next course starts afresh" {
  set_time_limit(2m)
  tab = open_course()
  tab.click("All courses")
  tab.click("Measure Old Town 1500")
  ride_straight(tab)
  tab.click("All courses")
  tab.click("Cancel")
  expect tab.texts(css("h1")) == ["Old Town 1500"] and reading(tab) == 107_383

  tab.click("All courses")
  tab.click("Leave")
  tab.click("Measure Heron Park 2K")
  expect tab.is_visible("No rides yet.") and reading(tab) == 104_000
}

test "a reload asks before it loses a reading" {
  set_time_limit(2m)
  tab = open_course()
  ride_straight(tab)
  tab.reload()
  expect tab.browser_messages() == ["Leave site?"]
}

test "a reload doesn't ask before the first reading, or once she's left the course" {
  set_time_limit(2m)
  tab = open_course()
  tab.reload()
  tab.click("Measure Harbor Kilometer")
  ride_straight(tab)
  tab.click("All courses")
  tab.click("Leave")
  tab.reload()
  expect tab.browser_messages().is_empty()
}

test "clicking about at random breaks nothing" {
  set_time_limit(5m)
  tab = open_course()
  tab.run_random_steps(40)
  expect tab.count(css("h1")) == 1
}
