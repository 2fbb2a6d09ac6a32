import test_tabs { css, open_tab }
import ./steps/looking { reading }
import ./steps/opening { open_course }
import ./steps/riding { ride_straight }

with test_tabs

test "the first screen offers three courses" {
  tab = open_tab("/")
  expect tab.texts(css("h3")) == ["Harbor Kilometer", "Old Town 1500", "Heron Park 2K"]
  expect tab.texts(css(".courses .muted"))
    == ["1,000 m · 9 bends", "1,500 m · 13 bends", "2,000 m · 13 bends"]
}

test "a saved best is shown on its own course, and never for a short one" {
  tab = open_tab("/")
  tab.store(:local, "bests", `{"margins":{"old_town":0}}`)
  tab.reload()
  expect tab.texts(css("li:nth-child(2) .best")) == ["Certified · best 0.00 m"]
  expect tab.count(css(".best")) == 1

  tab.store(:local, "bests", `{"margins":{"old_town":-1}}`)
  tab.reload()
  expect tab.count(css(".best")) == 0 and tab.count(css("h3")) == 3
}

test "leaving asks only if there are readings to lose, and the next course starts afresh" {
  set_time_limit(2m)
  tab = open_course()
  tab.click("All courses")
  tab.click("Measure Old Town 1500")
  ride_straight(tab)
  tab.click("All courses")
  tab.click("Cancel")
  expect tab.texts(css("h1")) == ["Old Town 1500"] and reading(tab) == 107_383

  tab.click("All courses")
  tab.click("Leave")
  tab.click("Measure Heron Park 2K")
  expect tab.is_visible("No rides yet.") and reading(tab) == 104_000
}

test "a reload asks before it loses a reading" {
  set_time_limit(2m)
  tab = open_course()
  ride_straight(tab)
  tab.reload()
  expect tab.browser_messages() == ["Leave site?"]
}

test "a reload doesn't ask before the first reading, or once she's left the course" {
  set_time_limit(2m)
  tab = open_course()
  tab.reload()
  tab.click("Measure Harbor Kilometer")
  ride_straight(tab)
  tab.click("All courses")
  tab.click("Leave")
  tab.reload()
  expect tab.browser_messages().is_empty()
}

test "clicking about at random breaks nothing" {
  set_time_limit(5m)
  tab = open_course()
  tab.run_random_steps(40)
  expect tab.count(css("h1")) == 1
}
