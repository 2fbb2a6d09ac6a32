import test_tabs { css, role, wait }
import ../steps/layout { all_is_whole_and_usable, figures_keep_their_units, tabbed_to_unseen }
import ../steps/looking { rows }
import ../steps/opening { open_course }
import ../steps/riding { click_map, ride_straight }

with test_tabs

test "two rides give the constant, and open the way to the course" {
  set_time_limit(2m)
  tab = open_course()
  ride_straight(tab)
  expect tab.is_disabled("Go to the start")
  ride_straight(tab)
  expect rows(tab, ".readings") == ["Ride 1 104,000 107,382 3,382", "Ride 2 107,382 110,764 3,382"]
  expect tab.texts(css(".sum > *"))
    == ["6,764 counts in 600 m, rounded up:", "11,274 counts per km"]
  expect tab.texts(css(".celsius")) == ["11 °C"]
  all_is_whole_and_usable(tab)
  tab.click("Go to the start")
  expect tab.texts(css("[aria-current]")) == ["Ride"]
  figures_keep_their_units(tab)
}

test "a fifth ride needs one of the four struck out" {
  set_time_limit(2m)
  tab = open_course()
  for _ in 0..4 { ride_straight(tab) }
  expect tab.is_disabled("Ride straight to the far nail")
  tab.click("Strike out Ride 1")
  expect rows(tab, ".readings")[0] == "Ride 1 107,382 110,764 3,382"
  expect tab.is_enabled("Ride straight to the far nail")
}

test "a double click strikes out only the ride that it's on" {
  set_time_limit(2m)
  tab = open_course()
  for _ in 0..3 { ride_straight(tab) }
  starts = css(".readings td:nth-child(2)")
  for index in 0..4 {
    ride_straight(tab)
    before = tab.texts(starts)
    tab.double_click("Strike out Ride {index + 1}")
    expect before.size == 4 and tab.texts(starts) == before[..index] + before[index + 1..]
  }
}

test "a crooked ride is pointed out until it's struck out" {
  set_time_limit(2m)
  tab = open_course()
  click_map(tab, 4.0, 3.0)
  wait(3s)
  ride_straight(tab)
  ride_straight(tab)

  // The detour is 5 m where 4 m would do, and a meter is 11 counts.
  expect tab.has_text(css(".alert"), "These rides differ by 11 counts.")
  figures_keep_their_units(tab)
  tab.click("Strike out Ride 1")
  expect tab.count(css(".alert")) == 0 and tab.is_disabled("Go to the start")
}

test "Tab brings each control into sight, however low the window is" {
  set_time_limit(2m)
  tab = open_course()
  for _ in 0..3 { ride_straight(tab) }
  for height in 300..700 by 40 {
    tab.resize(1280, height)
    expect tabbed_to_unseen(tab) == []
  }
}

test "Tab goes through a page whose footer has only a disabled button" {
  set_time_limit(2m)
  tab = open_course(window: (1280, 300))
  ride_straight(tab)
  expect tab.is_disabled("Go to the start") and tabbed_to_unseen(tab) == []
  tab.press("shift+tab")
  expect tab.is_focused("Strike out Ride 1")
}
