import test_tabs { BrowserTab, css, wait }
import ../fixtures/routes { Route }
import ../rules/courses
import ../steps/layout { all_is_whole, it_fits_a_phone, it_fits_any_window }
import ../steps/opening { open_course }
import ../steps/riding { calibrate, nail_and_pull, ride_along, ride_down_the_middle, ride_straight }

with test_tabs

// The window is wide again afterward, so that she can ride in long hops.
fn it_fits_either_way_up(tab: BrowserTab) {
  for (width, height) in [(667, 375), (568, 320), (320, 640)] { all_is_whole(tab, width, height) }
  expect tab.count(css("header li")) == 5
  tab.resize(1280, 800)
}

test "a day of three rides fits a touch screen, either way up" {
  set_time_limit(20m)
  tab = open_course(is_touch: true)
  calibrate(tab, "Go to the start")
  for route in [Route.shortest, Route.wide_at_chapel, Route.wide_at_rope_walk] {
    if route != :shortest { tab.click("Add a ride") }
    ride_along(tab, route.points())
    it_fits_either_way_up(tab)
  }

  tab.click("Start over")
  it_fits_either_way_up(tab)
  tab.click("Cancel")
  tab.click("Go and recalibrate")
  it_fits_either_way_up(tab)
  calibrate(tab, "Mark the course")
  expect tab.texts(css("fieldset label"))
    == ["Morning 11,274", "Average 11,266", "Afternoon 11,257"]
  it_fits_either_way_up(tab)
  nail_and_pull(tab)
  expect tab.count(css(".compared th")) == 4
  it_fits_either_way_up(tab)
}

test "every stage of every course fits any window, on a touch screen" {
  set_time_limit(30m)
  course = each(courses.Course.all)
  tab = open_course(course: course, is_touch: true)
  for _ in 0..4 { ride_straight(tab) }
  it_fits_a_phone(tab)
  tab.click("Go to the start")
  it_fits_any_window(tab)
  ride_down_the_middle(tab, course)
  it_fits_a_phone(tab)
  tab.click("Go and recalibrate")
  it_fits_any_window(tab)
  calibrate(tab, "Mark the course")
  it_fits_a_phone(tab)
  for distance in course.markers().filter(meters => meters < course.meters) {
    tab.click("Nail the {distance.with_commas()} m marker")
    it_fits_any_window(tab)
  }

  tab.click("Nail the finish")
  it_fits_a_phone(tab)
  tab.click("Pull the line taut")
  wait(4s)
  it_fits_a_phone(tab)
  tab.click("Choose a course")
  it_fits_any_window(tab)
}
