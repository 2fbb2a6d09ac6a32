import test_tabs { css, wait }
import ../fixtures/routes { Route }
import ../rules/courses
import ../steps/layout { all_is_whole, all_is_whole_and_usable, phones }
import ../steps/opening { open_course }
import ../steps/riding { calibrate, nail_and_pull, ride_along, ride_down_the_middle, ride_straight }

with test_tabs

test "a day of three rides fits a touch screen, either way up" {
  set_time_limit(20m)
  tab = open_course(is_touch: true)
  calibrate(tab, "Go to the start")
  for route in [Route.shortest, Route.wide_at_chapel, Route.wide_at_rope_walk] {
    if route != :shortest { tab.click("Add a ride") }
    ride_along(tab, route.points())
    all_is_whole(tab, windows: phones)
  }

  tab.click("Start over")
  all_is_whole(tab, windows: phones)
  tab.click("Cancel")
  tab.click("Go and recalibrate")
  all_is_whole(tab, windows: phones)
  calibrate(tab, "Mark the course")
  expect tab.texts(css("fieldset label"))
    == ["Morning 11,274", "Average 11,266", "Afternoon 11,257"]
  all_is_whole(tab, windows: phones)
  nail_and_pull(tab)
  expect tab.count(css(".compared th")) == 4
  all_is_whole(tab, windows: phones)
}

test "every stage of every course fits any window, on a touch screen" {
  set_time_limit(30m)
  course = each(courses.Course.all)
  tab = open_course(course: course, is_touch: true)
  for _ in 0..4 { ride_straight(tab) }
  all_is_whole_and_usable(tab)
  tab.click("Go to the start")
  all_is_whole(tab)
  ride_down_the_middle(tab, course)
  all_is_whole_and_usable(tab)
  tab.click("Go and recalibrate")
  all_is_whole(tab)
  calibrate(tab, "Mark the course")
  all_is_whole_and_usable(tab)
  for distance in course.markers().filter(meters => meters < course.meters) {
    tab.click("Nail the {distance.with_commas()} m marker")
    all_is_whole(tab)
  }

  tab.click("Nail the finish")
  all_is_whole_and_usable(tab)
  tab.click("Pull the line taut")
  wait(4s)
  all_is_whole_and_usable(tab)
  tab.click("Choose a course")
  all_is_whole(tab)
}
