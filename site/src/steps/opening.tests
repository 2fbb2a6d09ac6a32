// Opens the page at a course.
import test_tabs { BrowserTab, open_blank_tab }
import ../rules/courses { Course }

// The window is given by its width and its height.
pub fn open_course(
  course: Course = :harbor,
  window: (Int, Int) = (1280, 800),
  is_touch: Bool = false,
) -> BrowserTab {
  tab = open_blank_tab()
  if is_touch { tab.add_touch_screen() }
  tab.resize(window.0, window.1)
  tab.visit("/")
  tab.set_frame_rate(10)
  tab.click("Measure {course.title}")
  tab
}
