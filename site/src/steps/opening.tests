// Opens the page at a course.
import test_tabs { BrowserTab, open_blank_tab, open_tab }
import ../rules/courses { Course }

pub fn open_course(title: Str = "Harbor Kilometer") -> BrowserTab {
  tab = open_tab("/")
  tab.set_frame_rate(10)
  tab.click("Measure {title}")
  tab
}

pub fn open_in_window(
  course: Course,
  width: Int,
  height: Int,
  is_touch: Bool = true,
) -> BrowserTab {
  tab = open_blank_tab()
  if is_touch { tab.add_touch_screen() }
  tab.resize(width, height)
  tab.visit("/")
  tab.set_frame_rate(10)
  tab.click("Measure {course.title}")
  tab
}
