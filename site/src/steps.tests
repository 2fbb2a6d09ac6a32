// Steps and questions that the page tests share.
import test_tabs { BrowserTab, css, open_tab }

pub fn open_course(title: Str = "Harbor Kilometer") -> BrowserTab {
  tab = open_tab("/")
  tab.set_frame_rate(10)
  tab.click("Measure {title}")
  tab
}

pub fn reading(tab: BrowserTab) -> Int {
  tab.texts(css(".counter span")).join("").to_int() else panic("the counter shows no number")
}

// Clicks a point of the map, which is given in meters.
pub fn click_map(tab: BrowserTab, x: F64, y: F64) {
  tab.point_at("Map", x, y)
  tab.pointer_down()
  tab.pointer_up()
}
