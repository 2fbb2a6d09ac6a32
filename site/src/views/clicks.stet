// Tells the rest of a double click from a new one, for a button that must act on it only once.
import extra/gestures { Taps }

// However slowly her computer lets her double click, clicks this far apart are separate.
const separate_milliseconds = 1000.0

pub type Clicks { taps: Taps = Taps(), last_time: F64 = 0.0 }

pub fn Clicks.new() -> Clicks { Clicks {} }

// A browser counts a mouse's clicks, but may not count a finger's. A key is never a repeat.
pub fn Clicks.is_repeat(edit self, event: PointerEvent) -> Bool {
  is_soon = event.time_stamp - @last_time < separate_milliseconds
  @last_time = event.time_stamp
  (event.touch and @taps.is_double(event)) or (is_soon and event.click_count > 1)
}

test "a click that the browser calls the second is a repeat for less than a second" {
  (time_stamp, is_repeat) = each((100.0, true), (999.0, true), (1000.0, false))
  var clicks = Clicks()
  expect not clicks.is_repeat(PointerEvent { click_count: 1 })
  expect clicks.is_repeat(PointerEvent { click_count: 2, time_stamp }) == is_repeat
}
