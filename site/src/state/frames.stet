// Calls `step` on every frame, with the seconds since the one before. A hidden tab gets no frames,
// so that time is limited.
pub fn each_frame(step: fn(F64)) {
  var last = await Window.next_frame()
  loop {
    now = await Window.next_frame()
    step(min(now - last, 100.0) / 1000.0)
    last = now
  }
}

pub fn prefers_stillness() -> Bool { Window.matches_media("(prefers-reduced-motion: reduce)") }
