// The measurer's arithmetic. As on a real data sheet, every step rounds up, since a larger number
// of counts can only make the course longer.

pub const straight_meters = 300

// Which calibration the course is laid out with.
pub table Basis | label: Str {
  morning       | "Morning"
  average       | "Average"
  afternoon     | "Afternoon"
}

// The trainee's two choices about her constant.
pub data Method { basis: Basis = :average, has_safety_factor: Bool = true }

// The counts per kilometer, from the counts of each ride along the straight.
pub fn constant_from(rides: [Int]) -> Int {
  require not rides.is_empty()
  spec meters = rides.size * straight_meters
  claim (result - 1) * meters < rides.sum() * 1000 <= result * meters

  (rides.sum() * 1000).ceil_div(rides.size * straight_meters)
}

pub fn Basis.constant(self, morning: Int, afternoon: Int) -> Int {
  claim min(morning, afternoon) <= result <= max(morning, afternoon)
  claim if self == :morning { result == morning }
  claim if self == :afternoon { result == afternoon }
  claim if self == :average { (result - 1) * 2 < morning + afternoon <= result * 2 }

  match self {
    :morning => morning
    :average => (morning + afternoon).ceil_div(2)
    :afternoon => afternoon
  }
}

// The short course prevention factor adds one meter to each kilometer.
pub fn with_safety_factor(constant: Int) -> Int {
  claim (result - 1) * 1000 < constant * 1001 <= result * 1000

  (constant * 1001).ceil_div(1000)
}

pub fn Method.constant(self, morning: Int, afternoon: Int) -> Int {
  spec chosen = @basis.constant(morning, afternoon)
  claim if @has_safety_factor {
    (result - 1) * 1000 < chosen * 1001 <= result * 1000
  } else {
    result == chosen
  }

  // No choice lays out a course with fewer counts than both calibrations found, and the safety
  // factor is never rounded away.
  claim if morning > 0 and afternoon > 0 {
    result >= min(morning, afternoon) and (result > chosen) == @has_safety_factor
  }

  plain = @basis.constant(morning, afternoon)
  if @has_safety_factor { with_safety_factor(plain) } else { plain }
}

// The fewest whole counts that cover a distance, so that rounding never leaves it short.
pub fn counts_for(millimeters: Int, constant: Int) -> Int {
  require constant > 0
  claim millimeters_for(result, constant) >= millimeters
  claim millimeters_for(result - 1, constant) < millimeters

  (millimeters * constant).ceil_div(1_000_000)
}

// How far the trainee believes that some counts have taken her.
pub fn millimeters_for(counts: Int, constant: Int) -> Int {
  require constant > 0
  claim result * constant <= counts * 1_000_000 < (result + 1) * constant

  (counts * 1_000_000).floor_div(constant)
}
