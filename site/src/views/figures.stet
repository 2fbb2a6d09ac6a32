// How distances are written.

// 100,450 centimeters are "1,004.50".
pub fn meters(centimeters: Int) -> Text {
  size = centimeters.abs()
  "{if centimeters < 0 { "−" } else { "" }}{(size / 100).with_commas()}.{(size % 100).zero_pad(2)}"
}

pub fn signed_meters(centimeters: Int) -> Text {
  if centimeters > 0 { "+{meters(centimeters)}" } else { meters(centimeters) }
}

pub fn marker_name(distance: Int, race_distance: Int) -> Text {
  if distance == race_distance { "Finish" } else { "{distance.with_commas()} m" }
}

expect [100_450, -7, 0, -1200].map(signed_meters) == ["+1,004.50", "−0.07", "0.00", "−12.00"]
