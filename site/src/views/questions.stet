// What she's asked before some of her work is thrown away.
import ../rules/survey { Survey }

// Gives the question, and the words beneath it.
pub fn before_starting_over(day: Survey) -> (Text, Text) {
  number = day.latest_ride_number()
  earlier = if number == 1 { "" } else { ", and what you rode before" }
  kept = "You’ll keep the morning’s calibration{earlier}."
  match day.counts_to_drop() {
    some(counts) => (
      "Drop ride {number} and start over?",
      "Ride {number} is finished, with {counts.with_commas()} counts, and will be dropped for good. {kept}",
    )
    none if number == 1 => ("Start this ride over?", kept)
    none => ("Start ride {number} over?", kept)
  }
}
