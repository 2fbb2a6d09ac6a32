// What she's asked before some of her work is thrown away.
import ../rules/survey { Survey }

// Gives the question, and the words beneath it.
pub fn before_starting_over(day: Survey) -> (Text, Text) {
  number = day.latest_ride_number()
  if number == 1 {
    return ("Start this ride over?", "You’ll keep the morning’s calibration.")
  }

  ("Start ride {number} over?", "You’ll keep the morning’s calibration, and what you rode before.")
}
