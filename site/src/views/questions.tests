import ../fixtures/days { ride_out, survey_at }
import ../rules/counter { Logbook }

// A swerve lengthens a ride, so that the rides have different totals.
type Step = swerve(u8) | finish | ride_another(u8) | strike(u8) | start_over
type Steps = List<Step> where it.size <= 8

fn swerve(edit day: Survey, amount: u8) {
  _ = day.advance(:by_hand(true, :right), 0.3 + F64(amount) / 1000.0)
}

fn logbooks(day: Survey) -> List<Logbook> { day.rides.all.map(ride => ride.logbook) }

// This finds what's dropped by starting over, and looking for what has gone.
fn the_question_is_true(day: Survey) {
  var after = copy day
  after.start_over()
  question = before_starting_over(day)
  var gone = List<Text>()
  for i, logbook in logbooks(day) {
    if logbooks(after).has(logbook) { continue }
    counts = logbook.latest() - logbook.first()
    gone.push("Ride {i + 1} is finished, with {counts.with_commas()} counts, and will be dropped")
  }

  expect gone.all(words => question.detail.contains(words))
  if gone.is_empty() {
    which = if day.rides.all.is_empty() { "this ride" } else { "ride {day.rides.all.size + 1}" }
    expect question.title == "Start {which} over?" and question.detail.starts_with("You’ll keep")
  }
}

test "whatever she has done, starting over drops just the finished ride that it names" (
  steps: Steps,
) {
  set_time_limit(120s)
  var day = survey_at(:riding)
  for step in steps {
    match step {
      :swerve(amount) => swerve(edit day, amount)
      :finish => ride_out(edit day)
      :ride_another(amount) => {
        day.add_ride()
        swerve(edit day, amount)
        the_question_is_true(day)
        ride_out(edit day)
      }
      :strike(index) => day.strike_course_ride(index % 3)
      :start_over => day.start_over()
    }

    the_question_is_true(day)
  }
}
