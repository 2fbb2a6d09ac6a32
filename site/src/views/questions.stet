// Every question that she's asked before some of her work is thrown away, and what a yes does.
import router
import widgets/dialog
import ../rules/survey { Survey }
import ../state/handlebars
import ../state/session

data Question { title: Text, detail: Text, accept: Text, holds_bicycle: Bool = false }

// She lets go of the controls while she's asked. The bicycle can still coast the last of a ride by
// itself, unless the question holds it.
fn ask(question: Question) -> Bool {
  handlebars.let_go()
  if question.holds_bicycle { handlebars.pause() }
  is_agreed = await dialog.confirm(
    question.title,
    detail: question.detail,
    accept: question.accept,
    is_destructive: true,
  )
  if question.holds_bicycle and not is_agreed { handlebars.resume() }
  is_agreed
}

const before_leaving = Question {
  title: "Leave this course?",
  detail: "Your readings will be lost.",
  accept: "Leave",
}

pub fn leave() {
  if not session.day.is_under_way() or await ask(before_leaving) { session.leave() }
}

// The day isn't saved, so the browser has to ask too.
task guard_the_readings {
  run while session.is_open and session.day.is_under_way()

  await router.ask_before_leaving("{before_leaving.title} {before_leaving.detail}")
}

fn before_starting_over(day: Survey) -> Question {
  number = day.latest_ride_number()
  earlier = if number == 1 { "" } else { ", and what you rode before" }
  kept = "You’ll keep the morning’s calibration{earlier}."
  (title, detail) = match day.counts_to_drop() {
    some(counts) => (
      "Drop ride {number} and start over?",
      "Ride {number} is finished, with {counts.with_commas()} counts, and will be dropped for good. {kept}",
    )
    none if number == 1 => ("Start this ride over?", kept)
    none => ("Start ride {number} over?", kept)
  }

  // A ride that's asked about as under way mustn't finish before she answers.
  Question { title, detail, accept: "Back to the start", holds_bicycle: true }
}

pub fn start_over() {
  if await ask(before_starting_over(session.day)) { session.start_over() }
}

fn before_recalibrating(number: Int) -> Question {
  Question {
    title: "Drop ride {number}?",
    detail: "It isn’t finished, so none of its sections will count.",
    accept: "Drop it and recalibrate",
  }
}

pub fn recalibrate() {
  if not session.day.ride.is_finished {
    number = session.day.latest_ride_number()
    if not await ask(before_recalibrating(number)) { return }

    // Going on drops a ride that's under way, but this one may have coasted to its end by now.
    if session.day.ride.is_finished { session.strike_course_ride(number - 1) }
  }

  session.go_on()
}
