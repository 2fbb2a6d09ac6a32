// Adding rides of the course, striking them out and starting over.
import ../fixtures/days {
  after_riding, debrief_of, first_readings, follow, ride_out, strike_either_kind, survey_at,
  work_until,
}
import ../fixtures/routes { Route }
import ./outcome { outcome }
import ./report { Nail, Report }

// Each of these is wide at a bend where the other is tight.
const both_wide: List<Route> = [:wide_at_rope_walk, :wide_at_chapel]

fn figures_of(
  found: Report,
) -> (Int, Int, Int, Int, List<report.Lengths>, List<report.MarkerCheck>) {
  (found.length, found.safety, found.placing, found.tire, found.bends, found.markers)
}

test "a ride that's wide at one bend fails alone" {
  (route, meters) = each((Route.wide_at_rope_walk, 995), (Route.wide_at_chapel, 994))
  found = debrief_of(after_riding([route]))
  expect found.verdict == :short and (found.length - meters * 100).abs() < 50
}

test "two rides that each fail are spot on together" {
  var survey = after_riding(both_wide)
  expect survey.rides.all.map(ride => (ride.logbook.first(), ride.logbook.latest()))
    == [(110_764, 123_061), (123_061, 135_371)]
  work_until(:debrief, edit survey)
  expect survey.afternoon[0].first() == 135_371 and survey.rides.kept_total() == 12_227
  expect survey.nails.map(nail => nail.counts) == [2820, 5639, 8459, 11_278]
  found = debrief_of(survey)
  expect found.verdict == :spot_on and (found.length - 100_120).abs() < 10
  expect found.bends.all(bend => outcome(bend) == :neither)
}

test "a nail beyond the kept total is refused, though both rides were longer" {
  var survey = after_riding(both_wide)
  work_until(:marking, edit survey)
  expect survey.refusal(12_228) == :beyond_ride
  for counts in [12_228, 12_227] { survey.place_marker(counts) }
  expect survey.nails == [Nail { meters: 250, counts: 12_227 }]
}

test "a third ride is the last, and its cut corner is kept" {
  var survey = after_riding(both_wide + [Route.cutting_customs_house])
  survey.add_ride()
  expect survey.ride.is_finished
    and not survey.can_add_ride()
    and survey.rides.kept_total() == 12_198
  found = debrief_of(survey)
  expect found.verdict == :safe and (found.length - 100_380).abs() < 10
  expect outcome(found.bends[0]) == :gained and (report.gain(found.bends[0]) - 250).abs() < 10
}

test "a ride that's struck out counts for nothing, and the others keep their readings" {
  index = each(0, 1, 2)
  var survey = after_riding(both_wide[..index] + [Route.cutting_customs_house] + both_wide[index..])
  (starts, reading) = (first_readings(survey), survey.ride.counter.reading())
  survey.strike_course_ride(index)
  expect first_readings(survey) == starts[..index] + starts[index + 1..] and survey.can_add_ride()
  work_until(:debrief, edit survey)
  expect survey.afternoon[0].first() == reading
  expect figures_of(debrief_of(survey)) == figures_of(debrief_of(after_riding(both_wide)))
}

test "the last finished ride can't be struck out, nor can any once she recalibrates" {
  var survey = after_riding([:wide_at_rope_walk])
  survey.strike_course_ride(0)
  survey.add_ride()
  survey.strike_course_ride(0)
  follow(Route.wide_at_chapel.points(), edit survey)
  survey.go_on()
  survey.strike_course_ride(0)
  expect first_readings(survey) == [110_764, 123_061]
}

test "a ride that's dropped halfway counts for nothing, and the counter runs on" {
  var survey = after_riding([:wide_at_rope_walk])
  survey.add_ride()
  follow(Route.wide_at_chapel.points()[..130], edit survey)
  reading = survey.ride.counter.reading()
  expect survey.ride.logbook.sections()[..3] == [1543, 934, 1063]
  survey.start_over()
  expect first_readings(survey) == [110_764] and survey.ride.logbook.readings == [reading]

  follow(Route.wide_at_chapel.points()[..130], edit survey)
  reading_after = survey.ride.counter.reading()
  survey.go_on()
  expect survey.ride.logbook.readings == [reading_after]
  work_until(:debrief, edit survey)
  expect figures_of(debrief_of(survey))
    == figures_of(debrief_of(after_riding([:wide_at_rope_walk])))

  survey.ride_again()
  expect survey.rides.all.is_empty() and survey.latest_ride_number() == 1
}

test "starting over drops the latest ride that still counts" {
  var survey = after_riding(both_wide + [Route.cutting_customs_house])
  survey.strike_course_ride(2)
  reading = survey.ride.counter.reading()
  survey.start_over()
  expect first_readings(survey) == [110_764] and survey.ride.logbook.readings == [reading]
}

test "every ride meets the same weather" {
  found = after_riding(List.filled(3, Route.wide_at_rope_walk)).rides.all
    .map(ride => ride.logbook.sections())
  expect found == [found[0], found[0], found[0]]
}

test "a first ride that's longer everywhere leaves no trace, though it went over a curb" {
  survey = after_riding([:middle_and_over_net_loft, :shortest])
  expect survey.rides.all[0].now.off_limits_meters > 1.0
  expect survey.rides.stretches().map(stretch => stretch.ride) == [1]
  found = debrief_of(survey)
  expect figures_of(found) == figures_of(debrief_of(after_riding([:shortest])))
  expect (found.length - 100_100).abs() < 10 and found.bends.all(bend => bend.off_limits == 0)
}

type RideStep = finish | some_way | add_ride | start_over | strike(u8)
type RideSteps = List<RideStep> where it.size <= 10

test "the rides that count are those that she finished, and didn't drop or strike out" (
  steps: RideSteps,
) {
  set_time_limit(120s)
  var survey = survey_at(:riding), counted = List<Size>(), is_under_way = true
  for step in steps {
    (began, reading) = (survey.ride.logbook.first(), survey.ride.counter.reading())
    match step {
      :finish => {
        ride_out(edit survey)
        if is_under_way { counted.push(began) }
        is_under_way = false
      }
      :some_way => _ = survey.advance(:by_hand(true, :straight), 0.5)
      :add_ride => {
        survey.add_ride()
        if counted.size < 3 { is_under_way = true }
      }
      :start_over => {
        survey.start_over()
        if not is_under_way { _ = counted.pop() }
        is_under_way = true
      }
      :strike(any_index) => {
        index = any_index % 4
        strike_either_kind(edit survey, index)
        if counted.size > 1 and index < counted.size { _ = counted.remove(index) }
      }
    }

    expect first_readings(survey) == counted and survey.ride.is_finished != is_under_way
    expect survey.ride.counter.reading() >= reading
    expect survey.can_go_on() != counted.is_empty()
  }
}
