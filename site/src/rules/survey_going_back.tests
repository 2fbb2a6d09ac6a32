// Going back from marking to the afternoon's calibration.
import ../fixtures/days {
  after_riding, debrief_of, first_readings, follow, ride_out, strike_either_kind, survey_at,
  work_until,
}
import ./calibration { Method }
import ./counter { Logbook }
import ./survey { Survey, constant_of }

// Doubles back 10 m at halfway.
fn spoil_a_ride(edit survey: Survey) {
  (near, far) = (survey.road.slice_at(0.0).center, survey.road.slice_at(survey.road.end()).center)
  follow([near.mix(far, 150.0 / 300.0), near.mix(far, 140.0 / 300.0)], edit survey)
  ride_out(edit survey)
}

fn marking_after_a_spoiled_ride() -> Survey {
  var survey = after_riding([:shortest])
  survey.go_on()
  ride_out(edit survey)
  spoil_a_ride(edit survey)
  survey.go_on()
  survey
}

fn afternoon_readings(survey: Survey) -> List<(Size, Size)> {
  survey.afternoon.map(ride => (ride.first(), ride.latest()))
}

fn expect_a_mended_day(take survey: Survey) {
  expect constant_of(survey.morning) == 11_274 and constant_of(survey.afternoon) == 11_257
  expect survey.constants()?.plain == 11_266
  work_until(:debrief, edit survey)
  expect survey.nails.map(nail => nail.counts) == [2820, 5639, 8459, 11_278]
  found = debrief_of(survey)
  expect found.verdict == :spot_on and (found.length - 100_100).abs() < 10
}

test "a spoiled afternoon ride leaves the course very long, if she doesn't go back" {
  survey = marking_after_a_spoiled_ride()
  expect survey.afternoon.map(Logbook.whole_ride) == [3377, 3600]
  expect constant_of(survey.afternoon) == 11_629 and survey.constants()?.plain == 11_452
  expect survey.counts_due() == 2866
  found = debrief_of(survey)
  expect found.verdict == :generous and (found.length - 101_750).abs() < 10
}

test "she can go back, strike out a spoiled ride and ride it again" {
  var survey = marking_after_a_spoiled_ride()
  survey.go_back()
  expect survey.stage == :afternoon
  expect afternoon_readings(survey) == [(122_994, 126_371), (126_371, 129_971)]
  survey.strike_calibration_ride(1)
  survey.go_on()
  expect survey.stage == :afternoon
  ride_out(edit survey)
  expect afternoon_readings(survey) == [(122_994, 126_371), (129_971, 133_348)]
  survey.go_on()
  expect_a_mended_day(survey)
}

test "a spoiled ride counts until it's struck out, which can be on a second trip" {
  var survey = marking_after_a_spoiled_ride()
  survey.go_back()
  ride_out(edit survey)
  survey.go_on()
  expect constant_of(survey.afternoon) == 11_505 and survey.constants()?.plain == 11_390
  expect survey.counts_due() == 2851
  survey.go_back()
  survey.strike_calibration_ride(1)
  survey.go_on()
  expect_a_mended_day(survey)
}

test "going back keeps her choices, and can't be done from the debrief" {
  var survey = after_riding([:shortest])
  work_until(:marking, edit survey)
  survey.choose(Method { basis: :afternoon, has_safety_factor: false })
  survey.go_back()
  survey.go_on()
  work_until(:debrief, edit survey)
  expect survey.nails.map(nail => nail.counts) == [2815, 5629, 8443, 11_257]
  survey.go_back()
  expect survey.stage == :debrief
  found = debrief_of(survey)
  expect found.verdict == :short and (found.length - 99_910).abs() < 10
}

test "going back allows no fifth afternoon ride until one is struck out" {
  var survey = survey_at(:afternoon)
  for _ in 0..4 { ride_out(edit survey) }
  listed = survey.afternoon
  survey.go_on()
  survey.go_back()
  ride_out(edit survey)
  expect survey.afternoon == listed and not survey.can_ride()
  survey.strike_calibration_ride(0)
  ride_out(edit survey)
  expect survey.afternoon.size == 4 and survey.afternoon[3].first() == listed[3].latest()
}

test "going back keeps the same sections of two rides" {
  var survey = after_riding([:wide_at_rope_walk, :wide_at_chapel])
  work_until(:marking, edit survey)
  stretches = survey.rides.stretches()
  survey.go_back()
  ride_out(edit survey)
  survey.go_on()
  expect survey.afternoon.map(Logbook.whole_ride) == [3377, 3377, 3377]
  expect survey.rides.kept_total() == 12_227 and survey.rides.stretches() == stretches
  expect survey.rides.comparison().agreement() is some(agreement) and not agreement.is_met()
  found = debrief_of(survey)
  expect found.verdict == :spot_on and (found.length - 100_120).abs() < 10
}

test "she can't go back while any nail is in" {
  var survey = survey_at(:marking)
  while survey.counts_due() is some(due) { survey.place_marker(due) }
  for left in reverse 1..=4 {
    survey.go_back()
    expect survey.stage == :marking and survey.nails.size == left
    survey.pull_up_marker()
  }

  survey.go_back()
  expect survey.stage == :afternoon
}

test "back on the straight, the counter runs on from rides that were struck out or left halfway" {
  var survey = survey_at(:afternoon)
  for _ in 0..3 { ride_out(edit survey) }
  survey.strike_calibration_ride(2)
  _ = survey.advance(:by_hand(true, :straight), 1.0)
  reading = survey.ride.counter.reading()
  expect reading > survey.afternoon[1].latest() + 3377
  survey.go_on()
  survey.go_back()
  ride_out(edit survey)
  expect afternoon_readings(survey)[2] == (reading, reading + 3377)
}

type TripStep = finish | some_way | strike(u8) | go_on | go_back | nail | pull_up
type TripSteps = List<TripStep> where it.size <= 16

test "however she comes and goes, only the afternoon's list changes" (steps: TripSteps) {
  set_time_limit(120s)
  before = survey_at(:marking)
  var survey = copy before, listed = afternoon_readings(before), is_marking = true, nails = 0
  var began = listed[1].1, reading = began
  for step in steps {
    match step {
      :finish => {
        ride_out(edit survey)
        if not is_marking and listed.size < 4 {
          listed.push((began, began + 3377))
          began += 3377
        }
      }
      :some_way => _ = survey.advance(:by_hand(true, :straight), 0.2)
      :strike(any_index) => {
        index = any_index % 5
        strike_either_kind(edit survey, index)
        if not is_marking and index < listed.size { _ = listed.remove(index) }
      }
      :go_on => if not is_marking {
        survey.go_on()
        is_marking = listed.size >= 2
      }
      :go_back => {
        survey.go_back()
        if is_marking and nails == 0 { (is_marking, began) = (false, reading) }
      }
      :nail => {
        survey.place_marker(survey.counts_due() else 0)
        if is_marking and nails < 4 { nails += 1 }
      }
      :pull_up => {
        survey.pull_up_marker()
        if nails > 0 { nails -= 1 }
      }
    }

    if not is_marking { reading = survey.ride.counter.reading() }
    expect survey.stage == (if is_marking { :marking } else { :afternoon })
    expect afternoon_readings(survey) == listed and survey.nails.size == nails
    expect survey.morning == before.morning and first_readings(survey) == first_readings(before)
  }
}
