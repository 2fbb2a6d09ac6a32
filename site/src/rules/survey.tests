import vectors { vec2 }
import ../fixtures/days {
  after_riding, debrief_of, first_readings, follow, ride_out, strike_either_kind, survey_at,
  work_until,
}
import ../fixtures/routes { Route }
import ./bike { Turn }
import ./outcome { is_false_gain, outcome }
import ./plan { turn_between }

test "calibration takes two rides, and stops at four" {
  var survey = Survey(:harbor)
  ride_out(edit survey)
  survey.go_on()
  expect survey.stage == :morning
  for _ in 0..5 { ride_out(edit survey) }
  expect survey.morning.map(Logbook.whole_ride) == [3382, 3382, 3382, 3382]
  survey.strike_calibration_ride(1)
  expect survey.morning.map(Logbook.first) == [104_000, 110_764, 114_146] and survey.can_ride()
}

test "the afternoon's warm tire gives a smaller constant" {
  survey = survey_at(:marking)
  expect constant_of(survey.morning) == 11_274 and constant_of(survey.afternoon) == 11_257
  expect survey.constants() == Constants { plain: 11_266, working: 11_278 }
  expect survey.counts_due() == 2820
}

test "she starts where the line does, and can't go on until she's ridden the course" {
  // The harbor's first bend is to the left, so that's 30 cm from the north curb.
  survey = survey_at(:riding)
  expect (survey.ride.now.point - vec2(10.0, 264.8)).length() < 0.001
  expect not survey.can_go_on()
}

test "markers go in order, and within the ride" {
  var survey = survey_at(:marking)
  for counts in [0, -5, 2820, 2820, 2000, survey.rides.all[0].counts() + 1, 5639] {
    survey.place_marker(counts)
  }

  expect survey.nails == [Nail { meters: 250, counts: 2820 }, Nail { meters: 500, counts: 5639 }]
  expect survey.report() is none and not survey.can_go_on()
}

test "a safety factor that's asked for after the finish is nailed gets no credit" {
  var survey = survey_at(:marking)
  survey.choose(Method { has_safety_factor: false })
  while survey.counts_due() is some(due) { survey.place_marker(due) }
  survey.choose(Method { has_safety_factor: true })
  found = debrief_of(survey)
  expect (found.safety, found.placing) == (0, 0)
}

test "a constant that's chosen between two nails isn't used for the rest" {
  var survey = survey_at(:marking)
  survey.choose(Method { basis: :afternoon, has_safety_factor: false })
  while survey.counts_due() is some(due) {
    survey.place_marker(due)
    survey.choose(Method { basis: :morning, has_safety_factor: true })
  }

  expect survey.nails.map(nail => nail.counts) == [2815, 5629, 8443, 11_257]
}

test "a nail where a straight meets a bend is measured where its pin is drawn" {
  (course, counts) = each((Course.harbor, 2062), (Course.old_town, 3136))
  survey = survey_at(:marking, course: course)
  nail = survey.rides.at_count(survey.road, counts)
  expect (survey.road.point_at(nail.place) - nail.point).length() < 1e-6
}

test "every course fails if it's ridden down the middle" {
  course = each(Course.harbor, Course.old_town, Course.park)
  found = debrief_of(Survey(course))
  expect found.verdict == :short and found.advertised_meters == course.meters
}

test "down the middle of Old Town, the bends with cones gain a little and are plain" {
  found = debrief_of(Survey(:old_town))
  expect found.bends.size == 13
  for i, bend in found.bends {
    if [2, 5, 7, 11, 12].has(i + 1) {
      expect 3 <= report.gain(bend) <= 11 and outcome(bend) == :neither and is_false_gain(bend)
    } else {
      expect report.gain(bend) < -400 and outcome(bend) == :lost
    }
  }
}

// Leads the bicycle as a held pointer does, by aiming at the line some way ahead.
fn led_along_the_line(course: Course, lead_meters: F64) -> Report {
  var survey = survey_at(:riding, course: course)
  points = TautLine(survey.road, survey.road.end()).points()
  var ahead = 0
  while not survey.ride.is_finished {
    while ahead < points.size - 1
        and (points[ahead] - survey.ride.now.point).length() < lead_meters {
      ahead += 1
    }

    _ = survey.advance(:toward(points[ahead]), 0.1)
  }

  debrief_of(survey)
}

test "every course can be measured spot on, without leaving the road or adding counts" {
  found = led_along_the_line(each(Course.harbor, Course.old_town, Course.park), each(6.0, 15.0))
  expect found.verdict == :spot_on and found.bends.all(bend => bend.off_limits == 0)
}

test "every course can be certified with the keys alone, without adding counts" {
  var survey = survey_at(:riding, course: each(Course.harbor, Course.old_town, Course.park))
  points = TautLine(survey.road, survey.road.end()).points()
  while not survey.ride.is_finished {
    bicycle = survey.ride.bike
    ahead = min(survey.road.station_at(bicycle.place.progress).cell + 3, points.size - 1)
    error = turn_between(bicycle.aim, points[ahead] - bicycle.position)
    turn: Turn = if error > 0.02 { :right } else if error < -0.02 { :left } else { :straight }
    _ = survey.advance(:by_hand(error.abs() < 0.1, turn), 0.05)
  }

  found = debrief_of(survey)
  expect found.verdict == :spot_on and found.bends.all(bend => bend.off_limits == 0)
}

type Step =
  | ride
  | wander(i8, i8)
  | go_on
  | go_back
  | strike(u8)
  | place(u16)
  | pull_up
  | ride_again
  | add_ride
  | start_over

test "no order of steps breaks the day" (stage: Stage, steps: List<Step>) {
  set_time_limit(120s)
  var survey = survey_at(stage)
  for step in steps[..min(steps.size, 12)] {
    match step {
      :ride => ride_out(edit survey)
      :wander(x, y) => _ = survey.advance(:toward(vec2(F64(x), F64(y))), 1.0)
      :go_on => survey.go_on()
      :go_back => survey.go_back()
      :strike(index) => strike_either_kind(edit survey, index)
      :place(counts) => survey.place_marker(counts)
      :pull_up => survey.pull_up_marker()
      :ride_again => survey.ride_again()
      :add_ride => survey.add_ride()
      :start_over => survey.start_over()
    }
  }

  expect (survey.report() is none) == (survey.stage != :debrief)
}

type RideStep = finish | some_way | add_ride | start_over | strike(u8)
type RideSteps = List<RideStep> where it.size <= 10

test "the rides that count are those that she finished, and didn't drop or strike out" (
  steps: RideSteps,
) {
  set_time_limit(120s)
  var survey = survey_at(:riding), counted = List<Size>(), is_under_way = true
  for step in steps {
    (began, reading) = (survey.ride.logbook.first(), survey.ride.counter.reading())
    match step {
      :finish => {
        ride_out(edit survey)
        if is_under_way { counted.push(began) }
        is_under_way = false
      }
      :some_way => _ = survey.advance(:by_hand(true, :straight), 0.5)
      :add_ride => {
        survey.add_ride()
        if counted.size < 3 { is_under_way = true }
      }
      :start_over => {
        survey.start_over()
        if not is_under_way { _ = counted.pop() }
        is_under_way = true
      }
      :strike(any_index) => {
        index = any_index % 4
        strike_either_kind(edit survey, index)
        if counted.size > 1 and index < counted.size { _ = counted.remove(index) }
      }
    }

    expect first_readings(survey) == counted and survey.ride.is_finished != is_under_way
    expect survey.ride.counter.reading() >= reading
    expect survey.can_go_on() != counted.is_empty()
  }
}

// Each of these is wide at a bend where the other is tight.
const both_wide: List<Route> = [:wide_at_rope_walk, :wide_at_chapel]

fn figures_of(
  found: Report,
) -> (Int, Int, Int, Int, List<report.Lengths>, List<report.MarkerCheck>) {
  (found.length, found.safety, found.placing, found.tire, found.bends, found.markers)
}

test "a ride that's wide at one bend fails alone" {
  (route, meters) = each((Route.wide_at_rope_walk, 995), (Route.wide_at_chapel, 994))
  found = debrief_of(after_riding([route]))
  expect found.verdict == :short and (found.length - meters * 100).abs() < 50
}

test "two rides that each fail are spot on together" {
  var survey = after_riding(both_wide)
  expect survey.rides.all.map(ride => (ride.logbook.first(), ride.logbook.latest()))
    == [(110_764, 123_061), (123_061, 135_371)]
  work_until(:debrief, edit survey)
  expect survey.afternoon[0].first() == 135_371 and survey.rides.kept_total() == 12_227
  expect survey.nails.map(nail => nail.counts) == [2820, 5639, 8459, 11_278]
  found = debrief_of(survey)
  expect found.verdict == :spot_on and (found.length - 100_120).abs() < 10
  expect found.bends.all(bend => outcome(bend) == :neither)
}

test "a nail beyond the kept total is refused, though both rides were longer" {
  var survey = after_riding(both_wide)
  work_until(:marking, edit survey)
  expect survey.refusal(12_228) == :beyond_ride
  for counts in [12_228, 12_227] { survey.place_marker(counts) }
  expect survey.nails == [Nail { meters: 250, counts: 12_227 }]
}

test "a third ride is the last, and its cut corner is kept" {
  var survey = after_riding(both_wide + [Route.cutting_customs_house])
  survey.add_ride()
  expect survey.ride.is_finished
    and not survey.can_add_ride()
    and survey.rides.kept_total() == 12_198
  found = debrief_of(survey)
  expect found.verdict == :safe and (found.length - 100_380).abs() < 10
  expect outcome(found.bends[0]) == :gained and (report.gain(found.bends[0]) - 250).abs() < 10
}

test "a ride that's struck out counts for nothing, and the others keep their readings" {
  index = each(0, 1, 2)
  var survey = after_riding(both_wide[..index] + [Route.cutting_customs_house] + both_wide[index..])
  (starts, reading) = (first_readings(survey), survey.ride.counter.reading())
  survey.strike_course_ride(index)
  expect first_readings(survey) == starts[..index] + starts[index + 1..] and survey.can_add_ride()
  work_until(:debrief, edit survey)
  expect survey.afternoon[0].first() == reading
  expect figures_of(debrief_of(survey)) == figures_of(debrief_of(after_riding(both_wide)))
}

test "the last finished ride can't be struck out, nor can any once she recalibrates" {
  var survey = after_riding([:wide_at_rope_walk])
  survey.strike_course_ride(0)
  survey.add_ride()
  survey.strike_course_ride(0)
  follow(Route.wide_at_chapel.points(), edit survey)
  survey.go_on()
  survey.strike_course_ride(0)
  expect first_readings(survey) == [110_764, 123_061]
}

test "a ride that's dropped halfway counts for nothing, and the counter runs on" {
  var survey = after_riding([:wide_at_rope_walk])
  survey.add_ride()
  follow(Route.wide_at_chapel.points()[..130], edit survey)
  reading = survey.ride.counter.reading()
  expect survey.ride.logbook.sections()[..3] == [1543, 934, 1063]
  survey.start_over()
  expect first_readings(survey) == [110_764] and survey.ride.logbook.readings == [reading]

  follow(Route.wide_at_chapel.points()[..130], edit survey)
  reading_after = survey.ride.counter.reading()
  survey.go_on()
  expect survey.ride.logbook.readings == [reading_after]
  work_until(:debrief, edit survey)
  expect figures_of(debrief_of(survey))
    == figures_of(debrief_of(after_riding([:wide_at_rope_walk])))

  survey.ride_again()
  expect survey.rides.all.is_empty() and survey.latest_ride_number() == 1
}

test "starting over drops the latest ride that still counts" {
  var survey = after_riding(both_wide + [Route.cutting_customs_house])
  survey.strike_course_ride(2)
  reading = survey.ride.counter.reading()
  survey.start_over()
  expect first_readings(survey) == [110_764] and survey.ride.logbook.readings == [reading]
}

test "on foot, she can't ride, and it's still the afternoon" {
  before = survey_at(each(Stage.marking, Stage.debrief))
  var survey = copy before
  expect not survey.advance(:by_hand(true, :straight), 1.0) and survey.ride.now == before.ride.now
  expect not survey.is_in_the_saddle() and survey.daytime() == 1.0
}

test "every ride meets the same weather" {
  found = after_riding(List.filled(3, Route.wide_at_rope_walk)).rides.all
    .map(ride => ride.logbook.sections())
  expect found == [found[0], found[0], found[0]]
}

test "a first ride that's longer everywhere leaves no trace, though it went over a curb" {
  survey = after_riding([:middle_and_over_net_loft, :shortest])
  expect survey.rides.all[0].now.off_limits_meters > 1.0
  expect survey.rides.stretches().map(stretch => stretch.ride) == [1]
  found = debrief_of(survey)
  expect figures_of(found) == figures_of(debrief_of(after_riding([:shortest])))
  expect (found.length - 100_100).abs() < 10 and found.bends.all(bend => bend.off_limits == 0)
}

// Doubles back 10 m at halfway.
fn spoil_a_ride(edit survey: Survey) {
  (near, far) = (survey.road.slice_at(0.0).center, survey.road.slice_at(survey.road.end()).center)
  follow([near.mix(far, 150.0 / 300.0), near.mix(far, 140.0 / 300.0)], edit survey)
  ride_out(edit survey)
}

fn marking_after_a_spoiled_ride() -> Survey {
  var survey = after_riding([:shortest])
  survey.go_on()
  ride_out(edit survey)
  spoil_a_ride(edit survey)
  survey.go_on()
  survey
}

fn afternoon_readings(survey: Survey) -> List<(Size, Size)> {
  survey.afternoon.map(ride => (ride.first(), ride.latest()))
}

fn expect_a_mended_day(take survey: Survey) {
  expect constant_of(survey.morning) == 11_274 and constant_of(survey.afternoon) == 11_257
  expect survey.constants()?.plain == 11_266
  work_until(:debrief, edit survey)
  expect survey.nails.map(nail => nail.counts) == [2820, 5639, 8459, 11_278]
  found = debrief_of(survey)
  expect found.verdict == :spot_on and (found.length - 100_100).abs() < 10
}

test "a spoiled afternoon ride leaves the course very long, if she doesn't go back" {
  survey = marking_after_a_spoiled_ride()
  expect survey.afternoon.map(Logbook.whole_ride) == [3377, 3600]
  expect constant_of(survey.afternoon) == 11_629 and survey.constants()?.plain == 11_452
  expect survey.counts_due() == 2866
  found = debrief_of(survey)
  expect found.verdict == :generous and (found.length - 101_750).abs() < 10
}

test "she can go back, strike out a spoiled ride and ride it again" {
  var survey = marking_after_a_spoiled_ride()
  survey.go_back()
  expect survey.stage == :afternoon
  expect afternoon_readings(survey) == [(122_994, 126_371), (126_371, 129_971)]
  survey.strike_calibration_ride(1)
  survey.go_on()
  expect survey.stage == :afternoon
  ride_out(edit survey)
  expect afternoon_readings(survey) == [(122_994, 126_371), (129_971, 133_348)]
  survey.go_on()
  expect_a_mended_day(survey)
}

test "a spoiled ride counts until it's struck out, which can be on a second trip" {
  var survey = marking_after_a_spoiled_ride()
  survey.go_back()
  ride_out(edit survey)
  survey.go_on()
  expect constant_of(survey.afternoon) == 11_505 and survey.constants()?.plain == 11_390
  expect survey.counts_due() == 2851
  survey.go_back()
  survey.strike_calibration_ride(1)
  survey.go_on()
  expect_a_mended_day(survey)
}

test "going back keeps her choices, and can't be done from the debrief" {
  var survey = after_riding([:shortest])
  work_until(:marking, edit survey)
  survey.choose(Method { basis: :afternoon, has_safety_factor: false })
  survey.go_back()
  survey.go_on()
  work_until(:debrief, edit survey)
  expect survey.nails.map(nail => nail.counts) == [2815, 5629, 8443, 11_257]
  survey.go_back()
  expect survey.stage == :debrief
  found = debrief_of(survey)
  expect found.verdict == :short and (found.length - 99_910).abs() < 10
}

test "going back allows no fifth afternoon ride until one is struck out" {
  var survey = survey_at(:afternoon)
  for _ in 0..4 { ride_out(edit survey) }
  listed = survey.afternoon
  survey.go_on()
  survey.go_back()
  ride_out(edit survey)
  expect survey.afternoon == listed and not survey.can_ride()
  survey.strike_calibration_ride(0)
  ride_out(edit survey)
  expect survey.afternoon.size == 4 and survey.afternoon[3].first() == listed[3].latest()
}

test "going back keeps the same sections of two rides" {
  var survey = after_riding([:wide_at_rope_walk, :wide_at_chapel])
  work_until(:marking, edit survey)
  stretches = survey.rides.stretches()
  survey.go_back()
  ride_out(edit survey)
  survey.go_on()
  expect survey.afternoon.map(Logbook.whole_ride) == [3377, 3377, 3377]
  expect survey.rides.kept_total() == 12_227 and survey.rides.stretches() == stretches
  expect survey.rides.comparison().agreement() is some(agreement) and not agreement.is_met()
  found = debrief_of(survey)
  expect found.verdict == :spot_on and (found.length - 100_120).abs() < 10
}

test "she can't go back while any nail is in" {
  var survey = survey_at(:marking)
  while survey.counts_due() is some(due) { survey.place_marker(due) }
  for left in reverse 1..=4 {
    survey.go_back()
    expect survey.stage == :marking and survey.nails.size == left
    survey.pull_up_marker()
  }

  survey.go_back()
  expect survey.stage == :afternoon
}

test "back on the straight, the counter runs on from rides that were struck out or left halfway" {
  var survey = survey_at(:afternoon)
  for _ in 0..3 { ride_out(edit survey) }
  survey.strike_calibration_ride(2)
  _ = survey.advance(:by_hand(true, :straight), 1.0)
  reading = survey.ride.counter.reading()
  expect reading > survey.afternoon[1].latest() + 3377
  survey.go_on()
  survey.go_back()
  ride_out(edit survey)
  expect afternoon_readings(survey)[2] == (reading, reading + 3377)
}

type TripStep = finish | some_way | strike(u8) | go_on | go_back | nail | pull_up
type TripSteps = List<TripStep> where it.size <= 16

test "however she comes and goes, only the afternoon's list changes" (steps: TripSteps) {
  set_time_limit(120s)
  before = survey_at(:marking)
  var survey = copy before, listed = afternoon_readings(before), is_marking = true, nails = 0
  var began = listed[1].1, reading = began
  for step in steps {
    match step {
      :finish => {
        ride_out(edit survey)
        if not is_marking and listed.size < 4 {
          listed.push((began, began + 3377))
          began += 3377
        }
      }
      :some_way => _ = survey.advance(:by_hand(true, :straight), 0.2)
      :strike(any_index) => {
        index = any_index % 5
        strike_either_kind(edit survey, index)
        if not is_marking and index < listed.size { _ = listed.remove(index) }
      }
      :go_on => if not is_marking {
        survey.go_on()
        is_marking = listed.size >= 2
      }
      :go_back => {
        survey.go_back()
        if is_marking and nails == 0 { (is_marking, began) = (false, reading) }
      }
      :nail => {
        survey.place_marker(survey.counts_due() else 0)
        if is_marking and nails < 4 { nails += 1 }
      }
      :pull_up => {
        survey.pull_up_marker()
        if nails > 0 { nails -= 1 }
      }
    }

    if not is_marking { reading = survey.ride.counter.reading() }
    expect survey.stage == (if is_marking { :marking } else { :afternoon })
    expect afternoon_readings(survey) == listed and survey.nails.size == nails
    expect survey.morning == before.morning and first_readings(survey) == first_readings(before)
  }
}
