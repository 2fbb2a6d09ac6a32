// A day with one ride. The survey_*.tests beside this have the days with more to them.
import vectors { vec2 }
import ../fixtures/days { debrief_of, ride_out, strike_either_kind, survey_at }
import ./bike { Turn }
import ./outcome { is_false_gain, outcome }
import ./plan { turn_between }

// Leads the bicycle as a held pointer does, by aiming at the line some way ahead.
fn led_along_the_line(course: Course, lead_meters: F64) -> Report {
  var survey = survey_at(:riding, course: course)
  points = TautLine(survey.road, survey.road.end()).points()
  var ahead = 0
  while not survey.ride.is_finished {
    while ahead < points.size - 1
        and (points[ahead] - survey.ride.now.point).length() < lead_meters {
      ahead += 1
    }

    _ = survey.advance(:toward(points[ahead]), 0.1)
  }

  debrief_of(survey)
}

test "calibration takes two rides, and stops at four" {
  var survey = Survey(:harbor)
  ride_out(edit survey)
  survey.go_on()
  expect survey.stage == :morning
  for _ in 0..5 { ride_out(edit survey) }
  expect survey.morning.map(Logbook.whole_ride) == [3382, 3382, 3382, 3382]
  survey.strike_calibration_ride(1)
  expect survey.morning.map(Logbook.first) == [104_000, 110_764, 114_146] and survey.can_ride()
}

test "the afternoon's warm tire gives a smaller constant" {
  survey = survey_at(:marking)
  expect constant_of(survey.morning) == 11_274 and constant_of(survey.afternoon) == 11_257
  expect survey.constants() == Constants { plain: 11_266, working: 11_278 }
  expect survey.counts_due() == 2820
}

test "she starts where the line does, and can't go on until she's ridden the course" {
  // The harbor's first bend is to the left, so that's 30 cm from the north curb.
  survey = survey_at(:riding)
  expect (survey.ride.now.point - vec2(10.0, 264.8)).length() < 0.001
  expect not survey.can_go_on()
}

test "markers go in order, and within the ride" {
  var survey = survey_at(:marking)
  for counts in [0, -5, 2820, 2820, 2000, survey.rides.all[0].counts() + 1, 5639] {
    survey.place_marker(counts)
  }

  expect survey.nails == [Nail { meters: 250, counts: 2820 }, Nail { meters: 500, counts: 5639 }]
  expect survey.report() is none and not survey.can_go_on()
}

test "on foot, she can't ride, and it's still the afternoon" {
  before = survey_at(each(Stage.marking, Stage.debrief))
  var survey = copy before
  expect not survey.advance(:by_hand(true, :straight), 1.0) and survey.ride.now == before.ride.now
  expect not survey.is_in_the_saddle() and survey.daytime() == 1.0
}

test "a safety factor that's asked for after the finish is nailed gets no credit" {
  var survey = survey_at(:marking)
  survey.choose(Method { has_safety_factor: false })
  while survey.counts_due() is some(due) { survey.place_marker(due) }
  survey.choose(Method { has_safety_factor: true })
  found = debrief_of(survey)
  expect (found.safety, found.placing) == (0, 0)
}

test "a constant that's chosen between two nails isn't used for the rest" {
  var survey = survey_at(:marking)
  survey.choose(Method { basis: :afternoon, has_safety_factor: false })
  while survey.counts_due() is some(due) {
    survey.place_marker(due)
    survey.choose(Method { basis: :morning, has_safety_factor: true })
  }

  expect survey.nails.map(nail => nail.counts) == [2815, 5629, 8443, 11_257]
}

test "a nail where a straight meets a bend is measured where its pin is drawn" {
  (course, counts) = each((Course.harbor, 2062), (Course.old_town, 3136))
  survey = survey_at(:marking, course: course)
  nail = survey.rides.at_count(survey.road, counts)
  expect (survey.road.point_at(nail.place) - nail.point).length() < 1e-6
}

test "every course fails if it's ridden down the middle" {
  course = each(Course.harbor, Course.old_town, Course.park)
  found = debrief_of(Survey(course))
  expect found.verdict == :short and found.advertised_meters == course.meters
}

test "down the middle of Old Town, the bends with cones gain a little and are plain" {
  found = debrief_of(Survey(:old_town))
  expect found.bends.size == 13
  for i, bend in found.bends {
    if [2, 5, 7, 11, 12].has(i + 1) {
      expect 3 <= report.gain(bend) <= 11 and outcome(bend) == :neither and is_false_gain(bend)
    } else {
      expect report.gain(bend) < -400 and outcome(bend) == :lost
    }
  }
}

test "every course can be measured spot on, without leaving the road or adding counts" {
  found = led_along_the_line(each(Course.harbor, Course.old_town, Course.park), each(6.0, 15.0))
  expect found.verdict == :spot_on and found.bends.all(bend => bend.off_limits == 0)
}

test "every course can be certified with the keys alone, without adding counts" {
  var survey = survey_at(:riding, course: each(Course.harbor, Course.old_town, Course.park))
  points = TautLine(survey.road, survey.road.end()).points()
  while not survey.ride.is_finished {
    bicycle = survey.ride.bike
    ahead = min(survey.road.station_at(bicycle.place.progress).cell + 3, points.size - 1)
    error = turn_between(bicycle.aim, points[ahead] - bicycle.position)
    turn: Turn = if error > 0.02 { :right } else if error < -0.02 { :left } else { :straight }
    _ = survey.advance(:by_hand(error.abs() < 0.1, turn), 0.05)
  }

  found = debrief_of(survey)
  expect found.verdict == :spot_on and found.bends.all(bend => bend.off_limits == 0)
}

type Step =
  | ride
  | wander(i8, i8)
  | go_on
  | go_back
  | strike(u8)
  | place(u16)
  | pull_up
  | ride_again
  | add_ride
  | start_over

test "no order of steps breaks the day" (stage: Stage, steps: List<Step>) {
  set_time_limit(120s)
  var survey = survey_at(stage)
  for step in steps[..min(steps.size, 12)] {
    match step {
      :ride => ride_out(edit survey)
      :wander(x, y) => _ = survey.advance(:toward(vec2(F64(x), F64(y))), 1.0)
      :go_on => survey.go_on()
      :go_back => survey.go_back()
      :strike(index) => strike_either_kind(edit survey, index)
      :place(counts) => survey.place_marker(counts)
      :pull_up => survey.pull_up_marker()
      :ride_again => survey.ride_again()
      :add_ride => survey.add_ride()
      :start_over => survey.start_over()
    }
  }

  expect (survey.report() is none) == (survey.stage != :debrief)
}
