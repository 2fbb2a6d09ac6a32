import ./fixtures { zigzag }
import ./ride { ride_through }

// The cold tire makes 11,276.9 counts to the kilometer.
const constants = Constants { plain: 11_277, working: 11_289 }

fn down_the_middle() -> Ride {
  ride_through(zigzag(), [(100.0, 0.0), (100.0, 100.0), (200.0, 100.0)])
}

fn report_at(ride: Ride, counts: Int) -> Report {
  Report(
    zigzag(),
    ride,
    [Nail { meters: 50, counts: 565 }, Nail { meters: 250, counts }],
    constants,
  )
}

fn is_about(figure: Int, expected: Int) -> Bool { (figure - expected).abs() <= 30 }

test "a ride down the middle measures the full distance, and the course fails" {
  // 2,823 counts are 250.33 m. The square ride is 300 m from end to end, and the line 276.33 m.
  // The bicycle stops up to 15 cm before each of the two corners.
  report = report_at(down_the_middle(), 2823)
  expect report.bends.sum(bend => bend.ridden) == 25_033
  expect report.verdict == :short and is_about(report.length, 25_033 - 2367)
  expect (report.safety, report.placing, report.tire) == (33, 0, 0)
  expect report.bends.size == 2 and report.bends.all(bend => is_about(gain(bend), -1183))
  expect report.markers.map(marker => marker.actual) == [5010, report.length]
}

test "one count can decide it" {
  ride = down_the_middle()
  enough = 3000 + 200.partition_point(more => report_at(ride, 3000 + more).verdict == :short)
  expect 0 <= report_at(ride, enough).margin() < 9
  expect -9 <= report_at(ride, enough - 1).margin() < 0
  expect is_about(report_at(ride, enough).placing, 2367 - 33)
}

test "a ride over the sidewalks measures less than the distance, and the course passes" {
  corners = [
    (87.0, 4.9), (87.5, 7.3), (90.0, 7.4), (92.6, 9.5), (107.4, 90.0), (107.4, 91.0), (110.0, 92.6),
    (200.0, 95.0),
  ]
  report = report_at(ride_through(zigzag(), corners), 2816)
  expect report.bends.sum(bend => bend.ridden) < 25_000
  expect report.verdict != :short
  expect gain(report.bends[0]) > 0 and report.bends[0].off_limits > 0
}

test "a constant that's too small shows as the tire's doing" {
  warm = Constants { plain: 11_250, working: 11_250 }
  report = Report(zigzag(), down_the_middle(), [Nail { meters: 80, counts: 900 }], warm)
  expect (report.length, report.safety, report.tire) == (7980, 0, -20)
}

test "a bend beyond the finish is left out" {
  expect report_at(down_the_middle(), 1900).bends.size == 1
  expect report_at(down_the_middle(), 0).length == 0
}
