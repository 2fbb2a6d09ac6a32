// Three rides of Harbor Kilometer. A is wide at Rope Walk, B is wide at Chapel, and C goes over the
// sidewalk inside Customs House.
const a: List<Size> = [1543, 1002, 1062, 1212, 1172, 1124, 1374, 1329, 2479]
const b: List<Size> = [1543, 934, 1063, 1211, 1254, 1123, 1374, 1329, 2479]
const c: List<Size> = [1514, 935, 1062, 1212, 1172, 1124, 1374, 1329, 2479]

// The counter runs on from the morning's calibration, and from each ride to the next.
fn compared(rides: List<List<Size>>) -> Comparison {
  var logbooks = List<Logbook>()
  for sections in rides {
    var logbook = Logbook(logbooks.last()?.latest() else 110_764)
    for counts in sections { logbook.note(logbook.latest() + counts) }
    logbooks.push(logbook)
  }

  Comparison(logbooks)
}

fn ride_numbers(found: Comparison) -> List<Int> {
  List.filled_by(found.section_count(), section => found.kept_from(section) + 1)
}

fn agreement_of(rides: List<List<Size>>) -> Agreement {
  compared(rides).agreement() else panic("there's only one ride")
}

test "a lone ride keeps every section, and has nothing to agree with" {
  found = compared([a])
  expect found.kept() == a and found.kept_total() == 12_297 and found.agreement() is none
}

test "of A and B, each mends the other's wide bend, and they don't agree" {
  found = compared([a, b])
  expect found.logbooks.map(Logbook.latest) == [123_061, 135_371]
  expect ride_numbers(found) == [1, 2, 1, 2, 1, 2, 1, 1, 1] and found.kept_total() == 12_227
  expect found.agreement()
    == Agreement { shortest: 0, runner_up: 1, difference: 13, allowed: 9, section: 4 }
  expect not agreement_of([a, b]).is_met()
}

test "a cut corner is kept too, and the longest of three rides isn't compared" {
  found = compared([a, b, c])
  expect ride_numbers(found) == [3, 2, 1, 2, 1, 2, 1, 1, 1] and found.kept_total() == 12_198
  expect found.agreement()
    == Agreement { shortest: 2, runner_up: 0, difference: 96, allowed: 9, section: 1 }
}

test "two rides agree within 0.08% of the smaller, whichever came first" {
  (smaller, larger, is_met) = each(
    (12_230, 12_239, true),
    (12_230, 12_240, false),
    (12_500, 12_510, true),
    (12_499, 12_509, false),
  )
  expect agreement_of([[smaller], [larger]]).is_met() == is_met
  expect agreement_of([[larger], [smaller]]).is_met() == is_met
}

test "one bad ride of three doesn't stop the others from agreeing" {
  found = agreement_of([[12_985], [12_239], [12_230]])
  expect found.is_met() and (found.shortest, found.runner_up) == (2, 1)
}

test "every tie goes to the earlier ride, or the first section" {
  expect ride_numbers(compared([a, a])).all(number => number == 1)
  expect agreement_of([a, a]).is_met()
  expect agreement_of([[50, 70, 30], [50, 50, 50], [40, 40, 70]])
    == Agreement { shortest: 0, runner_up: 1, difference: 0, allowed: 0, section: 1 }
}

test "a count is read on its own section's ride, and stays in a section that it just uses up" {
  (counts, section, ride, reading) = each(
    (0, 0, 0, 110_764),
    (2477, 1, 1, 125_538),
    (2478, 2, 0, 113_310),
    (2820, 2, 0, 113_652),
    (12_227, 8, 0, 123_061),
  )
  expect compared([a, b]).locate(counts) == Position { section, ride, reading }
}

// Each row has one section's counts on three rides. They're small, so that there are many ties.
type Rows = List<(u8, u8, u8)> where 1 <= it.size <= 6

test "every count agrees with a walk along the kept sections, one click at a time" (rows: Rows) {
  rides: List<List<Size>> = [
    rows.map(row => Int(row.0 % 4)),
    rows.map(row => Int(row.1 % 4)),
    rows.map(row => Int(row.2 % 4)),
  ]
  found = compared(rides[..each(1, 2, 3)])
  var clicks = List<Position>()
  for section in 0..rows.size {
    figures = found.logbooks.map(logbook => logbook.sections()[section])
    ride = figures.find(figures.sorted()[0]) else panic("there's no least figure")
    readings = found.logbooks[ride].readings
    for reading in readings[section] + 1..=readings[section + 1] {
      clicks.push(Position { section, ride, reading })
    }
  }

  expect clicks == List.filled_by(found.kept_total(), i => found.locate(i + 1))
}
