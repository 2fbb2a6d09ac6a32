test "parts of a count carry over" {
  var counter = Counter(100)
  counter.turn(600_000)
  expect counter.reading() == 100
  counter.turn(600_000)
  expect counter.reading() == 101
  counter.turn(800_000)
  expect counter.reading() == 102
}

test "sections of two and a half counts each still add up" {
  var counter = Counter(500), logbook = Logbook(500)
  for _ in 0..4 {
    counter.turn(2_500_000)
    logbook.note(counter.reading())
  }

  expect logbook.sections() == [2, 3, 2, 3]
  expect logbook.whole_ride() == 10
}

test "a ride that has only just begun has no sections" {
  expect Logbook(7).sections().is_empty() and Logbook(7).whole_ride() == 0
}
