// The counter on the front wheel, and the page of the notebook where its readings are written.

// The gears turn smoothly between one click and the next. Their position is kept in whole ticks, so
// that no part of a count is lost, however finely a ride is cut into frames.
pub const ticks_per_count = 1_000_000

pub type Counter { pub readonly ticks: Size }

pub fn Counter.new(reading: Size) -> Counter {
  claim result.reading() == reading

  Counter { ticks: reading * ticks_per_count }
}

// The whole number that the dials show.
pub fn Counter.reading(self) -> Size {
  claim result * ticks_per_count <= @ticks < (result + 1) * ticks_per_count

  @ticks / ticks_per_count
}

pub fn Counter.turn(edit self, ticks: Size) {
  claim @ticks == old @ticks + ticks
  claim @reading() >= old @reading()

  @ticks += ticks
}

// The readings of one ride: the first at its start, and then one at the end of each section.
pub type Logbook { pub readonly readings: List<Size> }
  claim @readings.size >= 1
  claim every i in 1..@readings.size { @readings[i - 1] <= @readings[i] }

pub fn Logbook.new(start: Size) -> Logbook {
  claim result.readings == [start]

  Logbook { readings: [start] }
}

pub fn Logbook.first(self) -> Size { @readings[0] }
pub fn Logbook.latest(self) -> Size { @readings[@readings.size - 1] }

pub fn Logbook.note(edit self, reading: Size) {
  require reading >= @latest()
  claim @readings == old @readings + [reading]

  @readings.push(reading)
}

// The counts for the whole ride, from its first and last readings alone.
pub fn Logbook.whole_ride(self) -> Int { @latest() - @first() }

pub fn Logbook.sections(self) -> List<Int> {
  claim result.size == @readings.size - 1
  claim every i, counts in result { counts == @readings[i + 1] - @readings[i] and counts >= 0 }
  claim result.sum() == @whole_ride()

  var sections = List<Int>()
  for i in 1..@readings.size { sections.push(@readings[i] - @readings[i - 1]) }
  sections
}
