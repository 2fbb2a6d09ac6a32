// Measures a line in whole numbers. Every step rounds down, since a length that came out too great
// could certify a short course.
import ./roadway { Spot, units_per_millimeter }

// The tape is marked so finely that 3,000 stretches lose less than a millimeter between them.
const notches_per_millimeter = 10_000
const units_per_notch = units_per_millimeter / notches_per_millimeter

// A tape that's been laid along a line, with the notches that each stretch takes.
pub type Tape { pub readonly spots: List<Spot>, stretches: List<Int> }
  claim @stretches.size == @spots.size - 1
  claim every i, notches in @stretches { measures(notches, @spots[i], @spots[i + 1]) }

spec fn square(n: Int) -> Int { n * n }

spec fn squared_length(from: Spot, to: Spot) -> Int {
  square(to.x - from.x) + square(to.y - from.y)
}

// Whether a stretch is at least this many notches long, and less than three more.
spec fn measures(notches: Int, from: Spot, to: Spot) -> Bool {
  notches >= 0
    and square(notches * units_per_notch) <= squared_length(from, to)
    and squared_length(from, to) < square((notches + 3) * units_per_notch)
}

pub fn Tape.new(spots: [Spot]) -> Tape {
  require not spots.is_empty()
  claim result.spots == spots

  var stretches = List<Int>()
  for i in 0..spots.size - 1 { stretches.push(measure(spots[i], spots[i + 1])) }
  Tape { spots, stretches }
}

fn measure(from: Spot, to: Spot) -> Int {
  claim measures(result, from, to)

  wide = (to.x - from.x).abs() / units_per_notch
  high = (to.y - from.y).abs() / units_per_notch
  notches = (wide * wide + high * high).isqrt()

  // Each side has lost less than a notch.
  proof rounded_down(to.x - from.x, wide)
  proof rounded_down(to.y - from.y, high)

  // Neither side is longer than the diagonal, so that has lost less than three.
  proof squares_grow(notches + 1, wide)
  proof squares_grow(notches + 1, high)
  notches
}

// The length from the first spot to this one.
pub fn Tape.millimeters_to(self, spot: Size) -> Int {
  require spot < @spots.size

  @stretches[..spot].sum() / notches_per_millimeter
}

// A true length is a sum of square roots, which no whole number holds. So the claims compare the
// tape with any lengths, one for each stretch, that are all long enough or all short enough.
pub spec fn are_at_least(lengths: [Int], line: [Spot]) -> Bool {
  lengths.size < line.size and every i, length in lengths {
    length >= 0 and square(length) >= squared_length(line[i], line[i + 1])
  }
}

pub spec fn are_at_most(lengths: [Int], line: [Spot]) -> Bool {
  lengths.size < line.size
    and every i, length in lengths { square(length) <= squared_length(line[i], line[i + 1]) }
}

pub proof fn never_reads_long(tape: Tape, lengths: [Int]) {
  require are_at_least(lengths, tape.spots)
  claim tape.millimeters_to(lengths.size) * units_per_millimeter <= lengths.sum()

  prove every i, length in lengths { tape.stretches[i] * units_per_notch <= length }
}

pub proof fn reads_under_two_millimeters_short(tape: Tape, lengths: [Int]) {
  require are_at_most(lengths, tape.spots), lengths.size <= 3000
  claim (tape.millimeters_to(lengths.size) + 2) * units_per_millimeter > lengths.sum()

  prove every i, length in lengths { length <= (tape.stretches[i] + 3) * units_per_notch }
}

proof fn squares_grow(a: Int, b: Int) {
  claim if 0 <= a <= b { square(a) <= square(b) }
  claim if 0 <= a < b { square(a) < square(b) }
}

proof fn rounded_down(units: Int, notches: Int) {
  require notches >= 0, notches * units_per_notch <= units.abs() < (notches + 1) * units_per_notch
  claim square(notches * units_per_notch) <= square(units) < square((notches + 1) * units_per_notch)
}
