// Her finished rides of a course, side by side. It's all worked out from the readings, as it would
// be in her notebook. Rides and sections are counted from 0.
import ./counter { Logbook }

// Two rides agree if they differ by no more than this many counts in 10,000.
const tolerance = 8

pub type Comparison { pub readonly logbooks: List<Logbook> }
  claim @logbooks.size >= 1 and @logbooks[0].readings.size >= 2
  claim every logbook in @logbooks { logbook.readings.size == @logbooks[0].readings.size }

// How the two rides with the smallest totals compare.
pub data Agreement {
  shortest: Size,
  runner_up: Size,
  difference: Int,
  allowed: Int,
  // The section where they differ most.
  section: Size,
}

pub fn Agreement.is_met(self) -> Bool { @difference <= @allowed }

// Where some counts from the start lead, and what that ride's counter read there.
pub data Position { section: Size, ride: Size, reading: Size }

pub fn Comparison.new(logbooks: [Logbook]) -> Comparison {
  require not logbooks.is_empty() and logbooks[0].readings.size >= 2
  require logbooks.all(logbook => logbook.readings.size == logbooks[0].readings.size)
  claim result.logbooks == logbooks

  Comparison { logbooks }
}

pub fn Comparison.section_count(self) -> Size { @logbooks[0].readings.size - 1 }

pub fn Comparison.counts(self, ride: Size, section: Size) -> Int {
  claim result == @logbooks[ride].sections()[section]

  @logbooks[ride].readings[section + 1] - @logbooks[ride].readings[section]
}

// The ride with the fewest counts in a section, or the earliest on a tie.
pub fn Comparison.kept_from(self, section: Size) -> Size {
  require section < @section_count()
  claim result < @logbooks.size
  claim every ride in 0..@logbooks.size { @counts(result, section) <= @counts(ride, section) }
  claim every ride in 0..result { @counts(result, section) < @counts(ride, section) }

  first_least(List.filled_by(@logbooks.size, ride => @counts(ride, section)))
    else panic("there are no rides")
}

// The counts of each kept section.
pub fn Comparison.kept(self) -> List<Int> {
  claim result.size == @section_count()
  claim every section, counts in result {
    counts == @logbooks[@kept_from(section)].sections()[section]
      and every logbook in @logbooks { counts <= logbook.sections()[section] }
  }

  List.filled_by(@section_count(), section => @counts(@kept_from(section), section))
}

pub fn Comparison.kept_total(self) -> Int {
  claim result == @kept().sum()

  // Another ride can only save her counts, and a lone ride keeps all of its own.
  claim every logbook in @logbooks { result <= logbook.whole_ride() }
  claim if @logbooks.size == 1 { result == @logbooks[0].whole_ride() }

  @kept().sum()
}

// The counts use up the kept sections in order. One that just uses up a section stays in it.
pub fn Comparison.locate(self, counts: Int) -> Position {
  require 0 <= counts <= @kept_total()
  spec left = counts - @kept()[..result.section].sum()
  claim result.section < @section_count() and result.ride == @kept_from(result.section)
  claim (left > 0 or result.section == 0) and 0 <= left <= @kept()[result.section]
  claim result.reading == @logbooks[result.ride].readings[result.section] + left

  // No count leads to a part of a ride that wasn't kept.
  spec readings = @logbooks[result.ride].readings
  claim readings[result.section] <= result.reading <= readings[result.section + 1]
  claim if @logbooks.size == 1 { result.reading == @logbooks[0].first() + counts }

  kept = @kept()
  var section: Size = 0, rest = counts
  while rest > kept[section] {
    rest -= kept[section]
    section += 1
  }

  ride = @kept_from(section)
  Position { section, ride, reading: @logbooks[ride].readings[section] + rest }
}

pub fn Comparison.agreement(self) -> Agreement? {
  claim (result is none) == (@logbooks.size == 1)
  claim if result is some(found) { @are_shortest(found.shortest, found.runner_up) }
  claim if result is some(found) {
    smaller = @logbooks[found.shortest].whole_ride()
    smaller + found.difference == @logbooks[found.runner_up].whole_ride()
      and found.allowed * 10_000 <= smaller * 8 < (found.allowed + 1) * 10_000
      and found.is_met() == (found.difference * 10_000 <= smaller * 8)
  }

  claim if result is some(found) {
    @differ_most_at(found.shortest, found.runner_up, found.section)
  }

  totals = @logbooks.map(Logbook.whole_ride)
  shortest = try first_least(totals)
  runner_up = try first_least(totals, except: shortest)
  gaps = List.filled_by(
    @section_count(),
    section => (@counts(shortest, section) - @counts(runner_up, section)).abs(),
  )

  Agreement {
    shortest,
    runner_up,
    difference: totals[runner_up] - totals[shortest],
    allowed: totals[shortest] * tolerance / 10_000,
    section: try first_least(gaps.map(gap => -gap)),
  }
}

// Where the least figure is, or the first such on a tie.
fn first_least(figures: [Int], except: Size? = none) -> Size? {
  claim (result is none) == (figures.size == 0 or (figures.size == 1 and except == 0))
  claim if result is some(found) {
    found < figures.size and except != found and every i, figure in figures {
      except == i or figures[found] < figure or (figures[found] == figure and found <= i)
    }
  }

  var best: Size? = none
  for i, figure in figures {
    invariant (best is none) == (i == 0 or (i == 1 and except == 0))

    if except == i { continue }
    if not (best is some(found) and figures[found] <= figure) { best = i }
  }

  best
}

spec fn Comparison.are_shortest(self, first: Int, second: Int) -> Bool {
  @ranks_before(first, second) and every other in 0..@logbooks.size {
    other == first or other == second or @ranks_before(second, other)
  }
}

spec fn Comparison.ranks_before(self, one: Int, other: Int) -> Bool {
  (mine, theirs) = (@logbooks[one].whole_ride(), @logbooks[other].whole_ride())
  mine < theirs or (mine == theirs and one < other)
}

spec fn Comparison.differ_most_at(self, one: Size, other: Size, named: Size) -> Bool {
  most = (@counts(one, named) - @counts(other, named)).abs()
  every section in 0..@section_count() {
    gap = (@counts(one, section) - @counts(other, section)).abs()
    gap < most or (gap == most and section >= named)
  }
}
