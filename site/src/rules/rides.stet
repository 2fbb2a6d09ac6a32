// Her finished rides of a course, and the way along their kept sections.
import ./comparison { Comparison }
import ./counter { ticks_per_count }
import ./plan { Point }
import ./ride { Ride, Sample, at_reading }
import ./street { Street, to_millimeters }

pub type Rides { pub readonly all: List<Ride> }
  claim every ride in @all { ride.is_finished and ride.splits.size == @all[0].splits.size }

// The sections from `first` up to `end`, which are all kept from one ride. Two rides seldom cross a
// chalk line at the same place, so there's a gap between one stretch and the next.
pub data Stretch { ride: Size, first: Size, end: Size, trail: List<Sample> }

// The millimeters that the wheel rolled, and those of them where no runner may go.
pub data Rolled { ridden: Int = 0, off_limits: Int = 0 }

pub fn Rides.new(all: [Ride]) -> Rides {
  require all.all(ride => ride.is_finished and ride.splits.size == all[0].splits.size)
  claim identical(result.all, all)

  Rides { all }
}

pub fn Rides.add(edit self, ride: Ride) {
  require ride.is_finished and (@all.is_empty() or ride.splits.size == @all[0].splits.size)
  claim identical(@all, old @all + [ride]) and @all.size == old @all.size + 1

  @all.push(ride)
}

pub fn Rides.remove(edit self, index: Size) {
  require index < @all.size
  claim identical(@all, (old @all).without(index))

  _ = @all.remove(index)
}

// This and all that follows need at least one ride.
pub fn Rides.comparison(self) -> Comparison {
  claim result.logbooks.size == @all.size
  claim every i, ride in @all { result.logbooks[i] == ride.logbook }

  Comparison(@all.map(ride => ride.logbook))
}

pub fn Rides.kept_total(self) -> Int { @comparison().kept_total() }

// Her trail along the kept sections, in order.
pub fn Rides.stretches(self) -> List<Stretch> {
  claim result.size >= 1 and result[0].first == 0
  claim result[result.size - 1].end == @comparison().section_count()
  claim every stretch in result { @is_kept(stretch) }

  var found = [@stretch_with(0)].list()
  while found[found.size - 1].end < @comparison().section_count() {
    found.push(@stretch_with(found[found.size - 1].end))
  }

  found
}

fn Rides.stretch_with(self, section: Size) -> Stretch {
  claim result.first <= section < result.end and @is_kept(result)

  compared = @comparison()
  ride = compared.kept_from(section)
  var first = section, end = section + 1
  while first > 0 and compared.kept_from(first - 1) == ride { first -= 1 }
  while end < compared.section_count() and compared.kept_from(end) == ride { end += 1 }
  Stretch { ride, first, end, trail: @all[ride].trail_between(first, end) }
}

spec fn Rides.is_kept(self, stretch: Stretch) -> Bool {
  stretch.first < stretch.end <= @comparison().section_count()
    and stretch.ride < @all.size
    and (every section in stretch.first..stretch.end {
      @comparison().kept_from(section) == stretch.ride
    })
    and identical(stretch.trail, @all[stretch.ride].trail_between(stretch.first, stretch.end))
}

// Where the wheel was after this many counts along the kept sections. The sample's distances and
// ticks are those of its own ride.
pub fn Rides.at_count(self, road: Street, counts: Int) -> Sample {
  require 0 <= counts <= @kept_total()
  spec found = @comparison().locate(counts)
  claim result.ticks == found.reading * ticks_per_count
  claim identical(result, at_reading(@stretch_with(found.section).trail, road, found.reading))
  claim if @all.size == 1 {
    identical(result, at_reading(@all[0].trail, road, @all[0].logbook.first() + counts))
  }

  position = @comparison().locate(counts)
  at_reading(@stretch_with(position.section).trail, road, position.reading)
}

// The counts from the start where the kept sections came nearest to a point, if within reach.
pub fn Rides.count_near(self, point: Point, reach: F64) -> Int? {
  kept = @comparison().kept()
  var near = List<(Int, Int)>()
  for stretch in @stretches() {
    chalk_reading = @all[stretch.ride].logbook.readings[stretch.first]
    for sample in stretch.trail {
      meters = (sample.point - point).length()
      counts = sample.ticks / ticks_per_count - chalk_reading

      // A chalk line's own reading leads to the stretch before, which may be across the road.
      if meters <= reach and (counts > 0 or stretch.first == 0) {
        near.push((to_millimeters(meters), kept[..stretch.first].sum() + counts))
      }
    }
  }

  near.min_by(found => found.0)?.1
}

// How far the wheel had rolled along the kept sections, at the start and at the end of each.
pub fn Rides.splits(self) -> List<Rolled> {
  claim result.size == @comparison().section_count() + 1 and result[0] == Rolled {}
  claim every section in 0..result.size - 1 {
    @is_rolled_between(
      result[section],
      result[section + 1],
      section,
      @kept_split(section, section + 1),
    )
  }

  claim if @is_legal_at_chalk_lines() {
    every split in result { split.off_limits == 0 }
  }

  var splits: List<Rolled> = [Rolled {}]
  for section in 0..@comparison().section_count() {
    splits.push(@rolled_on(splits[section], section, @kept_split(section, section + 1)))
  }

  splits
}

pub fn Rides.rolled_to(self, road: Street, counts: Int) -> Rolled {
  spec found = @comparison().locate(counts).section
  claim @is_rolled_between(@splits()[found], result, found, @at_count(road, counts))
  claim if @is_legal_at_chalk_lines() and @at_count(road, counts).off_limits_meters == 0.0 {
    result.off_limits == 0
  }

  section = @comparison().locate(counts).section
  @rolled_on(@splits()[section], section, @at_count(road, counts))
}

// Whether two figures differ by just what a section's kept ride rolled, from the chalk line where
// it begins to a sample. So a gap between two rides adds nothing.
spec fn Rides.is_rolled_between(
  self,
  before: Rolled,
  after: Rolled,
  section: Size,
  to: Sample,
) -> Bool {
  from = @all[@comparison().kept_from(section)].splits[section]
  after.ridden - before.ridden == rolled_by(to).ridden - rolled_by(from).ridden
    and after.off_limits - before.off_limits
      == rolled_by(to).off_limits - rolled_by(from).off_limits
}

// Whether no ride had been off the roadway when any of its readings was taken.
pub spec fn Rides.is_legal_at_chalk_lines(self) -> Bool {
  every ride in @all {
    every split in ride.splits { split.off_limits_meters == 0.0 }
  }
}

fn Rides.kept_split(self, section: Size, index: Size) -> Sample {
  @all[@comparison().kept_from(section)].splits[index]
}

// Adds the way from the chalk line where a section begins to a sample of its kept ride.
fn Rides.rolled_on(self, so_far: Rolled, section: Size, to: Sample) -> Rolled {
  (before, after) = (rolled_by(@kept_split(section, section)), rolled_by(to))
  Rolled {
    ridden: so_far.ridden + after.ridden - before.ridden,
    off_limits: so_far.off_limits + after.off_limits - before.off_limits,
  }
}

// This is from the start of the sample's own ride.
fn rolled_by(sample: Sample) -> Rolled {
  claim is_within_a_millimeter(result.ridden, sample.meters)
  claim is_within_a_millimeter(result.off_limits, sample.off_limits_meters)
  claim if sample.off_limits_meters == 0.0 { result.off_limits == 0 }

  Rolled {
    ridden: to_millimeters(sample.meters),
    off_limits: to_millimeters(sample.off_limits_meters),
  }
}

// Floats are only this exact within a range, which here is a thousand kilometers.
spec fn is_within_a_millimeter(figure: Int, meters: F64) -> Bool {
  if 0.0 <= meters <= 1e6 {
    0 <= figure <= 1_000_000_000 and (F64(figure) - meters * 1000.0).abs() < 1.0
  } else {
    true
  }
}
