// Her finished rides of a course, and the way along their kept sections.
import ./comparison { Comparison }
import ./counter { ticks_per_count }
import ./plan { Point }
import ./ride { Ride, Sample, at_reading }
import ./street { Street, to_millimeters }

pub type Rides { pub readonly all: List<Ride> }
  claim every ride in @all { ride.is_finished and ride.splits.size == @all[0].splits.size }

// The sections from `first` up to `end`, which are all kept from one ride. Two rides seldom cross a
// chalk line at the same place, so there's a gap between one stretch and the next.
pub data Stretch { ride: Size, first: Size, end: Size, trail: List<Sample> }

// The millimeters that the wheel rolled, and those of them where no runner may go.
pub data Rolled { ridden: Int = 0, off_limits: Int = 0 }

pub fn Rides.new(all: [Ride]) -> Rides {
  require all.all(ride => ride.is_finished and ride.splits.size == all[0].splits.size)
  claim identical(result.all, all)

  Rides { all }
}

pub fn Rides.add(edit self, ride: Ride) {
  require ride.is_finished and (@all.is_empty() or ride.splits.size == @all[0].splits.size)
  claim identical(@all, old @all + [ride])

  @all.push(ride)
}

pub fn Rides.remove(edit self, index: Size) {
  require index < @all.size
  claim identical(@all, (old @all).without(index))

  _ = @all.remove(index)
}

// This and all that follows need at least one ride.
pub fn Rides.comparison(self) -> Comparison {
  claim result.logbooks.size == @all.size
  claim every i, ride in @all { result.logbooks[i] == ride.logbook }

  Comparison(@all.map(ride => ride.logbook))
}

pub fn Rides.kept_total(self) -> Int { @comparison().kept_total() }

// Her trail along the kept sections, in order.
pub fn Rides.stretches(self) -> List<Stretch> {
  var found = [@stretch_with(0)].list()
  while found[found.size - 1].end < @comparison().section_count() {
    found.push(@stretch_with(found[found.size - 1].end))
  }

  found
}

fn Rides.stretch_with(self, section: Size) -> Stretch {
  claim result.first <= section < result.end <= @comparison().section_count()
  claim every other in result.first..result.end { @comparison().kept_from(other) == result.ride }
  claim identical(result.trail, @all[result.ride].trail_between(result.first, result.end))

  compared = @comparison()
  ride = compared.kept_from(section)
  var first = section, end = section + 1
  while first > 0 and compared.kept_from(first - 1) == ride { first -= 1 }
  while end < compared.section_count() and compared.kept_from(end) == ride { end += 1 }
  Stretch { ride, first, end, trail: @all[ride].trail_between(first, end) }
}

// Where the wheel was after this many counts along the kept sections. The sample's distances and
// ticks are those of its own ride.
pub fn Rides.at_count(self, road: Street, counts: Int) -> Sample {
  require 0 <= counts <= @kept_total()
  spec found = @comparison().locate(counts)
  claim result.ticks == found.reading * ticks_per_count
  claim identical(result, at_reading(@stretch_with(found.section).trail, road, found.reading))
  claim if @all.size == 1 {
    identical(result, at_reading(@all[0].trail, road, @all[0].logbook.first() + counts))
  }

  position = @comparison().locate(counts)
  at_reading(@stretch_with(position.section).trail, road, position.reading)
}

// The counts from the start where the kept sections came nearest to a point, if within reach.
pub fn Rides.count_near(self, point: Point, reach: F64) -> Int? {
  kept = @comparison().kept()
  var near = List<(Int, Int)>()
  for stretch in @stretches() {
    chalk_reading = @all[stretch.ride].logbook.readings[stretch.first]
    for sample in stretch.trail {
      (meters, counts) =
        ((sample.point - point).length(), sample.ticks / ticks_per_count - chalk_reading)

      // A chalk line's own reading leads to the stretch before, which may be across the road.
      if meters <= reach and (counts > 0 or stretch.first == 0) {
        near.push((to_millimeters(meters), kept[..stretch.first].sum() + counts))
      }
    }
  }

  near.min_by(found => found.0)?.1
}

// How far the wheel rolled in this many whole sections from the start.
pub fn Rides.rolled_through(self, sections: Size) -> Rolled {
  var total = Rolled {}
  for section in 0..sections {
    total = total.plus(@rolled_within(section, @kept_ride(section).splits[section + 1]))
  }

  total
}

pub fn Rides.rolled_to(self, road: Street, counts: Int) -> Rolled {
  section = @comparison().locate(counts).section
  @rolled_through(section).plus(@rolled_within(section, @at_count(road, counts)))
}

fn Rides.kept_ride(self, section: Size) -> read Ride { @all[@comparison().kept_from(section)] }

// This is from the chalk line where a section begins to a sample of its kept ride.
fn Rides.rolled_within(self, section: Size, to: Sample) -> Rolled {
  (before, after) = (rolled_by(@kept_ride(section).splits[section]), rolled_by(to))
  Rolled { ridden: after.ridden - before.ridden, off_limits: after.off_limits - before.off_limits }
}

// This is from the start of the sample's own ride.
fn rolled_by(sample: Sample) -> Rolled {
  claim is_within_a_millimeter(result.ridden, sample.meters)
  claim is_within_a_millimeter(result.off_limits, sample.off_limits_meters)
  claim if sample.off_limits_meters == 0.0 { result.off_limits == 0 }

  Rolled {
    ridden: to_millimeters(sample.meters),
    off_limits: to_millimeters(sample.off_limits_meters),
  }
}

// Floats are only this exact within a range, which here is a thousand kilometers.
spec fn is_within_a_millimeter(figure: Int, meters: F64) -> Bool {
  if 0.0 <= meters <= 1e6 {
    0 <= figure <= 1_000_000_000 and (F64(figure) - meters * 1000.0).abs() < 1.0
  } else {
    true
  }
}

fn Rolled.plus(self, more: Rolled) -> Rolled {
  Rolled { ridden: @ridden + more.ridden, off_limits: @off_limits + more.off_limits }
}
