// The reference line, which is the shortest way that a runner could legally take.
import vectors { vec2 }
import ./funnel { Opening }
import ./plan { Point, Slice }
import ./roadway { Roadway, Spot, Station, keeps_to, runs_to }
import ./street { Street }
import ./tape { Tape }

// The funnel only proposes where to cross each gate. The line itself is made by the roadway, so no
// mistake or rounding in the funnel can take it off the road.
pub type TautLine {
  pub readonly roadway: Roadway,
  pub readonly tape: Tape,
  pub readonly finish: Station,
}
  claim keeps_to(@roadway, @tape.spots)
  claim runs_to(@roadway, @tape.spots, @finish)
  claim @tape.spots.size >= 2

// The line from the start of the street to a finish at this progress.
pub fn TautLine.new(road: Street, progress: F64) -> TautLine {
  claim result.roadway == road.roadway
  claim result.finish == road.station_at(progress)

  finish = road.station_at(progress)
  var openings = road.slices[..finish.cell + 1].map(opening_of)

  // The funnel needs its last two openings to be apart, however slightly.
  openings.push(opening_of(road.slice_at(max(progress, F64(finish.cell) + 0.0001))))
  crossings = funnel.crossings(openings).map(street.to_share)
  TautLine { roadway: road.roadway, tape: Tape(road.roadway.line(crossings, finish)), finish }
}

fn opening_of(slice: Slice) -> Opening {
  Opening { left: slice.left_end(), right: slice.right_end() }
}

fn in_meters(spot: Spot) -> Point {
  vec2(F64(spot.x), F64(spot.y)) / F64(roadway.units_per_millimeter * 1000)
}

// A point on each slice that the line crosses, and then one on the finish.
pub fn TautLine.points(self) -> List<Point> { @tape.spots.map(in_meters) }

// The length as far as one of those points. It's rounded down, so that a course can't pass on a
// part of a millimeter.
pub fn TautLine.millimeters_to(self, slice: Size) -> Int { @tape.millimeters_to(slice) }

pub fn TautLine.millimeters(self) -> Int { @millimeters_to(@tape.spots.size - 1) }

// The length as far as a progress that's before the finish.
pub fn TautLine.millimeters_at(self, road: Street, progress: F64) -> Int {
  (cell, slice) = (road.station_at(progress).cell, road.slice_at(progress))
  from = in_meters(@tape.spots[cell])
  heading = (in_meters(@tape.spots[cell + 1]) - from).normalize() else slice.forward()
  meters = (slice.center - from).dot(slice.forward()) / heading.dot(slice.forward())
  @millimeters_to(cell)
    + (meters * 1000.0).to_int_clamped(0, @millimeters_to(cell + 1) - @millimeters_to(cell))
}

// The earliest finish whose line is at least this long, or else the end of the street.
pub fn progress_for(road: Street, meters: Int) -> F64 {
  shares = (road.slices.size - 1) * roadway.whole
  enough = shares.partition_point(
    share => TautLine(road, F64(share) / F64(roadway.whole)).millimeters() < meters * 1000
  )
  F64(enough) / F64(roadway.whole)
}
