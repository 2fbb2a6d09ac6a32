// A street that has been laid out, and how to find one's place along it.
import ./plan { Bend, Plan, Point, Slice, mix }
import ./roadway { Coordinate, Gate, Post, Roadway, Share, Station }

pub const sidewalk_meters = 2.5

pub type Street {
  pub readonly slices: List<Slice>,
  pub readonly bends: List<Bend>,
  pub readonly half_width: F64,
  pub readonly roadway: Roadway,
}
  // The line keeps to the same limits that the bicycle follows and the map draws.
  claim @roadway.gates.size == @slices.size
  claim every i, slice in @slices {
    @roadway.gates[i].left == post_at(slice.left_end())
      and @roadway.gates[i].right == post_at(slice.right_end())
  }

// A position on the street. Progress is counted in slices, so 2.5 is halfway from slice 2 to 3.
pub data Place { progress: F64, offset: F64 }

pub fn Street.new(drawn: Plan) -> Street {
  (slices, bends) = drawn.lay_out()
  gates =
    slices.map(slice => Gate { left: post_at(slice.left_end()), right: post_at(slice.right_end()) })
  permitted = Roadway.through(gates) else panic("a street plan folds back on itself")
  Street { slices, bends, half_width: drawn.half_width, roadway: permitted }
}

pub fn to_millimeters(meters: F64) -> Int {
  (meters * 1000.0).round().to_int() else panic("a distance isn't a number")
}

pub fn to_share(part: F64) -> Share {
  (part * F64(roadway.whole)).round().to_int_clamped(0, roadway.whole)
}

fn post_at(point: Point) -> Post {
  claim if point.x.abs() <= 10_000.0 { (F64(result.x) - point.x * 1000.0).abs() <= 0.501 }
  claim if point.y.abs() <= 10_000.0 { (F64(result.y) - point.y * 1000.0).abs() <= 0.501 }

  Post { x: to_millimeters(point.x), y: to_millimeters(point.y) }
}

// The top left and bottom right of a box around the center line.
pub fn Street.bounds(self) -> (Point, Point) {
  var low = @slices[0].center, high = @slices[0].center
  for slice in @slices {
    (low, high) = (low.min(slice.center), high.max(slice.center))
  }

  (low, high)
}

// The progress at the last slice.
pub fn Street.end(self) -> F64 { F64(@slices.size - 1) }

fn Street.cell_at(self, progress: F64) -> Size {
  progress.floor().to_int_clamped(0, @slices.size - 2)
}

pub fn Street.station_at(self, progress: F64) -> Station {
  claim if 0.0 <= progress <= @end() and @slices.size <= 1_000_000 {
    (F64(result.cell) + F64(result.along) / 10_000.0 - progress).abs() <= 0.0001
  }

  cell = @cell_at(progress)
  Station { cell, along: to_share(progress - F64(cell)) }
}

pub fn Street.slice_at(self, progress: F64) -> Slice {
  cell = @cell_at(progress)
  (near, far, part) = (@slices[cell], @slices[cell + 1], progress - F64(cell))
  Slice {
    center: near.center.mix(far.center, part),
    right: near.right.mix(far.right, part),
    left_limit: mix(near.left_limit, far.left_limit, part),
    right_limit: mix(near.right_limit, far.right_limit, part),
  }
}

pub fn Street.point_at(self, place: Place) -> Point {
  @slice_at(place.progress).point(place.offset)
}

// The point of the center line that's some way further on, or else its end.
pub fn Street.center_ahead(self, progress: F64, meters: F64) -> Point {
  var point = @slice_at(progress).center, left = meters
  for slice in @slices[@cell_at(progress) + 1..] {
    step = (slice.center - point).length()
    if step > left { return point.mix(slice.center, left / step) }
    (point, left) = (slice.center, left - step)
  }

  point
}

// Finds a point by walking along the street from a place near it. One that's past either end of the
// street is put on that end.
pub fn Street.place_of(self, point: Point, near: Place) -> Place {
  var cell = @cell_at(near.progress)
  while cell > 0 and @meters_past(cell, point) < 0.0 { cell -= 1 }
  while cell < @slices.size - 2 and @meters_past(cell + 1, point) >= 0.0 { cell += 1 }

  (behind, ahead) = (@meters_past(cell, point), -@meters_past(cell + 1, point))
  progress = F64(cell) + (behind / (behind + ahead)).clamp(0.0, 1.0)
  slice = @slice_at(progress)
  Place { progress, offset: (point - slice.center).dot(slice.right) / slice.right.length_squared() }
}

// This searches the whole street, so it finds a point beyond a sharp bend, where that walk stops.
pub fn Street.nearest_place(self, point: Point) -> Place {
  var nearest = 0, least = F64.infinity()
  for i, slice in @slices {
    squared = (slice.center - point).length_squared()
    if squared < least { (nearest, least) = (i, squared) }
  }

  @place_of(point, Place { progress: F64(nearest), offset: 0.0 })
}

fn Street.meters_past(self, slice: Int, point: Point) -> F64 {
  (point - @slices[slice].center).dot(@slices[slice].forward())
}

// How far a place is inside the nearer limit. It's negative where no runner may go.
pub fn Street.room_at(self, place: Place) -> F64 {
  slice = @slice_at(place.progress)
  min(place.offset - slice.left_limit, slice.right_limit - place.offset)
}

pub fn Street.is_off_limits(self, place: Place) -> Bool { @room_at(place) < -0.001 }

// The slices where each section ends. There's one section for each bend, so they end halfway from
// one bend to the next, and at the end of the street.
pub fn Street.checkpoints(self) -> List<Size> {
  claim result.size == max(@bends.size, 1) and result[result.size - 1] == @slices.size - 1
  claim every i in 1..@bends.size {
    0 <= (@bends[i].first - result[i - 1]) - (result[i - 1] - @bends[i - 1].last) <= 1
  }

  var found = List<Size>()
  for i in 1..@bends.size { found.push((@bends[i - 1].last + @bends[i].first) / 2) }
  found.push(@slices.size - 1)
  found
}
