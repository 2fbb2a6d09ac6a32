// A street plan is a few corners on a map. Laying it out rounds each corner, and cuts the whole
// street into thin slices. Distances are in meters.
import vectors { Vec2, vec2 }

pub type Point = Vec2<F64>

// A course is measured 30 cm from the curb or the cones, which is as close as a runner can go.
pub const clearance = 0.3

const straight_slice_meters = 5.0
const bend_slice_radians = 0.1

// Cones stay on the center line for a while after their corner, and then slant back to the curb.
const cones_hold_meters = 10.0
const cones_taper_meters = 20.0

// The part of the road that's open to the runners.
pub type Lane = full | left_half | right_half

pub data Corner { name: Text, at: Point, radius: F64, lane: Lane }
pub data Plan { start: Point, corners: List<Corner> = [], end: Point, half_width: F64 }

// A cut across the street. An offset is a distance from its center, positive to the rider's right,
// and the two limits are the offsets between which a runner may go.
pub data Slice { center: Point, right: Point, left_limit: F64, right_limit: F64 }

// A rounded corner, from slice `first` to slice `last`. A positive turn is to the right.
pub data Bend { name: Text, first: Size, last: Size, turn: F64 }

data Arc { entry: Point, exit: Point, heading: Point, turn: F64 }

pub fn corner(name: Str, x: F64, y: F64, radius: F64 = 11.0, lane: Lane = :full) -> Corner {
  Corner { name, at: vec2(x, y), radius, lane }
}

pub fn mix(from: F64, to: F64, part: F64) -> F64 { from + (to - from) * part }

pub fn direction(radians: F64) -> Point { vec2(radians.cos(), radians.sin()) }

// The angle from one direction to another, which is positive for a turn to the right.
pub fn turn_between(from: Point, to: Point) -> F64 { from.cross(to).atan2(from.dot(to)) }

pub fn Slice.point(self, offset: F64) -> Point { @center + @right * offset }
pub fn Slice.left_end(self) -> Point { @point(@left_limit) }
pub fn Slice.right_end(self) -> Point { @point(@right_limit) }
pub fn Slice.forward(self) -> Point { -@right.perpendicular() }

pub fn Bend.apex(self) -> Size { (@first + @last) / 2 }

pub fn Plan.lay_out(self) -> (List<Slice>, List<Bend>) {
  var slices = List<Slice>(), bends = List<Bend>()
  var from = @start, lane = Lane.full
  for i, next in @corners {
    arc = next.arc(from, @corners.get(i + 1)?.at else @end)
    slices.append(@straight(from, arc.entry, lane, next.lane))
    first = slices.size
    slices.append(@curve(next, arc))
    bends.push(Bend { name: next.name, first, last: slices.size, turn: arc.turn })
    (from, lane) = (arc.exit, next.lane)
  }

  slices.append(@straight(from, @end, lane, :full))
  slices.push(@slice(@end, (@end - from).normalize_or_zero(), 0.0))
  (slices, bends)
}

fn Corner.arc(self, from: Point, to: Point) -> Arc {
  (heading, onward) = ((@at - from).normalize_or_zero(), (to - @at).normalize_or_zero())
  turn = turn_between(heading, onward)
  setback = @radius * (turn.abs() / 2.0).tan()
  Arc { entry: @at - heading * setback, exit: @at + onward * setback, heading, turn }
}

// How much of a side of the road is coned off, from -1 for all of the left to 1 for all of the
// right.
table closure(lane: Lane) -> F64 {
  :full       => 0.0
  :left_half  => 1.0
  :right_half => -1.0
}

fn Plan.slice(self, center: Point, heading: Point, closed: F64) -> Slice {
  Slice {
    center,
    right: heading.perpendicular(),
    left_limit: clearance - @half_width * (1.0 + min(closed, 0.0)),
    right_limit: @half_width * (1.0 - max(closed, 0.0)) - clearance,
  }
}

// This and `curve` leave out their last slice, which is the first of whatever comes next.
fn Plan.straight(self, from: Point, to: Point, before: Lane, after: Lane) -> List<Slice> {
  length = (to - from).length()
  count = (length / straight_slice_meters).ceil().to_int_clamped(1, 1000)
  List.filled_by(count, i => {
    part = F64(i) / F64(count)
    closed = if before == after {
      closure(before)
    } else {
      closure(before) * taper(length * part) + closure(after) * taper(length * (1.0 - part))
    }

    @slice(from.mix(to, part), (to - from) / length, closed)
  })
}

fn taper(meters_from_corner: F64) -> F64 {
  (1.0 - (meters_from_corner - cones_hold_meters) / cones_taper_meters).clamp(0.0, 1.0)
}

fn Plan.curve(self, rounded: Corner, arc: Arc) -> List<Slice> {
  inward = rounded.radius * arc.turn.sign()
  pivot = arc.entry + arc.heading.perpendicular() * inward
  count = (arc.turn.abs() / bend_slice_radians).ceil().to_int_clamped(1, 1000)
  List.filled_by(count, i => {
    heading = arc.heading.rotate(direction(arc.turn * F64(i) / F64(count)))
    @slice(pivot - heading.perpendicular() * inward, heading, closure(rounded.lane))
  })
}
