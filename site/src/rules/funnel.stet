// Pulls a string tight through a row of openings. Its ends are free to slide along the first and
// the last, since a runner may start and finish anywhere across the road.
import ./plan { Point }

// An end settles in two or three slides. This leaves plenty to spare.
const slides = 8

pub data Opening { left: Point, right: Point }

// A point where the string is held, on one of the openings.
data Peg { opening: Int, point: Point }

// Where the string crosses each opening, from 0 at its left to 1 at its right.
pub fn crossings(openings: [Opening]) -> List<F64> {
  require openings.size >= 2

  // With nothing to catch on, the string would creep toward one side, so try it from both.
  (from_left, from_right) = (settle(openings, 0.0), settle(openings, 1.0))
  pegs = if length(from_left) <= length(from_right) { from_left } else { from_right }

  var found: List<F64> = [openings[0].nearest(pegs[0].point)]
  for leg in 1..pegs.size {
    (from, to) = (pegs[leg - 1], pegs[leg])
    for i in from.opening + 1..to.opening { found.push(openings[i].crossing(from.point, to.point)) }
    found.push(openings[to.opening].nearest(to.point))
  }

  found
}

fn length(pegs: [Peg]) -> F64 {
  var total = 0.0
  for i in 1..pegs.size { total += (pegs[i].point - pegs[i - 1].point).length() }
  total
}

// Slides each end in turn to be as near as it can to the next peg.
fn settle(openings: [Opening], side: F64) -> List<Peg> {
  (start, finish) = (openings[0], openings[openings.size - 1])
  var pegs = pull(openings, start.point(side), finish.point(side))
  for _ in 0..slides {
    from = start.point(start.nearest(pegs[1].point))
    pegs = pull(openings, from, pegs[pegs.size - 1].point)
    pegs = pull(openings, from, finish.point(finish.nearest(pegs[pegs.size - 2].point)))
  }

  pegs
}

fn pull(openings: [Opening], from: Point, to: Point) -> List<Peg> {
  var peg = Peg { opening: 0, point: from }
  var pegs: List<Peg> = [peg]
  while peg.opening < openings.size - 1 {
    peg = next_peg(openings, peg, to)
    pegs.push(peg)
  }

  pegs
}

// Looks ahead from a peg, through a view that each opening may narrow. When an opening is wholly
// out of view to one side, the string catches on whatever bounds the view on that side.
fn next_peg(openings: [Opening], from: Peg, to: Point) -> Peg {
  (first, last) = (from.opening + 1, openings.size - 1)
  var left = Peg { opening: first, point: openings[first].left }
  var right = Peg { opening: first, point: openings[first].right }
  for i in first + 1..=last {
    ahead = if i == last { Opening { left: to, right: to } } else { openings[i] }
    if from.swing(right, ahead.left) > 0.0 { return right }
    if from.swing(left, ahead.right) < 0.0 { return left }
    if from.swing(left, ahead.left) >= 0.0 { left = Peg { opening: i, point: ahead.left } }
    if from.swing(right, ahead.right) <= 0.0 { right = Peg { opening: i, point: ahead.right } }
  }

  Peg { opening: last, point: to }
}

// This is positive if, seen from this peg, the point is to the right of the other peg.
fn Peg.swing(self, other: Peg, point: Point) -> F64 { (other.point - @point).cross(point - @point) }

fn Opening.point(self, across: F64) -> Point { @left.mix(@right, across) }

fn Opening.nearest(self, point: Point) -> F64 {
  span = @right - @left
  ((point - @left).dot(span) / span.length_squared()).clamp(0.0, 1.0)
}

fn Opening.crossing(self, from: Point, to: Point) -> F64 {
  (to - from).cross(from - @left) / (to - from).cross(@right - @left)
}
