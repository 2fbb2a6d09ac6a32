// The permitted roadway, in exact whole numbers, and lines that can't leave it.
//
// A roadway is a row of gates, each reaching from the left limit of the road to the right. The four
// ends of two neighboring gates enclose a convex cell. As on the screen, y grows downward.

// A position in millimeters, within ten kilometers of the map's origin.
pub type Coordinate = Int where -10_000_000 <= it <= 10_000_000
pub data Post { x: Coordinate, y: Coordinate }
pub data Gate { left: Post, right: Post }

// A part of the way across a gate or along a cell, in ten-thousandths.
pub const whole = 10_000
pub type Share = Int where 0 <= it <= whole

// A position in units so fine that a share of a share of a millimeter needs no rounding.
pub const units_per_millimeter = whole * whole
pub data Spot { x: Int, y: Int }

// A line across the roadway, some way along one of its cells.
pub data Station { cell: Size, along: Share }

pub data Cell { near: Gate, far: Gate }

// This is positive if the point (x / scale, y / scale) is to the right of someone who walks from
// one post to the other, and zero if it's in line with them.
spec fn side(from: Post, to: Post, x: Int, y: Int, scale: Int) -> Int {
  (to.x - from.x) * (y - from.y * scale) - (to.y - from.y) * (x - from.x * scale)
}

// Whether the point (x / scale, y / scale) is in the cell or on its edge.
spec fn holds(cell: Cell, x: Int, y: Int, scale: Int) -> Bool {
  side(cell.near.left, cell.far.left, x, y, scale) >= 0
    and side(cell.far.left, cell.far.right, x, y, scale) >= 0
    and side(cell.far.right, cell.near.right, x, y, scale) >= 0
    and side(cell.near.right, cell.near.left, x, y, scale) >= 0
}

spec fn holds_gate(cell: Cell, gate: Gate) -> Bool {
  holds(cell, gate.left.x, gate.left.y, 1) and holds(cell, gate.right.x, gate.right.y, 1)
}

spec fn holds_spot(cell: Cell, spot: Spot) -> Bool {
  holds(cell, spot.x, spot.y, units_per_millimeter)
}

fn turns_right(from: Post, corner: Post, to: Post) -> Bool {
  claim if result {
    side(from, corner, to.x, to.y, 1) > 0 and side(corner, to, from.x, from.y, 1) > 0
  }

  (corner.x - from.x) * (to.y - from.y) > (corner.y - from.y) * (to.x - from.x)
}

fn Cell.is_convex(self) -> Bool {
  claim if result { holds_gate(self, @near) and holds_gate(self, @far) }

  (a, b, c, d) = (@near.left, @far.left, @far.right, @near.right)
  turns_right(a, b, c) and turns_right(b, c, d) and turns_right(c, d, a) and turns_right(d, a, b)
}

fn blend(from: Int, to: Int, share: Share) -> Int { from * (whole - share) + to * share }

fn Gate.spot(self, across: Share) -> Spot {
  Spot { x: blend(@left.x, @right.x, across), y: blend(@left.y, @right.y, across) }
}

fn Cell.spot(self, along: Share, across: Share) -> Spot {
  claim if @is_convex() { holds_spot(self, result) }

  (near, far) = (@near.spot(across), @far.spot(across))

  // Each of those is between two corners of the cell, and the result is between them.
  proof holds_between(
    self,
    @near.left.x,
    @near.left.y,
    @near.right.x,
    @near.right.y,
    1,
    whole - across,
    across,
  )
  proof holds_between(
    self,
    @far.left.x,
    @far.left.y,
    @far.right.x,
    @far.right.y,
    1,
    whole - across,
    across,
  )
  proof holds_between(self, near.x, near.y, far.x, far.y, whole, whole - along, along)
  Spot { x: blend(near.x, far.x, along), y: blend(near.y, far.y, along) }
}

fn cell_of(gates: [Gate], index: Int) -> Cell { Cell { near: gates[index], far: gates[index + 1] } }

spec fn encloses_a_roadway(gates: [Gate]) -> Bool {
  gates.size >= 2 and every i in 0..gates.size - 1 { cell_of(gates, i).is_convex() }
}

pub type Roadway { pub readonly gates: List<Gate> }
  claim encloses_a_roadway(@gates)

// Gives none for gates that cross or fold back, since they don't enclose a roadway.
pub fn Roadway.through(take gates: List<Gate>) -> Roadway? {
  claim if result is some(made) { made.gates == old gates }
  claim (result is not none) == encloses_a_roadway(old gates)

  if gates.size < 2 { return none }
  for i in 0..gates.size - 1 {
    if not cell_of(gates, i).is_convex() { return none }
  }

  Roadway { gates }
}

// Whether each stretch of the line has both of its ends in the next cell of the roadway.
pub spec fn keeps_to(roadway: Roadway, line: [Spot]) -> Bool {
  line.size <= roadway.gates.size and every i in 0..line.size - 1 {
    holds_spot(cell_of(roadway.gates, i), line[i])
      and holds_spot(cell_of(roadway.gates, i), line[i + 1])
  }
}

// Whether a spot is on a gate, this share of the way from its left post to its right.
spec fn is_on_gate(gate: Gate, across: Int, spot: Spot) -> Bool {
  spot.x == between(gate.left.x, gate.right.x, across) * whole
    and spot.y == between(gate.left.y, gate.right.y, across) * whole
}

// The same for the line that joins a cell's two sides, at a share of the way along each.
spec fn is_on_cut(cell: Cell, along: Int, across: Int, spot: Spot) -> Bool {
  left_x = between(cell.near.left.x, cell.far.left.x, along)
  left_y = between(cell.near.left.y, cell.far.left.y, along)
  right_x = between(cell.near.right.x, cell.far.right.x, along)
  right_y = between(cell.near.right.y, cell.far.right.y, along)
  spot.x == between(left_x, right_x, across) and spot.y == between(left_y, right_y, across)
}

// The claims keep this apart from `blend`, so that one slip can't change both.
spec fn between(from: Int, to: Int, share: Int) -> Int { from * whole + (to - from) * share }

// Whether a line starts on the first gate, crosses each gate after it, and ends on the finish.
pub spec fn runs_to(roadway: Roadway, line: [Spot], finish: Station) -> Bool {
  line.size == finish.cell + 2
    and line.size <= roadway.gates.size
    and (every i in 0..=finish.cell {
      any across in 0..=whole { is_on_gate(roadway.gates[i], across, line[i]) }
    })
    and any across in 0..=whole {
      is_on_cut(cell_of(roadway.gates, finish.cell), finish.along, across, line[line.size - 1])
    }
}

// The line from the start to `finish` that crosses each gate, and lastly the finish, at the given
// share of its width. Whatever the shares are, it keeps to the roadway.
pub fn Roadway.line(self, crossings: [Share], finish: Station) -> List<Spot> {
  require crossings.size == finish.cell + 2 and crossings.size <= @gates.size
  claim result.size == finish.cell + 2
  claim keeps_to(self, result)
  claim every i in 0..=finish.cell { is_on_gate(@gates[i], crossings[i], result[i]) }
  claim is_on_cut(
    cell_of(@gates, finish.cell),
    finish.along,
    crossings[finish.cell + 1],
    result[finish.cell + 1],
  )
  claim runs_to(self, result, finish)

  var line: List<Spot> = [cell_of(@gates, 0).spot(0, crossings[0])]
  for i in 0..=finish.cell {
    invariant line.size == i + 1 and keeps_to(self, line)
    invariant if i <= finish.cell { line[i] == cell_of(@gates, i).spot(0, crossings[i]) }

    along = if i == finish.cell { finish.along } else { whole }
    line.push(cell_of(@gates, i).spot(along, crossings[i + 1]))
  }

  line
}

// A line that keeps to the roadway is in it at every point, and not only at the ends of its
// stretches. The weights `a` and `b` pick any point of stretch `i`.
pub proof fn never_leaves(roadway: Roadway, line: [Spot], i: Int, a: Int, b: Int) {
  require keeps_to(roadway, line), 0 <= i < line.size - 1, a >= 0, b >= 0
  claim holds(
    cell_of(roadway.gates, i),
    line[i].x * a + line[i + 1].x * b,
    line[i].y * a + line[i + 1].y * b,
    units_per_millimeter * (a + b),
  )

  holds_between(
    cell_of(roadway.gates, i),
    line[i].x,
    line[i].y,
    line[i + 1].x,
    line[i + 1].y,
    units_per_millimeter,
    a,
    b,
  )
}

// A cell that holds two points holds every weighted average of them.
proof fn holds_between(cell: Cell, x: Int, y: Int, u: Int, v: Int, scale: Int, a: Int, b: Int) {
  require a >= 0, b >= 0
  claim if holds(cell, x, y, scale) and holds(cell, u, v, scale) {
    holds(cell, x * a + u * b, y * a + v * b, scale * (a + b))
  }

  // The same argument goes for each of the cell's four edges.
  right_between(cell.near.left, cell.far.left, x, y, u, v, scale, a, b)
  right_between(cell.far.left, cell.far.right, x, y, u, v, scale, a, b)
  right_between(cell.far.right, cell.near.right, x, y, u, v, scale, a, b)
  right_between(cell.near.right, cell.near.left, x, y, u, v, scale, a, b)
}

proof fn right_between(
  from: Post,
  to: Post,
  x: Int,
  y: Int,
  u: Int,
  v: Int,
  scale: Int,
  a: Int,
  b: Int,
) {
  require a >= 0, b >= 0

  spec first = side(from, to, x, y, scale)
  spec second = side(from, to, u, v, scale)
  spec average = side(from, to, x * a + u * b, y * a + v * b, scale * (a + b))
  claim if first >= 0 and second >= 0 { average >= 0 }

  // `side` is linear, so the side of an average is the average of the sides.
  prove average == first * a + second * b
}
