import ../fixtures/streets { either_side, zigzag }
import ../rules/report { Constants, Nail }

// The first ride crosses the chalk line after about 1,600 counts, and 8 m from the second.
fn pieces_to(counts: Int) -> (List<Piece>, List<Point>) {
  (road, rides) = (zigzag(), either_side())
  constants = Constants { plain: 11_277, working: 11_277 }
  made = Report(road, rides, [Nail { meters: 100, counts }], constants)
  taut = made.line.points()
  (slack_pieces(rides, road, made.finish, taut.size), taut)
}

test "the slack string has a gap between two rides, which closes as it's pulled" {
  (pieces, taut) = pieces_to(2500)
  [near, far] = pieces else panic("there aren't two pieces")
  expect [near.points[near.points.size - 1], far.points[0]]
    == either_side().all.map(ride => ride.splits[1].point)
  expect tighten(near, taut, 1.0) == taut[..far.first + 1]
  expect tighten(far, taut, 1.0) == taut[far.first..]
}

test "wherever the finish is near that gap, the pulled string is the whole line" {
  (pieces, taut) = pieces_to(either_side().comparison().kept()[0] + each(-60, -1, 0, 1, 60))
  var string = tighten(pieces[0], taut, 1.0)
  for piece in pieces[1..] { string.extend(tighten(piece, taut, 1.0)[1..]) }
  expect string == taut
}
