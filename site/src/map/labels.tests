import ../rules/courses { Course }
import ./camera

const open_land = (vec2(-1000.0, -1000.0), vec2(1000.0, 1000.0))

// This is 52 pixels wide.
fn start_at(x: F64, y: F64, away: Point) -> Label {
  Label { at: vec2(x, y), away, words: "Start", tone: :dark, group: :ends }
}

fn offsets(labels: [Label], area: (Point, Point)) -> List<(F64, F64)> {
  arrange(labels, area, 2.0)
    .map(placed => (placed.offset.x.round_to(1), placed.offset.y.round_to(1)))
}

test "labels that have room stand beside their points" {
  labels = [start_at(0.0, 0.0, vec2(1.0, 0.0)), start_at(0.0, 100.0, vec2(0.0, -1.0))]
  expect offsets(labels, open_land) == [(31.0, 0.0), (0.0, -17.0)]
}

test "a label moves no further than it has to, and the one before it stays" {
  (right, down) = (vec2(1.0, 0.0), vec2(0.0, 1.0))
  expect offsets([start_at(0.0, 0.0, right), start_at(0.0, 40.0, right)], open_land)
    == [(31.0, 0.0), (31.0, 5.0)]
  expect offsets([start_at(0.0, 0.0, down), start_at(-100.0, 0.0, down)], open_land)
    == [(0.0, 17.0), (-5.0, 17.0)]
  expect offsets([start_at(900.0, 0.0, right)], open_land) == [(22.5, 0.0)]
}

type Nails = List<u16> where it.size <= 6

// The map is this size in a window of 1280 by 800. These labels are all of the widest kind.
test "wherever the nails are, every label is whole and uncovered" (course: Course, nails: Nails) {
  (road, size) = (Street(course.plan()), vec2(848.0, 751.0))
  whole = camera.fitting(road.bounds(), size)
  area = (whole.point_under(vec2(0.0, 0.0), size), whole.point_under(size, size))
  labels = nails.map(nail => at_line(road, F64(nail) % road.end(), "True 2,000 m"))
    + List.filled_by(road.bends.size, i => at_bend(road, i, "{i + 1}: −1,000.00 m"))

  var drawn = List<(Point, Point)>()
  for placed in arrange(labels, area, 1.0 / whole.scale) {
    middle = (placed.label.at - area.0) * whole.scale + placed.offset
    half = vec2(placed.label.width() / 2.0 + 0.75, 11.75)
    (low, high) = (middle - half, middle + half)
    expect low.x >= 0.0 and low.y >= 0.0 and high.x <= size.x and high.y <= size.y
    for (from, to) in drawn {
      expect high.x <= from.x or to.x <= low.x or high.y <= from.y or to.y <= low.y
    }

    drawn.push((low, high))
  }

  expect drawn.size == labels.size
}
