// Where the map's labels go, so that each is whole and none covers another.
import vectors { vec2 }
import ../rules/plan { Point }
import ../rules/street { Street }

// These are in pixels. The padding around a label holds its outline, and keeps the next one off.
pub const height = 22.0
const padding = 1.5

pub type Tone = plain | dark | accent | line | lost | gained

pub table Group | class: Literal {
  ends          | "end-signs"
  nails         | "nails"
  bends         | "bend-signs"
}

// A label stands clear of its point, in the direction `away`, if there's room for it there.
pub data Label { at: Point, away: Point, words: Text, tone: Tone, group: Group }

// The offset is in pixels, from the label's point to its middle.
pub data Placed { label: Label, offset: Point }

// A label's middle, and how far it reaches from there with its padding.
data Plate { middle: Point, reach: Point }

// A label at one end of a line across the road.
pub fn at_line(
  road: Street,
  progress: F64,
  words: Str,
  tone: Tone = :dark,
  group: Group = :ends,
) -> Label {
  slice = road.slice_at(progress)
  Label { at: slice.point(road.half_width), away: slice.right, words, tone, group }
}

// A label on the outside of a bend, where it won't hide the line.
pub fn at_bend(road: Street, index: Size, words: Str, tone: Tone = :plain) -> Label {
  bend = road.bends[index]
  slice = road.slices[bend.apex()]
  outside = -bend.turn.sign()
  at = slice.point(outside * (road.half_width + 1.0))
  Label { at, away: slice.right * outside, words, tone, group: :bends }
}

pub fn Label.width(self) -> F64 { F64(@words.char_count()) * 7.2 + 16.0 }

// Each label gives way to those before it, so adding one moves none of the others. The area that
// they keep to is in meters, from its top left to its bottom right.
pub fn arrange(labels: [Label], area: (Point, Point), meters_per_pixel: F64) -> List<Placed> {
  var placed = List<Placed>(), taken = List<Plate>()
  for label in labels {
    at = label.at / meters_per_pixel
    wanted = Plate {
      middle: at + label.away * vec2(label.width() / 2.0 + 5.0, 17.0),
      reach: vec2(label.width(), height) / 2.0 + padding,
    }

    middle = nearest_room(wanted, taken, area.0 / meters_per_pixel, area.1 / meters_per_pixel)
    taken.push(Plate { ..wanted, middle })
    placed.push(Placed { label, offset: middle - at })
  }

  placed
}

// Brings a plate inside the area, and slides it up, down or sideways by the least that frees it. On
// a map too small for that, it has to overlap.
fn nearest_room(wanted: Plate, taken: [Plate], low: Point, high: Point) -> Point {
  (least, most) = (low + wanted.reach, high - wanted.reach)
  inside = wanted.middle.min(most).max(least)
  var spots: List<Point> = [inside]
  for other in taken {
    apart = other.reach + wanted.reach + 0.01
    for beside in [other.middle - apart, other.middle + apart] {
      spots.extend([vec2(beside.x, inside.y), vec2(inside.x, beside.y)])
    }
  }

  var nearest = inside, shortest = F64.infinity()
  for middle in spots {
    pixels = (middle - inside).length()
    if pixels >= shortest or middle != middle.min(most).max(least) { continue }
    if not taken.any(other => other.overlaps(Plate { ..wanted, middle })) {
      (nearest, shortest) = (middle, pixels)
    }
  }

  nearest
}

fn Plate.overlaps(self, other: Plate) -> Bool {
  (apart, reach) = (@middle - other.middle, @reach + other.reach)
  apart.x.abs() < reach.x and apart.y.abs() < reach.y
}
