// The text of SVG paths. Many shapes of one color go in one path, which keeps a whole town cheap.
import ../rules/plan { Point }

fn pair(point: Point) -> Text { "{point.x.to_fixed(2)},{point.y.to_fixed(2)}" }

pub fn line(points: [Point]) -> Text {
  if points.is_empty() { "" } else { "M{points.map(pair).join(" ")}" }
}

pub fn polygon(points: [Point]) -> Text { "{line(points)}Z" }

pub fn circle(center: Point, radius: F64) -> Text {
  (r, across) = (radius.to_fixed(2), (radius.round_to(2) * 2.0).to_fixed(2))
  "M{pair(center)}m-{r},0a{r},{r} 0 1 0 {across},0a{r},{r} 0 1 0 -{across},0"
}

// A transform that puts a drawing at a point, with its x axis along a heading.
pub fn facing(point: Point, heading: Point) -> Text {
  "translate({point.x} {point.y}) rotate({heading.y.atan2(heading.x).to_degrees()})"
}

// A transform for a drawing that's measured in pixels, and keeps its size at any zoom.
pub fn pinned(point: Point, meters_per_pixel: F64) -> Text {
  "translate({pair(point)}) scale({meters_per_pixel})"
}
