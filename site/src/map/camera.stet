// What part of the map is on the screen. A `size` is that of the map's frame, in pixels.
import vectors { vec2 }
import extra/gestures { Motion }
import ../rules/plan { Point, mix }

const least_scale = 0.4
const most_scale = 60.0

// The labels around a course need this part of the frame.
const label_room = 0.24

// The scale is in pixels to the meter.
pub data Camera { center: Point, scale: F64 }

pub fn Camera.point_under(self, pixel: Point, size: Point) -> Point {
  @center + (pixel - size / 2.0) / @scale
}

pub fn Camera.view_box(self, size: Point) -> Text {
  extent = size / @scale
  corner = @center - extent / 2.0
  "{corner.x} {corner.y} {extent.x} {extent.y}"
}

pub fn Camera.moved(self, motion: Motion, size: Point) -> Camera {
  to = vec2(motion.x, motion.y)
  from = to - vec2(motion.dx, motion.dy)

  // On a small phone, a whole course is already below the least scale.
  scale = (@scale * motion.scale).clamp(min(least_scale, @scale), most_scale)
  Camera { center: @point_under(from, size) - (to - size / 2.0) / scale, scale }
}

// Eases toward another camera, and lands on it once the difference is too small to see.
pub fn Camera.toward(self, goal: Camera, seconds: F64) -> Camera {
  is_there =
    (goal.center - @center).length() * @scale < 0.5 and (goal.scale / @scale).is_near(1.0, 0.002)
  if is_there { return goal }

  part = 1.0 - (-5.0 * seconds).exp()
  Camera {
    center: @center.mix(goal.center, part),
    scale: 1.0 / mix(1.0 / @scale, 1.0 / goal.scale, part),
  }
}

// Shows the rider, with more room on the side where the road goes.
pub fn following(rider: Point, ahead: Point, zoom: F64, size: Point) -> Camera {
  scale = max(min(size.x, size.y) / 125.0, 3.6) * zoom
  reach = size / scale * 0.3
  Camera { center: rider + ((ahead - rider) * 0.55).min(reach).max(-reach), scale }
}

pub fn fitting(bounds: (Point, Point), size: Point) -> Camera {
  (low, high) = bounds
  scales = size * (1.0 - label_room) / (high - low)
  Camera { center: low.mix(high, 0.5), scale: min(scales.x, scales.y) }
}
