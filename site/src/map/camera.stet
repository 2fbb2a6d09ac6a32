// What part of the map is on the screen. A `size` is that of the map's frame, in pixels.
import vectors { vec2 }
import extra/gestures { Motion }
import ../rules/plan { Point, mix }

const least_scale = 0.4
const most_scale = 60.0

// The labels around a course need this part of the frame.
const label_room = 0.24

// The camera keeps the front hub this many pixels inside the clearing. That's a little more than
// the bicycle needs: as rider.stet draws it, no part is over 35.5 pixels from the hub.
const hub_margin = 38.0

// The scale is in pixels to the meter.
pub data Camera { center: Point, scale: F64 }

pub fn Camera.point_under(self, pixel: Point, size: Point) -> Point {
  @center + (pixel - size / 2.0) / @scale
}

pub fn Camera.view_box(self, size: Point) -> Text {
  extent = size / @scale
  corner = @center - extent / 2.0
  "{corner.x} {corner.y} {extent.x} {extent.y}"
}

pub fn Camera.moved(self, motion: Motion, size: Point) -> Camera {
  to = vec2(motion.x, motion.y)
  from = to - vec2(motion.dx, motion.dy)

  // On a small phone, a whole course is already below the least scale.
  scale = (@scale * motion.scale).clamp(min(least_scale, @scale), most_scale)
  Camera { center: @point_under(from, size) - (to - size / 2.0) / scale, scale }
}

// Eases toward another camera, and lands on it once the difference is too small to see.
pub fn Camera.toward(self, goal: Camera, seconds: F64) -> Camera {
  is_there =
    (goal.center - @center).length() * @scale < 0.5 and (goal.scale / @scale).is_near(1.0, 0.002)
  if is_there { return goal }

  part = 1.0 - (-5.0 * seconds).exp()
  Camera {
    center: @center.mix(goal.center, part),
    scale: 1.0 / mix(1.0 / @scale, 1.0 / goal.scale, part),
  }
}

// Shows the rider, with more room on the side where the road goes.
pub fn following(rider: Point, ahead: Point, zoom: F64, size: Point) -> Camera {
  scale = max(min(size.x, size.y) / 125.0, 3.6) * zoom
  reach = size / scale * 0.3
  Camera { center: rider + ((ahead - rider) * 0.55).min(reach).max(-reach), scale }
}

// Slides just far enough that the whole bicycle is in the `clearing`, which is given by its top
// left and bottom right pixels. If that's too small for it, the hub goes in the middle.
pub fn Camera.showing(self, hub: Point, clearing: (Point, Point), size: Point) -> Camera {
  claim identical(result.scale, @scale)

  // The 36 is the bicycle's 35.5 pixels, rounded up. It's under `hub_margin`, since floats round,
  // and doesn't come from it, so that one slip can't change both the code and its claim.
  claim if 0.1 <= @scale <= 1000.0
      and @center.x.abs() <= 1e5
      and @center.y.abs() <= 1e5
      and hub.x.abs() <= 1e5
      and hub.y.abs() <= 1e5
      and has_room(clearing.0.x, clearing.1.x, size.x)
      and has_room(clearing.0.y, clearing.1.y, size.y) {
    clearing.0.x + 36.0 <= (hub.x - result.center.x) * @scale + size.x / 2.0 <= clearing.1.x - 36.0
      and clearing.0.y + 36.0
        <= (hub.y - result.center.y) * @scale + size.y / 2.0
        <= clearing.1.y - 36.0
  }

  (low, high) = (clearing.0 - size / 2.0, clearing.1 - size / 2.0)
  center = vec2(
    center_showing(@center.x, @scale, hub.x, low.x, high.x),
    center_showing(@center.y, @scale, hub.y, low.y, high.y),
  )
  Camera { center, scale: @scale }
}

// The 76 pixels are `hub_margin` on each side of the hub, and are written out for the same reason.
spec fn has_room(low: F64, high: F64, size: F64) -> Bool {
  0.0 <= low <= high <= size <= 1e5 and high - low >= 76.0
}

// This is along one axis, with `low` and `high` in pixels from the middle of the frame.
fn center_showing(center: F64, scale: F64, hub: F64, low: F64, high: F64) -> F64 {
  margin = min(hub_margin, (high - low) / 2.0)
  min(max(center, hub - (high - margin) / scale), hub - (low + margin) / scale)
}

pub fn fitting(bounds: (Point, Point), size: Point) -> Camera {
  (low, high) = bounds
  scales = size * (1.0 - label_room) / (high - low)
  Camera { center: low.mix(high, 0.5), scale: min(scales.x, scales.y) }
}
