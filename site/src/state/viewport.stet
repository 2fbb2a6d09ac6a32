// The map's camera, which glides toward whatever should be in view.
import vectors { vec2 }
import extra/gestures { Motion }
import ../map/camera { Camera }
import ../rules/plan { Point }
import ./frames { each_frame, prefers_stillness }
import ./session

const look_ahead_meters = 65.0

// A close-up of a bend shows this much on each side of it.
const approach_meters = 32.0

// What's shown when she isn't riding.
type Subject = whole_course | bend(Size) | chosen(Camera)

var size: Point = vec2(880.0, 740.0)
var gliding = Camera { center: vec2(0.0, 0.0), scale: 1.0 }
var subject = Subject.whole_course
var riding_zoom = 1.0

// The corners of the part of the frame that has no panel over it.
var clearing: (Point, Point) = (vec2(0.0, 0.0), @size)

live goal: Camera = match @subject {
  _ if is_following() => following_bike()
  :whole_course => camera.fitting(session.day.road.bounds(), @size)
  :bend(index) => close_up(index)
  :chosen(chosen) => chosen
}

// The glide trails behind a moving bicycle, so this is what keeps it in sight.
live shown: Camera = if is_following() {
  @gliding.showing(session.day.ride.bike.position, @clearing, @size)
} else {
  @gliding
}

pub live view_box = @shown.view_box(@size)
pub live meters_per_pixel = 1.0 / @shown.scale
pub live is_close_up = not is_following() and @subject != :whole_course

pub fn is_following() -> Bool { session.day.is_in_the_saddle() }

fn following_bike() -> Camera {
  bike = session.day.ride.bike
  ahead = session.day.road.center_ahead(bike.place.progress, look_ahead_meters)
  camera.following(bike.position, ahead, @riding_zoom, @size)
}

fn close_up(index: Size) -> Camera {
  (slices, bend) = (session.day.road.slices, session.day.road.bends[index])
  meters = (slices[bend.last].center - slices[bend.first].center).length() + approach_meters * 2.0
  Camera { center: slices[bend.apex()].center, scale: min(@size.x, @size.y) / meters }
}

pub fn point_under(pixel: Point) -> Point { @shown.point_under(pixel, @size) }

// The corners of what's in sight with all of these bounds in view, or from further out if she is.
// It stays put as she pans, so a label that keeps to it doesn't follow her about.
pub fn area_around(bounds: (Point, Point)) -> (Point, Point) {
  whole = camera.fitting(bounds, @size)
  reach = @size / 2.0 * max(1.0 / whole.scale, @meters_per_pixel)
  (whole.center - reach, whole.center + reach)
}

pub fn resize(width: F64, height: F64) {
  if width < 1.0 or height < 1.0 or @size == vec2(width, height) { return }
  @size = vec2(width, height)
  @gliding = @goal
}

pub fn set_clearing(low: Point, high: Point) { @clearing = (low, high) }

pub fn reset() {
  show_whole_course()
  @gliding = @goal
}

pub fn show_whole_course() { @subject = :whole_course }
pub fn look_at_bend(index: Size) { @subject = :bend(index) }

// While she rides, the map can be zoomed but stays with the bicycle.
pub fn move(motion: Motion) {
  if is_following() {
    @riding_zoom = (@riding_zoom * motion.scale).clamp(0.5, 3.0)
  } else {
    @gliding = @gliding.moved(motion, @size)
    @subject = :chosen(@gliding)
  }
}

pub fn zoom(scale: F64) { move(Motion { x: @size.x / 2.0, y: @size.y / 2.0, scale }) }

pub fn move_by_key(event: KeyEvent) {
  if not is_following() and gestures.key(event, @size.x, @size.y) is some(motion) { move(motion) }
}

task glide {
  run while @gliding != @goal

  is_instant = prefers_stillness()
  await each_frame(seconds => {
    @gliding = if is_instant { @goal } else { @gliding.toward(@goal, seconds) }
  })
}
