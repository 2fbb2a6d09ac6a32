// The map's camera, which glides toward whatever should be in view.
import vectors { vec2 }
import ../map/camera { Camera }
import ../rules/plan { Point }
import ./frames { each_frame }
import ./session

const look_ahead_meters = 65.0

var size: Point = vec2(880.0, 740.0)
var shown = Camera { center: vec2(0.0, 0.0), scale: 1.0 }

live goal = following_bike()

pub live view_box = @shown.view_box(@size)
pub live meters_per_pixel = 1.0 / @shown.scale

fn following_bike() -> Camera {
  bike = session.day.ride.bike
  ahead = session.day.road.center_ahead(bike.place.progress, look_ahead_meters)
  camera.following(bike.position, ahead, 1.0, @size)
}

pub fn point_under(pixel: Point) -> Point { @shown.point_under(pixel, @size) }

pub fn resize(width: F64, height: F64) {
  if width < 1.0 or height < 1.0 or @size == vec2(width, height) { return }
  @size = vec2(width, height)
  @shown = @goal
}

pub fn reset() { @shown = @goal }

task glide {
  run while @shown != @goal

  await each_frame(seconds => { @shown = @shown.toward(@goal, seconds) })
}
