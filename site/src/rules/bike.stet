// How the bicycle answers its rider, and what the curbs and walls do to it.
import ./plan { Point, direction, turn_between }
import ./street { Place, Street }

// A bicycle that meets a limit more squarely than this goes over it. At a shallower angle it
// follows the limit, as a rider does who has an eye on the curb.
const hop_radians = 0.9

// Nobody hops a curb for a target that's on the road, or less than this far off it.
const hop_meters = 1.0

const arrival_meters = 0.15
const walking_speed = 5.0

// The bicycle creeps at this speed while it turns to face a new target.
const turning_speed = 0.5

// These are in radians a second. A held key builds up its turn, so that a tap is a fine correction.
const pointer_swing = 9.0
const key_swing = 1.9
const key_swing_gain = 5.0

pub table Turn | sign: F64 {
  left         | -1.0
  straight     | 0.0
  right        | 1.0
}

pub type Steering = toward(Point) | by_hand(is_pedaling: Bool, turn: Turn)

pub data Bike {
  place: Place,
  position: Point,
  // The rider points the wheel along `aim`, and a curb may deflect it along `travel`.
  aim: Point,
  travel: Point,
  speed: F64 = 0.0,
  swing: F64 = 0.0,
}

pub fn Bike.new(road: Street, place: Place) -> Bike {
  forward = road.slice_at(place.progress).forward()
  Bike { place, position: road.point_at(place), aim: forward, travel: forward }
}

// Moves on by a small step of time. Returns false once the bicycle has reached its target, or can
// get no nearer.
pub fn Bike.step(
  edit self,
  road: Street,
  steering: Steering,
  top_speed: F64,
  seconds: F64,
) -> Bool {
  (wanted_speed, may_hop) = match steering {
    :toward(target) => (@head_for(target, top_speed, seconds), @is_worth_a_hop(road, target))
    :by_hand(is_pedaling, turn) => {
      @steer(turn, seconds)
      (if is_pedaling { 0.75 * top_speed / (1.0 + @swing.abs()) } else { 0.0 }, true)
    }
  }

  @speed = min(wanted_speed, @speed + top_speed * 1.5 * seconds)
  if @speed == 0.0 {
    if @swing != 0.0 { @travel = @aim }
    return false
  }

  @roll(road, @speed * seconds, may_hop)
}

// Most targets are on her own stretch of road, which is much quicker to look along.
fn Bike.is_worth_a_hop(self, road: Street, target: Point) -> Bool {
  road.room_at(road.place_of(target, @place)) < -hop_meters
    and road.room_at(road.nearest_place(target)) < -hop_meters
}

// Turns toward the target, and gives the speed to approach it at.
fn Bike.head_for(edit self, target: Point, top_speed: F64, seconds: F64) -> F64 {
  @swing = 0.0
  meters = (target - @position).length()
  if meters < arrival_meters { return 0.0 }

  error = turn_between(@aim, target - @position)
  most = pointer_swing * seconds
  @aim = @aim.rotate(direction(error.clamp(-most, most))).normalize_or_zero()
  if error.abs() > 0.3 { return turning_speed }
  min(walking_speed + meters * top_speed / 28.0, top_speed)
}

fn Bike.steer(edit self, turn: Turn, seconds: F64) {
  so_far = max(@swing * turn.sign, 0.0)
  @swing = turn.sign * min(so_far + key_swing_gain * seconds, key_swing)
  @aim = @aim.rotate(direction(@swing * seconds)).normalize_or_zero()
}

// Returns false if something in the way has all but stopped it.
fn Bike.roll(edit self, road: Street, meters: F64, may_hop: Bool) -> Bool {
  wanted = road.place_of(@position + @aim * meters, @place)
  slice = road.slice_at(wanted.progress)
  is_hopping =
    may_hop and @aim.dot(slice.right).abs() > hop_radians.sin() and @speed > turning_speed
  wall = road.half_width + street.sidewalk_meters - plan.clearance
  offset = if is_hopping or road.is_off_limits(@place) {
    wanted.offset.clamp(-wall, wall)
  } else {
    wanted.offset.clamp(slice.left_limit, slice.right_limit)
  }

  @place = Place { ..wanted, offset }
  moved = road.point_at(@place) - @position
  @position = road.point_at(@place)
  @travel = moved.normalize() else @aim
  moved.length() > 0.2 * meters or @speed <= turning_speed
}
