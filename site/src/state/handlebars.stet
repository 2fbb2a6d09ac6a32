// Turns the pointer and the keys into steering, and moves the bicycle while there's any.
import ../rules/bike { Steering, Turn }
import ../rules/plan { Point }
import ./frames { each_frame }
import ./session
import ./viewport

pub type Lever = pedal | left | right

// Where on the map she's riding to.
pub var target: Point? = none

// The pixel under a pointer that's held down. The map moves beneath it, and so the target does.
var held_pixel: Point? = none
var levers: List<Lever> = []
var is_rolling = false

pub fn ride_to(point: Point) {
  @target = point
  @is_rolling = true
}

pub fn press(pixel: Point) {
  @held_pixel = pixel
  ride_to(viewport.point_under(pixel))
}

pub fn drag(pixel: Point) {
  if @held_pixel is not none { @held_pixel = pixel }
}

pub fn lift() { @held_pixel = none }

pub fn hold(lever: Lever) {
  (@target, @held_pixel) = (none, none)
  if not @levers.has(lever) { @levers.push(lever) }
  @is_rolling = true
}

pub fn release(lever: Lever) { @levers.retain(held => held != lever) }

pub fn let_go() {
  (@target, @held_pixel) = (none, none)
  @levers.clear()
}

// Once she has let go, the bicycle still coasts the last of the way, unless it's paused.
pub fn pause() { @is_rolling = false }
pub fn resume() { @is_rolling = true }

fn steering() -> Steering {
  if @target is some(point) { return :toward(point) }
  turn: Turn = match @levers.last_where(held => held != :pedal) {
    some(:left) => :left
    some(:right) => :right
    else => :straight
  }

  :by_hand(@levers.has(:pedal), turn)
}

task roll {
  run while @is_rolling

  await each_frame(seconds => {
    if not session.advance(steering(), seconds) {
      @target = none
      @is_rolling = not @levers.is_empty()
    }
  })
}

// A click lasts a few frames. Its target has to stay where it was aimed, so this waits for a hold.
task follow_pointer {
  run while @held_pixel is not none

  await sleep(250ms)
  await each_frame(_ => {
    if @held_pixel is some(pixel) { ride_to(viewport.point_under(pixel)) }
  })
}

// A key that's let go in another window is never reported.
task stop_on_leaving {
  loop {
    await Window.wait_for(["blur"])
    let_go()
  }
}
