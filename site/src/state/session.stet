// The survey that's under way.
import ../rules/bike { Steering }
import ../rules/courses { Course }
import ../rules/survey { Survey }
import ./handlebars
import ./viewport

pub var day = Survey(:harbor)
pub var is_open = false

pub fn begin(course: Course) {
  @day = Survey(course)
  @is_open = true
  arrive()
}

pub fn leave() {
  @is_open = false
  handlebars.let_go()
}

// Returns false if the bicycle has come to rest.
pub fn advance(steering: Steering, seconds: F64) -> Bool {
  rides = @day.calibration_rides().size
  is_moving = @day.advance(steering, seconds)

  // A key that's still down at the end of a ride mustn't start the next one.
  if @day.calibration_rides().size != rides or not @day.can_ride() { handlebars.let_go() }
  is_moving
}

// Each stage is somewhere else, so nothing carries over from the controls or the camera.
fn arrive() {
  handlebars.let_go()
  viewport.reset()
}
