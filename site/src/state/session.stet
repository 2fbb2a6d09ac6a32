// The survey that's under way. Nothing here asks before it drops her work: views/questions does.
import ../rules/bike { Steering }
import ../rules/calibration { Method }
import ../rules/courses { Course }
import ../rules/survey { Survey }
import ./handlebars
import ./placing
import ./records
import ./viewport

pub var day = Survey(:harbor)
pub var is_open = false

pub live report = @day.report()

pub fn begin(course: Course) {
  @day = Survey(course)
  @is_open = true
  arrive()
}

pub fn leave() {
  @is_open = false
  handlebars.let_go()
}

// Returns false if the bicycle has come to rest.
pub fn advance(steering: Steering, seconds: F64) -> Bool {
  listed = @day.calibration_rides().size
  is_moving = @day.advance(steering, seconds)

  // A key that's still down at the end of a ride mustn't start the next one.
  if @day.calibration_rides().size != listed or not @day.can_ride() { handlebars.let_go() }
  is_moving
}

pub fn strike_calibration_ride(index: Size) { @day.strike_calibration_ride(index) }
pub fn strike_course_ride(index: Size) { @day.strike_course_ride(index) }
pub fn choose(method: Method) { @day.choose(method) }
pub fn place_marker(counts: Int) { @day.place_marker(counts) }
pub fn pull_up_marker() { @day.pull_up_marker() }

pub fn go_on() {
  @day.go_on()
  if @report is some(made) { records.enter(@day.course, made.margin()) }
  arrive()
}

pub fn go_back() {
  @day.go_back()
  arrive()
}

pub fn add_ride() {
  @day.add_ride()
  arrive()
}

pub fn start_over() {
  @day.start_over()
  arrive()
}

pub fn ride_again() {
  @day.ride_again()
  arrive()
}

// Each stage is somewhere else, so nothing carries over from the controls or the camera.
fn arrive() {
  handlebars.let_go()
  placing.type_extra("0")
  viewport.reset()
}
