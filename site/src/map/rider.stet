// The trainee on her bicycle, with the trail behind her and her line of sight.
import ../rules/plan { Point }
import ../state/handlebars
import ../state/session
import ../state/viewport
import ./paths
import ./trail { Trail }

// This is as much of the trail as is likely to be on the screen.
const recent_meters = 130.0

// A mouse at the pixel `hovered` shows the line that a click there would ride.
pub view Rider(hovered: Point?) {
  ride = session.day.ride
  bike = ride.bike
  sighted = handlebars.target else (bike.position + bike.aim * 70.0)
  recent = ride.trail.partition_point(sample => sample.meters < ride.now.meters - recent_meters)

  <Trail samples={ride.trail[recent..] + [ride.now]}/>
  if hovered is some(pixel) {
    <path class="preview" d={paths.line([bike.position, viewport.point_under(pixel)])}/>
  }
  <path class="sight" d={paths.line([sighted, bike.position])}/>
  if handlebars.target is some(target) {
    <circle class="target" r="6" transform={paths.pinned(target, viewport.meters_per_pixel)}/>
  }
  <g
    class="rider"
    transform="{paths.facing(bike.position, bike.travel)} scale({viewport.meters_per_pixel})"
  >
    <Cyclist/>
  </g>
}

// She's drawn larger than life, from above. The origin is where the front wheel touches the road.
view Cyclist() {
  <path class="halo" d="M-33,0H5"/>
  <path class="tires" d="M-33,0H-21M-7,0H5"/>
  <path class="frame" d="M-24,0H-5M-7,-7Q-3,0 -7,7"/>
  <path class="arms" d="M-16,-6L-7,-6.5M-16,6L-7,6.5"/>
  <path class="vest" d="M-26,-4.5L-15,-7.5Q-11,0 -15,7.5L-26,4.5Q-29,0 -26,-4.5Z"/>
  <path class="stripe" d="M-22,-5V5"/>
  <ellipse class="helmet" cx="-13" rx="5" ry="4"/>
  <circle class="hub" r="2.2"/>
}
