// Rides of the real courses, with a record of the wheel that owes nothing to a ride's own trail.
import ./bike { Steering }
import ./plan { Point }
import ./ride { Conditions, Ride }
import ./street { Place, Street }

// The bicycle takes just one step in a frame this short, so the track misses nothing.
const frame_seconds = 1.0 / 120.0

pub type Style = down_the_middle | over_the_curbs | doubling_back

// Where the wheel was after a step, how far it had rolled, and how far the counter had turned.
pub data Imprint { point: Point, meters: F64 = 0.0, off_limits_meters: F64 = 0.0, ticks: Int }

pub data Tracked { ride: Ride, track: List<Imprint> }

pub fn Tracked.new(road: Street) -> Tracked {
  warming = Conditions { start_celsius: 8.0, end_celsius: 34.0, top_speed: 28.0 }
  begun = Ride(road, 0.0, 5000, warming)
  start = Imprint { point: begun.bike.position, ticks: begun.counter.ticks }
  Tracked { ride: begun, track: [start] }
}

pub fn Tracked.steer(edit self, road: Street, steering: Steering, frames: Int) {
  for _ in 0..frames {
    _ = @ride.advance(road, steering, frame_seconds)
    (last, point) = (@track[@track.size - 1], @ride.bike.position)
    rolled = (point - last.point).length()
    strayed = if road.is_off_limits(@ride.bike.place) { rolled } else { 0.0 }
    @track.push(Imprint {
      point,
      meters: last.meters + rolled,
      off_limits_meters: last.off_limits_meters + strayed,
      ticks: @ride.counter.ticks,
    })
  }
}

// The wheel as the counter clicked over to this many counts from the start.
pub fn Tracked.at_click(self, counts: Int) -> Imprint {
  ticks = @track[0].ticks + counts * 1_000_000
  step = max(@track.partition_point(imprint => imprint.ticks < ticks), 1)
  (from, to) = (@track[step - 1], @track[step])
  from.toward(to, F64(ticks - from.ticks) / F64(to.ticks - from.ticks))
}

pub fn Imprint.toward(self, next: Imprint, part: F64) -> Imprint {
  Imprint {
    ..self,
    point: @point + (next.point - @point) * part,
    meters: @meters + (next.meters - @meters) * part,
    off_limits_meters: @off_limits_meters + (next.off_limits_meters - @off_limits_meters) * part,
  }
}

pub fn Tracked.ride_out(edit self, road: Street, style: Style) {
  @ride_through(road.checkpoints().size, road, style)
}

// Rides on until she's done this many sections.
pub fn Tracked.ride_through(edit self, sections: Size, road: Street, style: Style) {
  var glances = 0
  while @ride.splits.size <= sections {
    glances += 1
    (slices_ahead, offset, frames) = match style {
      :over_the_curbs if glances % 20 == 0 => (0.5, if glances % 40 == 0 { 9.0 } else { -9.0 }, 200)
      :doubling_back if glances % 20 == 0 => (-2.0, 1.0, 150)
      else => (4.0, 0.0, 12)
    }

    progress = @ride.bike.place.progress + slices_ahead
    @steer(road, :toward(road.point_at(Place { progress, offset })), frames)
  }
}

pub fn ride_all_of(road: Street, style: Style) -> Tracked {
  var tracked = Tracked(road)
  tracked.ride_out(road, style)
  tracked
}
