// One ride along a street, with all that the counter, the notebook and the debrief know of it.
import ./bike { Bike, Steering }
import ./counter { Counter, Logbook, ticks_per_count }
import ./plan { Point, mix }
import ./street { Place, Street }

// These are a Jones counter's gearing, and a road tire at 10 °C.
const counts_per_turn = 260.0 / 11.0
const cold_tire_meters = 2.096
const growth_per_degree = 0.00013

// The bicycle moves in steps no longer than this, so that it rides the same at any frame rate.
const step_seconds = 1.0 / 120.0

// The trail has a sample this often, and sooner in a turn, so that the wheel never strays far from
// the straight line between two of them.
const trail_spacing_meters = 0.4
const most_stray_meters = 0.0025

// The bicycle rolls the last of the way by itself, so that nobody is left a hair from the end.
const coasting_meters = 2.0

// The temperature goes from the first to the second in the course of the ride.
pub data Conditions { start_celsius: F64, end_celsius: F64, top_speed: F64 }

// A moment of the ride. Its distances are from the start, and its ticks are the counter's.
pub data Sample {
  point: Point,
  place: Place,
  meters: F64 = 0.0,
  off_limits_meters: F64 = 0.0,
  ticks: Size,
}

pub type Ride {
  pub readonly bike: Bike,
  pub readonly counter: Counter,
  pub readonly logbook: Logbook,
  pub readonly now: Sample,
  pub readonly trail: List<Sample>,
  // There's a split for each reading in the logbook.
  pub readonly splits: List<Sample>,
  pub readonly is_finished: Bool = false,
  checkpoints: List<Size>,
  conditions: Conditions,
  part_done: F64 = 0.0,
  ridden_road: ProofOnly<Street>,
}
  claim @logbook.latest() <= @counter.reading()
  // So the sections of a finished ride hold every count that the wheel made.
  claim if @is_finished { @logbook.latest() == @counter.reading() }
  // The counter is read at the start and then on each checkpoint, and the last one ends the ride.
  claim @splits.size == @logbook.readings.size
  claim every i, split in @splits { split.ticks / ticks_per_count == @logbook.readings[i] }
  claim @checkpoints == @ridden_road.checkpoints()
  claim @splits.size <= @checkpoints.size + 1 and @is_finished == (@splits.size > @checkpoints.size)
  claim every i in 1..@splits.size {
    identical(@splits[i].place.progress, F64(@checkpoints[i - 1]))
  }
  // The trail is in order, and a finished one covers every count.
  claim @now.ticks == @counter.ticks
  claim @trail.size >= 1 and @trail[0].ticks == @logbook.first() * ticks_per_count
  claim every i in 1..@trail.size { @trail[i - 1].ticks <= @trail[i].ticks }
  claim @trail[@trail.size - 1].ticks <= @now.ticks
  claim if @is_finished { @trail[@trail.size - 1].ticks == @now.ticks }

pub spec fn Ride.is_on(self, road: Street) -> Bool { identical(@ridden_road, road) }

// A warm tire is larger, so it makes fewer counts.
fn counts_per_meter(celsius: F64) -> F64 {
  counts_per_turn / (cold_tire_meters * (1.0 + growth_per_degree * (celsius - 10.0)))
}

// Before each ride, a measurer spins the wheel until the counter has just clicked over.
pub fn Ride.new(road: Street, offset: F64, reading: Size, conditions: Conditions) -> Ride {
  claim result.logbook.readings == [reading] and result.counter.reading() == reading
  claim result.is_on(road) and not result.is_finished

  bicycle = Bike(road, Place { progress: 0.0, offset })
  dials = Counter(reading)
  now = Sample { point: bicycle.position, place: bicycle.place, ticks: dials.ticks }
  Ride {
    bike: bicycle,
    counter: dials,
    logbook: Logbook(reading),
    now,
    trail: [now],
    splits: [now],
    checkpoints: road.checkpoints(),
    conditions,
    ridden_road: proof_only(road),
  }
}

pub fn Ride.celsius(self) -> F64 {
  mix(@conditions.start_celsius, @conditions.end_celsius, @part_done)
}

pub fn Ride.counts(self) -> Int {
  claim @logbook.readings[0] + result == @counter.reading()
  claim if @is_finished { result == @logbook.sections().sum() }

  @counter.reading() - @logbook.first()
}

// Returns false if the bicycle has come to rest.
pub fn Ride.advance(edit self, road: Street, steering: Steering, seconds: F64) -> Bool {
  proved require @is_on(road)
  claim @is_on(road)

  // What's in the logbook stays as it was written.
  claim @logbook.readings.starts_with(old @logbook.readings)

  steps = (seconds / step_seconds).ceil().to_int_clamped(0, 1000)
  var is_moving = true
  for _ in 0..steps {
    if @is_finished { return false }
    chosen = @coasting(road) else steering
    is_moving = @bike.step(road, chosen, @conditions.top_speed, seconds / F64(steps))
    @follow_bike(road)
  }

  is_moving
}

fn Ride.coasting(self, road: Street) -> Steering? {
  end = road.slice_at(road.end())
  is_near = @bike.place.progress > road.end() - 1.0
    and (end.center - @bike.position).dot(end.forward()) < coasting_meters
  if is_near { :toward(@bike.position + end.forward() * 10.0) } else { none }
}

// A step that passes a checkpoint is recorded in two parts, so that it's read right on the mark.
fn Ride.follow_bike(edit self, road: Street) {
  require not @is_finished

  checkpoint = F64(@checkpoints[@splits.size - 1])
  if @bike.place.progress >= checkpoint {
    part = (checkpoint - @now.place.progress) / (@bike.place.progress - @now.place.progress)
    offset = mix(@now.place.offset, @bike.place.offset, part)
    @record(road, Place { progress: checkpoint, offset })
    @logbook.note(@counter.reading())
    @splits.push(@now)
    if @splits.size > @checkpoints.size {
      @trail.push(@now)
      @is_finished = true
      return
    }
  }

  @record(road, @bike.place)
}

fn Ride.record(edit self, road: Street, place: Place) {
  require not @is_finished

  point = road.point_at(place)
  meters = (point - @now.point).length()
  ticks = meters * counts_per_meter(@celsius()) * F64(ticks_per_count)
  @counter.turn(ticks.round().to_int() else panic("the bicycle is nowhere"))
  next = Sample {
    point,
    place,
    meters: @now.meters + meters,
    off_limits_meters: @now.off_limits_meters
      + (if road.is_off_limits(place) { meters } else { 0.0 }),
    ticks: @counter.ticks,
  }

  if stray_between(@trail[@trail.size - 1], next) > most_stray_meters { @trail.push(@now) }
  @now = next
  @part_done = max(@part_done, place.progress / road.end())
  if @now.meters - @trail[@trail.size - 1].meters >= trail_spacing_meters { @trail.push(@now) }
}

// The farthest that the wheel can have been from something that rolled straight between two
// samples, keeping pace with it. The worst case is one sharp turn, halfway.
fn stray_between(from: Sample, to: Sample) -> F64 {
  rolled = to.meters - from.meters
  max(rolled * rolled - (to.point - from.point).length_squared(), 0.0).sqrt() / 2.0
}

// The trail from one split to a later one. It ends right on their chalk lines.
pub fn Ride.trail_between(self, first: Size, last: Size) -> List<Sample> {
  require @is_finished and first < last < @splits.size
  claim if first == 0 and last == @splits.size - 1 { identical(result, @trail) }
  claim every sample in result {
    @logbook.readings[first] <= sample.ticks / ticks_per_count <= @logbook.readings[last]
  }

  claim if @trail.all(sample => sample.off_limits_meters == 0.0)
      and @splits.all(sample => sample.off_limits_meters == 0.0) {
    every sample in result { sample.off_limits_meters == 0.0 }
  }

  (from, to) = (@splits[first], @splits[last])
  (is_at_start, is_at_end) = (first == 0, last == @splits.size - 1)
  var samples = List<Sample>()
  if not is_at_start { samples.push(from) }
  for sample in @trail {
    if (is_at_start or sample.ticks > from.ticks) and (is_at_end or sample.ticks < to.ticks) {
      samples.push(sample)
    }
  }

  if not is_at_end { samples.push(to) }
  samples
}

// The moment of a trail when the counter clicked over to this reading.
pub fn at_reading(trail: [Sample], road: Street, reading: Size) -> Sample {
  require not trail.is_empty()
  require trail[0].ticks <= reading * ticks_per_count <= trail[trail.size - 1].ticks
  claim result.ticks == reading * ticks_per_count
  claim if trail.all(sample => sample.off_limits_meters == 0.0) { result.off_limits_meters == 0.0 }

  ticks = reading * ticks_per_count
  index = trail.partition_point(sample => sample.ticks < ticks)
  if index == 0 { return trail[0] }

  (before, after) = (trail[index - 1], trail[index])
  part = F64(ticks - before.ticks) / F64(after.ticks - before.ticks)
  point = before.point.mix(after.point, part)
  Sample {
    point,
    // Two places can't be mixed as points can, since the cells between them may differ in length.
    place: road.place_of(point, before.place),
    meters: mix(before.meters, after.meters, part),
    off_limits_meters: mix(before.off_limits_meters, after.off_limits_meters, part),
    ticks,
  }
}
