// A day's work on one course, from the first calibration to the debrief. Whatever isn't allowed at
// the present stage does nothing.
import ./bike { Steering }
import ./calibration { Method, constant_from, counts_for }
import ./counter { Logbook }
import ./courses { Course }
import ./report { Constants, Nail, Report }
import ./ride { Conditions, Ride }
import ./rides { Rides }
import ./roadway { units_per_millimeter }
import ./street { Place, Street }
import ./tape
import ./taut_line { TautLine }

// The claims give these three again as bare numbers, so that one slip can't change both a limit
// and the claim about it.
const fewest_calibration_rides = 2
const most_calibration_rides = 4
const most_course_rides = 3

const first_reading = 104_000

// These are in meters a second. Time is compressed, and more so where there's no steering to do.
const course_speed = 28.0
const straight_speed = 75.0

pub table Stage | title: Str {
  morning       | "Calibrate"
  riding        | "Ride"
  afternoon     | "Recalibrate"
  marking       | "Mark"
  debrief       | "Debrief"
}

pub type Refusal = not_past_previous | beyond_ride

// All that her constants are worked out from.
data Workings { method: Method, morning: List<Logbook>, afternoon: List<Logbook> }

pub type Survey {
  pub readonly course: Course,
  pub readonly stage: Stage = :morning,
  // The street that she's on.
  pub readonly road: Street,
  // The ride that the bicycle was last lined up for, which has the counter as it now stands. She
  // marks on foot, so from then on the bicycle stays where she left it on the straight.
  pub readonly ride: Ride,
  // The rides of the course that count. Nothing is marked or judged by any other.
  pub readonly rides: Rides = Rides([]),
  pub readonly morning: List<Logbook> = [],
  pub readonly afternoon: List<Logbook> = [],
  pub readonly method: Method = Method {},
  pub readonly nails: List<Nail> = [],
  is_outward: Bool = true,
  // There's one of these for each nail.
  nailed_with: ProofOnly<List<Workings>> = proof_only([]),
}
  claim every i in 1..@nails.size { @nails[i - 1].counts < @nails[i].counts }
  // She calibrates on the straight, and does all else on her own course.
  claim identical(
    @road,
    Street(
      if @stage is :morning | :afternoon {
        courses.straight_plan(@is_outward)
      } else {
        @course.plan()
      }
    ),
  )
  claim @ride.is_on(
    if @stage is :marking | :debrief { Street(courses.straight_plan(@is_outward)) } else { @road }
  )
  claim every ride in @rides.all { ride.is_on(Street(@course.plan())) }
  // There are at most three rides of the course, with any that's under way, and four of the
  // afternoon's.
  claim @rides.all.size + (if @stage == :riding and not @ride.is_finished { 1 } else { 0 }) <= 3
  claim @afternoon.size <= 4
  // Each stage has the work of those before it: two rides for a calibration, and one of the course.
  claim if @stage != :morning { @morning.size >= 2 }
  claim if @stage is :afternoon | :marking | :debrief or (@stage == :riding and @ride.is_finished) {
    not @rides.all.is_empty()
  }
  claim if @stage is :marking | :debrief { @afternoon.size >= 2 } else { @nails.is_empty() }
  // The counter never goes back over an afternoon ride that's listed, however she comes and goes.
  claim if @stage is :morning | :riding { @afternoon.is_empty() }
  claim every listed in @afternoon { listed.latest() <= @ride.logbook.latest() }
  claim if @stage == :debrief { @nails.last()?.meters == @course.meters }
  // The nails are the course's markers in turn, and each is somewhere on the kept sections.
  claim every i, nail in @nails {
    nail.meters == (i + 1) * @course.marker_meters
      and nail.meters <= @course.meters
      and 0 < nail.counts <= @rides.kept_total()
  }
  // Every nail was driven with the constant and the safety factor that the debrief explains.
  claim @nailed_with.size == @nails.size
  claim every used in @nailed_with {
    used.method == @method and used.morning == @morning and used.afternoon == @afternoon
  }

pub fn Survey.new(course: Course) -> Survey {
  claim result.course == course and result.stage == :morning

  road = Street(courses.straight_plan(true))
  Survey { course, ride: calibration_ride(road, first_reading, course.morning_celsius), road }
}

fn calibration_ride(road: Street, reading: Size, celsius: F64) -> Ride {
  steady = Conditions { start_celsius: celsius, end_celsius: celsius, top_speed: straight_speed }
  Ride(road, 0.0, reading, steady)
}

pub fn Survey.is_calibrating(self) -> Bool { @stage is :morning | :afternoon }

pub fn Survey.is_on_foot(self) -> Bool { @stage is :marking | :debrief }

// Whether she's at the start of a ride or partway along it, on the straight or on the course.
pub fn Survey.is_in_the_saddle(self) -> Bool { not @is_on_foot() and not @ride.is_finished }

// Whether there are readings that haven't yet led to a report.
pub fn Survey.is_under_way(self) -> Bool { not @morning.is_empty() and @stage != :debrief }

// How much of the day's warming has happened, from 0 to 1.
pub fn Survey.daytime(self) -> F64 {
  (@ride.celsius() - @course.morning_celsius)
    / (@course.afternoon_celsius - @course.morning_celsius)
}

// The rides of the calibration that's under way.
pub fn Survey.calibration_rides(self) -> [Logbook] {
  if @stage == :morning { @morning } else { @afternoon }
}

pub fn Survey.can_ride(self) -> Bool {
  if @is_calibrating() {
    @calibration_rides().size < most_calibration_rides
  } else {
    @is_in_the_saddle()
  }
}

// Returns false if the bicycle has come to rest.
pub fn Survey.advance(edit self, steering: Steering, seconds: F64) -> Bool {
  claim @course == old @course and @stage == old @stage

  // A calibration ride is written on its own stage's page, and a finished course ride is final.
  claim @stage == :morning or @morning == old @morning
  claim @stage == :afternoon or @afternoon == old @afternoon
  claim if old (@stage is :marking | :debrief or (@stage == :riding and @ride.is_finished)) {
    identical(self, old self)
  }

  // A ride of the course counts from when it's finished.
  claim if @stage == :riding and @ride.is_finished and not old @ride.is_finished {
    identical(@rides.all, old @rides.all + [@ride])
  } else {
    identical(@rides, old @rides)
  }

  claim if @stage == :riding {
    @ride.logbook.readings.starts_with(old @ride.logbook.readings)
  }

  if not @can_ride() { return false }
  is_moving = @ride.advance(@road, steering, seconds)
  if not @ride.is_finished { return is_moving }

  if @stage == :riding {
    @rides.add(@ride)
  } else {
    edit listed = if @stage == :morning { @morning } else { @afternoon }
    listed.push(@ride.logbook)
    @line_up_on_straight(@stage, not @is_outward)
  }

  false
}

pub fn Survey.strike_calibration_ride(edit self, index: Size) {
  claim if @stage == :morning and index < old @morning.size {
    identical(self, Survey { ..old self, morning: @morning })
      and @morning == (old @morning).without(index)
  } else if @stage == :afternoon and index < old @afternoon.size {
    identical(self, Survey { ..old self, afternoon: @afternoon })
      and @afternoon == (old @afternoon).without(index)
  } else {
    identical(self, old self)
  }

  if not @is_calibrating() { return }
  edit listed = if @stage == :morning { @morning } else { @afternoon }
  if index < listed.size { _ = listed.remove(index) }
}

// One finished ride of the course has to be left.
pub fn Survey.can_strike_course_ride(self) -> Bool { @stage == :riding and @rides.all.size > 1 }

pub fn Survey.strike_course_ride(edit self, index: Size) {
  claim if @stage == :riding and index < old @rides.all.size and old @rides.all.size >= 2 {
    identical(self, Survey { ..old self, rides: @rides })
      and identical(@rides.all, (old @rides.all).without(index))
  } else {
    identical(self, old self)
  }

  if @can_strike_course_ride() and index < @rides.all.size { @rides.remove(index) }
}

fn Survey.line_up_on_straight(edit self, stage: Stage, is_outward: Bool) {
  proved require stage is :morning | :afternoon
  proved require stage == @stage
    or (stage == :afternoon and @stage is :riding | :marking and not @rides.all.is_empty())
  proved require @nails.is_empty()

  @stage = stage
  celsius = if @stage == :morning { @course.morning_celsius } else { @course.afternoon_celsius }
  @is_outward = is_outward
  @road = Street(courses.straight_plan(is_outward))
  @ride = calibration_ride(@road, @ride.counter.reading(), celsius)
}

// She starts where the line does, so that a perfect ride is possible.
fn Survey.line_up_on_course(edit self, take earlier: Rides, reading: Size) {
  proved require @morning.size >= fewest_calibration_rides and earlier.all.size < most_course_rides
  proved require every ride in earlier.all { ride.is_on(Street(@course.plan())) }

  @stage = :riding
  @rides = earlier
  @afternoon.clear()
  @nails.clear()
  @nailed_with = proof_only([])
  @road = Street(@course.plan())
  line = TautLine(@road, @road.end())
  start = @road.place_of(line.points()[0], Place { progress: 0.0, offset: 0.0 })
  conditions = Conditions {
    start_celsius: @course.morning_celsius,
    end_celsius: @course.afternoon_celsius,
    top_speed: course_speed,
  }

  @ride = Ride(@road, start.offset, reading, conditions)
}

pub fn Survey.can_add_ride(self) -> Bool {
  @stage == :riding and @ride.is_finished and @rides.all.size < most_course_rides
}

pub fn Survey.add_ride(edit self) {
  claim identical(@rides, old @rides)
  claim if old (@stage == :riding and @ride.is_finished and @rides.all.size < 3) {
    @is_back_at_start(old self)
  } else {
    identical(self, old self)
  }

  if @can_add_ride() { @line_up_on_course(@rides, @ride.counter.reading()) }
}

// Of her rides of the course, this is the one that's under way, or else the last that still counts.
pub fn Survey.latest_ride_number(self) -> Int {
  if @is_in_the_saddle() { @rides.all.size + 1 } else { @rides.all.size }
}

// The total of the finished ride that starting over would drop, if it would drop one.
pub fn Survey.counts_to_drop(self) -> Int? {
  claim (result is none) == (@stage != :riding or not @ride.is_finished)

  if @stage != :riding or not @ride.is_finished { return none }
  (try @rides.all.last()).logbook.whole_ride()
}

// Drops her latest ride of the course, finished or not, and begins it again.
pub fn Survey.start_over(edit self) {
  // The new ride takes the number of the one that it replaces.
  claim if old @stage == :riding {
    @is_back_at_start(old self) and old @latest_ride_number() == @rides.all.size + 1
  } else {
    identical(self, old self)
  }

  // No finished ride is lost but the last, whose number and counts she can be told beforehand.
  spec before = old @rides.all
  claim if old @counts_to_drop() is some(counts) {
    before.last() is some(dropped)
      and identical(@rides.all, before[..before.size - 1])
      and counts == dropped.logbook.latest() - dropped.logbook.first()
  } else {
    identical(@rides.all, before)
  }

  if @stage != :riding { return }
  @line_up_on_course(Rides(@rides.all[..@latest_ride_number() - 1]), @ride.counter.reading())
}

// Whether a new ride has begun on the same day, with the counter where it stood.
spec fn Survey.is_back_at_start(self, before: Survey) -> Bool {
  @stage == :riding
    and not @ride.is_finished
    and @ride.logbook.readings == [before.ride.counter.reading()]
    and (@course, @morning, @method) == (before.course, before.morning, before.method)
}

// Goes back to the start of the course, and keeps only the morning's calibration and the method.
pub fn Survey.ride_again(edit self) {
  claim @course == old @course and @morning == old @morning and @method == old @method
  claim if old @stage == :morning {
    identical(self, old self)
  } else {
    @stage == :riding and @ride.counts() == 0 and @afternoon.is_empty() and @rides.all.is_empty()
  }

  // This is the one time that the counter is wound back: to the end of the last ride that counted.
  claim if old @stage is :marking | :debrief {
    @ride.counter.reading() == (old @rides.all).last()?.logbook.latest()
  }

  if @stage == :morning { return }
  from = if @is_on_foot() { @rides.all[@rides.all.size - 1].counter } else { @ride.counter }
  @line_up_on_course(Rides([]), from.reading())
}

pub fn Survey.can_go_on(self) -> Bool {
  match @stage {
    :morning | :afternoon => @calibration_rides().size >= fewest_calibration_rides
    // A ride that's under way is left behind.
    :riding => not @rides.all.is_empty()
    :marking => @next_marker() is none
    :debrief => false
  }
}

pub fn Survey.go_on(edit self) {
  claim if old @can_go_on() {
    Int(@stage) == Int(old @stage) + 1
  } else {
    identical(self, old self)
  }

  claim @course == old @course and @morning == old @morning and @nails == old @nails
  claim if @stage != :riding { @afternoon == old @afternoon }
  claim @method == old @method and @ride.counter.reading() == old @ride.counter.reading()

  // The rides that she marks, and that are judged, are those that she finished.
  claim if old @stage != :morning { identical(@rides, old @rides) }

  if not @can_go_on() { return }
  match @stage {
    :morning => @line_up_on_course(Rides([]), @ride.counter.reading())
    :riding => @line_up_on_straight(:afternoon, true)
    :afternoon => {
      @stage = :marking
      @road = Street(@course.plan())
    }
    :marking | :debrief => @stage = :debrief
  }
}

// Another afternoon ride would change the constant, so she can go back only while that's free.
pub fn Survey.can_go_back(self) -> Bool { @can_choose() }

// Returns from marking to the afternoon's calibration.
pub fn Survey.go_back(edit self) {
  claim if old (@stage == :marking and @nails.size == 0) {
    @stage == :afternoon
      and not @ride.is_finished
      and @ride.logbook.readings == [old @ride.counter.reading()]
  } else {
    identical(self, old self)
  }

  claim identical(@rides, old @rides) and @morning == old @morning and @afternoon == old @afternoon
  claim @course == old @course and @method == old @method and @nails == old @nails

  if @can_go_back() { @line_up_on_straight(:afternoon, true) }
}

pub fn constant_of(rides: [Logbook]) -> Int? {
  spec meters = rides.size * calibration.straight_meters
  spec counts = rides.sum(ride => ride.latest() - ride.first())
  claim (result is none) == rides.is_empty()
  claim if result is some(constant) { (constant - 1) * meters < counts * 1000 <= constant * meters }

  if rides.is_empty() { none } else { constant_from(rides.map(Logbook.whole_ride)) }
}

pub fn Survey.constants(self) -> Constants? {
  claim (result is none) == (@morning.is_empty() or @afternoon.is_empty())
  claim if result is some(found)
      and constant_of(@morning) is some(early)
      and constant_of(@afternoon) is some(late) {
    found.plain == @method.basis.constant(early, late)
      and found.working == @method.constant(early, late)
  }

  (morning, afternoon) = (try constant_of(@morning), try constant_of(@afternoon))
  Constants {
    plain: @method.basis.constant(morning, afternoon),
    working: @method.constant(morning, afternoon),
  }
}

// A new method moves no nail, so once any is in, it's too late for one.
pub fn Survey.can_choose(self) -> Bool { @stage == :marking and @nails.is_empty() }

pub fn Survey.choose(edit self, method: Method) {
  spec is_allowed = old (@stage == :marking and @nails.size == 0)
  claim identical(self, if is_allowed { Survey { ..old self, method } } else { old self })

  if @can_choose() { @method = method }
}

// The distance of the first marker that hasn't been placed.
pub fn Survey.next_marker(self) -> Int? { @course.markers().get(@nails.size) }

// The counts from the start at which the arithmetic puts that marker.
pub fn Survey.counts_due(self) -> Int? {
  claim if @next_marker() is some(meters) and @constants() is some(found) {
    result is some(due) and (due - 1) * 1000 < meters * found.working <= due * 1000
  } else {
    result is none
  }

  counts_for((try @next_marker()) * 1000, (try @constants()).working)
}

pub fn Survey.refusal(self, counts: Int) -> Refusal? {
  if counts <= (@nails.last()?.counts else 0) { return :not_past_previous }
  if counts > @rides.kept_total() { :beyond_ride } else { none }
}

pub fn Survey.place_marker(edit self, counts: Int) {
  spec meters_due = (old @nails.size + 1) * old @course.marker_meters
  spec is_allowed = old (@stage == :marking
      and (@nails.last()?.counts else 0) < counts <= @rides.kept_total())
    and meters_due <= old @course.meters
  claim identical(self, Survey { ..old self, nails: @nails, nailed_with: @nailed_with })
  claim if is_allowed {
    @nails == old @nails + [Nail { meters: meters_due, counts }]
  } else {
    identical(self, old self)
  }

  meters = @next_marker() else return
  if @stage == :marking and @refusal(counts) is none {
    @nailed_with = proof_only(
      @nailed_with + [Workings { method: @method, morning: @morning, afternoon: @afternoon }]
    )
    @nails.push(Nail { meters, counts })
  }
}

pub fn Survey.pull_up_marker(edit self) {
  claim identical(self, Survey { ..old self, nails: @nails, nailed_with: @nailed_with })
  claim @nails == old (if @stage == :marking { @nails[..max(@nails.size - 1, 0)] } else { @nails })

  if @stage != :marking { return }
  _ = @nails.pop()
  @nailed_with = proof_only(@nailed_with[..@nails.size])
}

pub fn Survey.report(self) -> Report? {
  claim (result is none) == (@stage != :debrief)
  claim if result is some(made) { is_of_course(made, @course) and @ends_at_finish_nail(made) }
  claim if result is some(made) {
    (made.verdict == :short) == (made.line.millimeters() < @course.meters * 1000)
  }

  // So all that `Report.new` claims of its ledger is about her own rides, nails and constants.
  claim if result is some(made) {
    @constants() is some(found) and identical(made, Report(@road, @rides, @nails, found))
  }

  if @stage == :debrief { Report(@road, @rides, @nails, try @constants()) } else { none }
}

spec fn is_of_course(made: Report, course: Course) -> Bool {
  made.advertised_meters == course.meters and made.line.roadway == Street(course.plan()).roadway
}

spec fn Survey.ends_at_finish_nail(self, made: Report) -> Bool {
  @nails.last() is some(nail)
    and nail.meters == @course.meters
    and identical(made.finish, @rides.at_count(@road, nail.counts))
    and made.line.finish == @road.station_at(made.finish.place.progress)
}

// Nobody who runs the line of a certified course runs less than was advertised. This owes nothing
// to how the page measures: it's so for any lengths that cover the line's stretches.
pub proof fn a_certified_line_is_long_enough(survey: Survey, lengths: [Int]) {
  claim if survey.report() is some(made)
      and made.verdict != :short
      and lengths.size == made.line.tape.spots.size - 1
      and tape.are_at_least(lengths, made.line.tape.spots) {
    lengths.sum() >= survey.course.meters * 1000 * units_per_millimeter
  }

  if survey.report() is some(made) and tape.are_at_least(lengths, made.line.tape.spots) {
    tape.never_reads_long(made.line.tape, lengths)
  }
}

// Nor does the measuring fail a line that's 2 mm over.
pub proof fn a_failed_line_is_not_long(survey: Survey, lengths: [Int]) {
  require lengths.size <= 3000
  claim if survey.report() is some(made)
      and made.verdict == :short
      and lengths.size == made.line.tape.spots.size - 1
      and tape.are_at_most(lengths, made.line.tape.spots) {
    lengths.sum() < (survey.course.meters * 1000 + 2) * units_per_millimeter
  }

  if survey.report() is some(made) and tape.are_at_most(lengths, made.line.tape.spots) {
    tape.reads_under_two_millimeters_short(made.line.tape, lengths)
  }
}
