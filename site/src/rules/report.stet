// The debrief, which says how long the course really is, and where the difference came from. Its
// figures are whole centimeters, so that they add up exactly as they're shown.
import ./calibration { counts_for, millimeters_for }
import ./ride { Sample }
import ./rides { Rides, Rolled }
import ./street { Street }
import ./taut_line { TautLine }
import ./verdict { Verdict, judge }

// A marker for an advertised distance, which was put this many counts along the kept sections.
pub data Nail { meters: Int, counts: Int }

// The constant as it was calibrated, and as it was used, with any safety factor.
pub data Constants { plain: Int, working: Int }

// The lengths of the kept sections and of the line, through one bend or all the way from the start.
pub data Lengths { ridden: Int = 0, line: Int = 0, off_limits: Int = 0 }

pub data MarkerCheck { meters: Int, actual: Int }

pub type Report {
  pub readonly line: TautLine,
  pub readonly finish: Sample,
  pub readonly advertised_meters: Int,
  pub readonly verdict: Verdict,
  pub readonly length: Int,
  // These are what the course gained by the safety factor, by where the finish was put, by the
  // tire's being other than calibrated, and at each bend.
  pub readonly safety: Int,
  pub readonly placing: Int,
  pub readonly tire: Int,
  pub readonly bends: List<Lengths>,
  pub readonly markers: List<MarkerCheck>,
}
  claim (@verdict == :short) == (@line.millimeters() < @advertised_meters * 1000)
  // The length that's shown never contradicts the verdict.
  claim (@verdict == :short) == (@length < @advertised_meters * 100)
  claim (@verdict == :spot_on)
    == (@advertised_meters * 1000 <= @length * 10 <= @advertised_meters * 1003)
  claim (@verdict == :generous) == (@verdict != :short and @length > @advertised_meters * 101)
  claim @length * 10 <= @line.millimeters() < (@length + 1) * 10
  // Every centimeter of the difference is accounted for.
  claim @length == @advertised_meters * 100 + @safety + @placing + @tire + @bends.sum(gained)

// A ride that's longer than the line uses up counts, so the course loses that much.
pub fn gain(lengths: Lengths) -> Int {
  claim result == gained(lengths)

  lengths.line - lengths.ridden
}

// The claims add this up in place of `gain`, since it can't overflow.
spec fn gained(lengths: Lengths) -> Int { lengths.line - lengths.ridden }

pub fn Report.margin(self) -> Int {
  claim (result < 0) == (@verdict == :short)

  @length - @advertised_meters * 100
}

// The last nail is the finish.
pub fn Report.new(road: Street, rides: Rides, nails: [Nail], constants: Constants) -> Report {
  require not nails.is_empty()
  require rides.comparison().section_count() == road.checkpoints().size
  claim result.advertised_meters == nails[nails.size - 1].meters
  claim result.line.roadway == road.roadway
  claim identical(result.finish, rides.at_count(road, nails[nails.size - 1].counts))
  claim result.line == TautLine(road, result.finish.place.progress)

  // Each cause has its own figure. The safety factor takes the advertised distance to what was due,
  // her placing takes that to what she believed, and the tire takes that to what she rode.
  spec due = counts_for(result.advertised_meters * 1000, constants.working)
  spec nailed = believed(nails[nails.size - 1].counts, constants)
  claim result.advertised_meters * 100 + result.safety == believed(due, constants)
  claim believed(due, constants) + result.placing == nailed
  claim nailed + result.tire == result.bends.sum(bend => bend.ridden)

  // So has each bend that begins before the finish. No centimeter can move from one to another.
  claim result.bends.size
    == max(road.bends.count(bend => F64(bend.first) < result.finish.place.progress), 1)
  spec to_finish = rides.rolled_to(road, nails[nails.size - 1].counts)
  claim every i, bend in result.bends { is_section(bend, i, result, road, rides, to_finish) }

  // No rounding charges a bend with a cut that she never made.
  claim if result.finish.off_limits_meters == 0.0 and rides.is_legal_at_chalk_lines() {
    every bend in result.bends { bend.off_limits == 0 }
  }

  claim result.markers.size == nails.size
  claim every i, marker in result.markers { marker.meters == nails[i].meters }
  claim result.markers[nails.size - 1].actual == result.length

  nail = nails[nails.size - 1]
  finish = rides.at_count(road, nail.counts)
  line = TautLine(road, finish.place.progress)
  whole = lengths_to(rides.rolled_to(road, nail.counts), line.millimeters())
  planned = believed(counts_for(nail.meters * 1000, constants.working), constants)
  placed = believed(nail.counts, constants)
  Report {
    advertised_meters: nail.meters,
    verdict: judge(whole.line, nail.meters),
    length: whole.line,
    safety: planned - nail.meters * 100,
    placing: placed - planned,
    tire: whole.ridden - placed,
    bends: split(whole, checkpoints_before(finish, road, rides, line)),
    markers: nails.map(marker => check(marker, road, rides, line, finish)),
    line,
    finish,
  }
}

// Whether these are the lengths from the checkpoint before bend `i` to the one after it. The first
// section begins at the start, and the last ends at the finish.
spec fn is_section(
  bend: Lengths,
  i: Int,
  made: Report,
  road: Street,
  rides: Rides,
  to_finish: Rolled,
) -> Bool {
  from = if i == 0 { Lengths {} } else { at_checkpoint(i - 1, made, road, rides) }
  to = if i == made.bends.size - 1 {
    lengths_to(to_finish, made.line.millimeters())
  } else {
    at_checkpoint(i, made, road, rides)
  }

  spans(bend, from, to)
}

spec fn at_checkpoint(i: Int, made: Report, road: Street, rides: Rides) -> Lengths {
  lengths_to(rides.splits()[i + 1], made.line.tape.millimeters_to(road.checkpoints()[i]))
}

spec fn spans(section: Lengths, from: Lengths, to: Lengths) -> Bool {
  from.ridden + section.ridden == to.ridden
    and from.line + section.line == to.line
    and from.off_limits + section.off_limits == to.off_limits
}

fn centimeters(millimeters: Int) -> Int { millimeters.floor_div(10) }

fn believed(counts: Int, constants: Constants) -> Int {
  claim result * constants.plain <= counts * 100_000 < (result + 1) * constants.plain

  centimeters(millimeters_for(counts, constants.plain))
}

fn lengths_to(rolled: Rolled, line_millimeters: Int) -> Lengths {
  claim result.line == line_millimeters.floor_div(10)
  claim result.ridden == rolled.ridden.floor_div(10)
  claim result.off_limits == rolled.off_limits.floor_div(10)

  Lengths {
    ridden: centimeters(rolled.ridden),
    line: centimeters(line_millimeters),
    off_limits: centimeters(rolled.off_limits),
  }
}

// A bend that begins after the finish is no part of the course, and gets no section.
fn checkpoints_before(finish: Sample, road: Street, rides: Rides, line: TautLine) -> List<Lengths> {
  reached = road.bends.count(bend => F64(bend.first) < finish.place.progress)
  (checkpoints, splits) = (road.checkpoints(), rides.splits())
  List.filled_by(
    max(reached - 1, 0),
    i => lengths_to(splits[i + 1], line.millimeters_to(checkpoints[i])),
  )
}

fn split(whole: Lengths, checkpoints: [Lengths]) -> List<Lengths> {
  claim result.sum(gained) == gained(whole)
  claim result.sum(section => section.ridden) == whole.ridden
  claim result.size == checkpoints.size + 1
  claim every i, section in result {
    spans(section, checkpoints.get(i - 1) else Lengths {}, checkpoints.get(i) else whole)
  }

  claim if whole.off_limits == 0 and checkpoints.all(checkpoint => checkpoint.off_limits == 0) {
    every section in result { section.off_limits == 0 }
  }

  var sections = List<Lengths>(), before = Lengths {}
  for checkpoint in checkpoints {
    invariant sections.sum(gained) == gained(before)
    invariant sections.sum(section => section.ridden) == before.ridden

    sections.push(checkpoint.since(before))
    before = checkpoint
  }

  sections.push(whole.since(before))
  sections
}

fn Lengths.since(self, before: Lengths) -> Lengths {
  Lengths {
    ridden: @ridden - before.ridden,
    line: @line - before.line,
    off_limits: @off_limits - before.off_limits,
  }
}

// A marker is measured along the race's line. One that isn't before the finish, as can happen if
// she doubled back, needs a line of its own.
fn check(nail: Nail, road: Street, rides: Rides, line: TautLine, finish: Sample) -> MarkerCheck {
  progress = rides.at_count(road, nail.counts).place.progress
  millimeters = if progress < finish.place.progress {
    line.millimeters_at(road, progress)
  } else {
    TautLine(road, progress).millimeters()
  }

  MarkerCheck { meters: nail.meters, actual: centimeters(millimeters) }
}
