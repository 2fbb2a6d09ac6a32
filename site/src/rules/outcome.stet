// What a bend's figure says of her riding, which gives it its color in the table and on the map.
import ./report { Constants, Lengths, Nail, Report, gain }
import ./rides { Rides }
import ./street { Street }

// A smaller loss than this many centimeters is no fault.
const least_loss = 10

pub type Outcome = gained | lost | neither

pub fn outcome(bend: Lengths) -> Outcome {
  claim (result == :gained) == (bend.line > bend.ridden and bend.off_limits >= 1)
  claim (result == :lost) == (bend.ridden - bend.line >= 10)

  if gain(bend) <= -least_loss { return :lost }
  if gain(bend) > 0 and bend.off_limits > 0 { :gained } else { :neither }
}

// A section is shorter for someone who crosses its chalk lines on the inside of its bend. So a gain
// without a cut only moves meters to the sections beside it.
pub fn is_false_gain(bend: Lengths) -> Bool {
  claim result == (bend.line > bend.ridden and bend.off_limits < 1)

  gain(bend) > 0 and outcome(bend) == :neither
}

// Nobody who keeps to the roadway is shown a gain for it.
pub proof fn a_legal_ride_gains_nowhere(
  road: Street,
  rides: Rides,
  nails: [Nail],
  constants: Constants,
) {
  require not nails.is_empty()
  require rides.comparison().section_count() == road.checkpoints().size
  require every ride in rides.all {
    every sample in ride.trail { sample.off_limits_meters == 0.0 }
  }

  require rides.is_legal_at_chalk_lines()
  claim if Report.new(road, rides, nails, constants) returns made {
    every bend in made.bends {
      if outcome(bend) returns found { found != :gained }
    }
  }
}
