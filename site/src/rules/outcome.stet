// What a bend's figure says of her riding, which gives it its color in the table and on the map.
import ./report { Constants, Lengths, Nail, Report, gain }
import ./ride { Ride }
import ./street { Street }

pub type Outcome = gained | lost | neither

pub fn outcome(bend: Lengths) -> Outcome {
  claim (result == :gained) == (bend.line > bend.ridden and bend.off_limits >= 1)
  claim (result == :lost) == (bend.ridden - bend.line >= 10)

  if gain(bend) < 0 { :lost } else if gain(bend) > 0 { :gained } else { :neither }
}

// Nobody who keeps to the roadway is shown a gain for it.
pub proof fn a_legal_ride_gains_nowhere(
  road: Street,
  ride: Ride,
  nails: [Nail],
  constants: Constants,
) {
  require not nails.is_empty()
  require every sample in ride.trail { sample.off_limits_meters == 0.0 }
  require every sample in ride.splits { sample.off_limits_meters == 0.0 }
  claim every bend in Report(road, ride, nails, constants).bends { outcome(bend) != :gained }
}
