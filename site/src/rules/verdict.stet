// Whether a course passes. This is given the reference line and the advertised distance, and is
// told nothing of the trainee's ride.

pub type Verdict = short | spot_on | safe | generous

// The length is the one on the certificate. It's rounded down, so a millimeter short still fails.
pub fn judge(line_centimeters: Int, advertised_meters: Int) -> Verdict {
  claim (result == :short) == (line_centimeters < advertised_meters * 100)
  claim (result == :spot_on)
    == (advertised_meters * 1000 <= line_centimeters * 10 <= advertised_meters * 1003)
  claim (result == :generous) == (result != :short and line_centimeters > advertised_meters * 101)

  extra = line_centimeters - advertised_meters * 100
  if extra < 0 { return :short }

  // A course that passes is graded by whether it's within 0.3% or 1% of its distance.
  if extra * 10 <= advertised_meters * 3 { return :spot_on }
  if extra <= advertised_meters { :safe } else { :generous }
}

expect judge(99_999, 1000) == :short
expect judge(100_000, 1000) == :spot_on
expect judge(100_300, 1000) == :spot_on
expect judge(100_301, 1000) == :safe
expect judge(202_000, 2000) == :safe
expect judge(202_001, 2000) == :generous
