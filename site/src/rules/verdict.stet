// Whether a course passes. This is given the reference line and the advertised distance, and is
// told nothing of the trainee's ride.

pub type Verdict = short | spot_on | safe | generous

pub fn judge(line_millimeters: Int, advertised_meters: Int) -> Verdict {
  claim (result == :short) == (line_millimeters < advertised_meters * 1000)
  claim (result == :spot_on)
    == (advertised_meters * 1000 <= line_millimeters <= advertised_meters * 1003)
  claim (result == :generous) == (result != :short and line_millimeters > advertised_meters * 1010)

  extra = line_millimeters - advertised_meters * 1000
  if extra < 0 { return :short }

  // A course that passes is graded by whether it's within 0.3% or 1% of its distance.
  if extra <= advertised_meters * 3 { return :spot_on }
  if extra <= advertised_meters * 10 { :safe } else { :generous }
}

expect judge(999_999, 1000) == :short
expect judge(1_000_000, 1000) == :spot_on
expect judge(1_003_000, 1000) == :spot_on
expect judge(1_003_001, 1000) == :safe
expect judge(2_020_000, 2000) == :safe
expect judge(2_020_001, 2000) == :generous
