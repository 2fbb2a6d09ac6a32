test "the constant is the average of the rides, scaled to a kilometer and rounded up" {
  expect constant_from([3300, 3300]) == 11_000
  expect constant_from([3372, 3373]) == 11_242
}

test "each method gives its own constant" {
  expect Method { basis: :morning, has_safety_factor: false }.constant(11_242, 11_221) == 11_242
  expect Method { basis: :afternoon, has_safety_factor: false }.constant(11_242, 11_221) == 11_221
  expect Method { basis: :average, has_safety_factor: false }.constant(11_242, 11_221) == 11_232
  expect Method {}.constant(11_242, 11_221) == 11_244
}

test "a distance takes a whole number of counts" {
  expect counts_for(1_000_000, 11_244) == 11_244
  expect counts_for(1_609_344, 11_244) == 18_096
  expect millimeters_for(18_096, 11_244) == 1_609_391
}

test "the method doesn't mind which calibration is the larger, or a tie" {
  expect Basis.all.map(basis => basis.constant(11_221, 11_242)) == [11_221, 11_232, 11_242]
  expect Basis.all.all(basis => Method { basis }.constant(11_000, 11_000) == 11_011)
}
