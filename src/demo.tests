import ./capture { Capture }

test "the demo's bad clocks are found to within a millisecond, and no other is touched" {
  corrections = Capture(traffic(300)).corrections
  for correction in corrections {
    error = clock_error(correction.machine)
    expect (correction.shift + error).abs() <= if error == 0 { 0 } else { 1000 }
  }

  expect corrections.count(correction => correction.shift != 0) == 3
}

test "the demo has calls whose parents are missing" {
  expect Capture(traffic(300)).requests.any(request => not request.strays.is_empty())
}
