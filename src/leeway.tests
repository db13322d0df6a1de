import ./samples { Instant }

fn leeway(low: Int, high: Int) -> Leeway { Leeway { low, high } }

const caller = Span { start: 100, end: 200 }

expect Leeway.between(caller, Span { start: 500, end: 580 }) == leeway(-400, -380)
expect Leeway.between(caller, Span { start: 500, end: 900 }) == leeway(-400, -300)

test "a call that's far out of place is centered" {
  expect correction([leeway(-400, -380)], []) == -390
  expect correction([leeway(380, 400)], []) == 390
}

test "a call that's just out of place moves only a little" {
  expect correction([leeway(2, 9000)], []) == 4
}

test "several calls narrow the answer, and one that disagrees is outvoted" {
  expect correction([leeway(300, 420), leeway(380, 500), leeway(-5, 5)], []) == 400
}

test "a tie leaves the clock alone, or else moves it least" {
  expect correction([leeway(300, 420), leeway(-5, 5)], []) == 0
  expect correction([leeway(-310, -300), leeway(100, 110)], []) == 105
}

test "a rare timeout doesn't move a clock" {
  timeout = leeway(-50, -30)
  expect correction(List.filled(19, leeway(-50, 50)) + [timeout], []) == 0
  expect correction(List.filled(18, leeway(-50, 50)) + [timeout], []) == -40
}

test "of the shifts that fit, the nearest to the middle with the fewest overlaps is used" {
  fits = [leeway(400, 500)]
  expect correction(fits, [leeway(420, 460)]) == 461
  expect correction(fits, [leeway(0, 900), leeway(430, 900)]) == 429
  expect correction(fits, [leeway(0, 900)]) == 450
}

test "a tie between two shifts that clear an overlap goes to the smaller move" {
  expect correction([leeway(400, 500)], [leeway(440, 460)]) == 439
  expect correction([leeway(-500, -400)], [leeway(-460, -440)]) == -439
}

test "an overlap can choose between runs that fit equally well, within twice the least move" {
  expect correction([leeway(100, 110), leeway(-300, -200)], [leeway(90, 120)]) == -200
  expect correction([leeway(100, 110), leeway(-300, -201)], [leeway(90, 120)]) == 105
}

test "an overlap is no reason to move" {
  expect correction([leeway(-50, 50)], [leeway(-5, 5)]) == 0
}

test "a move fits as many calls as any shift could" (
  drawn: List<(Instant, Instant)>,
  from: Instant,
) {
  leeways = drawn.map(((a, b)) => leeway(min(a, b), max(a, b)))
  votes = List.filled_by(61, shift => leeways.count(each_one => each_one.allows(shift)))
  most = votes.max() else panic("there are 61")
  move = best_move(leeways, from)
  expect (move?.gain else 0) == most - votes[from]
  expect votes[Int(move?.middle else from)] == most

  // A correction starts from 0.
  chosen = from + Int(correction(leeways.map(each_one => each_one.plus(-from)), []))
  if (most - votes[from]) * 20 > leeways.size {
    expect votes[chosen] == most
  } else {
    expect chosen == from
  }
}

// The caller runs from 0 to 20, and its calls take no time. Any shift that fits one is from -20 to
// 70.
test "a caller's calls move for any gain if one is early, and for over a twentieth if one is late" (
  drawn: List<Instant>,
  fitting: Instant,
  usual: Instant,
) {
  starts = drawn.map(at => 20 - at) + List.filled(fitting, 10 - usual)
  calls = starts.map(start => Span { start, end: start })
  votes = Map.of(List.filled_by(91, at => at - 20), shift => {
    (shift, starts.count(start => 0 <= start + shift <= 20))
  })

  most = votes.values().max() else panic("there are 91")
  gain = most - votes[usual]
  is_early = starts.any(start => start + usual < 0)
  chosen = Int(shift_after_drift(Span { start: 0, end: 20 }, calls, usual))
  if gain * 20 > calls.size or (is_early and gain > 0) {
    expect votes[chosen] == most
  } else {
    expect chosen == usual
  }
}
