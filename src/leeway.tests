import ./samples { Instant }

fn leeway(low: Int, high: Int) -> Leeway { Leeway { low, high } }

const caller = Span { start: 100, end: 200 }

expect Leeway.between(caller, Span { start: 500, end: 580 }) == leeway(-400, -380)
expect Leeway.between(caller, Span { start: 500, end: 900 }) == leeway(-400, -300)

test "a call that's far out of place is centered" {
  expect best_shift([leeway(-400, -380)], 0) == -390
  expect best_shift([leeway(380, 400)], 0) == 390
}

test "a call that's just out of place moves only a little" {
  expect best_shift([leeway(2, 9000)], 0) == 4
}

test "several calls narrow the answer, and one that disagrees is outvoted" {
  expect best_shift([leeway(300, 420), leeway(380, 500), leeway(-5, 5)], 0) == 400
}

test "a tie leaves the clock alone, or else moves it least" {
  expect best_shift([leeway(300, 420), leeway(-5, 5)], 0) == 0
  expect best_shift([leeway(-310, -300), leeway(100, 110)], 0) == 105
}

test "a rare timeout doesn't move a clock" {
  timeout = leeway(-50, -30)
  expect best_shift(List.filled(19, leeway(-50, 50)) + [timeout], 0) == 0
  expect best_shift(List.filled(18, leeway(-50, 50)) + [timeout], 0) == -40
}

test "of the shifts that fit, the nearest to the middle with the fewest overlaps is used" {
  fits = [leeway(400, 500)]
  expect best_shift(fits, 0, [leeway(420, 460)]) == 461
  expect best_shift(fits, 0, [leeway(0, 900), leeway(430, 900)]) == 429
  expect best_shift(fits, 0, [leeway(0, 900)]) == 450
}

test "a tie between two shifts that clear an overlap goes to the smaller move" {
  expect best_shift([leeway(400, 500)], 0, [leeway(440, 460)]) == 439
  expect best_shift([leeway(-500, -400)], 0, [leeway(-460, -440)]) == -439
}

test "an overlap can choose between runs that fit equally well, within twice the least move" {
  expect best_shift([leeway(100, 110), leeway(-300, -200)], 0, [leeway(90, 120)]) == -200
  expect best_shift([leeway(100, 110), leeway(-300, -201)], 0, [leeway(90, 120)]) == 105
}

test "an overlap is no reason to move" {
  expect best_shift([leeway(-50, 50)], 0, [leeway(-5, 5)]) == 0
}

test "a move fits as many calls as any shift could" (
  drawn: List<(Instant, Instant)>,
  from: Instant,
) {
  leeways = drawn.map(((a, b)) => leeway(min(a, b), max(a, b)))
  votes = List.filled_by(61, shift => leeways.count(each_one => each_one.allows(shift)))
  most = votes.max() else panic("there are 61")
  chosen = Int(best_shift(leeways, from))
  if (most - votes[from]) * 20 > leeways.size {
    expect votes[chosen] == most
  } else {
    expect chosen == from
  }
}
