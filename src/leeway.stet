// What calls between two machines say about their clocks.
import ./span { Micros, Span }

// The shifts from `low` to `high`, inclusive, that make one call fit its caller.
pub data Leeway { low: Micros, high: Micros } where low <= high

// A call fits if it runs inside its caller. One that's too long for that only has to start there.
pub fn Leeway.between(caller: Span, call: Span) -> Leeway {
  last_instant = if call.length() <= caller.length() { call.end } else { call.start }
  Leeway { low: caller.start - call.start, high: caller.end - last_instant }
}

// The shifts that make a call start inside its caller, whenever it ends.
pub fn Leeway.of_start(caller: Span, call: Span) -> Leeway {
  Leeway { low: caller.start - call.start, high: caller.end - call.start }
}

pub fn Leeway.allows(self, shift: Micros) -> Bool { @low <= shift <= @high }

// The same constraint, as shifts of the caller.
pub fn Leeway.for_caller(self) -> Leeway { Leeway { low: -@high, high: -@low } }

pub fn Leeway.plus(self, shift: Micros) -> Leeway {
  Leeway { low: @low + shift, high: @high + shift }
}

fn Leeway.distance_from(self, shift: Micros) -> Micros { max(max(@low - shift, shift - @high), 0) }

// A few odd calls say nothing about a clock. It takes more than a twentieth of them.
pub fn is_enough_to_move(count: Int, total: Size) -> Bool { count > total / 20 }

// Returns the shift that most of the calls allow, or `current` if that's nearly as good.
pub fn best_shift(leeways: [Leeway], current: Micros) -> Micros {
  // Calls that agree aren't moved.
  claim if leeways.all(leeway => leeway.low <= current <= leeway.high) { result == current }

  fitting = leeways.count(leeway => leeway.allows(current))
  if fitting == leeways.size { return current }

  (common, votes) = most_allowed(leeways, current)
  if not is_enough_to_move(votes - fitting, leeways.size) { return current }

  // The middle assumes that the network is as quick one way as the other. But a call that's only
  // just out of place shouldn't be sent to the middle of a long caller, so the move is at most
  // twice what's needed.
  margin = min((common.high - common.low) / 2, common.distance_from(current))
  if current < common.low { common.low + margin } else { common.high - margin }
}

// Returns the shifts that the most leeways share, and how many share them. A tie goes to the shifts
// that are nearest to `current`.
fn most_allowed(leeways: [Leeway], current: Micros) -> (Leeway, Int) {
  lows = leeways.map(leeway => leeway.low).sorted()
  highs = leeways.map(leeway => leeway.high).sorted()
  var best = leeways[0], best_votes = 0, ended = 0
  for at, low in lows {
    while highs[ended] < low { ended += 1 }
    common = Leeway { low, high: highs[ended] }
    votes = at + 1 - ended
    if (votes, -common.distance_from(current)) > (best_votes, -best.distance_from(current)) {
      (best, best_votes) = (common, votes)
    }
  }

  (best, best_votes)
}
