// What calls between two machines say about their clocks.
import ./span { Micros, Span }

// The shifts from `low` to `high`, inclusive, such as those that make one call fit its caller.
pub data Leeway { low: Micros, high: Micros } where low <= high

// A call fits if it runs inside its caller. One that's too long for that only has to start there.
pub fn Leeway.between(caller: Span, call: Span) -> Leeway {
  last_instant = if call.length() <= caller.length() { call.end } else { call.start }
  Leeway { low: caller.start - call.start, high: caller.end - last_instant }
}

// The shifts that make a call start inside its caller, whenever it ends.
pub fn Leeway.of_start(caller: Span, call: Span) -> Leeway {
  Leeway { low: caller.start - call.start, high: caller.end - call.start }
}

pub fn Leeway.allows(self, shift: Micros) -> Bool { @low <= shift <= @high }

// The same constraint, as shifts of the caller.
pub fn Leeway.for_caller(self) -> Leeway { Leeway { low: -@high, high: -@low } }

pub fn Leeway.plus(self, shift: Micros) -> Leeway {
  Leeway { low: @low + shift, high: @high + shift }
}

// The shifts that are in both, if there are any.
fn Leeway.within(self, other: Leeway) -> Leeway? {
  (low, high) = (max(@low, other.low), min(@high, other.high))
  if low <= high { Leeway { low, high } } else { none }
}

fn Leeway.distance_from(self, shift: Micros) -> Micros { max(max(@low - shift, shift - @high), 0) }

// A few odd calls say nothing about a clock. It takes more than a twentieth of them.
pub fn is_more_than_a_few(count: Int, total: Size) -> Bool { count > total / 20 }

// Returns the correction for a clock that looks wrong. It's the shift that the most of its calls
// allow, or 0 if that's nearly as good.
pub fn correction(leeways: [Leeway], overlaps: [Leeway]) -> Micros {
  // Calls that agree aren't moved.
  claim if all_allow(leeways, 0) { result == 0 }

  // If they can all be made to agree, any move does that.
  claim if can_agree(leeways) and overlaps.is_empty() and result != 0 { all_allow(leeways, result) }

  move = best_move(leeways, 0) else return 0
  if is_more_than_a_few(move.gain, leeways.size) { move.clear_of(overlaps) } else { 0 }
}

// Returns the shift for the calls that `caller` waited for on one machine.
//
// That's the machine's `usual` shift, unless one of them would then start outside its caller, as
// happens when a clock has drifted or been reset. One that only ends late is taken for a timeout.
pub fn shift_after_drift(caller: Span, calls: [Span], usual: Micros) -> Micros {
  // If they all start inside their caller, they keep the usual shift.
  claim if every call in calls { caller.start <= call.start + usual <= caller.end } {
    result == usual
  }

  // If one shift can fit all of the calls, none is left starting before its caller.
  claim every shift: Micros {
    if every call in calls { fits(caller, call, shift) } {
      every call in calls { caller.start <= call.start + result }
    }
  }

  if calls.all(call => caller.start <= call.start + usual <= caller.end) { return usual }

  move = best_move(calls.map(call => Leeway.between(caller, call)), usual) else return usual

  // A queue can start a call late, but only a clock can start one early.
  is_surely_wrong = calls.any(call => call.start + usual < caller.start)
  if is_surely_wrong or is_more_than_a_few(move.gain, calls.size) { move.middle } else { usual }
}

// With this shift, the call starts inside its caller, and ends there too unless it's too long to.
spec fn fits(caller: Span, call: Span, shift: Int) -> Bool {
  caller.start <= call.start + shift <= caller.end
    and (call.end + shift <= caller.end or call.end - call.start > caller.end - caller.start)
}

// Where a clock could go, to fit as many of its calls as any shift can.
type Move {
  from: Micros,
  gain: Int,           // How many more calls would fit.
  runs: List<Leeway>,  // All of the shifts that fit that many.
  reach: Leeway,       // The shifts that move it no more than twice the least that would do.
  middle: Micros,      // The one to use if nothing else counts.
}

// Returns none if no shift fits more of the calls than `from` does. It's for the caller to decide
// whether the gain is worth a move.
fn best_move(leeways: [Leeway], from: Micros) -> Move? {
  // Calls that agree aren't moved.
  claim if all_allow(leeways, from) { result is none }

  // If they can all be made to agree, they do already, or else the move does that.
  claim if can_agree(leeways) { all_allow(leeways, result?.middle else from) }

  fitting = leeways.count(leeway => leeway.allows(from))
  if fitting == leeways.size { return none }

  (runs, votes) = Coverage(leeways).most_covered()
  if votes <= fitting { return none }

  // The middle assumes that the network is as quick one way as the other. But a call that's only
  // just out of place shouldn't be sent to the middle of a long caller, so the move is at most
  // twice what's needed.
  nearest = runs.min_by(run => run.distance_from(from)) else panic("a call fits somewhere")
  least = nearest.distance_from(from)
  margin = min((nearest.high - nearest.low) / 2, least)
  middle = if from < nearest.low { nearest.low + margin } else { nearest.high - margin }
  reach = Leeway { low: from - 2 * least, high: from + 2 * least }
  Move { from, gain: votes - fitting, runs, reach, middle }
}

spec fn all_allow(leeways: [Leeway], shift: Int) -> Bool {
  every leeway in leeways { leeway.low <= shift <= leeway.high }
}

// Some shift is in all of them.
spec fn can_agree(leeways: [Leeway]) -> Bool {
  every a in leeways {
    every b in leeways { a.low <= b.high }
  }
}

// Of the move's shifts that are within reach and in the fewest of `overlaps`, returns the nearest
// to the middle, and in a tie the smaller move.
fn Move.clear_of(self, overlaps: [Leeway]) -> Micros {
  if not overlaps.any(overlap => overlap.allows(@middle)) { return @middle }

  // Any other shift could come nearer to the middle without entering an overlap.
  choices = @runs.filter_map(run => run.within(@reach))
  candidates = [@middle]
    + choices.flat_map(choice => [choice.low, choice.high])
    + overlaps.flat_map(overlap => [overlap.low - 1, overlap.high + 1])

  (allowed, overlapped) = (Coverage(choices), Coverage(overlaps))
  candidates
      .filter(shift => allowed.count(shift) > 0)
      .min_by(shift => (overlapped.count(shift), (shift - @middle).abs(), (shift - @from).abs()))
    else panic("the middle is among the choices")
}

// The ends of some leeways, each in order, for counting how many of them have a shift.
type Coverage { lows: List<Micros>, highs: List<Micros> }

fn Coverage.new(leeways: [Leeway]) -> Coverage {
  Coverage {
    lows: leeways.map(leeway => leeway.low).sorted(),
    highs: leeways.map(leeway => leeway.high).sorted(),
  }
}

fn Coverage.count(self, shift: Micros) -> Int {
  @lows.partition_point(low => low <= shift) - @highs.partition_point(high => high < shift)
}

// Returns each run of shifts that the most leeways share, in order, and how many share it.
fn Coverage.most_covered(self) -> (List<Leeway>, Int) {
  // If they all share a run, that's the one.
  spec all_share = @highs.size > 0 and every low in @lows { low <= @highs[0] }
  claim if all_share {
    result.1 == @lows.size
      and every run in result.0 { run.low == @lows[@lows.size - 1] and run.high == @highs[0] }
  }

  var best = List<Leeway>(), best_votes = 0, ended = 0
  for at, low in @lows {
    invariant if all_share {
      ended == 0 and best_votes == at and every run in best {
        at > 0 and run.low == @lows[at - 1] and run.high == @highs[0]
      }
    }

    while @highs[ended] < low { ended += 1 }
    votes = at + 1 - ended
    if votes > best_votes {
      best.clear()
      best_votes = votes
    }

    if votes == best_votes { best.push(Leeway { low, high: @highs[ended] }) }
  }

  (best, best_votes)
}
