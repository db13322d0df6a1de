// Finds the chain of calls that an answer waited for.
//
// It works backward from the answer. A caller was last waiting for the child that ended last.
// Before it made that call, it was waiting for the last child to have ended by then, and so on. Any
// time between them is the caller's own. The same goes for each child on the chain.
part proofs/critical_path

import ./span { Micros, Span }
import ./tree { Call }

// A stretch of time that's charged to the call at this position, and to none of its children.
pub data Piece { call: Size, span: Span }

// Clocks never agree exactly, so a call may seem to end just after the next one started. It can
// still be what that one waited for, if they overlap by no more than a twentieth of its length.
const overlap_divisor = 20

type Child { call: Size, span: Span }

// A call on the chain, whose earlier part hasn't been charged yet.
type Caller {
  call: Size,
  window: Span,           // The part of it that its own caller waited for.
  children: List<Child>,  // Those that it may have waited for, in order of ending.
}

fn Caller.new(calls: [Call], call: Size, window: Span) -> Caller {
  claim result.call == call and result.window == window
  claim has_candidates(calls, result)

  var children = List<Child>()
  for position, at in calls[call].children {
    invariant every done in 0..position {
      if runs_during(calls, calls[call].children[done], window) {
        any child in children { child.call == calls[call].children[done] }
      }
    }

    span = calls[at].span()
    if not calls[at].is_async() and max(span.start, window.start) < min(span.end, window.end) {
      children.push(Child { call: at, span })
    }
  }

  // Of two that end together, the one that started first counts as ending last.
  children.sort_by(child => (child.span.end, -child.span.start))
  Caller { call, window, children }
}

// Counts the children that had ended by `moment`.
fn Caller.ended_by(self, moment: Micros) -> Size {
  @children.partition_point(child => child.span.end <= moment)
}

// Returns the child that the caller had last been waiting for when it went on at `moment`.
fn Caller.last_awaited(self, moment: Micros) -> Child? {
  proved require are_in_order_of_ending(@children)

  claim if result is some(child) { @children.has(child) }
  claim if result is some(child) {
    every other in @children {
      if other.span.end == child.span.end { child.span.start <= other.span.start }
    }
  }

  // It passes over no child that had ended later, nor one that the caller gave up on.
  claim every other in @children {
    if other.span.end <= moment or moment == @window.end {
      result is some(child) and other.span.end <= child.span.end
    }
  }

  // A child that's still running at the very end is one that the caller gave up on.
  if moment == @window.end { return @children.last() }

  // One that's still running at any other time didn't keep the caller from making its next call,
  // unless the overlap is slight, and nothing else ended as near.
  ended_count = @ended_by(moment)
  last_ended = @children[..ended_count].last()
  gap = moment - (last_ended?.span.end else @window.start)
  for child in @children[ended_count..] {
    overlap = child.span.end - moment
    if overlap >= gap { break }
    if overlap <= child.span.length() / overlap_divisor {
      // Another may have ended with it, and started first.
      return @children[@ended_by(child.span.end) - 1]
    }
  }

  last_ended
}

// Returns the pieces of the critical path through the tree below `top`, from the last to the first.
pub fn find(calls: [Call], top: Size) -> List<Piece> {
  proved require tree.is_forest(calls)

  // The pieces add up exactly to the duration.
  claim result.sum(piece => piece.span.end - piece.span.start) == calls[top].record.duration_us

  claim are_apart(result)
  claim every piece in result { may_charge(calls, top, piece.call, piece.span) }
  claim every piece in result { is_own_time(calls, piece.call, piece.span) }
  claim every piece in result { wins_ties(calls, top, piece.call) }

  whole = calls[top].span()
  var pieces = List<Piece>(), moment = whole.end
  var callers: List<Caller> = [Caller(calls, top, whole)]
  while callers.pop() is some(caller) {
    invariant pieces.sum(piece => piece.span.end - piece.span.start) == whole.end - moment
    invariant are_apart(pieces) and every piece in pieces { moment <= piece.span.start }
    invariant every piece in pieces { may_charge(calls, top, piece.call, piece.span) }
    invariant whole.start == if callers.is_empty() { moment } else { callers[0].window.start }
    invariant every open in callers {
      may_charge(calls, top, open.call, open.window)
        and open.window.start <= moment <= open.window.end
    }

    invariant every piece in pieces { is_own_time(calls, piece.call, piece.span) }
    invariant every piece in pieces { wins_ties(calls, top, piece.call) }
    invariant every open in callers { wins_ties(calls, top, open.call) }
    invariant every open in callers { has_candidates(calls, open) }
    invariant every at, open in callers {
      goes_on_at(
        calls,
        open,
        if at + 1 < callers.size { callers[at + 1].window.start } else { moment },
      )
    }

    invariant every outer in 0..callers.size {
      every inner in outer..callers.size {
        callers[outer].window.start <= callers[inner].window.start
      }
    }

    if caller.last_awaited(moment) is some(Child { call, span }) {
      window = Span { start: max(span.start, caller.window.start), end: min(span.end, moment) }
      proof may_charge_part(calls, top, caller.call, caller.window, window)
      prove tree.parent_of(calls, call) == caller.call
      prove may_charge(calls, top, call, window)
      own = Span { start: window.end, end: moment }
      proof may_charge_part(calls, top, caller.call, caller.window, own)
      charge(edit pieces, caller.call, own)
      moment = window.end
      callers.push(caller)
      callers.push(Caller(calls, call, window))
    } else {
      own = Span { start: caller.window.start, end: moment }
      proof may_charge_part(calls, top, caller.call, caller.window, own)
      charge(edit pieces, caller.call, own)
      moment = caller.window.start
    }
  }

  pieces
}

fn charge(edit pieces: List<Piece>, call: Size, span: Span) {
  if span.start < span.end { pieces.push(Piece { call, span }) }
}

// No instant is in two pieces.
pub spec fn are_apart(pieces: [Piece]) -> Bool {
  every later in 0..pieces.size {
    every earlier in later + 1..pieces.size { pieces[earlier].span.end <= pieces[later].span.start }
  }
}

// A call is only charged while it was running and its caller was waiting for it. The same goes for
// that caller, and so on up to the top call. Nobody waits for an async call, or for a stray.
pub spec fn may_charge(calls: [Call], top: Size, call: Size, span: Span) -> Bool {
  decreases tree.rank_of(calls, call)

  if call >= calls.size or not is_running(calls[call], span) { return false }
  if call == top { return true }
  caller = tree.parent_of(calls, call) else return false
  not calls[call].record.is_async and may_charge(calls, top, caller, span)
}

// A call's own time never hides a child that it was waiting for. If a child was running then, the
// call went on to start another at the end of that time, while the first was still running.
pub spec fn is_own_time(calls: [Call], call: Size, span: Span) -> Bool {
  call < calls.size and every child in calls[call].children {
    if runs_during(calls, child, span) {
      span.end < end_of(calls[child]) and starts_a_call_at(calls, call, span.end)
    }
  }
}

// Of children that end together, only one that started first is on the path. That goes for the call
// and for each caller above it.
pub spec fn wins_ties(calls: [Call], top: Size, call: Size) -> Bool {
  decreases tree.rank_of(calls, call)

  if call == top { return true }
  caller = tree.parent_of(calls, call) else return false
  wins_ties(calls, top, caller) and every other in calls[caller].children {
    if other < calls.size
        and not calls[other].record.is_async
        and end_of(calls[other]) == end_of(calls[call]) {
      start_of(calls[call]) <= start_of(calls[other])
    }
  }
}

// The call isn't async, and shares an instant with the span.
spec fn runs_during(calls: [Call], call: Size, span: Span) -> Bool {
  call < calls.size
    and not calls[call].record.is_async
    and max(start_of(calls[call]), span.start) < min(end_of(calls[call]), span.end)
}

spec fn starts_a_call_at(calls: [Call], caller: Size, moment: Int) -> Bool {
  caller < calls.size and any child in calls[caller].children {
    child < calls.size
      and not calls[child].record.is_async
      and start_of(calls[child]) == moment
      and moment < end_of(calls[child])
  }
}

// Working backward, a caller is only taken up at an end of its window, or where it made a call.
spec fn goes_on_at(calls: [Call], caller: Caller, moment: Int) -> Bool {
  moment == caller.window.start
    or moment == caller.window.end
    or starts_a_call_at(calls, caller.call, moment)
}

// The caller lists just those of its children that ran during its window.
spec fn has_candidates(calls: [Call], caller: Caller) -> Bool {
  caller.call < calls.size
    and are_in_order_of_ending(caller.children)
    and (every child in caller.children { is_candidate(calls, caller.call, caller.window, child) })
    and every at in calls[caller.call].children {
      if runs_during(calls, at, caller.window) {
        any child in caller.children { child.call == at }
      }
    }
}

// Of two that end together, the one that started first comes last.
spec fn are_in_order_of_ending(children: [Child]) -> Bool {
  every later in 0..children.size {
    every earlier in 0..later {
      (a, b) = (children[earlier].span, children[later].span)
      a.end < b.end or (a.end == b.end and b.start <= a.start)
    }
  }
}

spec fn is_candidate(calls: [Call], caller: Size, window: Span, child: Child) -> Bool {
  caller < calls.size
    and calls[caller].children.has(child.call)
    and runs_during(calls, child.call, window)
    and child.span.start == start_of(calls[child.call])
    and child.span.end == end_of(calls[child.call])
}

spec fn is_running(call: Call, span: Span) -> Bool {
  start_of(call) <= span.start and span.end <= end_of(call)
}

spec fn start_of(call: Call) -> Int { call.record.start_us + call.shift }

spec fn end_of(call: Call) -> Int { start_of(call) + call.record.duration_us }
