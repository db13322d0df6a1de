// Finds the shifts of a machine's clock that would put its calls on top of their siblings, which
// are their callers' calls to other machines.
import xxh
import ./leeway { Leeway }
import ./span { Micros, Span }
import ./tree { Call }

// The positions of a request, and of a call and its caller in that request.
pub data Place { request: Size, caller: Size, call: Size }

// Returns about how many comparisons of calls with siblings to spend on the nth clock that's
// suspect. It shrinks, so that a load in which every clock is wrong takes hardly longer than one
// with a few.
pub fn allowance_for(nth: Size) -> Size { max(100_000 / nth, 8) }

// Returns the shifts at which each of one machine's calls overlaps a sibling, or does so for a
// sample if `allowance` runs out. No shift is listed twice for one call. `places` are in order of
// request. `shift_of` is none for a clock that's still to be corrected, such as this machine's.
pub fn overlaps(
  requests: [List<Call>],
  places: [Place],
  allowance: Size,
  shift_of: fn(Str) -> Micros?,
) -> List<Leeway> {
  var found = List<Leeway>(), spent = 0
  for run in in_sampling_order(requests, places) {
    calls = requests[run[0].request]
    for caller, made in run.group_by(place => place.caller) {
      children = spread(calls[caller].children, allowance)
      siblings = corrected_spans(calls, calls[caller], children, shift_of)
      sample = spread(made, allowance / max(siblings.size, 1))
      for place in sample {
        found.append(overlapping(calls[place.call].recorded_span(), siblings))
      }

      spent += children.size + sample.size * siblings.size
      if spent >= allowance { return found }
    }
  }

  found
}

// Splits the places by request, in an order that follows neither the order of the records nor any
// pattern in the requests' ids.
fn in_sampling_order(requests: [List<Call>], places: [Place]) -> List<[Place]> {
  var keyed = places.chunks_by(place => place.request).map(run => {
    id = requests[run[0].request][0].record.request[..]
    (xxh.xxh64(id), id, run)
  })

  keyed.sort_by(((hash, id, _)) => (hash, id))
  keyed.map(((_, _, run)) => run)
}

// Returns at most `most` of the items, evenly spaced.
fn spread<T: Copy>(items: [T], most: Size) -> List<T> {
  count = min(items.size, most)
  List.filled_by(count, at => items[at * items.size / count])
}

// Returns when these children of `caller` ran, in order of starting. It leaves out those that are
// async, took no time or have a clock that's still to be corrected.
fn corrected_spans(
  calls: [Call],
  caller: Call,
  children: [Size],
  shift_of: fn(Str) -> Micros?,
) -> List<Span> {
  awaited = children.filter(at => not calls[at].is_async())
  var spans = List<Span>()
  for machine, together in awaited.group_by(at => calls[at].record.machine[..]) {
    var shift = shift_of(machine) else continue
    recorded = together.map(at => calls[at].recorded_span())
    if machine != caller.record.machine and shift_of(caller.record.machine) is some(outer) {
      shift = leeway.shift_after_drift(caller.recorded_span().plus(outer), recorded, shift)
    }

    for span in recorded {
      if span.length() > 0 { spans.push(span.plus(shift)) }
    }
  }

  spans.sorted_by(span => span.start)
}

// Returns the shifts that make `call` share an instant with any of `siblings`, which are in order
// of starting.
fn overlapping(call: Span, siblings: [Span]) -> List<Leeway> {
  if call.length() == 0 { return [] }

  var runs = List<Leeway>()
  for sibling in siblings {
    (low, high) = (sibling.start - call.end + 1, sibling.end - call.start - 1)
    if edit runs.last() is some(run) and low <= run.high + 1 {
      run.high = max(run.high, high)
    } else {
      runs.push(Leeway { low, high })
    }
  }

  runs
}
