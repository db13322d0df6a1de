// Finds the shifts of a machine's clock that would put its calls on top of their siblings, which
// are their callers' calls to other machines.
import ./leeway { Leeway }
import ./span { Micros, Span }
import ./tree { Call }

// The positions of a request, and of a call and its caller in that request.
pub data Place { request: Size, caller: Size, call: Size }

// Returns the shifts at which each of one machine's calls overlaps a sibling. No shift is listed
// twice for one call. `shift_of` is none for a clock that's still to be corrected, such as this
// one.
pub fn overlaps(
  requests: [List<Call>],
  places: [Place],
  shift_of: fn(Str) -> Micros?,
) -> List<Leeway> {
  var found = List<Leeway>()
  for place in places {
    calls = requests[place.request]
    siblings = corrected_spans(calls, calls[place.caller], calls[place.caller].children, shift_of)
    found.append(overlapping(calls[place.call].recorded_span(), siblings))
  }

  found
}

// Returns when these children of `caller` ran, in order of starting. It leaves out those that are
// async, took no time or have a clock that's still to be corrected.
fn corrected_spans(
  calls: [Call],
  caller: Call,
  children: [Size],
  shift_of: fn(Str) -> Micros?,
) -> List<Span> {
  awaited = children.filter(at => not calls[at].is_async())
  var spans = List<Span>()
  for machine, together in awaited.group_by(at => copy calls[at].record.machine) {
    var shift = shift_of(machine) else continue
    recorded = together.map(at => calls[at].recorded_span())
    if machine != caller.record.machine and shift_of(caller.record.machine) is some(outer) {
      shift = leeway.shift_after_drift(caller.recorded_span().plus(outer), recorded, shift)
    }

    for span in recorded {
      if span.length() > 0 { spans.push(span.plus(shift)) }
    }
  }

  spans.sorted_by(span => span.start)
}

// Returns the shifts that make `call` share an instant with any of `siblings`, which are in order
// of starting.
fn overlapping(call: Span, siblings: [Span]) -> List<Leeway> {
  if call.length() == 0 { return [] }

  var runs = List<Leeway>()
  for sibling in siblings {
    (low, high) = (sibling.start - call.end + 1, sibling.end - call.start - 1)
    if edit runs.last() is some(run) and low <= run.high + 1 {
      run.high = max(run.high, high)
    } else {
      runs.push(Leeway { low, high })
    }
  }

  runs
}
