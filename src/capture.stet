// Everything that was loaded, assembled into requests.
part proofs/capture

import ./clocks { Correction }
import ./pages { Page }
import ./records { Record }
import ./request { Request }
import ./tree { Call }

pub data Capture {
  requests: List<Request>,  // The slowest is first.
  pages: Map<Text, Page>,
  corrections: List<Correction>,  // The largest is first, and then the most calls moved apart.
  call_count: Size,
  duplicates: Size,  // How many records were exact copies of others, as when log files overlap.
}

// The result doesn't depend on the order of the records.
pub fn Capture.new(take records: List<Record>) -> Capture {
  // Each record is in a request, exactly as it was loaded.
  claim every record in old records {
    any request in result.requests { has_record(request.calls, record) }
  }

  // Each request has all of the records with its id, once each, and no others.
  claim every request in result.requests { is_one_request(request.calls, old records) }
  claim result.requests.all_distinct(request => id_of(request.calls))

  claim result.call_count == result.requests.sum(request => request.calls.size)
  claim result.call_count + result.duplicates == (old records).size

  // If every call starts inside its caller, no call is moved, however many of them end late.
  spec needs_no_move = all_start_inside(old records)
  claim if needs_no_move {
    every request in result.requests { clocks.none_is_moved(request.calls) }
  }

  // If any call was moved, the list of clocks shows it. Each machine's count is exact.
  claim every request in result.requests {
    every call in request.calls { clocks.shows_move(result.corrections, call) }
  }

  claim every clock in result.corrections {
    clock.moved_apart == result.requests.sum(
      request => clocks.moved_apart_in(request.calls, clock.machine, clock.shift)
    )
  }

  record_count = records.size
  var trees = assemble_each(records)
  call_count = trees.sum(calls => calls.size)
  spec assembled = trees
  prove every calls in trees {
    if needs_no_move { clocks.all_start_inside(calls) }
  } by {
    trees_start_inside(calls, old records)
  }

  corrections = clocks.adjust(edit trees)
    .sorted_by(clock => (-clock.shift.abs(), -clock.moved_apart, clock.machine[..]))

  prove every at, calls in trees {
    is_one_request(calls, old records) and id_of(calls) == id_of(assembled[at])
  } by {
    shifting_keeps_records(calls, assembled[at], old records)
  }

  prove every record in old records {
    any calls in trees { has_record(calls, record) }
  }

  prove trees.map(calls => calls.size) == assembled.map(calls => calls.size)

  spec adjusted = trees
  var requests = List<Request>()
  for at, calls in take trees {
    invariant requests.size == at
    invariant every done, request in requests { identical(request.calls, adjusted[done]) }
    invariant requests.sum(request => request.calls.size) == adjusted[..at].sum(done => done.size)

    requests.push(Request(calls))
  }

  prove requests.all_distinct(request => id_of(request.calls))
  prove every record in old records {
    any request in requests { has_record(request.calls, record) }
  }

  requests.sort_by(request => (-request.duration(), request.id()))
  Capture {
    pages: pages.survey(requests),
    requests,
    corrections,
    call_count,
    duplicates: record_count - call_count,
  }
}

spec fn has_record(calls: [Call], record: Record) -> Bool {
  any call in calls { call.record == record }
}

spec fn id_of(calls: [Call]) -> Text? { calls.first()?.record.request }

// The calls are the loaded records of one request, less copies, each under the parent it names.
spec fn is_one_request(calls: [Call], loaded: [Record]) -> Bool {
  opaque
  calls.size > 0
    and calls.all_distinct(call => call.record)
    and (every call in calls {
      loaded.has(call.record) and call.record.request == id_of(calls)
    })
    and (every record in loaded {
      if record.request == id_of(calls) { has_record(calls, record) }
    })
    and every at, call in calls {
      tree.is_linked_as_named(calls.map(other => other.record), at, call.link)
    }
}

// Each call that isn't async starts inside any record that it names as its parent.
spec fn all_start_inside(records: [Record]) -> Bool {
  opaque
  every call in records {
    every caller in records {
      if call.request == caller.request and call.parent == caller.id {
        clocks.starts_inside(call, caller)
      }
    }
  }
}

// Returns the calls of each request.
fn assemble_each(take records: List<Record>) -> List<List<Call>> {
  claim every record in old records {
    any calls in result { has_record(calls, record) }
  }

  claim every calls in result { is_one_request(calls, old records) and tree.is_forest(calls) }
  claim every calls in result { clocks.none_is_moved(calls) }
  claim result.all_distinct(calls => id_of(calls))

  gathered = gather(records).into_list()
  spec all = gathered
  var trees = List<List<Call>>()
  for at, (_, found) in take gathered {
    invariant trees.size == at and every calls in trees { clocks.none_is_moved(calls) }
    invariant every done, calls in trees {
      is_one_request(calls, old records) and tree.is_forest(calls) and id_of(calls) == all[done].0
    }

    spec given = found
    kept = distinct(found)
    spec assembled = kept
    calls = tree.assemble(kept)
    prove identical(calls.map(other => other.record), assembled)
    prove every record in assembled { (old records).has(record) and record.request == all[at].0 }
    prove every record in old records {
      if record.request == all[at].0 { given.has(record) and has_record(calls, record) }
    }

    prove calls.size > 0 and id_of(calls) == all[at].0
    prove is_one_request(calls, old records)
    trees.push(calls)
  }

  prove every record in old records {
    any calls in trees { id_of(calls) == record.request }
  }

  trees
}

// Sorts the records by their request's id.
fn gather(take records: List<Record>) -> Map<Text, List<Record>> {
  claim every record in old records { result.has(record.request) }
  claim every id, found in result {
    found.size > 0 and found == (old records).filter(record => record.request == id)
  }

  var by_request = Map<Text, List<Record>>()
  for at, record in take records {
    invariant every done in (old records)[..at] { by_request.has(done.request) }
    invariant every id, found in by_request {
      found.size > 0 and found == (old records)[..at].filter(done => done.request == id)
    }

    by_request.get_or_insert(record.request, []).push(record)
  }

  by_request
}

// Returns one of each record, in order of starting.
fn distinct(take records: List<Record>) -> List<Record> {
  claim every record in old records { result.has(record) }
  claim every record in result { (old records).has(record) }
  claim if every a in old records {
    every b in old records { a.request == b.request }
  } {
    result.all_distinct(record => record)
  }

  records.sort_with((a, b) => sort_key(a) < sort_key(b))
  records.dedup()
  records
}

// Every field but the request is in the key, so that copies end up side by side.
fn sort_key(record: Record) -> (Int, Str, Int, (Bool, Str), Str, Str, Str, Bool) {
  (
    record.start_us,
    record.id,
    record.duration_us,
    (record.parent is not none, record.parent else ""),
    record.service,
    record.operation,
    record.machine,
    record.is_async,
  )
}
