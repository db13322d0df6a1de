// Everything that was loaded, assembled into requests.
import ./clocks { Correction }
import ./pages { Page }
import ./records { Record }
import ./request { Request }
import ./tree { Call }

pub data Capture {
  requests: List<Request>,  // The slowest is first.
  pages: Map<Text, Page>,
  corrections: List<Correction>,  // The largest is first.
  call_count: Size,
  duplicates: Size,  // How many records were exact copies of others, as when log files overlap.
}

// The result doesn't depend on the order of the records.
pub fn Capture.new(take records: List<Record>) -> Capture {
  record_count = records.size
  var by_request = Map<Text, List<Record>>()
  for record in take records { by_request.get_or_insert(record.request, []).push(record) }

  var trees = List<List<Call>>()
  for _, edit found in by_request { trees.push(tree.assemble(distinct(replace(edit found, [])))) }

  call_count = trees.sum(calls => calls.size)
  corrections =
    clocks.adjust(edit trees).sorted_by(clock => (-clock.shift.abs(), clock.machine[..]))

  var requests = List<Request>()
  for calls in take trees { requests.push(Request(calls)) }
  requests.sort_by(request => (-request.duration(), request.id()))
  Capture {
    pages: pages.survey(requests),
    requests,
    corrections,
    call_count,
    duplicates: record_count - call_count,
  }
}

// Returns one of each record, in order of starting.
fn distinct(take records: List<Record>) -> List<Record> {
  records.sort_with((a, b) => sort_key(a) < sort_key(b))
  records.dedup()
  records
}

// Every field but the request is in the key, so that copies end up side by side.
fn sort_key(record: Record) -> (Int, Str, Int, Str, Str, Str, Str, Int) {
  async_rank = match record.is_async {
    none => 0
    some(false) => 1
    some(true) => 2
  }

  (
    record.start_us,
    record.id,
    record.duration_us,
    record.parent else "",
    record.service,
    record.operation,
    record.machine,
    async_rank,
  )
}
