// Assembles one request's records into trees. The trees are held in one list, and calls refer to
// each other by their positions in it, so that nothing has to recurse however deep they are.
import ./records { Record }
import ./span { Micros, Span }

pub type Link =
  | under(Size)     // It was made by the call at this position.
  | root            // Its record names no parent.
  | parent_missing  // Its record names a parent that has no record.
  | in_loop         // Its parents lead back to itself, so the link was cut here.

pub data Call {
  record: Record,
  link: Link,
  children: List<Size> = [],
  shift: Micros = 0,  // What's added to its recorded times to correct its machine's clock.
}

// When the call ran, by its machine's clock.
pub fn Call.recorded_span(self) -> Span {
  start = i128(@record.start_us)
  Span { start, end: start + @record.duration_us }
}

// When the call ran, by the corrected clock.
pub fn Call.span(self) -> Span {
  claim result.end - result.start == @record.duration_us

  start = @record.start_us + @shift
  Span { start, end: start + @record.duration_us }
}

// What was called.
pub data Label { service: Text, operation: Text }

pub fn Label.text(self) -> Text { "{@service} {@operation}" }

pub fn Call.label(self) -> Label {
  Label { service: @record.service, operation: @record.operation }
}

pub fn Call.is_async(self) -> Bool { @record.is_async == true }

// Returns a call for each record, in the same order.
pub fn assemble(take records: List<Record>) -> List<Call> {
  claim result.size == (old records).size
  claim every at, call in result { call.record == (old records)[at] }

  // A call is only put under the parent that it names, and is then among that call's children.
  claim every at, call in result {
    if call.link is :under(parent) {
      parent < result.size
        and call.record.parent == result[parent].record.id
        and result[parent].children.has(at)
    }
  }

  var links = find_links(records)
  cut_loops(edit links)

  var calls = List<Call>()
  for at, record in take records {
    invariant calls.size == at
    invariant every done, call in calls {
      call.record == (old records)[done] and call.link == links[done]
    }

    calls.push(Call { record, link: links[at] })
  }

  for at, link in links {
    invariant every done in 0..at {
      if links[done] is :under(parent) { calls[parent].children.has(done) }
    }

    if link is :under(parent) { calls[parent].children.push(at) }
  }

  calls
}

// If several records have the same id, the first of them gets the children.
fn find_links(records: [Record]) -> List<Link> {
  claim result.size == records.size
  claim every at, link in result {
    if link is :under(parent) {
      parent < records.size and records[at].parent == records[parent].id
    }
  }

  var positions = Map<Text, Size>()
  for at, record in records {
    if not positions.has(record.id) { positions[record.id] = at }
  }

  records.map(record => {
    parent = record.parent else return Link.root
    if positions.get(parent) is some(at) { :under(at) } else { :parent_missing }
  })
}

// Climbs from each call toward its root, and stops at a call that an earlier climb has passed. A
// climb that meets its own trail has found a loop.
fn cut_loops(edit links: List<Link>) {
  claim links.size == (old links).size
  claim every at, link in links { link == (old links)[at] or link is :in_loop }

  var climbed_from = List<Size?>.filled(links.size, none)
  for first in 0..links.size {
    var at = first
    while climbed_from[at] is none and links[at] is :under(parent) {
      climbed_from[at] = first
      if climbed_from[parent] == first { links[parent] = :in_loop }
      at = parent
    }
  }
}

// Returns the position of the call at the top of each tree.
pub fn tops(calls: [Call]) -> List<Size> {
  claim every at, call in calls { result.has(at) == (call.link is not :under(_)) }

  var found = List<Size>()
  for at, call in calls {
    if call.link is not :under(_) { found.push(at) }
  }

  found
}

pub data OutlineRow { call: Size, depth: Size }

// Lists the tree below `top`. Each call comes before its children, which are in order of starting.
pub fn outline(calls: [Call], top: Size) -> List<OutlineRow> {
  var rows = List<OutlineRow>(), pending: List<OutlineRow> = [OutlineRow { call: top, depth: 0 }]
  while pending.pop() is some(row) {
    rows.push(row)
    for child in reverse calls[row.call].children.sorted_by(at => calls[at].span().start) {
      pending.push(OutlineRow { call: child, depth: row.depth + 1 })
    }
  }

  rows
}
