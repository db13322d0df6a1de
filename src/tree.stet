// Assembles one request's records into trees. The trees are held in one list, and calls refer to
// each other by their positions in it, so that nothing has to recurse however deep they are.
part proofs/tree

import ./records { Record }
import ./span { Micros, Span }

pub type Link =
  | under(Size)     // It was made by the call at this position.
  | root            // Its record names no parent.
  | parent_missing  // Its record names a parent that has no record.
  | in_loop         // Its parents lead back to itself, so the link was cut here.

pub data Call {
  record: Record,
  link: Link,
  children: List<Size> = [],
  shift: Micros = 0,  // What's added to its recorded times to correct its machine's clock.
  rank: ProofOnly<Rank>,
}

// A call's rank is above its parent's, which is how a proof knows that no loop is left.
pub spec data Rank { value: Int }

// When the call ran, by its machine's clock.
pub fn Call.recorded_span(self) -> Span {
  start = i128(@record.start_us)
  Span { start, end: start + @record.duration_us }
}

// When the call ran, by the corrected clock.
pub fn Call.span(self) -> Span {
  claim result.end - result.start == @record.duration_us

  start = @record.start_us + @shift
  Span { start, end: start + @record.duration_us }
}

// What was called.
pub data Label { service: Text, operation: Text }

pub fn Label.text(self) -> Text { "{@service} {@operation}" }

pub fn Call.label(self) -> Label {
  Label { service: @record.service, operation: @record.operation }
}

pub fn Call.is_to(self, label: Label) -> Bool {
  @record.service == label.service and @record.operation == label.operation
}

pub fn Call.is_async(self) -> Bool { @record.is_async }

// Returns a call for each record, in the same order.
pub fn assemble(take records: List<Record>) -> List<Call> {
  claim result.size == (old records).size
  claim every at, call in result { call.record == (old records)[at] }
  claim every call in result { call.shift == 0 }

  // The calls form trees, in which each is under the parent that it names.
  claim is_forest(result)
  claim every at, call in result { is_linked_as_named(old records, at, call.link) }

  var links = find_links(records)
  ranks = cut_loops(edit links)

  var calls = List<Call>()
  for at, record in take records {
    invariant calls.size == at
    invariant every done, call in calls {
      call.record == (old records)[done]
        and call.link == links[done]
        and call.rank.value == ranks[done].value
        and call.shift == 0
        and call.children.is_empty()
    }

    calls.push(Call { record, link: links[at], rank: proof_only(ranks[at]) })
  }

  for at, link in links {
    invariant every done in 0..at {
      if links[done] is :under(parent) { calls[parent].children.has(done) }
    }

    invariant every parent, call in calls {
      call.children.all_distinct(child => child)
        and every child in call.children { child < at and links[child] == :under(parent) }
    }

    if link is :under(parent) { calls[parent].children.push(at) }
  }

  calls
}

// A call is put under the first record that has the id it names, unless a loop was cut there.
pub spec fn is_linked_as_named(records: [Record], at: Size, link: Link) -> Bool {
  named = records[at].parent
  match link {
    :root => named is none
    :parent_missing => named is not none and every record in records { named != record.id }
    :in_loop => any record in records { named == record.id }
    :under(parent) => parent < records.size
      and named == records[parent].id
      and every earlier in 0..parent { named != records[earlier].id }
  }
}

// If several records have the same id, the first of them gets the children.
fn find_links(records: [Record]) -> List<Link> {
  claim result.size == records.size
  claim every at, link in result { is_linked_as_named(records, at, link) }

  var positions = Map<Text, Size>()
  for at, record in records {
    if not positions.has(record.id) { positions[record.id] = at }
  }

  records.map(record => {
    parent = record.parent else return Link.root
    if positions.get(parent) is some(at) { :under(at) } else { :parent_missing }
  })
}

// Climbs from each call toward its root, and stops at a call that an earlier climb has passed. A
// climb that meets its own trail has found a loop. Returns each call's rank.
fn cut_loops(edit links: List<Link>) -> ProofOnly<List<Rank>> {
  proved require every link in links {
    if link is :under(parent) { parent < links.size }
  }

  claim is_only_cut(links, old links) and result.size == links.size
  claim every at, link in links {
    result[at].value >= 0 and if link is :under(parent) { result[parent].value < result[at].value }
  }

  var climbed_from = List<Size?>.filled(links.size, none)
  spec var ranks = links.map(_ => Rank { value: 0 })
  for first in 0..links.size {
    var at = first
    while climbed_from[at] is none and links[at] is :under(parent) {
      invariant every done in 0..=first {
        climbed_from[done] is not none or links[done] is not :under(_) or done == at
      }

      invariant every mark in climbed_from {
        if mark is some(climb) { climb <= first }
      }

      invariant climbs_are_ranked(links, climbed_from, ranks, some((first, at)))

      climbed_from[at] = first

      // The whole trail is lifted above the next call. If it's cut there, that call drops to 0.
      spec ranks = lifted(ranks, climbed_from, first, ranks[parent].value + 1)
      if climbed_from[parent] == first {
        links[parent] = :in_loop
        spec ranks = ranks.with_item_at(parent, Rank { value: 0 })
      }

      at = parent
    }
  }

  proof_only(ranks)
}

// Returns the position of the call at the top of each tree.
pub fn tops(calls: [Call]) -> List<Size> {
  claim every at, call in calls { result.has(at) == (call.link is not :under(_)) }
  claim are_tops(calls, result)

  var found = List<Size>()
  for at, call in calls {
    if call.link is not :under(_) { found.push(at) }
  }

  found
}

pub data OutlineRow { call: Size, depth: Size }

// Lists the tree below each of `tops` in turn. Each call comes before its children, which are in
// order of starting.
pub fn outline(calls: [Call], tops: [Size]) -> List<OutlineRow> {
  spec is_sound = is_forest(calls) and are_tops(calls, tops)
  claim if is_sound { is_top_down(calls, result) }

  // Given all of the tops, it lists all of the calls.
  claim if is_sound and every at, call in calls { call.link is :under(_) or tops.has(at) } {
    every at in 0..calls.size { is_listed(result, at) }
  }

  var rows = List<OutlineRow>(), pending = List<OutlineRow>()
  for top in reverse tops { pending.push(OutlineRow { call: top, depth: 0 }) }
  while pending.pop() is some(row) {
    invariant if is_sound { is_top_down(calls, rows) }
    invariant if is_sound { pending.all_distinct(next => next.call) }
    invariant if is_sound {
      every next in pending {
        next.call < calls.size
          and not is_listed(rows, next.call)
          and if calls[next.call].link is :under(parent) { is_listed(rows, parent) }
      }
    }

    invariant every top in tops { is_listed(rows, top) or is_listed(pending, top) }
    invariant if is_sound {
      every done in rows {
        every child in calls[done.call].children {
          is_listed(rows, child) or is_listed(pending, child)
        }
      }
    }

    rows.push(row)
    children = calls[row.call].children.sorted_by(at => calls[at].span().start)
    spec before = pending
    for left, child in reverse children {
      invariant pending.size == before.size + children.size - left
      invariant every at, next in pending {
        next.call
          == if at < before.size {
            before[at].call
          } else {
            children[children.size - 1 - (at - before.size)]
          }
      }

      pending.push(OutlineRow { call: child, depth: row.depth + 1 })
    }
  }

  prove if is_sound and every at, call in calls { call.link is :under(_) or tops.has(at) } {
    every at in 0..calls.size { is_listed(rows, at) }
  } by {
    prove every at in 0..calls.size { is_listed(rows, at) } by {
      listed_from_above(calls, rows, at)
    }
  }

  rows
}

pub spec fn are_tops(calls: [Call], tops: [Size]) -> Bool {
  tops.all_distinct(top => top)
    and every top in tops { top < calls.size and calls[top].link is not :under(_) }
}

pub spec fn is_listed(rows: [OutlineRow], call: Int) -> Bool {
  any row in rows { row.call == call }
}

// No call is listed twice, and none before its parent.
pub spec fn is_top_down(calls: [Call], rows: [OutlineRow]) -> Bool {
  rows.all_distinct(row => row.call) and every at, row in rows {
    row.call < calls.size
      and if calls[row.call].link is :under(parent) {
        any earlier in 0..at { rows[earlier].call == parent }
      }
  }
}

// The links and the lists of children agree, and each call's parents lead up to the top of a tree.
pub spec fn is_forest(calls: [Call]) -> Bool {
  opaque
  every at, call in calls {
    call.rank.value >= 0
      and (if call.link is :under(parent) {
        parent < calls.size
          and calls[parent].rank.value < call.rank.value
          and calls[parent].children.has(at)
      })
      and call.children.all_distinct(child => child)
      and every child in call.children { child < calls.size and calls[child].link == :under(at) }
  }
}

// In a forest, this is just the call's link. Testing the ranks lets a spec recurse up the tree.
pub spec fn parent_of(calls: [Call], at: Int) -> Size? {
  call = calls.get(at) else return none
  :under(parent) = call.link else return none
  if parent < calls.size and rank_of(calls, parent) < rank_of(calls, at) { parent } else { none }
}

pub spec fn rank_of(calls: [Call], at: Int) -> Int {
  if calls.get(at) is some(call) { max(call.rank.value, 0) } else { 0 }
}

// The call is `above`, or is somewhere below it.
pub spec fn is_within(calls: [Call], at: Int, above: Int) -> Bool {
  decreases rank_of(calls, at)
  claim if result { at == above or rank_of(calls, above) < rank_of(calls, at) }

  at == above or (parent_of(calls, at) is some(parent) and is_within(calls, parent, above))
}
