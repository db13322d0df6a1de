// Why no loop is left, and what follows from that.
part of tree

spec fn is_only_cut(after: [Link], before: [Link]) -> Bool {
  after.size == before.size and every at, link in after {
    link == before[at] or (link is :in_loop and before[at] is :under(_))
  }
}

// Each call that has been climbed from is ranked above its parent, which is a top, or was climbed
// from no later, or is where the `current` climb has got to.
spec fn climbs_are_ranked(
  links: [Link],
  climbed_from: [Size?],
  ranks: [Rank],
  current: (Size, Size)?,
) -> Bool {
  climbed_from.size == links.size and ranks.size == links.size and every at, link in links {
    ranks[at].value >= 0
      and if link is :under(parent) and climbed_from[at] is some(climb) {
        parent < links.size
          and ranks[parent].value < ranks[at].value
          and match climbed_from[parent] {
            some(other) => other <= climb
            none => links[parent] is not :under(_) or current == some((climb, parent))
          }
      }
  }
}

spec fn lifted(ranks: [Rank], climbed_from: [Size?], climb: Size, height: Int) -> List<Rank> {
  range_list(0, ranks.size).map(at => Rank {
    value: ranks[at].value + if climbed_from.get(at) == some(some(climb)) { height } else { 0 },
  })
}

// Rows that have every top, and the children of each of their calls, have every call.
proof fn listed_from_above(calls: [Call], rows: [OutlineRow], at: Size) {
  require is_forest(calls), at < calls.size
  require every top, call in calls { call.link is :under(_) or is_listed(rows, top) }
  require every row in rows {
    row.call < calls.size and every child in calls[row.call].children { is_listed(rows, child) }
  }

  decreases calls[at].rank.value
  claim is_listed(rows, at)

  if calls[at].link is :under(parent) { listed_from_above(calls, rows, parent) }
}

// Whatever is below a call is within just one of its children.
pub proof fn is_within_one_child(calls: [Call], at: Size, above: Size) {
  require is_forest(calls), above < calls.size
  decreases rank_of(calls, at)
  claim calls[above].children.count(child => is_within(calls, at, child))
    == if at != above and is_within(calls, at, above) { 1 } else { 0 }

  if parent_of(calls, at) is some(parent) { is_within_one_child(calls, parent, above) }
}
