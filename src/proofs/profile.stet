// Why merging a request leaves each node's time equal to its own time and its children's.
part of profile

spec data Debt { node: Int, time: Int }

spec fn owed_to(debts: [Debt], node: Int) -> Int {
  debts.sum(debt => if debt.node == node { debt.time } else { 0 })
}

spec fn still_owed(request: Request, charges: [Charge], done: [OutlineRow], at: Int) -> Int {
  call = request.calls.get(at) else return 0
  if tree.is_listed(done, at) { time_to_come(charges, done, call.children) } else { 0 }
}

spec fn time_to_come(charges: [Charge], done: [OutlineRow], children: [Size]) -> Int {
  children.sum(at => if at < charges.size and not tree.is_listed(done, at) {
    charges[at].total
  } else {
    0
  })
}

// The call now owes its children's time, and has paid its part of what its parent owed.
spec fn after_merging(
  debts: [Debt],
  call: Size,
  link: Link,
  node: Size,
  charge: Charge,
) -> List<Debt> {
  if call >= debts.size { return debts }
  owing = debts.with_item_at(call, Debt { node, time: charge.total - charge.own })
  :under(parent) = link else return owing
  debt = owing.get(parent) else return owing
  owing.with_item_at(parent, Debt { node: debt.node, time: debt.time - charge.total })
}

proof fn debts_change(
  debts: [Debt],
  call: Size,
  link: Link,
  node: Size,
  charge: Charge,
  size: Int,
) {
  require call < debts.size, debts[call].time == 0
  require if link is :under(parent) { parent < debts.size and parent != call }
  claim every at in 0..size {
    owed_to(after_merging(debts, call, link, node, charge), at)
      == owed_to(debts, at)
        + (if at == node { charge.total - charge.own } else { 0 })
        - (if link is :under(parent) and debts[parent].node == at { charge.total } else { 0 })
  }
}

proof fn merging_a_row(request: Request, charges: [Charge], rows: [OutlineRow], done: Size) {
  require request.is_outlined_by(rows), done < rows.size, are_totaled(request.calls, charges)

  spec calls = request.calls
  spec call = rows[done].call
  spec before = rows[..done]
  spec after = rows[..done + 1]
  claim call < calls.size and not tree.is_listed(before, call)
  claim if calls[call].link is :under(parent) { parent < calls.size and parent != call }
  claim every at in 0..calls.size {
    tree.is_listed(after, at) == (at == call or tree.is_listed(before, at))
  }

  claim every at in 0..calls.size {
    still_owed(request, charges, after, at)
      == if at == call {
        charges[call].total - charges[call].own
      } else {
        still_owed(request, charges, before, at)
          - if calls[call].link == :under(at) { charges[call].total } else { 0 }
      }
  }

  prove every child in calls[call].children { not tree.is_listed(after, child) }

  prove every parent in calls {
    time_to_come(charges, after, parent.children)
      == time_to_come(charges, before, parent.children)
        - if parent.children.has(call) { charges[call].total } else { 0 }
  }
}

proof fn all_is_merged(request: Request, charges: [Charge], rows: [OutlineRow]) {
  require request.is_outlined_by(rows)
  claim rows.size == request.calls.size
  claim every at in 0..request.calls.size { still_owed(request, charges, rows, at) == 0 }

  pigeonhole_in_range(rows, row => row.call, 0, request.calls.size)
  pigeonhole(range_list(0, request.calls.size), at => at, rows.map(row => Int(row.call)))
}

proof fn one_total_grows(before: [Node], after: [Node], children: [Size], at: Size, more: Int) {
  require children.all_distinct(child => child), before.size <= after.size
  require every child in children {
    child < before.size
      and after[child].total == before[child].total + if child == at { more } else { 0 }
  }

  claim total_of(after, children)
    == total_of(before, children) + if children.has(at) { more } else { 0 }
}
