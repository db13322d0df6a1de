// Merges a group's requests into one tree, in which each level can be ranked by its time on the
// critical path. Calls are merged if the same chain of operations led to them.
part proofs/profile

import ./durations { duration_of }
import ./request { Charge, Request, are_totaled, total_of_calls }
import ./span { Micros }
import ./tree { Call, Label, Link, OutlineRow }

pub data Node {
  label: Label,
  link: Link,  // `under` holds the position of the parent node.
  children: List<Size> = [],
  calls: Size = 0,
  length: Micros = 0,    // How long those calls took in all, on the path or off it.
  own: Micros = 0,       // Their time on the path, less their children's.
  total: Micros = 0,     // Their time on the path, with their children's.
  seen_in: Size = 0,     // How many requests had such a call.
  on_path_in: Size = 0,  // How many requests it held up.
}

// The first node has the requests' main calls, and the strays are the tops of their other trees.
pub type Profile { pub readonly nodes: List<Node>, pub readonly strays: List<Size> }
  claim are_joined(@nodes, @strays)

  // Each node's time on the path is its own time and its children's.
  claim every at in 0..@nodes.size { unexplained(@nodes, at) == 0 }

// Each node but the first is a stray, or a child of an earlier node.
spec fn are_joined(nodes: [Node], strays: [Size]) -> Bool {
  nodes.size > 0 and (every stray in strays { stray < nodes.size }) and every at, node in nodes {
    0 <= node.own <= node.total
      and node.children.all_distinct(child => child)
      and (every child in node.children { child < nodes.size and nodes[child].link == :under(at) })
      and if node.link is :under(parent) {
        parent < at and nodes[parent].children.has(at)
      } else {
        at == 0 or strays.has(at)
      }
  }
}

// The part of a node's time on the path that's neither its own nor its children's.
spec fn unexplained(nodes: [Node], at: Int) -> Int {
  node = nodes.get(at) else return 0
  node.total - node.own - total_of(nodes, node.children)
}

spec fn total_of(nodes: [Node], children: [Size]) -> Int {
  children.sum(at => if at < nodes.size { nodes[at].total } else { 0 })
}

// `members` are the positions of one group's requests, so their main calls have the same label.
pub fn Profile.new(requests: [Request], members: [Size]) -> Profile {
  require members.size > 0

  claim result.has_all_of(requests, members)

  main_call = requests[members[0]].main_call()
  var merger = Merger { nodes: [Node { label: main_call.label(), link: main_call.link }] }
  for done, at in members {
    invariant merger.nodes[0].total == members[..done].sum(member => duration_of(requests, member))
    invariant merger.nodes.sum(node => node.calls)
      == members[..done].sum(member => call_count_of(requests, member))

    merger.add(requests[at])
  }

  Profile { nodes: take merger.nodes, strays: take merger.strays }
}

// The first node has all of these requests' time, and the nodes count as many calls as they have.
pub spec fn Profile.has_all_of(self, requests: [Request], members: [Size]) -> Bool {
  @nodes[0].total == members.sum(at => duration_of(requests, at))
    and @nodes.sum(node => node.calls) == members.sum(at => call_count_of(requests, at))
}

spec fn call_count_of(requests: [Request], at: Size) -> Int {
  request = requests.get(at) else return 0
  request.calls.size
}

type Merger {
  nodes: List<Node>,
  strays: List<Size> = [],
  positions: Map<(Link, Label), Size> = Map(),  // This has every node but the first.
}
  claim are_joined(@nodes, @strays)
  claim every key, at in @positions {
    0 < at < @nodes.size and @nodes[at].link == key.0 and @nodes[at].label == key.1
  }

// The nodes that one request has reached so far, and those of them that held it up.
type Reached { seen: Set<Size> = Set(), on_path: Set<Size> = Set() }

fn Merger.add(edit self, request: Request) {
  proved require every at in 0..@nodes.size { unexplained(@nodes, at) == 0 }

  claim every at in 0..@nodes.size { unexplained(@nodes, at) == 0 }
  claim @nodes[0].total == (old @nodes)[0].total + request.calls[request.main].record.duration_us
  claim @nodes.sum(node => node.calls) == (old @nodes).sum(node => node.calls) + request.calls.size

  charges = request.charges()
  rows = request.outline()
  var node_of = List<Size>.filled(request.calls.size, 0), reached = Reached {}

  // A call that has been merged owes its node the time of its children that are still to come.
  spec var debts = request.calls.map(_ => Debt { node: 0, time: 0 })
  for done, row in rows {
    invariant node_of.size == request.calls.size and debts.size == request.calls.size
    invariant every at, debt in debts { debt.node == node_of[at] and debt.node < @nodes.size }
    invariant every at, debt in debts {
      debt.time == still_owed(request, charges, rows[..done], at)
    }

    invariant every at in 0..@nodes.size { unexplained(@nodes, at) == owed_to(debts, at) }
    invariant @nodes[0].total
      == (old @nodes)[0].total
        + if tree.is_listed(rows[..done], request.main) { charges[request.main].total } else { 0 }
    invariant node_of[request.main] == 0

    proof merging_a_row(request, charges, rows, done)
    call = request.calls[row.call]
    if row.call != request.main {
      link = if call.link is :under(parent) { Link.under(node_of[parent]) } else { call.link }
      node_of[row.call] = @find_or_add(link, call.label())
    }

    prove every at in 0..@nodes.size { unexplained(@nodes, at) == owed_to(debts, at) }
    (at, charge) = (node_of[row.call], charges[row.call])
    @count(at, call, charge, edit reached)
    spec before = debts
    spec debts = after_merging(debts, row.call, call.link, at, charge)
    proof debts_change(before, row.call, call.link, at, charge, @nodes.size)
  }

  proof all_is_merged(request, charges, rows)
  prove every debt in debts { debt.time == 0 }
}

// Adds one call to a node.
fn Merger.count(edit self, at: Size, call: Call, charge: Charge, edit reached: Reached) {
  proved require at < @nodes.size and 0 <= charge.own <= charge.total

  claim @nodes.size == (old @nodes).size
  claim @nodes.sum(node => node.calls) == (old @nodes).sum(node => node.calls) + 1
  claim @nodes[0].total == (old @nodes)[0].total + if at == 0 { charge.total } else { 0 }
  claim every other in 0..@nodes.size {
    unexplained(@nodes, other)
      == unexplained(old @nodes, other)
        + (if other == at { charge.total - charge.own } else { 0 })
        - (if (old @nodes)[at].link == :under(other) { charge.total } else { 0 })
  }

  edit node = @nodes[at]
  node.calls += 1
  node.length += call.record.duration_us
  node.own += charge.own
  node.total += charge.total
  if reached.seen.add(at) { node.seen_in += 1 }
  if charge.total > 0 and reached.on_path.add(at) { node.on_path_in += 1 }

  prove every parent in old @nodes {
    total_of(@nodes, parent.children)
      == total_of(old @nodes, parent.children)
        + if parent.children.has(at) { charge.total } else { 0 }
  } by {
    one_total_grows(old @nodes, @nodes, parent.children, at, charge.total)
  }
}

fn Merger.find_or_add(edit self, link: Link, label: Label) -> Size {
  proved require if link is :under(parent) { parent < @nodes.size }

  claim 0 < result < @nodes.size and @nodes[result].link == link and @nodes[result].label == label
  claim @nodes.size >= (old @nodes).size and @nodes[0].total == (old @nodes)[0].total
  claim @nodes.sum(node => node.calls) == (old @nodes).sum(node => node.calls)
  claim every at in 0..@nodes.size { unexplained(@nodes, at) == unexplained(old @nodes, at) }

  if @positions.get((link, label)) is some(at) { return at }

  at = @nodes.size
  @positions[(link, label)] = at
  @nodes.push(Node { label, link })
  if link is :under(parent) { @nodes[parent].children.push(at) } else { @strays.push(at) }
  prove every node in old @nodes {
    total_of(@nodes, node.children) == total_of(old @nodes, node.children)
  }

  at
}

pub type LevelRow =
  | own             // The time when the opened call wasn't waiting for any other.
  | awaited(Size)   // A child that was on the critical path.
  | off_path(Size)  // A child that held nothing up.
  | stray(Size)     // The top of a tree that isn't joined to the main call.

// The rows' times add up to the opened node's. Each child has a row, unless it's hidden for holding
// nothing up, and the first level has a row for each stray.
pub spec fn Profile.is_level(self, opened: Size, shows_off_path: Bool, rows: [LevelRow]) -> Bool {
  node = @nodes.get(opened) else return false
  rows.sum(row => time_of(@nodes, opened, row)) == node.total
    and (every child in node.children {
      child < @nodes.size
        and if @nodes[child].total > 0 {
          rows.has(:awaited(child))
        } else {
          rows.has(:off_path(child)) == shows_off_path
        }
    })
    and (opened != 0 or every stray in @strays { rows.has(:stray(stray)) })
}

pub spec fn time_of(nodes: [Node], opened: Size, row: LevelRow) -> Int {
  match row {
    :own => nodes.get(opened)?.own else 0
    :awaited(child) => nodes.get(child)?.total else 0
    :off_path(_) | :stray(_) => 0
  }
}

// Lists what a node's time on the path went to, with the most first. Strays are always listed on
// the first level, since nothing says whether they were waited for.
pub fn Profile.level(self, at: Size, shows_off_path: Bool) -> List<LevelRow> {
  claim @is_level(at, shows_off_path, result)

  node = @nodes[at]
  children = node.children.sorted_by(child => (-@nodes[child].total, -@nodes[child].length))
  var rows = children.filter(child => @nodes[child].total > 0).map(child => LevelRow.awaited(child))
  prove children.sum(child => @nodes[child].total) == total_of(@nodes, node.children)
  prove rows.sum(row => time_of(@nodes, at, row)) == children.sum(child => @nodes[child].total)
  prove unexplained(@nodes, at) == 0
  rows.insert(children.count(child => @nodes[child].total > node.own), :own)

  if shows_off_path {
    for done, child in children {
      invariant rows.sum(row => time_of(@nodes, at, row)) == node.total

      invariant every other in children[..done] {
        if @nodes[other].total == 0 { rows.has(:off_path(other)) }
      }

      if @nodes[child].total == 0 { rows.push(:off_path(child)) }
    }
  }

  if at == 0 {
    for stray in @strays.sorted_by(stray => -@nodes[stray].length) { rows.push(:stray(stray)) }
  }

  rows
}
