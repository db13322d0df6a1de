// Merges a group's requests into one tree, in which each level can be ranked by its time on the
// critical path. Calls are merged if the same chain of operations led to them.
import ./request { Request }
import ./span { Micros }
import ./tree { Label, Link }

pub data Node {
  label: Label,
  link: Link,  // `under` holds the position of the parent node.
  children: List<Size> = [],
  calls: Size = 0,
  length: Micros = 0,    // How long those calls took in all, on the path or off it.
  own: Micros = 0,       // Their time on the path, less their children's.
  total: Micros = 0,     // Their time on the path, with their children's.
  seen_in: Size = 0,     // How many requests had such a call.
  on_path_in: Size = 0,  // How many requests it held up.
}

// The first node has the requests' main calls, and the strays are the tops of their other trees.
pub data Profile { nodes: List<Node>, strays: List<Size> }

// `members` are the positions of one group's requests, so their main calls have the same label.
pub fn Profile.new(requests: [Request], members: [Size]) -> Profile {
  require members.size > 0

  main_call = requests[members[0]].main_call()
  var merger = Merger { nodes: [Node { label: main_call.label(), link: main_call.link }] }
  for at in members { merger.add(requests[at]) }
  Profile { nodes: take merger.nodes, strays: take merger.strays }
}

type Merger {
  nodes: List<Node>,
  strays: List<Size> = [],
  positions: Map<(Link, Label), Size> = Map(),  // This has every node but the first.
}

fn Merger.add(edit self, request: Request) {
  charges = request.charges()
  var node_of = List<Size>.filled(request.calls.size, 0)
  var seen = Set<Size>(), on_path = Set<Size>()
  for row in request.outline() {
    call = request.calls[row.call]
    if row.call != request.main {
      link = if call.link is :under(parent) { Link.under(node_of[parent]) } else { call.link }
      node_of[row.call] = @find_or_add(link, call.label())
    }

    (at, charge) = (node_of[row.call], charges[row.call])
    edit node = @nodes[at]
    node.calls += 1
    node.length += call.record.duration_us
    node.own += charge.own
    node.total += charge.total
    if seen.add(at) { node.seen_in += 1 }
    if charge.total > 0 and on_path.add(at) { node.on_path_in += 1 }
  }
}

fn Merger.find_or_add(edit self, link: Link, label: Label) -> Size {
  if @positions.get((link, label)) is some(at) { return at }

  at = @nodes.size
  @positions[(link, label)] = at
  @nodes.push(Node { label, link })
  if link is :under(parent) { @nodes[parent].children.push(at) } else { @strays.push(at) }
  at
}

pub type Row =
  | own             // The time when the opened call wasn't waiting for any other.
  | awaited(Size)   // A child that was on the critical path.
  | off_path(Size)  // A child that held nothing up.
  | stray(Size)     // The top of a tree that isn't joined to the main call.

// Lists what a node's time on the path went to, with the most first. Strays are always listed on
// the first level, since nothing says whether they were waited for.
pub fn Profile.level(self, at: Size, shows_off_path: Bool) -> List<Row> {
  node = @nodes[at]
  children = node.children.sorted_by(child => (-@nodes[child].total, -@nodes[child].length))
  var rows = children.filter(child => @nodes[child].total > 0).map(child => Row.awaited(child))
  rows.insert(children.count(child => @nodes[child].total > node.own), :own)

  if shows_off_path {
    for child in children {
      if @nodes[child].total == 0 { rows.push(:off_path(child)) }
    }
  }

  if at == 0 {
    for stray in @strays.sorted_by(stray => -@nodes[stray].length) { rows.push(:stray(stray)) }
  }

  rows
}
