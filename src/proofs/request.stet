// Why each call's time on the path is its own time and its children's.
part of request

// A call's total once the rows in `done` have been added up.
spec fn time_so_far(calls: [Call], pieces: [Piece], done: [OutlineRow], at: Size) -> Int {
  if tree.is_listed(done, at) { return time_within(calls, pieces, at) }
  call = calls.get(at) else return 0
  time_of_done(calls, pieces, done, call.children)
}

spec fn time_of_done(calls: [Call], pieces: [Piece], done: [OutlineRow], children: [Size]) -> Int {
  children.sum(child => if tree.is_listed(done, child) {
    time_within(calls, pieces, child)
  } else {
    0
  })
}

// Adding a row completes its call's total, adds that to its parent's, and changes no other.
proof fn adding_a_row(request: Request, pieces: [Piece], rows: [OutlineRow], left: Size) {
  require request.is_outlined_by(rows), left < rows.size

  spec calls = request.calls
  spec call = rows[left].call
  spec before = rows[left + 1..]
  spec after = rows[left..]
  claim every at in 0..calls.size {
    time_so_far(calls, pieces, after, at)
      == time_so_far(calls, pieces, before, at)
        + if at == call {
          own_time(pieces, call)
        } else if calls[call].link == :under(at) {
          time_within(calls, pieces, call)
        } else {
          0
        }
  }

  claim time_so_far(calls, pieces, after, call) == time_within(calls, pieces, call)
  claim calls[call].link != :under(call)

  prove every at in 0..calls.size {
    tree.is_listed(after, at) == (at == call or tree.is_listed(before, at))
  }

  prove every child in calls[call].children { tree.is_listed(before, child) } by {
    prove tree.is_listed(rows, child)
  }

  time_within_splits(calls, pieces, call)
  prove every parent in calls {
    time_of_done(calls, pieces, after, parent.children)
      == time_of_done(calls, pieces, before, parent.children)
        + if parent.children.has(call) { time_within(calls, pieces, call) } else { 0 }
  }
}

proof fn times_are_totaled(calls: [Call], pieces: [Piece], charges: [Charge]) {
  require tree.is_forest(calls), charges.size == calls.size
  require every at, charge in charges {
    charge.own == own_time(pieces, at) and charge.total == time_within(calls, pieces, at)
  }

  claim are_totaled(calls, charges)

  prove every at, charge in charges {
    charge.total == charge.own + total_of_calls(charges, calls[at].children)
  } by {
    time_within_splits(calls, pieces, at)
  }
}

proof fn time_within_splits(calls: [Call], pieces: [Piece], call: Size) {
  require tree.is_forest(calls), call < calls.size
  decreases pieces.size
  claim time_within(calls, pieces, call)
    == own_time(pieces, call) + calls[call].children.sum(child => time_within(calls, pieces, child))

  if pieces.last() is some(last) {
    rest = pieces[..pieces.size - 1]
    time_within_splits(calls, rest, call)
    tree.is_within_one_child(calls, last.call, call)
    one_more_piece(calls, rest, last, calls[call].children)
  }
}

proof fn one_more_piece(calls: [Call], pieces: [Piece], next: Piece, children: [Size]) {
  spec count = children.count(child => tree.is_within(calls, next.call, child))
  claim children.sum(child => time_within(calls, pieces + [next], child))
    == children.sum(child => time_within(calls, pieces, child))
      + count * (next.span.end - next.span.start)

  if children.last() is some(last) {
    one_more_piece(calls, pieces, next, children[..children.size - 1])
  }
}

// The request's path is all in its main tree, and the strays' paths are all outside it.
proof fn strays_add_nothing(request: Request, others: [Piece]) {
  spec calls = request.calls
  spec main = request.main

  require every piece in others {
    any top in request.strays {
      critical_path.may_charge(request.calls, top, piece.call, piece.span)
    }
  }

  claim every piece in request.path { tree.is_within(calls, piece.call, main) }
  claim every piece in others {
    piece.call < calls.size and not tree.is_within(calls, piece.call, main)
  }

  prove every top in request.strays {
    every piece in others {
      if critical_path.may_charge(calls, top, piece.call, piece.span) {
        not tree.is_within(calls, piece.call, main)
      }
    }
  } by {
    charged_in_one_tree(calls, top, main, piece.call, piece.span)
  }
}

proof fn charged_in_one_tree(calls: [Call], top: Size, other: Size, call: Size, span: Span) {
  require critical_path.may_charge(calls, top, call, span)
  require tree.parent_of(calls, top) is none, tree.parent_of(calls, other) is none
  decreases tree.rank_of(calls, call)
  claim tree.is_within(calls, call, other) == (other == top)

  if tree.parent_of(calls, call) is some(parent) {
    charged_in_one_tree(calls, top, other, parent, span)
  }
}
