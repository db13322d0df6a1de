// One request: its calls, and its critical path.
part proofs/request

import ./critical_path { Piece }
import ./span { Micros, Span }
import ./tree { Call, OutlineRow }

// The page of a request whose first call has no record.
pub const unknown_page = "(unknown page)"

pub type Request {
  pub readonly calls: List<Call>,
  pub readonly main: Size,          // The call whose answer ended the request.
  pub readonly strays: List<Size>,  // The tops of the trees that aren't joined to that call.
  pub readonly path: List<Piece>,
  pub readonly services: List<Text>,  // Each service that it reached, in order of name.
}
  claim @main < @calls.size
  claim tree.is_forest(@calls)

  // The pieces of the path add up exactly to the request's duration, and no instant is in two.
  claim @path.sum(piece => piece.span.end - piece.span.start) == @calls[@main].record.duration_us
  claim critical_path.are_apart(@path)
  claim every piece in @path {
    critical_path.may_charge(@calls, @main, piece.call, piece.span)
      and critical_path.is_own_time(@calls, piece.call, piece.span)
      and critical_path.wins_ties(@calls, @main, piece.call)
  }

  // A call that has no parent to be listed under is listed by itself.
  claim every at, call in @calls { call.link is :under(_) or at == @main or @strays.has(at) }
  claim @calls[@main].link is not :under(_) and not @strays.has(@main)
  claim tree.are_tops(@calls, @strays)

  // An async call is never charged, unless it's the main call and every other root is async too.
  // With no root, that goes for the top of every tree.
  claim every piece in @path {
    if @calls[piece.call].record.is_async {
      piece.call == @main and every call in @calls {
        if is_rival(call, @calls[@main]) { call.record.is_async }
      }
    }
  }

  // The main call is a root if there's one. It's the longest, but an async one comes last.
  claim @calls[@main].link is :root or every call in @calls { call.link is not :root }
  claim every call in @calls {
    main = @calls[@main]
    if is_rival(call, main) {
      if call.record.is_async == main.record.is_async {
        call.record.duration_us <= main.record.duration_us
      } else {
        call.record.is_async
      }
    }
  }

  // The services are those of its calls, each once and in order.
  claim every call in @calls { @services.has(call.record.service) }
  claim every service in @services {
    any call in @calls { call.record.service == service }
  }

  claim @services.strictly_sorted((a, b) => a < b)

// The call might have been the main one instead.
spec fn is_rival(call: Call, main: Call) -> Bool {
  if main.link is :root { call.link is :root } else { call.link is not :under(_) }
}

pub fn Request.new(take calls: List<Call>) -> Request {
  proved require tree.is_forest(calls)

  claim identical(result.calls, old calls)

  tops = tree.tops(calls)
  main = tops.max_by(top => {
    (calls[top].link is :root, not calls[top].is_async(), calls[top].record.duration_us)
  }) else panic("a request has a call, and every call is in a tree")

  Request {
    strays: tops.filter(top => top != main),
    path: critical_path.find(calls, main),
    services: Set.of(calls.map(call => call.record.service)).keys().sorted(),
    main,
    calls,
  }
}

pub fn Request.main_call(self) -> read Call { @calls[@main] }

pub fn Request.id(self) -> Str { @calls[@main].record.request }

pub fn Request.duration(self) -> Micros { @calls[@main].record.duration_us }

pub fn Request.page(self) -> Str {
  claim if @calls.any(call => call.link is :root) {
    result == @calls[@main].record.operation
  } else {
    result == "(unknown page)"
  }

  if @calls[@main].link is :root { @calls[@main].record.operation } else { unknown_page }
}

// Every request is for a page of none, which stands for all of them.
pub fn Request.is_for(self, page: Text?) -> Bool { page is none or page == @page() }

// Lists every call: the main tree, and then each stray one.
pub fn Request.outline(self) -> List<OutlineRow> {
  claim @is_outlined_by(result)

  tree.outline(@calls, [@main] + @strays)
}

// Each call is listed once, after its parent.
pub spec fn Request.is_outlined_by(self, rows: [OutlineRow]) -> Bool {
  tree.is_top_down(@calls, rows) and every at in 0..@calls.size { tree.is_listed(rows, at) }
}

// Returns the request's critical path, and then the path through each stray tree. Those are no part
// of the request's duration, but they say what each stray call waited for.
pub fn Request.all_pieces(self) -> List<Piece> {
  claim every piece in result { piece.call < @calls.size }
  claim every at in 0..@calls.size {
    if tree.is_within(@calls, at, @main) { own_time(result, at) == own_time(@path, at) }
  }

  claim time_within(@calls, result, @main) == @calls[@main].record.duration_us

  others = @strays.flat_map(top => critical_path.find(@calls, top))
  proof strays_add_nothing(self, others)
  @path + others
}

// Returns each call's own time on the request's critical path. A stray has none.
pub fn Request.own_times(self) -> List<Micros> {
  claim result.size == @calls.size and result.sum() == @calls[@main].record.duration_us
  claim every at, time in result { time == own_time(@path, at) }

  var times = List<Micros>.filled(@calls.size, 0)
  for done, piece in @path {
    invariant times.sum() == @path[..done].sum(each => each.span.end - each.span.start)
    invariant every at, time in times { time == own_time(@path[..done], at) }

    times[piece.call] += piece.span.length()
  }

  times
}

// A call's time on the path through its tree. `total` includes its children's, and `own` doesn't.
pub data Charge { own: Micros = 0, total: Micros = 0 }

// Returns a charge for each call.
pub fn Request.charges(self) -> List<Charge> {
  claim are_totaled(@calls, result)
  claim result[@main].total == @calls[@main].record.duration_us
  claim every at, charge in result {
    if tree.is_within(@calls, at, @main) { charge.own == own_time(@path, at) }
  }

  pieces = @all_pieces()
  var charges = List.filled(@calls.size, Charge {})
  for done, piece in pieces {
    invariant every at, charge in charges {
      charge.own == own_time(pieces[..done], at) and charge.total == 0
    }

    charges[piece.call].own += piece.span.length()
  }

  // Backward, each call comes after all of its children.
  rows = @outline()
  for left, row in reverse rows {
    invariant every at, charge in charges {
      charge.total == time_so_far(@calls, pieces, rows[left..], at)
    }

    proof adding_a_row(self, pieces, rows, left)
    charges[row.call].total += charges[row.call].own
    if @calls[row.call].link is :under(parent) { charges[parent].total += charges[row.call].total }
  }

  prove every at, charge in charges { charge.total == time_within(@calls, pieces, at) }
  proof times_are_totaled(@calls, pieces, charges)
  charges
}

// Each call's time on the path is its own time and its children's.
pub spec fn are_totaled(calls: [Call], charges: [Charge]) -> Bool {
  charges.size == calls.size and every at, charge in charges {
    0 <= charge.own <= charge.total
      and charge.total == charge.own + total_of_calls(charges, calls[at].children)
  }
}

pub spec fn total_of_calls(charges: [Charge], calls: [Size]) -> Int {
  calls.sum(at => if at < charges.size { charges[at].total } else { 0 })
}

pub spec fn own_time(pieces: [Piece], call: Int) -> Int {
  claim result >= 0

  pieces.sum(piece => if piece.call == call { piece.span.end - piece.span.start } else { 0 })
}

// The time that's charged to a call, or to any call below it.
pub spec fn time_within(calls: [Call], pieces: [Piece], call: Int) -> Int {
  claim result >= own_time(pieces, call)

  pieces.sum(piece => {
    if tree.is_within(calls, piece.call, call) { piece.span.end - piece.span.start } else { 0 }
  })
}
