// One request: its calls, and its critical path.
import ./critical_path { Piece }
import ./span { Micros }
import ./tree { Call }

// The page of a request whose first call has no record.
pub const unknown_page = "(unknown page)"

pub type Request {
  pub readonly calls: List<Call>,
  pub readonly main: Size,          // The call whose answer ended the request.
  pub readonly strays: List<Size>,  // The tops of the trees that aren't joined to that call.
  pub readonly path: List<Piece>,
  pub readonly services: List<Text>,  // Each service that it reached, in order of name.
}
  claim @main < @calls.size

  // The pieces of the path add up exactly to the request's duration, and no instant is in two.
  claim @path.sum(piece => piece.span.end - piece.span.start) == @calls[@main].record.duration_us
  claim critical_path.are_apart(@path)
  claim every piece in @path {
    critical_path.may_charge(@calls, @main, piece.call, piece.span)
  }

  // A call that has no parent to be listed under is listed by itself.
  claim every at, call in @calls { call.link is :under(_) or at == @main or @strays.has(at) }

// The main call is the longest root. If there's no root, the longest tree stands in for it.
pub fn Request.new(take calls: List<Call>) -> Request {
  claim result.calls == old calls

  tops = tree.tops(calls)
  main = tops.max_by(top => (calls[top].link is :root, calls[top].record.duration_us))
    else panic("a request has a call, and every call is in a tree")

  Request {
    strays: tops.filter(top => top != main),
    path: critical_path.find(calls, main),
    services: Set.of(calls.map(call => call.record.service)).keys().sorted(),
    main,
    calls,
  }
}

pub fn Request.main_call(self) -> read Call { @calls[@main] }

pub fn Request.id(self) -> Str { @calls[@main].record.request }

pub fn Request.duration(self) -> Micros { @calls[@main].record.duration_us }

pub fn Request.page(self) -> Str {
  if @calls[@main].link is :root { @calls[@main].record.operation } else { unknown_page }
}
