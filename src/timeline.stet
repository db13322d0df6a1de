// One request, laid out with a row for every call.
import ./request { Charge, Request }
import ./span { Span }
import ./tree { OutlineRow }

pub data Timeline {
  request: Size,  // Its position in the capture.
  rows: List<OutlineRow>,
  charges: List<Charge>,     // These are by the calls' positions, as are the pieces.
  pieces: List<List<Span>>,  // The parts of the request's critical path that each call is charged.
  is_stray: List<Bool>,
}

pub fn Timeline.new(requests: [Request], at: Size) -> Timeline {
  // Each of the request's calls has one row.
  claim result.request == at and requests[at].is_outlined_by(result.rows)

  request = requests[at]
  var pieces = List.filled(request.calls.size, List<Span>())
  for piece in request.path { pieces[piece.call].push(piece.span) }

  var is_stray = List.filled(request.calls.size, true)
  for row in tree.outline(request.calls, [request.main]) { is_stray[row.call] = false }

  Timeline { request: at, rows: request.outline(), charges: request.charges(), pieces, is_stray }
}
