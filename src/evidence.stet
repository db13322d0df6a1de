// The chosen requests behind one row of a comparison.
import ./request { Request }
import ./sides { Side }
import ./span { Micros }
import ./tally { Subject }

// A request's position in the capture, and its own time on the path in the subject's calls.
pub data Example { request: Size, time: Micros }

pub data Evidence { subject: Subject, examples: List<Example> }

// Lists the requests that have such a call, with the most time first. It's none if there are none.
pub fn find(requests: [Request], chosen: Side, subject: Subject) -> Evidence? {
  var examples = chosen.members
    .filter(at => requests[at].calls.any(call => subject.has(call)))
    .map(at => Example { request: at, time: time_in(requests[at], subject) })

  if examples.is_empty() { return none }

  examples.sort_by(example => {
    request = requests[example.request]
    (-example.time, -request.duration(), request.id())
  })

  Evidence { subject, examples }
}

fn time_in(request: Request, subject: Subject) -> Micros {
  request.path.sum(piece => if subject.has(request.calls[piece.call]) {
    piece.span.length()
  } else {
    0
  })
}
