// The chosen requests behind one row of a comparison.
import ./request { Request }
import ./sides { Side }
import ./span { Micros }
import ./tally { Subject }
import ./tree { OutlineRow }

// A request's position in the capture, and its own time on the path in the subject's calls.
pub data Example { request: Size, time: Micros }

pub data Evidence { subject: Subject, examples: List<Example> }

// Lists the requests that have such a call, with the most time first. It's none if there are none.
pub fn find(requests: [Request], chosen: Side, subject: Subject) -> Evidence? {
  var examples = chosen.members
    .filter(at => requests[at].calls.any(call => subject.has(call)))
    .map(at => Example { request: at, time: time_in(requests[at], subject) })

  if examples.is_empty() { return none }

  examples.sort_by(example => {
    request = requests[example.request]
    (-example.time, -request.duration(), request.id())
  })

  Evidence { subject, examples }
}

fn time_in(request: Request, subject: Subject) -> Micros {
  request.path.sum(piece => if subject.has(request.calls[piece.call]) {
    piece.span.length()
  } else {
    0
  })
}

// Returns the row of a request's timeline that has the subject's call with the most own time on the
// path. In a tie, it's the highest.
pub fn Evidence.worst_call(self, request: Request, rows: [OutlineRow]) -> Size {
  times = request.own_times()
  rows.find_min_by(row => (not @subject.has(request.calls[row.call]), -times[row.call]))
    else panic("a request has a call")
}
