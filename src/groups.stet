// Groups requests by the services that they passed through.
import ./request { Request }
import ./span { Micros }
import ./tree { Label }

// Requests are alike if they have the same first call and reach the same services, whatever the
// order, the timing and the number of calls to each.
pub data Shape { page: Text, entry: Label, services: List<Text> }

pub data Group {
  shape: Shape,
  members: List<Size>,  // The positions of its requests.
  total: Micros,        // The sum of their durations.
  median: Micros,
  bottleneck: Bottleneck?,  // It's none if they took no time.
}

// The operation, at any depth, whose own time is the largest part of some critical paths.
pub data Bottleneck { label: Label, time: Micros }

fn shape_of(request: Request) -> Shape {
  Shape { page: request.page(), entry: request.main_call().label(), services: request.services }
}

// Groups the requests at the `chosen` positions, which keep their order within each group. The
// group that took the most time in all is first.
pub fn find(requests: [Request], chosen: [Size]) -> List<Group> {
  var groups = List<Group>()
  for shape, members in chosen.group_by(at => shape_of(requests[at])) {
    durations = members.map(at => requests[at].duration()).sorted()
    groups.push(Group {
      shape,
      members,
      total: durations.sum(),
      median: durations[(durations.size - 1) / 2],
      bottleneck: bottleneck(requests, members),
    })
  }

  groups.sort_by(group => -group.total)
  groups
}

fn bottleneck(requests: [Request], members: [Size]) -> Bottleneck? {
  var times = Map<Label, Micros>()
  for at in members {
    for piece in requests[at].path {
      times.get_or_insert(requests[at].calls[piece.call].label(), 0) += piece.span.length()
    }
  }

  times.map((label, time) => Bottleneck { label, time }).max_by(candidate => candidate.time)
}
