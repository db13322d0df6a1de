// Groups requests by the services that they passed through.
part proofs/groups

import ./durations { median }
import ./request { Request }
import ./span { Micros }
import ./tree { Label }

// Requests are alike if they have the same first call and reach the same services, whatever the
// order, the timing and the number of calls to each.
pub data Shape { page: Text, entry: Label, services: List<Text> }

pub data Group {
  shape: Shape,
  members: List<Size>,  // The positions of its requests.
  total: Micros,        // The sum of their durations.
  median: Micros,
  bottleneck: Bottleneck?,  // It's none if they took no time.
}

// The operation, at any depth, whose own time is the largest part of some critical paths.
pub data Bottleneck { label: Label, time: Micros }

fn shape_of(request: Request) -> Shape {
  Shape { page: request.page(), entry: request.main_call().label(), services: request.services }
}

// Groups the requests at the `chosen` positions, which keep their order within each group. The
// group that took the most time in all is first.
pub fn find(requests: [Request], chosen: [Size]) -> List<Group> {
  // Each chosen request is in a group, and in no second one. No other request is in any.
  claim every at in chosen {
    any group in result { group.members.has(at) }
  }

  claim every group in result {
    every at in group.members { chosen.has(at) }
  }

  claim every a in 0..result.size {
    every b in 0..result.size {
      a == b or every at in result[a].members { not result[b].members.has(at) }
    }
  }

  claim if chosen.all_distinct(at => at) {
    every group in result { group.members.all_distinct(at => at) }
  }

  // Two chosen requests are in the same group exactly when they're alike.
  claim every group in result {
    every a in group.members {
      every b in chosen { group.members.has(b) == are_alike(requests[a], requests[b]) }
    }
  }

  var groups = by_shape(requests, chosen).map(members => summarize(requests, members))
  groups.sort_by(group => -group.total)
  groups
}

// They have the same first call and the same page, and they reach the same services.
pub spec fn are_alike(a: Request, b: Request) -> Bool {
  opaque
  (first, second) = (a.calls[a.main], b.calls[b.main])
  first.record.service == second.record.service
    and first.record.operation == second.record.operation
    and a.page() == b.page()
    and reaches_all_of(a, b)
    and reaches_all_of(b, a)
}

spec fn reaches_all_of(a: Request, b: Request) -> Bool {
  every wanted in b.calls {
    any call in a.calls { call.record.service == wanted.record.service }
  }
}

fn by_shape(requests: [Request], chosen: [Size]) -> List<List<Size>> {
  claim every at in chosen {
    any members in result { members.has(at) }
  }

  claim every members in result {
    every at in members { chosen.has(at) }
  }

  claim every a in 0..result.size {
    every b in 0..result.size {
      a == b or every at in result[a] { not result[b].has(at) }
    }
  }

  claim every members in result {
    every a in members {
      every b in chosen { members.has(b) == are_alike(requests[a], requests[b]) }
    }
  }

  claim if chosen.all_distinct(at => at) {
    every members in result { members.all_distinct(at => at) }
  }

  // The proof needs a key that's only looked up, and not built inside `group_by`.
  shapes = requests.map(request => shape_of(request))
  prove every a in 0..requests.size {
    every b in 0..requests.size {
      (shapes[a] == shapes[b]) == are_alike(requests[a], requests[b])
    }
  } by {
    shapes_match_if_alike(requests[a], requests[b])
  }

  grouped = chosen.group_by(at => shapes[at])

  // Each chosen position has now been looked up, which the claims' own lookups rely on.
  prove every at in chosen { at < requests.size }
  grouped.values()
}

fn summarize(requests: [Request], members: [Size]) -> Group {
  claim result.members == members

  times = members.map(at => requests[at].duration()).sorted()
  Group {
    shape: shape_of(requests[members[0]]),
    members,
    total: times.sum(),
    median: median(times),
    bottleneck: bottleneck(requests, members),
  }
}

fn bottleneck(requests: [Request], members: [Size]) -> Bottleneck? {
  var times = Map<Label, Micros>()
  for at in members {
    for piece in requests[at].path {
      times.get_or_insert(requests[at].calls[piece.call].label(), 0) += piece.span.length()
    }
  }

  times.map((label, time) => Bottleneck { label, time }).max_by(candidate => candidate.time)
}
