import ./capture { Capture }
import ./critical_path
import ./groups
import ./samples { Messy }

fn merged(texts: [Text]) -> Profile {
  requests = Capture(samples.requests(texts)).requests
  Profile(requests, List<Size>.filled_by(requests.size, at => at))
}

fn Profile.described(self, at: Size, shows_off_path: Bool = false) -> Text {
  rows = @level(at, shows_off_path).map(row => match row {
    :own => "own {@nodes[at].own}"
    :awaited(child) => "{@nodes[child].label.service} {@nodes[child].total}"
    :off_path(child) => "({@nodes[child].label.service})"
    :stray(top) => "?{@nodes[top].label.service}"
  })

  rows.join(", ")
}

test "a level is ranked by time on the path, and leaves out what held nothing up" {
  profile = merged(["web - 0 100, ads web 0 80, a web 0 10, b web 10 85, c web 85 87"])
  expect profile.described(0) == "b 75, own 13, a 10, c 2"
  expect profile.described(0, shows_off_path: true) == "b 75, own 13, a 10, c 2, (ads)"
}

test "repeated calls are merged, and those made at once are charged once" {
  profile = merged([
    "web - 0 100, db1 web 0 90, db2 web 0 80, db3 web 0 70",
    "web - 0 50, db1 web 0 10, db2 web 10 30",
    "web - 0 40, db web 0 5 async",
  ])

  db = profile.nodes[1]
  expect (db.calls, db.length, db.total, db.seen_in, db.on_path_in) == (6, 275, 120, 3, 2)
}

test "the same operation is kept apart under different callers" {
  profile = merged(["web - 0 100, a web 0 50, db1 a 0 40, b web 50 99, db2 b 50 55"])
  expect profile.described(1) == "db 40, own 10" and profile.described(3) == "own 44, db 5"
}

test "a stray is listed but not charged to the request, and has a path of its own" {
  profile = merged(["web - 0 100, web2 lost 0 90, db web2 10 80"])
  expect profile.described(0) == "own 100, ?web"
  expect profile.described(profile.strays[0]) == "db 70, own 20"
}

test "every level adds up, and every call can be reached" (messy: List<Messy>) {
  requests = Capture(messy.map(call => call.record())).requests
  for group in groups.find(requests, List<Size>.filled_by(requests.size, at => at)) {
    profile = Profile(requests, group.members)
    expect profile.nodes[0].total == group.members.sum(at => requests[at].duration())

    var pending: List<Size> = [0], reached = 0
    while pending.pop() is some(at) {
      node = profile.nodes[at]
      reached += node.calls
      times = profile.level(at, false).filter_map(row => match row {
        :own => some(node.own)
        :awaited(child) => some(profile.nodes[child].total)
        :off_path(_) | :stray(_) => none
      })

      expect times.sum() == node.total and times.reversed().is_sorted()
      for row in profile.level(at, true) {
        if row is :awaited(next) | :off_path(next) | :stray(next) { pending.push(next) }
      }
    }

    expect reached == group.members.sum(at => requests[at].calls.size)
  }
}

// A slow model, which works from the pieces of the paths and climbs from each call to its top.
//
// A chain has the labels from the top of a tree down to a call. It begins with why that's a top, or
// with none if it's the main call.
data Chain { stray: Link?, labels: List<Label> }

data Figures {
  calls: Int = 0,
  length: Micros = 0,
  own: Micros = 0,
  total: Micros = 0,
  seen_in: Set<Size> = Set(),
  on_path_in: Set<Size> = Set(),
}

fn chain_of(request: Request, at: Size) -> Chain {
  call = request.calls[at]
  above = match call.link {
    :under(parent) => chain_of(request, parent)
    else => Chain { stray: if at == request.main { none } else { call.link }, labels: [] }
  }

  Chain { ..above, labels: above.labels + [call.label()] }
}

fn model_figures(requests: [Request], members: [Size]) -> Map<Chain, Figures> {
  var found = Map<Chain, Figures>()
  for member in members {
    request = requests[member]
    for at, call in request.calls {
      edit figures = found.get_or_insert(chain_of(request, at), Figures {})
      figures.calls += 1
      figures.length += call.record.duration_us
      figures.seen_in.add(member)
    }

    for piece in request.path
        + request.strays.flat_map(top => critical_path.find(request.calls, top)) {
      var chain = chain_of(request, piece.call)
      found[chain].own += piece.span.length()
      while not chain.labels.is_empty() {
        found[chain].total += piece.span.length()
        found[chain].on_path_in.add(member)
        _ = chain.labels.pop()
      }
    }
  }

  found
}

fn Profile.chain_to(self, at: Size) -> Chain {
  node = @nodes[at]
  above = match node.link {
    :under(parent) => @chain_to(parent)
    else => Chain { stray: if at == 0 { none } else { node.link }, labels: [] }
  }

  Chain { ..above, labels: above.labels + [node.label] }
}

// Messy requests are seldom alike, so each of these gets the same main call, which is the longest.
test "each call's time goes to the row that a model names" (messy: List<Messy>) {
  requests = Capture(
    samples.requests(List.filled(3, "c0 - 0 100")) + messy.map(call => call.record())
  ).requests

  members = List<Size>.filled_by(requests.size, at => at)
  (profile, model) = (Profile(requests, members), model_figures(requests, members))
  expect Set.of(List.filled_by(profile.nodes.size, at => profile.chain_to(at))).size == model.size
  expect profile.nodes.size == model.size
  for at, node in profile.nodes {
    figures = model[profile.chain_to(at)]
    expect (node.calls, node.length) == (figures.calls, figures.length)
    expect (node.own, node.total) == (figures.own, figures.total)
    expect (node.seen_in, node.on_path_in) == (figures.seen_in.size, figures.on_path_in.size)
  }
}
