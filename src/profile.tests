import ./capture { Capture }
import ./groups
import ./samples { Messy }

fn merged(texts: [Str]) -> Profile {
  requests = Capture(samples.requests(texts)).requests
  Profile(requests, List<Size>.filled_by(requests.size, at => at))
}

fn Profile.described(self, at: Size, shows_off_path: Bool = false) -> Text {
  rows = @level(at, shows_off_path).map(row => match row {
    :own => "own {@nodes[at].own}"
    :awaited(child) => "{@nodes[child].label.service} {@nodes[child].total}"
    :off_path(child) => "({@nodes[child].label.service})"
    :stray(top) => "?{@nodes[top].label.service}"
  })

  rows.join(", ")
}

test "a level is ranked by time on the path, and leaves out what held nothing up" {
  profile = merged(["web - 0 100, ads web 0 80, a web 0 10, b web 10 85, c web 85 87"])
  expect profile.described(0) == "b 75, own 13, a 10, c 2"
  expect profile.described(0, shows_off_path: true) == "b 75, own 13, a 10, c 2, (ads)"
}

test "repeated calls are merged, and those made at once are charged once" {
  profile = merged([
    "web - 0 100, db1 web 0 90, db2 web 0 80, db3 web 0 70",
    "web - 0 50, db1 web 0 10, db2 web 10 30",
    "web - 0 40, db web 0 5 async",
  ])

  db = profile.nodes[1]
  expect (db.calls, db.length, db.total, db.seen_in, db.on_path_in) == (6, 275, 120, 3, 2)
}

test "the same operation is kept apart under different callers" {
  profile = merged(["web - 0 100, a web 0 50, db1 a 0 40, b web 50 99, db2 b 50 55"])
  expect profile.described(1) == "db 40, own 10" and profile.described(3) == "own 44, db 5"
}

test "a stray is listed but not charged to the request, and has a path of its own" {
  profile = merged(["web - 0 100, web2 lost 0 90, db web2 10 80"])
  expect profile.described(0) == "own 100, ?web"
  expect profile.described(profile.strays[0]) == "db 70, own 20"
}

test "every level adds up, and every call can be reached" (messy: List<Messy>) {
  requests = Capture(messy.map(call => call.record())).requests
  for group in groups.find(requests, List<Size>.filled_by(requests.size, at => at)) {
    profile = Profile(requests, group.members)
    expect profile.nodes[0].total == group.members.sum(at => requests[at].duration())

    var pending: List<Size> = [0], reached = 0
    while pending.pop() is some(at) {
      node = profile.nodes[at]
      reached += node.calls
      times = profile.level(at, false).filter_map(row => match row {
        :own => some(node.own)
        :awaited(child) => some(profile.nodes[child].total)
        :off_path(_) | :stray(_) => none
      })

      expect times.sum() == node.total and times.reversed().is_sorted()
      for row in profile.level(at, true) {
        if row is :awaited(next) | :off_path(next) | :stray(next) { pending.push(next) }
      }
    }

    expect reached == group.members.sum(at => requests[at].calls.size)
  }
}
