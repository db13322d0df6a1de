import ./capture { Capture }
import ./samples { Messy }

fn grouped(texts: [Text]) -> List<Group> {
  requests = Capture(samples.requests(texts)).requests
  find(requests, List<Size>.filled_by(requests.size, at => at))
}

test "order, timing and repeats don't split a group, but another service or page does" {
  groups = grouped([
    "home - 0 50, ads home 1 2, db home 3 4",
    "home - 0 40, db1 home 1 9, db2 home 1 9, ads db1 3 4",
    "home - 0 30, db home 1 2",
    "db - 0 20, home db 1 2",
  ])
  expect groups.map(group => group.members) == [[0, 1], [2], [3]]
}

test "a call whose parent is missing is still a service that the request passed through" {
  expect grouped(["home - 0 50, db lost 1 2"])[0].shape.services == ["db", "home"]
}

test "the group that cost the most time is first, even if another has the slowest request" {
  groups = grouped(["cart - 0 50", "home - 0 40", "home - 0 30", "home - 0 10"])
  expect groups.map(group => (group.shape.page, Int(group.total), Int(group.median)))
    == [("home", 80, 30), ("cart", 50, 50)]
}

test "the bottleneck is found on the path, and isn't just the longest call" {
  groups = grouped(["home - 0 100, ads home 0 90, a home 0 70, db a 5 65, b home 70 100"])
  expect groups[0].bottleneck
    == Bottleneck { label: Label { service: "db", operation: "db" }, time: 60 }
  expect grouped(["home - 5 5"])[0].bottleneck is none
}

test "each chosen request is in one group, with all that are like it" (
  messy: List<Messy>,
  mask: u8,
) {
  requests = Capture(messy.map(call => call.record())).requests
  chosen = List<Size>.filled_by(requests.size, at => at).filter(at => ((mask >> at) & 1) == 1)
  groups = find(requests, chosen)
  expect groups.flat_map(group => group.members).sorted() == chosen

  for a in chosen {
    for b in chosen {
      is_together = groups.any(group => group.members.has(a) and group.members.has(b))
      expect is_together == model_alike(requests[a], requests[b])
    }
  }
}

fn model_alike(a: Request, b: Request) -> Bool {
  (first, second) = (a.calls[a.main], b.calls[b.main])
  first.record.service == second.record.service
    and first.record.operation == second.record.operation
    and (first.link is :root) == (second.link is :root)
    and Set.of(a.calls.map(call => call.record.service))
      == Set.of(b.calls.map(call => call.record.service))
}
