import ./driver { first_level, screen_after }
import ./records { Record }
import ./samples { Few, Messy, Several, page }
import ./tree

// Returns the path below the first call, from its first piece to its last.
fn path(text: Str) -> Text {
  calls = tree.assemble(samples.request("r", text))
  pieces = find(calls, 0).reversed()
  pieces.map(piece => "{calls[piece.call].record.id} {piece.span.length()}").join(", ")
}

test "calls made one after another are all on the path, and the gaps are the caller's" {
  expect path("web - 0 100, a web 10 40, b web 45 90") == "web 10, a 30, web 5, b 45, web 10"
}

test "of calls made at once, only the last to end is on the path" {
  expect path("web - 0 100, a web 10 80, b web 10 90") == "web 10, b 80, web 10"
}

test "the slowest call isn't always the one that matters" {
  expect path("web - 0 100, slowest web 0 90, a web 0 50, b web 50 100") == "a 50, b 50"
}

test "a call that was still running didn't hold up the next one" {
  expect path("web - 0 100, a web 0 50, b web 30 100") == "web 30, b 70"
}

test "an overlap of up to a twentieth is put down to the clocks" {
  expect path("web - 0 100, a web 0 40, b web 38 100") == "a 38, b 62"
  expect path("web - 0 100, a web 0 40, b web 37 100") == "web 37, b 63"
}

test "an overlapping call doesn't displace one that ended nearer" {
  expect path("web - 0 100, ads web 0 62, a web 0 59, b web 60 100") == "a 59, web 1, b 40"
  expect path("web - 0 100, a web 0 62, ads web 0 20, b web 60 100") == "a 60, b 40"
}

test "the path goes down into children" {
  expect path("web - 0 100, a web 10 90, db a 20 70") == "web 10, a 10, db 50, a 20, web 10"
}

test "a call that outlives its caller is charged until the caller gave up" {
  expect path("web - 0 100, a web 10 500, db a 20 490, late a 491 499") == "web 10, a 10, db 80"
}

test "a call that was given up on is charged throughout, if it outlasts its fallback" {
  request = "{page}, pricing web 1 140 @pricing, fallback web 50 99 @fallback"
  expect first_level(samples.requests_in_ms([request])) == "pricing 99.0 ms, own 1.0 ms"
}

test "the wait before a retry shows as the caller's own time" {
  request = "{page}, catalog1 web 1 80 =item @cat-1, catalog2 web 51 99 =item @cat-1"
  expect screen_after("\r", samples.requests_in_ms([request])).rows()
    == ["(own time) 52.0 ms 52%", "catalog item 48.0 ms 48% 100% 63.5 ms"]
}

test "of two timeouts, the short one can hide the long one" {
  request = "{page}, catalog web 1 150 =item @cat-1, pricing web 90 160 =quote @price-1"
  records = samples.requests_in_ms([request])
  on_path: List<Text> = ["(own time) 90.0 ms 90%", "pricing quote 10.0 ms 10% 100% 70.0 ms"]
  expect screen_after("\r", records).rows()
    == on_path + ["Hidden: 1 operation that held nothing up"]

  expect screen_after("\ra", records).rows() == on_path + ["catalog item - 149.0 ms"]
}

test "an async call is never waited for" {
  expect path("web - 0 100, a web 10 40, mail web 50 95 async") == "web 10, a 30, web 60"
}

test "a tie goes to the call that started first" {
  expect path("web - 0 100, a web 10 90, b web 20 90") == "web 10, a 80, web 10"
  expect path("web - 0 100, b web 20 90, a web 10 90") == "web 10, a 80, web 10"
}

test "a tie goes to the call that started first, even if both overlap the next one slightly" {
  expect path("web - 0 1000, a web 0 510, b web 300 510, c web 500 1000") == "a 500, c 500"
}

test "calls that take no time, or ran outside their caller, aren't charged" {
  expect path("web - 10 20, a web 15 15, early web 0 10, late web 20 30") == "web 10"
  expect path("web - 5 5, a web 0 9") == ""
}

// A slow model. Returns the call that `caller` last waited for before `moment`, where the part of
// the caller that matters runs from `from` to `to`.
fn model_awaited(calls: [Call], caller: Size, from: Int, to: Int, moment: Int) -> Size? {
  var ranked = List<(Int, Bool, Int, Int, Size)>()
  for at, call in calls {
    (start, length) = (call.record.start_us, call.record.duration_us)
    end = start + length
    if call.link != :under(caller) or call.record.is_async { continue }
    if max(start, from) >= min(end, moment) { continue }

    if moment == to or end <= moment {
      ranked.push((moment - end, false, start, -at, at))
    } else if (end - moment) * 20 <= length and end - moment < moment - from {
      ranked.push((end - moment, true, start, -at, at))
    }
  }

  ranked.min()?.4
}

// Names the call that's charged for one instant.
fn charged_at(calls: [Call], caller: Size, from: Int, to: Int, instant: Int) -> Size {
  var moment = to
  loop {
    child = model_awaited(calls, caller, from, to, moment) else return caller
    record = calls[child].record
    (start, end) = (max(record.start_us, from), min(record.start_us + record.duration_us, moment))
    if instant >= end { return caller }
    if instant >= start { return charged_at(calls, child, start, end, instant) }
    moment = start
  }
}

fn expect_as_modeled(calls: [Call]) {
  for top in tree.tops(calls) {
    pieces = find(calls, top)
    from = calls[top].record.start_us
    to = from + calls[top].record.duration_us
    expect pieces.sum(piece => piece.span.length()) == to - from
    for instant in from..to {
      covering = pieces.filter(piece => piece.span.start <= instant < piece.span.end)
      expect covering.map(piece => piece.call) == [charged_at(calls, top, from, to, instant)]
    }
  }
}

test "each instant is charged once, to the call that a model names" (messy: List<Messy>) {
  expect_as_modeled(tree.assemble(messy.map(call => call.record())))
}

// Messy records seldom give a call many children, so here all of them hang from the first three.
test "the model also agrees when callers are busy" (messy: List<Messy>) {
  var records = samples.request("r", "c0 - 0 100")
  for call in messy {
    parent = min(call.service, records.size - 1)
    records.push(Record { ..call.record(), id: "c{records.size}", parent: "c{parent}" })
  }

  expect_as_modeled(tree.assemble(records))
}

// Messy calls seldom overlap by as little as a twentieth. These start and end near a few instants.
data Near { start: Several, length: Few, lateness: Few }

test "the model also agrees when calls end together, or just after others start" (
  near: List<Near>,
) {
  var text = "c0 - 0 250"
  for at, call in near.first_items(12) {
    start = call.start * 20
    text.add(", c{at + 1} c0 {start} {start + (call.length + 1) * 20 + call.lateness}")
  }

  expect_as_modeled(tree.assemble(samples.request("r", text)))
}
