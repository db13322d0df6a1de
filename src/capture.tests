import ./samples { Few, Instant, Messy }

fn only_request(text: Str) -> Request { Capture(samples.request("r", text)).requests[0] }

test "records are gathered by request, and the slowest request is first" {
  capture = Capture(
    samples.request("quick", "home - 0 10")
      + samples.request("slow", "cart - 0 90")
      + samples.request("quick", "db home 2 3")
  )
  summary = capture.requests.map(request => "{request.id()} {request.page()} {request.calls.size}")
  expect summary == ["slow cart 1", "quick home 2"]
}

test "a request id that's used twice makes one request, timed by the longer" {
  request = only_request("web - 0 100, db web 1 99, web - 9000 9300, db web 9001 9299")
  expect request.calls.size == 4 and request.duration() == 300
  expect request.path.all(piece => piece.call == request.main)
}

test "the path is found after the clocks are corrected" {
  request = only_request("web - 0 100, db web 510 590 @x")
  expect request.path.map(piece => Int(piece.span.length())) == [10, 80, 10]
}

// A call that its caller made some time after the last one had ended.
data Step { machine: Few, pause: Instant, length: Instant }

// The page's own clock is right, and no call times out. clocks_on_screen.tests shows that both
// matter.
test "a callee's clock that's far out takes none of the calls made in turn off the path" (
  drawn: List<List<Step>>,
  is_ahead: Bool,
) {
  error = if is_ahead { 5_000_000 } else { -5_000_000 }
  texts = drawn.map(steps => {
    var calls = "", now = 0
    for at, step in steps {
      start = now + step.pause + if step.machine == 1 { error } else { 0 }
      calls.add(", c{at} web {start} {start + step.length} @m{step.machine}")
      now += step.pause + step.length
    }

    "web - 0 {now + 30} @m0{calls}"
  })

  for request in Capture(samples.requests(texts)).requests {
    for at, charge in request.charges() {
      expect charge.total == request.calls[at].record.duration_us
    }
  }
}

test "the longest root is the main call, even beside a longer stray" {
  request = only_request("ping - 0 5, web - 1 50, db lost 2 900")
  expect request.page() == "web" and request.duration() == 49 and request.strays == [0, 2]
}

test "a request with no root is kept, under an unknown page" {
  request = only_request("cart lost 0 50, auth lost 0 5")
  expect request.page() == "(unknown page)" and request.duration() == 50
  expect request.strays.size == 1
}

test "an async call doesn't stand in for a lost root, if a call was waited for" {
  request = only_request("item lost 0 50, track lost 60 900 async")
  expect request.main_call().record.id == "item" and request.duration() == 50
}

test "an async root isn't the main call, if another root was waited for" {
  request = only_request("web - 0 100, mail - 100 900 async")
  expect request.page() == "web" and request.duration() == 100
}

test "an async call is the main one if there's no other choice" {
  expect only_request("job - 0 90 async, db lost 1 5").page() == "job"
  expect only_request("mail lost 0 5 async, track lost 0 9 async").duration() == 9
}

test "a record that was loaded twice counts once" {
  capture = Capture(samples.request("r", "web - 0 9, db web 1 2, db web 1 3, db web 1 2"))
  expect capture.call_count == 3 and capture.duplicates == 1
}

// The CSV reader turns a blank parent into none, but the prover found that this didn't rely on it.
test "a copy counts once even if a record with a blank parent comes between" {
  root = samples.request("r", "web - 0 9")[0]
  expect Capture([root, Record { ..root, parent: "" }, root]).duplicates == 1
}

test "the most extreme times don't overflow" {
  var records = samples.request("r", "a - 0 1 @x, b a 0 1 @y, c b 0 1 @z")
  for at, edit record in records {
    record.start_us = if at == 1 { Int.min_value() } else { Int.max_value() }
    record.duration_us = Int.max_value()
  }

  path = Capture(records).requests[0].path
  expect path.map(piece => piece.span.length()) == [i128(Int.max_value())]
}

test "every record is kept, in its own request" (messy: List<Messy>) {
  records = messy.map(call => call.record())
  capture = Capture(records)
  kept = capture.requests.flat_map(request => request.calls.map(call => call.record))
  expect Set.of(kept) == Set.of(records) and kept.size == Set.of(records).size
  expect kept.size + capture.duplicates == records.size
  for request in capture.requests {
    expect request.calls.all(call => call.record.request == request.id())
  }
}

test "the order of the records doesn't matter" (messy: List<Messy>) {
  records = messy.map(call => call.record())
  expect_same_answers(Capture(records), Capture(records.reversed()))
}

// The ways that a file can say that a call isn't async.
table Denial | cell: Str {
  no_column  | ""
  blank      | ""
  lower      | "false"
  upper      | "FALSE"
  zero       | "0"
}

// Writes a call to a file of its own, and reads it back.
fn exported(call: Messy, denial: Denial) -> List<Record> {
  record = call.record()
  var header = "request,id,parent,service,operation,machine,start_us,duration_us"
  var row = "{record.request},{record.id},{record.parent else ""},{record.service},"
    + "{record.operation},{record.machine},{record.start_us},{record.duration_us}"

  if call.is_async or denial is not :no_column {
    header.add(",async")
    row.add(if call.is_async { ",true" } else { ",{denial.cell}" })
  }

  records.parse("{header}\n{row}")
}

test "loading calls twice changes no answer, however each file says that one isn't async" (
  drawn: List<(Messy, Denial, Denial)>,
) {
  first = drawn.flat_map(((call, denial, _)) => exported(call, denial))
  second = drawn.flat_map(((call, _, denial)) => exported(call, denial))
  (once, twice) = (Capture(first), Capture(second + first))
  expect twice.call_count == once.call_count
  expect twice.duplicates == once.duplicates + drawn.size
  expect_same_answers(twice, once)
}

fn expect_same_answers(a: Capture, b: Capture) {
  expect a.corrections == b.corrections
  expect a.requests.map(request => request.path) == b.requests.map(request => request.path)
  expect calls_of(a) == calls_of(b)
}

// A Call has no `==`, since its rank is only for proofs. These are all of its other fields.
fn calls_of(capture: Capture) -> List<List<(Record, tree.Link, List<Size>, i128)>> {
  capture.requests.map(request => {
    request.calls.map(call => (call.record, call.link, call.children, call.shift))
  })
}
