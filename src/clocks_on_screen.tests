// What the clock rules do to the answer on the screens. clocks.tests has the shifts themselves.
import ./capture { Capture }
import ./driver { first_level, screen_after }
import ./records { Record }
import ./samples { page, requests, requests_in_ms }

// Returns each clock that was corrected, and by how much.
fn corrected(records: [Record]) -> List<Text> {
  screen_after("c", records)
    .rows()
    .filter(row => row.contains(" ahead ") or row.contains(" behind "))
    .map(row => row.words().list()[..4].join(" "))
}

// Returns each call that was moved, and by how many microseconds.
fn moved(records: [Record]) -> List<Text> {
  Capture(copy records).requests
    .flat_map(request => request.calls)
    .filter(call => call.shift != 0)
    .map(call => "{call.record.service} by {call.shift}")
}

test "timeouts aren't taken for a bad clock, even if every request has one" {
  on_time = "{page}, catalog web 1 59 @catalog, pricing web 60 99 @pricing"
  timed_out = "{page}, catalog web 1 59 @catalog, pricing web 60 140 @pricing"
  (ten, one) = (requests_in_ms(List.filled(9, on_time) + [timed_out]), requests_in_ms([timed_out]))
  expect corrected(ten) == [] and corrected(one) == []
  expect first_level(ten) == "catalog 58.0 ms, pricing 39.1 ms, own 2.9 ms"
  expect first_level(one) == "catalog 58.0 ms, pricing 40.0 ms, own 2.0 ms"
}

test "a corrected call doesn't land on the call before it, or the one after it" {
  ahead = "{page}, catalog web 1 51 @catalog, pricing web 5052 5098 @pricing"
  behind = "{page}, catalog web -4999 -4949 @catalog, pricing web 52 98 @pricing"
  with_async = "{ahead}, analytics web 53 353 @analytics async"
  expect first_level(requests_in_ms([each(ahead, behind, with_async)]))
    == "catalog 50.0 ms, pricing 46.0 ms, own 4.0 ms"

  expect moved(requests_in_ms([each(ahead, with_async)])) == ["pricing by -5001000"]
  expect moved(requests_in_ms([behind])) == ["catalog by 5001000"]
}

test "a call is centered if every shift that fits overlaps its sibling" {
  crowded = requests_in_ms(["{page}, catalog web 1 99 @catalog, pricing web 5001 5041 @pricing"])
  expect moved(crowded) == ["pricing by -4971000"]
  expect first_level(crowded) == "catalog 98.0 ms, own 2.0 ms"
}

test "a call isn't moved more than twice the least to clear its sibling" {
  early = requests_in_ms(["{page}, catalog web 1 31 @catalog, pricing web -2 8 @pricing"])
  expect moved(early) == ["pricing by 4000"]
  expect first_level(early) == "own 70.0 ms, catalog 30.0 ms"
}

// 1,000 requests in which the page calls the catalog and then pricing, which calls the database.
// Just once, the catalog calls the database too, and that call starts after the catalog has ended.
fn with_one_late_call(timeouts: Size, more_calls: Str = "") -> List<Record> {
  requests(List.filled_by(1000, at => {
    pricing_end = if 0 < at <= timeouts { 125_000 } else { 95_000 }
    late: Str = if at == 0 { ", db2 catalog 42000 72000 @db-1" } else { "" }
    "web - 0 100000 @web-1, catalog web 1000 41000 @cat-1, pricing web 45000 {pricing_end} "
      + "@price-1, db pricing 47000 92000 @db-1{late}{more_calls}"
  }))
}

test "one late call doesn't move right clocks in every request" {
  records = with_one_late_call(timeouts: 2)
  expect screen_after("c", records).heading() == ["Corrected 0 of 4 clocks, and moved 1 call apart"]
  expect first_level(records) == "pricing 50.0 ms, catalog 40.0 ms, own 10.0 ms"
}

test "one late call doesn't move a right clock beside a bad one" {
  records = with_one_late_call(timeouts: 0, more_calls: ", ads web 5002000 5002500 @ads-1")
  expect corrected(records) == ["ads-1 4.96 s ahead"]
  expect first_level(records) == "pricing 50.0 ms, catalog 40.0 ms, own 9.5 ms, ads 500 µs"
}

// This many calls to the database, of 0.5 ms each and a millisecond apart, in microseconds.
fn lookups(caller: Str, count: Size, first_ms: Int) -> Text {
  List
    .filled_by(count, at => ", db{at} {caller} {first_ms + at}000 {first_ms + at}500 =lookup @db")
    .join("")
}

test "machines that share a bad clock are corrected, though nearly all of their calls agree" {
  request = "web - 0 100000 @web, catalog web 1000 51000 @catalog, "
    + "pricing web 5052000 5098000 @pricing{lookups("pricing", 30, 5053)}"

  records = requests(List.filled(100, request))
  expect screen_after("c", records).heading() == ["Corrected 2 of 4 clocks"]
  expect corrected(records) == ["pricing 5.00 s ahead", "db 4.99 s ahead"]
  expect first_level(records) == "catalog 50.0 ms, pricing 46.0 ms, own 4.0 ms"
}

// 200 requests whose search is recorded as starting 60 ms before the page did.
fn early_searches(lookup_count: Size) -> List<Record> {
  request = "web - 0 100000 @web, db web -60000 0 =search @db{lookups("web", lookup_count, 1)}"
  requests(List.filled(200, request))
}

test "a call that starts before its caller is moved, however many others fit" {
  expect first_level(early_searches(19)) == "search 60.0 ms, own 30.5 ms, lookup 9.5 ms"
  expect first_level(early_searches(30)) == "search 60.0 ms, own 25.0 ms, lookup 15.0 ms"

  clocks = screen_after("c", early_searches(19))
  expect clocks.heading() == ["Corrected 0 of 2 clocks, and moved 4,000 calls apart"]
  expect clocks.rows()[0] == "db varies 4,000 200 4,000"
}

test "if more than a twentieth start before their callers, it's the clock that's corrected" {
  clocks = screen_after("c", early_searches(18))
  expect clocks.heading() == ["Corrected 1 of 2 clocks"]
  expect clocks.rows()[0] == "db 70.8 ms behind 3,800 200 0"
}

test "one call that starts late doesn't move twenty that fit" {
  request = "web - 0 100000 @web, catalog web 1000 59000 @catalog, "
    + "db web 101000 106000 =write @db{lookups("web", 20, 62)}"

  expect moved(requests([request])) == []
  expect first_level(requests([request])) == "catalog 58.0 ms, own 32.0 ms, lookup 10.0 ms"
}

// The rest show where the clock rules give the wrong answer, as README.md warns. In truth the page
// waited for each of its calls in turn.
test "if the page's own clock is the bad one, a correction can hide a call" {
  records =
    requests_in_ms(["web - 5000 5100 @web, catalog web 1 51 @catalog, pricing web 52 98 @pricing"])

  // Every clock is as far out of place as the others, so the caller's is taken as right.
  expect corrected(records) == ["catalog 5.02 s behind", "pricing 4.98 s behind"]
  expect first_level(records) == "own 50.0 ms, catalog 50.0 ms"
}

test "timeouts on a bad clock can pull its calls onto the one before them" {
  on_time = "{page}, catalog web 1 51 @catalog, pricing web 5052 5098 @pricing"
  timed_out = "{page}, catalog web 1 51 @catalog, pricing web 5052 5130 @pricing"
  ten = requests_in_ms(List.filled(9, on_time) + [timed_out])
  expect corrected(ten) == ["pricing 5.04 s ahead"]
  expect first_level(ten) == "own 50.8 ms, pricing 49.2 ms"
}

test "timeouts can decide which way a bad clock moves" {
  fitting = List.filled(82, "{page}, pricing web 52 98 @pricing")
  early = List.filled(6, "{page}, pricing web -1 45 @pricing")
  timed_out = List.filled(12, "{page}, pricing web 52 144 @pricing")
  expect corrected(requests_in_ms(fitting + early)) == ["pricing 1.5 ms behind"]
  expect corrected(requests_in_ms(fitting + early + timed_out)) == ["pricing 48.0 ms ahead"]
}

test "a bad clock behind a gateway can hide a call" {
  web = "gateway - 0 100 @gate, web gateway 5001 5099 @web"
  records = requests_in_ms(["{web}, catalog web 2 52 @catalog, pricing web 53 99 @pricing"])
  expect corrected(records)
    == ["catalog 5.02 s behind", "gate 5.00 s behind", "pricing 4.97 s behind"]

  expect screen_after("\r\r", records).rows() == [
    "catalog catalog 50.0 ms 51% 100% 50.0 ms",
    "(own time) 48.0 ms 49%",
    "Hidden: 1 operation that held nothing up",
  ]
}

test "a clock that's reset partway hides a call in the requests that it was wrong for" {
  right = "{page}, catalog web 1 59 =item @cat-1, pricing web 60 99 =quote @price-1"
  ahead = "{page}, catalog web 1 59 =item @cat-1, pricing web 5060 5099 =quote @price-1"
  records = requests_in_ms(List.filled(50, right) + List.filled(50, ahead))
  expect screen_after("\r", records).rows() == [
    "pricing quote 39.0 ms 39% 100% 39.0 ms",
    "(own time) 32.0 ms 32%",
    "catalog item 29.0 ms 29% 50% 58.0 ms",
  ]

  clocks = screen_after("c", records)
  expect clocks.heading() == ["Corrected 0 of 3 clocks, and moved 50 calls apart"]
  expect clocks.rows()[0] == "price-1 varies 100 50 50"
}

test "a call that lacks its async mark can be moved inside its caller, and take the blame" {
  records = requests_in_ms(["{page}, catalog web 1 99 @cat-1, mail web 150 249 @mail-1"])
  expect first_level(records) == "mail 99.0 ms, own 1.0 ms"
}
