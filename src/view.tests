import extra/tui
import ./capture { Capture }
import ./driver { Digits, Driver, Extent, bare_escape, down, home_key, left, screen_after }
import ./groups
import ./records { Record }
import ./samples { shop }
import ./units

test "the groups are ranked by their total time" {
  screen = screen_after("", shop())
  expect screen.title() == "What the request waited for 17 calls in 4 requests"
  expect screen.heading() == []
  expect screen.column_titles() == "Page Services Requests Median Time Waited most for"
  expect screen.rows() == [
    "home +db 1 10.0 ms 53% 40% db db",
    "home the usual 4 2 2.0 ms 32% 50% ads ads",
    "cart the usual 4 1 3.0 ms 16% 67% cart cart",
  ]
}

test "the selected group's services are listed" {
  expect screen_after("", shop()).details().has("5 services: ads db home item price")
  expect screen_after(down + down, shop()).details().has("4 services: cart price rates tax")
}

test "a group opens on the calls that held up the answer" {
  screen = screen_after("\r", shop())
  expect screen.heading()
    == ["home home", "10.0 ms on the path (100% of the answer), on average over 1 request"]

  expect screen.column_titles() == "Call On path Share Held up Length"
  expect screen.rows_with_bars() == [
    "› item item 6.0 ms 60% ██████▌ 100% 6.0 ms",
    "price price 3.5 ms 35% ███▊ 100% 3.5 ms",
    "(own time) 500 µs 5% ▌",
    "Hidden: 1 operation that held nothing up",
  ]
}

test "a shows and hides the calls that held nothing up" {
  expect screen_after("\ra", shop()).rows_with_bars().has("ads ads - 9.0 ms")
  expect screen_after("\raa", shop()) == screen_after("\r", shop())
}

test "a call opens on the next level, and going back keeps the selection" {
  expect screen_after("\r\r", shop()).heading() == [
    "home home › item item",
    "6.0 ms on the path (60% of the answer), on average over 1 request",
  ]
  expect screen_after("\r\r", shop()).rows()[0].starts_with("db db 4.0 ms 67%")
  expect screen_after(down + "\r" + left, shop()) == screen_after(down, shop())
  expect screen_after("\r\r" + bare_escape, shop()) == screen_after("\r", shop())
}

// One group, in which only three requests call a from the page. It calls db twice in the first,
// once without waiting in the second, and never in the third.
fn uneven() -> List<Record> {
  samples.requests([
    "web - 0 400, a web 0 200, db1 a 0 80, db2 a 100 160",
    "web - 0 300, a web 0 100, db a 10 70 async",
    "web - 0 200, db web 0 40, a web 100 200",
    "web - 0 100, db web 0 20, a db 0 8",
  ])
}

test "On path and Held up are over all of the group's requests, and Length is for one call" {
  first = screen_after("\r", uneven())
  expect first.summary() == "250 µs on the path (100% of the answer), on average over 4 requests"
  expect first.rows()
    == ["(own time) 135 µs 54%", "› a a 100 µs 40% 75% 133 µs", "› db db 15 µs 6% 50% 30 µs"]

  second = screen_after("\r" + down + "\r" + down, uneven())
  expect second.summary() == "100 µs on the path (40% of the answer), on average over 4 requests"
  expect second.rows() == ["(own time) 65 µs 65%", "db db 35 µs 35% 25% 66 µs"]
  expect second.details() == ["db db: 3 calls in 2 requests. It held up 1, by 140 µs on average."]
  expect each(first, second).column_titles() == "Call On path Share Held up Length"
}

test "a keeps the selection on its row, or goes to the first if that's hidden" {
  expect screen_after("\r" + down + "aa", shop()) == screen_after("\r" + down, shop())

  on_ads = "\ra" + down.repeat(3)
  expect screen_after(on_ads, shop())
    .details()
    .has("ads ads: 1 call in 1 request. It held up none.")
  expect screen_after(on_ads + "a", shop()) == screen_after("\r", shop())
}

test "a call whose parent is missing is listed, and can be opened" {
  cart = down + down + "\r"
  expect screen_after(cart, shop()).rows_with_bars().has("› (parent missing) tax tax - 600 µs")

  inside = screen_after(cart + down + down + "\r", shop())
  expect inside.heading()[0] == "(parent missing) tax tax"
  expect inside.summary() == "600 µs on average over 1 request, not charged to the answer"
  expect inside.rows()[0].starts_with("rates rates 400 µs 67%")
}

test "r lists a group's requests, from the list of groups or from inside one" {
  listed = screen_after(down + "r", shop())
  expect listed.heading() == ["2 requests for home"]
  expect listed.rows_with_bars()[0].starts_with("r1 4 4.0 ms █")
  expect listed.rows_with_bars()[1].starts_with("r2 4 2.0 ms █")
  expect screen_after(down + "\rr", shop()) == listed
}

test "a timeline shows every call, and picks out the path" {
  screen = screen_after("r\r", shop())
  expect screen.heading() == ["r0: home in 10.0 ms"]
  expect screen.column_titles() == "Call Length On path █ critical path ─ running"
  expect screen.rows_with_bars() == [
    "home home 10.0 ms 10.0 ms ────────────────────────────█",
    "ads ads 9.0 ms - ───────────────────────────",
    "item item 6.0 ms 6.0 ms ███───────────███─",
    "db db 4.0 ms 4.0 ms ─███████████─",
    "price price 3.5 ms 3.5 ms ███████████",
  ]
}

test "a timeline says how far a call was moved" {
  expect screen_after("r\r" + down.repeat(3), shop())
    .text()
    .contains("db db (db) on x, from 1.0 ms. Moved 500.0 ms earlier to correct the clock.")

  expect screen_after("r\r" + down, samples.requests(["web - 1000 1100, db web 0 100 @x"]))
    .text()
    .contains("Moved 1.0 ms later")
}

test "a timeline gives a call's own time, unless it's a stray" {
  expect screen_after("r\r" + down + down, shop()).text().contains("Own time on the path: 2.0 ms.")
  expect not screen_after(down + down + "r\r" + down + down, shop()).text().contains("Own time")
}

test "a timeline picks out one call in each column, and never a stray" (
  first: samples.Messy,
  rest: List<samples.Messy>,
) {
  var records = [first.record()] + rest.first_items(15).map(call => call.record())
  for edit record in records { record.request = "r" }

  var driver = Driver(records, (140, 30))
  screen = driver.press("r\r")
  capture = driver.app.capture
  table_lines = screen.lines[screen.column_titles_at()..].map(line => line.char_list())
  rows = table_lines[1..1 + capture.call_count]

  // The bars run from the legend, in the row of titles, to all but the last two columns.
  left_edge = table_lines[0].find('█') else panic("there's a legend")
  expected = if capture.requests[0].duration() == 0 { 0 } else { 1 }
  for column in left_edge..138 { expect rows.count(row => row.get(column) == '█') == expected }

  first_stray = screen.rows()[1..].find_where(row => row.starts_with("("))
  if first_stray is some(at) { expect not rows[at + 1..].any(row => row.has('█')) }
}

test "a timeline shows a call whose parent is missing, and doesn't charge it" {
  shown = screen_after(down + down + "r\r" + down + down, shop())
  expect shown.rows_with_bars()[2].starts_with("(parent missing) tax tax 600 µs - ─")
  expect shown.rows_with_bars()[3].starts_with("rates rates 400 µs - ─")
  expect shown.text().contains("There's no record of its parent, lost.")
}

test "a request with no root says so" {
  records = samples.requests(["cart lost 0 500"])
  expect screen_after("\r", records).heading()[0] == "(parent missing) cart cart"

  shown = screen_after("r\r", records)
  expect shown.heading() == ["r0: (unknown page) in 500 µs"]
  expect shown.rows()[0].starts_with("(parent missing) cart")
}

// The load balancer that called these keeps no records.
fn lost_roots() -> List<Record> {
  samples.requests([
    "web lb 0 100000 =/product, catalog web 1000 91000 @cat-1",
    "web lb 0 100000 =/search, catalog web 1000 91000 @cat-1",
  ])
}

test "groups whose roots were lost are told apart by their first calls" {
  rows = screen_after("", lost_roots(), (120, 24)).rows()
  expect rows[0].starts_with("(unknown page) web /product the usual 2 ")
  expect rows[1].starts_with("(unknown page) web /search the usual 2 ")
  expect screen_after("", lost_roots()).details()[0] == "(unknown page) web /product: the usual 2"
  expect screen_after(down, lost_roots()).details()[0] == "(unknown page) web /search: the usual 2"
}

test "an unknown page's first call takes the room that there is, and a page's name doesn't" {
  name = "/" + "x".repeat(60)
  records = samples.requests(["web lb 0 9 ={name}", "web - 0 5 ={name}"])
  (wide, narrow) = (screen_after("", records, (200, 24)), screen_after("", records))
  expect wide.rows()[0].starts_with("(unknown page) web {name} the usual 1 1 9 µs 64% ")
  expect wide.rows()[1].starts_with("{name[..19]}… the usual 1 1 5 µs 36% ")
  expect narrow.rows()[0].starts_with("(unknown page) web … the usual 1 1 9 µs 64% ")
}

test "the lines under the table give all that sets a group apart, so no two read the same" (
  first: samples.Messy,
  rest: List<samples.Messy>,
) {
  records = [first.record()] + rest.map(call => call.record())
  capture = Capture(records)
  var seen = Set<Text>()
  for row, group in groups.find(capture.requests, Filter {}.apply(capture.requests).chosen) {
    details = screen_after(down.repeat(row), records).details().join("\n")
    request = capture.requests[group.members[0]]
    call = request.main_call().record
    expect details.contains(request.page()) and details.contains("{call.service} {call.operation}")
    expect request.calls.all(other => details.contains(other.record.service))
    expect seen.add(details)
  }
}

test "requests whose roots were lost are one page, whatever their first calls" {
  expect screen_after("p", lost_roots()).dialog().has("(unknown page) 2")
  expect screen_after("p" + down + "\r", lost_roots()).filter().ends_with(" 2 requests")
  expect screen_after("w", lost_roots()).summary().starts_with("2 chosen")
}

test "p narrows to one page, and widens again" {
  cart = "p" + down + down + "\r"
  expect screen_after("", shop()).filter() == "All pages · any duration · 4 requests"
  expect screen_after(cart, shop()).filter() == "cart · any duration · 1 request"
  expect screen_after(cart, shop()).rows() == ["cart the usual 4 1 3.0 ms 100% 67% cart cart"]
  expect screen_after(cart + "p\r", shop()).filter() == screen_after(cart, shop()).filter()
  expect screen_after(cart + "p" + home_key + "\r", shop()).filter()
    == screen_after("", shop()).filter()
}

// Returns what's inside the borders of the dialog that lists these pages, after some keys.
fn page_dialog(names: [Text], keys: Str, size: (Int, Int)) -> List<Text> {
  root = samples.request("r", "web - 0 9")[0]
  records =
    List.filled_by(names.size, at => Record { ..root, request: "r{at}", operation: names[at] })
  screen_after("p{keys}", records, size).dialog()
}

test "p lists long names whole, if the terminal has room" {
  stem = "/api/v2/marketplace/storefront/products/\{id}"
  expect page_dialog(["{stem}/reviews", "{stem}/offers"], "", (each(80, 200), 24)) == [
    "Page Requests",
    "All pages 2",
    "{stem}/offers 1",
    "{stem}/reviews 1",
    "enter choose escape cancel",
  ]
}

test "p gives the selected name in full if the list cuts it, and Enter chooses that page" {
  names = ["a", "b"].map(last => "/" + "x".repeat(118) + last)
  at = each(0, 1)
  keys = down.repeat(at + 1)
  expect page_dialog(names, keys, (80, 24)).join("").contains(names[at])

  requests = names.map(name => "web - 0 9 ={name}")
  expect screen_after("p{keys}\r", samples.requests(requests), (200, 24)).filter()
    == "{names[at]} · any duration · 1 request"
}

test "the list of pages gives up all but one row for the selected name, which is then cut" {
  others = List.filled_by(20, at => "/z{at}")
  longest = "/" + "x".repeat(19 * 76 - 1)
  expect page_dialog([longest] + others, down, (80, 24))[2..21].join("") == longest

  rows = page_dialog([longest + "x"] + others, down, (80, 24))
  expect rows[1].starts_with("/xxx") and rows[20].ends_with("x…")
  expect rows[21..] == ["enter choose escape cancel"]
}

type NameLength = Int where 0 <= it <= 250
type Width = Int where 40 <= it <= 220
type Height = Int where 20 <= it <= 40

// The dialog's borders, its count and its scroll bar take 14 columns.
test "p lists each name whole that the terminal has room for, and the selected one in any case" (
  first: NameLength,
  rest: List<NameLength>,
  is_wide: Bool,
  choice: u8,
  size: (Width, Height),
) {
  lengths = [first] + rest.first_items(20)
  names = List.filled_by(lengths.size, at => {
    "{at.zero_pad(2)}{(if is_wide { "商" } else { "/x" }).repeat(lengths[at] / 2)}."
  })

  at = choice % names.size
  rows = page_dialog(names, down.repeat(at + 1), size)
  expect rows.join("").contains(names[at]) and rows.last() == "enter choose escape cancel"
  for name in names {
    if rows.first_where(row => row.starts_with(name[..2])) is some(row) {
      expect row.starts_with(name) or tui.display_width(name) > size.0 - 14
    }
  }
}

test "d narrows to a range, and a group then has only the requests in it" {
  expect screen_after("d3ms-4ms\r", shop()).filter() == "All pages · 3.0 ms to 4.0 ms · 2 requests"
  expect screen_after("d3ms-4ms\r", shop()).rows()[0].starts_with("home the usual 4 1 4.0 ms")
  expect screen_after("d3ms-4ms\r\r", shop()).summary().starts_with("4.0 ms on the path")
  expect screen_after("d3ms\rd\r", shop()).filter() == screen_after("", shop()).filter()
}

test "a mistyped range is explained, and Escape changes nothing" {
  expect screen_after("dquick\r", shop()).text().contains("A time is a number with us, ms or s")
  expect screen_after(each("dquick\r", "d3ms", "p" + down) + bare_escape, shop())
    == screen_after("", shop())
}

test "s steps through the slowest requests" {
  expect screen_after("s", shop()).filter()
    == "All pages · slowest 50%, 4.0 ms or more · 2 requests"
  expect screen_after("ssss", shop()).filter()
    == "All pages · slowest 1%, 10.0 ms or more · 1 request"
  expect screen_after("sssss", shop()).filter() == screen_after("", shop()).filter()
}

test "narrowing by page keeps the durations, and narrowing by duration keeps the page" {
  home = "p" + down + "\r"
  expect screen_after(each(home + "d3ms-4ms\r", "d3ms-4ms\r" + home), shop()).filter()
    == "home · 3.0 ms to 4.0 ms · 1 request"
  expect screen_after(each(home + "s", "s" + home), shop()).filter()
    == "home · slowest 50%, 4.0 ms or more · 2 requests"
}

test "when nothing matches, it says so and there's nothing to open" {
  expect screen_after("d1s\r", shop()).body()[0].starts_with("No request matches.")
  expect screen_after("d1s\r\rr", shop()) == screen_after("d1s\r", shop())
}

test "c lists the clocks, with the largest correction first" {
  screen = screen_after("c", shop())
  expect screen.heading() == ["Corrected 1 of 2 clocks"]
  expect screen.column_titles() == "Machine Clock Calls Out of place Moved apart"
  expect screen.rows() == ["x 500.0 ms ahead 1 1 0", "main left alone 1 1 0"]

  behind = samples.requests(["web - 1000 1100, db web 0 100 @x"])
  expect screen_after("c", behind).rows()[0] == "x 1.0 ms behind 1 1 0"
  expect screen_after("c", samples.requests(["web - 0 9"])).rows() == ["main no evidence 0 0 0"]
}

// A request whose page runs from 0 to 100 ms, and makes these calls. Each is written as "SERVICE
// START END", in milliseconds, and perhaps "async". Each service has a machine of its own.
fn page(calls: [Str]) -> Text {
  written = calls.map(call => {
    words = call.words().list()
    ", {words[0]} web {words[1]}000 {words[2]}000 @{words[0]} {words[3..].join(" ")}"
  })

  "web - 0 100000 @web" + written.join("")
}

// Returns the name and the time of each row on the first level that held the page up.
fn first_level(requests: [Text]) -> Text {
  rows = screen_after("\r", samples.requests(requests)).rows().filter(row => row.contains("%"))
  rows
    .map(row => row.trim_prefix("› ").words().list()[1..4].join(" ").replace("time)", "own"))
    .join(", ")
}

// Returns each clock that was corrected, and by how much.
fn corrected(requests: [Text]) -> List<Text> {
  screen_after("c", samples.requests(requests))
    .rows()
    .filter(row => row.contains(" ahead ") or row.contains(" behind "))
    .map(row => row.words().list()[..4].join(" "))
}

// Returns each call that was moved, and by how many microseconds.
fn moved(request: Str) -> List<Text> {
  Capture(samples.requests([request])).requests[0].calls
    .filter(call => call.shift != 0)
    .map(call => "{call.record.service} by {call.shift}")
}

test "timeouts aren't taken for a bad clock, even if every request has one" {
  on_time = page(["catalog 1 59", "pricing 60 99"])
  timed_out = page(["catalog 1 59", "pricing 60 140"])
  ten = List.filled(9, on_time) + [timed_out]
  expect corrected(ten) == [] and corrected([timed_out]) == []
  expect first_level(ten) == "catalog 58.0 ms, pricing 39.1 ms, own 2.9 ms"
  expect first_level([timed_out]) == "catalog 58.0 ms, pricing 40.0 ms, own 2.0 ms"
}

test "a call that timed out is still counted as out of place" {
  expect screen_after("c", samples.requests([page(["pricing 60 140"])])).rows()[0]
    == "pricing left alone 1 1 0"
}

test "a corrected call doesn't land on the call before it, or the one after it" {
  ahead = page(["catalog 1 51", "pricing 5052 5098"])
  behind = page(["catalog -4999 -4949", "pricing 52 98"])
  with_async = page(["catalog 1 51", "pricing 5052 5098", "analytics 53 353 async"])
  expect first_level([each(ahead, behind, with_async)])
    == "catalog 50.0 ms, pricing 46.0 ms, own 4.0 ms"

  expect moved(ahead) == ["pricing by -5001000"] and moved(with_async) == ["pricing by -5001000"]
  expect moved(behind) == ["catalog by 5001000"]
}

test "a call is centered if every shift that fits overlaps its sibling" {
  crowded = page(["catalog 1 99", "pricing 5001 5041"])
  expect moved(crowded) == ["pricing by -4971000"]
  expect first_level([crowded]) == "catalog 98.0 ms, own 2.0 ms"
}

test "a call isn't moved more than twice the least to clear its sibling" {
  early = page(["catalog 1 31", "pricing -2 8"])
  expect moved(early) == ["pricing by 4000"]
  expect first_level([early]) == "own 70.0 ms, catalog 30.0 ms"
}

// The next two show where the clock rules give the wrong answer, as README.md warns. In truth the
// page waited 50 ms for the catalog, and then for pricing.
test "if the page's own clock is the bad one, a correction can hide a call" {
  request: Text = "web - 5000000 5100000 @web, catalog web 1000 51000 @catalog, "
    + "pricing web 52000 98000 @pricing"

  // Every clock is as far out of place as the others, so the caller's is taken as right.
  expect corrected([request]) == ["catalog 5.02 s behind", "pricing 4.98 s behind"]
  expect first_level([request]) == "own 50.0 ms, catalog 50.0 ms"
}

test "timeouts on a bad clock can pull its calls onto the one before them" {
  on_time = page(["catalog 1 51", "pricing 5052 5098"])
  timed_out = page(["catalog 1 51", "pricing 5052 5130"])
  ten = List.filled(9, on_time) + [timed_out]
  expect corrected(ten) == ["pricing 5.04 s ahead"]
  expect first_level(ten) == "own 50.8 ms, pricing 49.2 ms"
}

test "timeouts can decide which way a bad clock moves" {
  fitting = List.filled(82, page(["pricing 52 98"]))
  early = List.filled(6, page(["pricing -1 45"]))
  timed_out = List.filled(12, page(["pricing 52 144"]))
  expect corrected(fitting + early) == ["pricing 1.5 ms behind"]
  expect corrected(fitting + early + timed_out) == ["pricing 48.0 ms ahead"]
}

test "a call that was given up on is charged throughout, if it outlasts its fallback" {
  expect first_level([page(["pricing 1 140", "fallback 50 99"])]) == "pricing 99.0 ms, own 1.0 ms"
}

test "a filter for slow requests can miss one whose root was lost" {
  expect screen_after("d80ms\r", samples.requests(["a lost 0 50000, b lost 50000 100000"]))
    .filter()
    .ends_with(" 0 requests")
}

// 100 requests that each call pricing from 30 to 70 ms. Its clock is `usual` ms ahead, or `odd` in
// three of them. With `has_more`, pricing calls a cache on its own machine, and the page calls ads.
fn pricing_requests(usual: Int, odd: Int, has_more: Bool = false) -> List<Text> {
  List.filled_by(100, at => {
    start = 30_000 + 1000 * if at < 3 { odd } else { usual }
    var text = "web - 0 100000 @web-1, pricing web {start} {start + 40_000} @pricing-1"
    if has_more {
      text.add(", cache pricing {start + 1000} {start + 11_000} @pricing-1")
      text.add(", ads web 1000 11000 @ads-1")
    }

    text
  })
}

// Returns the heading and the rows of the list of clocks, after these keys have set a filter.
fn clock_list_for(requests: [Text], keys: Str = "") -> List<Text> {
  screen = screen_after(keys + "c", samples.requests(requests))
  screen.heading() + screen.rows()
}

test "a clock varies if it has no correction but calls were moved, whatever the filter is" {
  expect clock_list_for(pricing_requests(0, 5000), each("", "ssss", "d1s\r", "p" + down + "\r"))
    == [
      "Corrected 0 of 2 clocks, and moved 3 calls apart",
      "pricing-1 varies 100 3 3",
      "web-1 left alone 100 3 0",
    ]
}

test "a call that only moved along with its caller is moved apart too" {
  expect clock_list_for(pricing_requests(0, 5000, has_more: true)) == [
    "Corrected 0 of 3 clocks, and moved 6 calls apart",
    "pricing-1 varies 100 3 6",
    "ads-1 left alone 100 0 0",
    "web-1 left alone 200 3 0",
  ]
}

test "on a corrected clock, only the calls with another shift are moved apart" {
  expect clock_list_for(pricing_requests(5000, 10_000)) == [
    "Corrected 1 of 2 clocks, and moved 3 calls apart",
    "pricing-1 5.00 s ahead 100 100 3",
    "web-1 left alone 100 100 0",
  ]

  expect clock_list_for(pricing_requests(5000, 5000))
    == ["Corrected 1 of 2 clocks", "pricing-1 5.00 s ahead 100 100 0", "web-1 left alone 100 100 0"]
}

test "async calls and calls in strays are moved apart too, and the most come first" {
  steady: Text = "web - 0 100 @w, a web 1 99 @x, b web 1 99 @y"
  with_async: Text = "web - 0 100 @w, b web 530 570 @y, mail web 600 900 @y async"
  with_stray: Text = "web - 0 100 @w, lost gone 0 100 @w, a lost 530 570 @x"
  expect clock_list_for([steady, with_async, with_stray]) == [
    "Corrected 0 of 3 clocks, and moved 3 calls apart",
    "y varies 2 1 2",
    "x varies 2 1 1",
    "w left alone 4 2 0",
  ]

  expect clock_list_for([steady, with_stray])[0]
    == "Corrected 0 of 3 clocks, and moved 1 call apart"
}

test "a correction comes before any number of calls moved apart" {
  requests = pricing_requests(0, 5000) + ["web - 0 100 @web-1, tax web -1 99 @tax-1"]
  expect clock_list_for(requests)[1..3] == ["tax-1 1 µs behind 1 1 0", "pricing-1 varies 100 3 3"]
}

// 1,000 requests in which the page calls the catalog and then pricing, which calls the database.
// Just once, the catalog calls the database too, and that call starts after the catalog has ended.
fn with_one_late_call(timeouts: Size, more_calls: Str = "") -> List<Text> {
  List.filled_by(1000, at => {
    pricing_end = if 0 < at <= timeouts { 125_000 } else { 95_000 }
    late: Str = if at == 0 { ", db2 catalog 42000 72000 @db-1" } else { "" }
    "web - 0 100000 @web-1, catalog web 1000 41000 @cat-1, pricing web 45000 {pricing_end} "
      + "@price-1, db pricing 47000 92000 @db-1{late}{more_calls}"
  })
}

test "one late call doesn't move right clocks in every request" {
  requests = with_one_late_call(timeouts: 2)
  expect clock_list_for(requests)[0] == "Corrected 0 of 4 clocks, and moved 1 call apart"
  expect first_level(requests) == "pricing 50.0 ms, catalog 40.0 ms, own 10.0 ms"
}

test "one late call doesn't move a right clock beside a bad one" {
  requests = with_one_late_call(timeouts: 0, more_calls: ", ads web 5002000 5002500 @ads-1")
  expect corrected(requests) == ["ads-1 4.96 s ahead"]
  expect first_level(requests) == "pricing 50.0 ms, catalog 40.0 ms, own 9.5 ms, ads 500 µs"
}

test "machines that share a bad clock are corrected, though nearly all of their calls agree" {
  queries = List.filled_by(30, at => ", db{at} pricing {5053 + at}000 {5053 + at}500 @db")
  requests = List.filled(100, page(["catalog 1 51", "pricing 5052 5098"]) + queries.join(""))
  expect clock_list_for(requests)[0] == "Corrected 2 of 4 clocks"
  expect corrected(requests) == ["pricing 5.00 s ahead", "db 4.99 s ahead"]
  expect first_level(requests) == "catalog 50.0 ms, pricing 46.0 ms, own 4.0 ms"
}

// This many lookups of 0.5 ms, a millisecond apart.
fn lookups(count: Size, first_ms: Int) -> Text {
  List
    .filled_by(count, at => ", db{at} web {first_ms + at}000 {first_ms + at}500 =lookup @db")
    .join("")
}

// 200 requests whose search is recorded as starting 60 ms before the page did.
fn early_searches(lookup_count: Size) -> List<Text> {
  List.filled(200, page(["db -60 0 =search"]) + lookups(lookup_count, 1))
}

test "a call that starts before its caller is moved, however many others fit" {
  expect first_level(early_searches(19)) == "search 60.0 ms, own 30.5 ms, lookup 9.5 ms"
  expect first_level(early_searches(30)) == "search 60.0 ms, own 25.0 ms, lookup 15.0 ms"
  expect clock_list_for(early_searches(19))[..2]
    == ["Corrected 0 of 2 clocks, and moved 4,000 calls apart", "db varies 4,000 200 4,000"]
}

test "if more than a twentieth start before their callers, it's the clock that's corrected" {
  expect clock_list_for(early_searches(18))[..2]
    == ["Corrected 1 of 2 clocks", "db 70.8 ms behind 3,800 200 0"]
}

test "one call that starts late doesn't move twenty that fit" {
  request = page(["catalog 1 59", "db 101 106 =write"]) + lookups(20, 62)
  expect moved(request) == []
  expect first_level([request]) == "catalog 58.0 ms, own 32.0 ms, lookup 10.0 ms"
}

test "the note below the clocks explains the last column, and fits" {
  expect screen_after("c", shop())
    .text()
    .contains("Moved apart counts a machine's calls whose final shift differs from its correction.")
}

// The list is worked out here from where each call ended up. The steady and drifted requests
// often disagree about a clock, so that a call is moved apart even if there are few messy ones.
test "the list of clocks accounts for every call's shift" (
  messy: List<samples.Messy>,
  drifted: (samples.Few, samples.Few, samples.Instant),
) {
  (from, to, start) = drifted
  steady = "web - 0 30 @m{from}, a web 0 30 @m{to}"
  records = messy.map(call => call.record())
    + samples.request("steady", steady)
    + samples.request("drifted", "web - 0 30 @m{from}, a web {start} {start + 9} @m{to}")

  capture = Capture(records)
  calls = capture.requests.flat_map(request => request.calls)
  ranked = calls
    .group_by(call => copy call.record.machine)
    .map((machine, own) => {
      clock = capture.corrections.first_where(clock => clock.machine == machine)
        else panic("every machine is listed")
      (-clock.shift.abs(), -own.count(call => call.shift != clock.shift), copy machine)
    })
    .sorted()

  screen = screen_after("c", records)
  for at, (size, apart, machine) in ranked {
    row = screen.rows()[at]
    expect row.starts_with("{machine} ") and row.ends_with(" {-apart}")
    expect row.contains(" {units.time(-size)} ") == (size != 0)
    expect row.contains(" varies ") == (size == 0 and apart != 0)
  }

  total = -ranked.sum(clock => clock.1)
  note: Text = if total == 0 { "" } else { ", and moved {total.with_noun("call", "calls")} apart" }
  expect screen.heading()[0].ends_with("of {ranked.size.with_noun("clock", "clocks")}{note}")
}

test "the title counts the records that were copies" {
  expect screen_after("", samples.requests(["web - 0 9, web - 0 9"]))
    .title()
    .ends_with("1 call in 1 request (1 copy ignored)")
}

test "a long time keeps its unit, and a clock that was reset to 1970 says which way it's out" {
  expect screen_after("", samples.requests(["web - 0 1234567000"]))
    .rows()[0]
    .contains(" 1234.57 s ")
  expect screen_after("c", samples.requests([
    "web - 1800000000000000 1800000000000100, db web 0 100 @x",
  ])).rows()[0] == "x 1800000000.00 s behind 1 1 0"
}

test "every table shows a time of any size in full" (digits: Digits) {
  length = 10.pow(digits) - 1
  records = samples.requests(["web - 0 {length}, db web {2 * length} {3 * length} @x"])
  time = units.time(length)
  expect screen_after("", records).rows()[0].starts_with("web the usual 2 1 {time} 100% ")
  expect screen_after("\r", records).rows()[0] == "db db {time} 100% 100% {time}"
  expect screen_after("r", records).rows()[0] == "r0 2 {time}"
  expect screen_after("r\r", records).rows_with_bars()[1].replace("█", "").trim()
    == "db db {time} {time}"
  expect screen_after("c", records).rows()[0] == "x {units.time(2 * length)} ahead 1 1 0"
}

test "the title gives way to the counts" {
  records = samples.requests(List.filled(1000, "web - 0 9"))
  expect screen_after("", records + records)
    .title()
    .ends_with("1,000 calls in 1,000 requests (1,000 copies ignored)")
}

test "the histogram spans all of the page's requests, whatever range is chosen" {
  expect screen_after(each("", "d4ms\r"), shop()).histogram()
    == ["█ █ █ █", "█ █ █ █", "2.0 ms durations, on a log scale 10.0 ms"]
}

test "a short terminal gives its rows to the groups" {
  screen = screen_after("", shop(), (80, 12))
  expect screen.text().contains("cart cart") and screen.histogram() == []
}

test "no keys or clicks break any screen, at any size" (
  first: samples.Messy,
  rest: List<samples.Messy>,
  choices: List<u8>,
  size: (Extent, Extent),
) {
  var driver = Driver([first.record()] + rest.map(call => call.record()), size)
  _ = driver.press("")
  for choice in choices.first_items(60) { driver.press_any(choice) }
}

test "every call is on its request's timeline" (first: samples.Messy, rest: List<samples.Messy>) {
  records = [first.record()] + rest.first_items(30).map(call => call.record())
  capture = Capture(records)
  var seen = 0
  for group_row, group in groups.find(capture.requests, Filter {}.apply(capture.requests).chosen) {
    for request_row in 0..group.members.size {
      keys = down.repeat(group_row) + "r" + down.repeat(request_row) + "\r"
      seen += screen_after(keys, records, (140, 45))
        .rows()
        .count(row => row.contains(" op") and row.contains(" µs "))
    }
  }

  expect seen == capture.call_count
}

// Returns the number before the first "µs" on a line.
fn micros_on(line: Str) -> Int {
  line.cut_text(" µs").0.words().last()?.to_int() else panic("there's no time in {line}")
}

// Checks the level that these keys lead to, and opens each row that's marked as having more.
// Returns the service of each call that has a row on those levels.
fn walk_levels(records: [Record], keys: Str, opened: Int?) -> List<Text> {
  screen = screen_after(keys, records, (140, 30))
  rows = screen.rows()

  // A row that has no share shows no time on the path, but only a length.
  whole = micros_on(screen.summary())
  expect rows.filter(row => row.contains("%")).sum(row => micros_on(row)) == whole
  expect opened is none or opened == whole

  var found = List<Text>()
  for at, row in rows {
    if row.words().first_where(word => word.starts_with("call")) is some(name) { found.push(name) }
    if row.starts_with("›") {
      time: Int? = if row.contains("%") {
        micros_on(row)
      } else if row.contains("(") {
        none
      } else {
        0
      }

      found.append(walk_levels(records, keys + down.repeat(at) + "\r", time))
    }
  }

  found
}

// With one request, times under a millisecond and a service for each call, nothing is averaged,
// rounded or merged.
test "on the screens, each level adds up, and every call can be opened down to" (
  first: samples.Messy,
  rest: List<samples.Messy>,
) {
  var records = [first.record()] + rest.first_items(11).map(call => call.record())
  for at, edit record in records {
    record.request = "r"
    record.service = "call{at}"
  }

  main = Capture(records).requests[0].main_call().record
  found = walk_levels(records, "\ra", main.duration_us) + [Text(main.service)]
  expect found.sorted() == records.map(record => Text(record.service)).sorted()
}

test "a trail that's too long keeps its end" {
  (long, longer) = ("a".repeat(20), "b".repeat(20))
  records = samples.requests(["{long} - 0 90, {longer} {long} 0 90, db {longer} 1 2"])
  trail = screen_after("\r\r", records).heading()[0]
  expect trail.starts_with("…aaa") and trail.ends_with(" › {longer} {longer}")
}
