import extra/tui
import ./capture { Capture }
import ./driver { Digits, Driver, Extent, bare_escape, down, home_key, left, screen_after }
import ./groups
import ./records { Record }
import ./samples { shop }
import ./units

test "the groups are ranked by their total time" {
  screen = screen_after("", shop())
  expect screen.title() == "What the request waited for 17 calls in 4 requests"
  expect screen.heading() == []
  expect screen.column_titles() == "Page Services Requests Median Time Waited most for"
  expect screen.rows() == [
    "home +db 1 10.0 ms 53% 40% db db",
    "home the usual 4 2 2.0 ms 32% 50% ads ads",
    "cart the usual 4 1 3.0 ms 16% 67% cart cart",
  ]
}

test "the selected group's services are listed" {
  expect screen_after("", shop()).details().has("5 services: ads db home item price")
  expect screen_after(down + down, shop()).details().has("4 services: cart price rates tax")
}

test "a group opens on the calls that held up the answer" {
  screen = screen_after("\r", shop())
  expect screen.heading()
    == ["home home", "10.0 ms on the path (100% of the answer), on average over 1 request"]

  expect screen.column_titles() == "Call On path Share Held up Length"
  expect screen.rows_with_bars() == [
    "› item item 6.0 ms 60% ██████▌ 100% 6.0 ms",
    "price price 3.5 ms 35% ███▊ 100% 3.5 ms",
    "(own time) 500 µs 5% ▌",
    "Hidden: 1 operation that held nothing up",
  ]
}

test "a shows and hides the calls that held nothing up" {
  expect screen_after("\ra", shop()).rows_with_bars().has("ads ads - 9.0 ms")
  expect screen_after("\raa", shop()) == screen_after("\r", shop())
}

test "a call opens on the next level, and going back keeps the selection" {
  expect screen_after("\r\r", shop()).heading() == [
    "home home › item item",
    "6.0 ms on the path (60% of the answer), on average over 1 request",
  ]
  expect screen_after("\r\r", shop()).rows()[0].starts_with("db db 4.0 ms 67%")
  expect screen_after(down + "\r" + left, shop()) == screen_after(down, shop())
  expect screen_after("\r\r" + bare_escape, shop()) == screen_after("\r", shop())
}

// One group, in which only three requests call a from the page. It calls db twice in the first,
// once without waiting in the second, and never in the third.
fn uneven() -> List<Record> {
  samples.requests([
    "web - 0 400, a web 0 200, db1 a 0 80, db2 a 100 160",
    "web - 0 300, a web 0 100, db a 10 70 async",
    "web - 0 200, db web 0 40, a web 100 200",
    "web - 0 100, db web 0 20, a db 0 8",
  ])
}

test "On path and Held up are over all of the group's requests, and Length is for one call" {
  first = screen_after("\r", uneven())
  expect first.summary() == "250 µs on the path (100% of the answer), on average over 4 requests"
  expect first.rows()
    == ["(own time) 135 µs 54%", "› a a 100 µs 40% 75% 133 µs", "› db db 15 µs 6% 50% 30 µs"]

  second = screen_after("\r" + down + "\r" + down, uneven())
  expect second.summary() == "100 µs on the path (40% of the answer), on average over 4 requests"
  expect second.rows() == ["(own time) 65 µs 65%", "db db 35 µs 35% 25% 66 µs"]
  expect second.details() == ["db db: 3 calls in 2 requests. It held up 1, by 140 µs on average."]
  expect each(first, second).column_titles() == "Call On path Share Held up Length"
}

test "a keeps the selection on its row, or goes to the first if that's hidden" {
  expect screen_after("\r" + down + "aa", shop()) == screen_after("\r" + down, shop())

  on_ads = "\ra" + down.repeat(3)
  expect screen_after(on_ads, shop())
    .details()
    .has("ads ads: 1 call in 1 request. It held up none.")
  expect screen_after(on_ads + "a", shop()) == screen_after("\r", shop())
}

test "a call whose parent is missing is listed, and can be opened" {
  cart = down + down + "\r"
  expect screen_after(cart, shop()).rows_with_bars().has("› (parent missing) tax tax - 600 µs")

  inside = screen_after(cart + down + down + "\r", shop())
  expect inside.heading()[0] == "(parent missing) tax tax"
  expect inside.summary() == "600 µs on average over 1 request, not charged to the answer"
  expect inside.rows()[0].starts_with("rates rates 400 µs 67%")
}

test "r lists a group's requests, from the list of groups or from inside one" {
  listed = screen_after(down + "r", shop())
  expect listed.heading() == ["2 requests for home"]
  expect listed.rows_with_bars()[0].starts_with("r1 4 4.0 ms █")
  expect listed.rows_with_bars()[1].starts_with("r2 4 2.0 ms █")
  expect screen_after(down + "\rr", shop()) == listed
}

test "a timeline shows every call, and picks out the path" {
  screen = screen_after("r\r", shop())
  expect screen.heading() == ["r0: home in 10.0 ms"]
  expect screen.column_titles() == "Call Length On path █ critical path ─ running"
  expect screen.rows_with_bars() == [
    "home home 10.0 ms 10.0 ms ────────────────────────────█",
    "ads ads 9.0 ms - ───────────────────────────",
    "item item 6.0 ms 6.0 ms ███───────────███─",
    "db db 4.0 ms 4.0 ms ─███████████─",
    "price price 3.5 ms 3.5 ms ███████████",
  ]
}

test "a timeline says how far a call was moved" {
  expect screen_after("r\r" + down.repeat(3), shop())
    .text()
    .contains("db db (db) on x, from 1.0 ms. Moved 500.0 ms earlier to correct the clock.")

  expect screen_after("r\r" + down, samples.requests(["web - 1000 1100, db web 0 100 @x"]))
    .text()
    .contains("Moved 1.0 ms later")
}

test "a timeline gives a call's own time, unless it's a stray" {
  expect screen_after("r\r" + down + down, shop()).text().contains("Own time on the path: 2.0 ms.")
  expect not screen_after(down + down + "r\r" + down + down, shop()).text().contains("Own time")
}

test "a timeline picks out one call in each column, and never a stray" (
  first: samples.Messy,
  rest: List<samples.Messy>,
) {
  var records = [first.record()] + rest.first_items(15).map(call => call.record())
  for edit record in records { record.request = "r" }

  var driver = Driver(records, (140, 30))
  screen = driver.press("r\r")
  capture = driver.app.capture
  table_lines = screen.lines[screen.column_titles_at()..].map(line => line.char_list())
  rows = table_lines[1..1 + capture.call_count]

  // The bars run from the legend, in the row of titles, to all but the last two columns.
  left_edge = table_lines[0].find('█') else panic("there's a legend")
  expected = if capture.requests[0].duration() == 0 { 0 } else { 1 }
  for column in left_edge..138 { expect rows.count(row => row.get(column) == '█') == expected }

  first_stray = screen.rows()[1..].find_where(row => row.starts_with("("))
  if first_stray is some(at) { expect not rows[at + 1..].any(row => row.has('█')) }
}

test "a timeline shows a call whose parent is missing, and doesn't charge it" {
  shown = screen_after(down + down + "r\r" + down + down, shop())
  expect shown.rows_with_bars()[2].starts_with("(parent missing) tax tax 600 µs - ─")
  expect shown.rows_with_bars()[3].starts_with("rates rates 400 µs - ─")
  expect shown.text().contains("There's no record of its parent, lost.")
}

test "a request with no root says so" {
  records = samples.requests(["cart lost 0 500"])
  expect screen_after("\r", records).heading()[0] == "(parent missing) cart cart"

  shown = screen_after("r\r", records)
  expect shown.heading() == ["r0: (unknown page) in 500 µs"]
  expect shown.rows()[0].starts_with("(parent missing) cart")
}

// The load balancer that called these keeps no records.
fn lost_roots() -> List<Record> {
  samples.requests([
    "web lb 0 100000 =/product, catalog web 1000 91000 @cat-1",
    "web lb 0 100000 =/search, catalog web 1000 91000 @cat-1",
  ])
}

test "groups whose roots were lost are told apart by their first calls" {
  rows = screen_after("", lost_roots(), (120, 24)).rows()
  expect rows[0].starts_with("(unknown page) web /product the usual 2 ")
  expect rows[1].starts_with("(unknown page) web /search the usual 2 ")
  expect screen_after("", lost_roots()).details()[0] == "(unknown page) web /product: the usual 2"
  expect screen_after(down, lost_roots()).details()[0] == "(unknown page) web /search: the usual 2"
}

test "an unknown page's first call takes the room that there is, and a page's name doesn't" {
  name = "/" + "x".repeat(60)
  records = samples.requests(["web lb 0 9 ={name}", "web - 0 5 ={name}"])
  (wide, narrow) = (screen_after("", records, (200, 24)), screen_after("", records))
  expect wide.rows()[0].starts_with("(unknown page) web {name} the usual 1 1 9 µs 64% ")
  expect wide.rows()[1].starts_with("{name[..19]}… the usual 1 1 5 µs 36% ")
  expect narrow.rows()[0].starts_with("(unknown page) web … the usual 1 1 9 µs 64% ")
}

test "the lines under the table give all that sets a group apart, so no two read the same" (
  first: samples.Messy,
  rest: List<samples.Messy>,
) {
  records = [first.record()] + rest.map(call => call.record())
  capture = Capture(records)
  var seen = Set<Text>()
  for row, group in groups.find(capture.requests, Filter {}.apply(capture.requests).chosen) {
    details = screen_after(down.repeat(row), records).details().join("\n")
    request = capture.requests[group.members[0]]
    call = request.main_call().record
    expect details.contains(request.page()) and details.contains("{call.service} {call.operation}")
    expect request.calls.all(other => details.contains(other.record.service))
    expect seen.add(details)
  }
}

test "requests whose roots were lost are one page, whatever their first calls" {
  expect screen_after("p", lost_roots()).dialog().has("(unknown page) 2")
  expect screen_after("p" + down + "\r", lost_roots()).filter().ends_with(" 2 requests")
  expect screen_after("w", lost_roots()).summary().starts_with("2 chosen")
}

test "p narrows to one page, and widens again" {
  cart = "p" + down + down + "\r"
  expect screen_after("", shop()).filter() == "All pages · any duration · 4 requests"
  expect screen_after(cart, shop()).filter() == "cart · any duration · 1 request"
  expect screen_after(cart, shop()).rows() == ["cart the usual 4 1 3.0 ms 100% 67% cart cart"]
  expect screen_after(cart + "p\r", shop()).filter() == screen_after(cart, shop()).filter()
  expect screen_after(cart + "p" + home_key + "\r", shop()).filter()
    == screen_after("", shop()).filter()
}

// Returns what's inside the borders of the dialog that lists these pages, after some keys.
fn page_dialog(names: [Text], keys: Str, size: (Int, Int)) -> List<Text> {
  root = samples.request("r", "web - 0 9")[0]
  records =
    List.filled_by(names.size, at => Record { ..root, request: "r{at}", operation: names[at] })
  screen_after("p{keys}", records, size).dialog()
}

test "p lists long names whole, if the terminal has room" {
  stem = "/api/v2/marketplace/storefront/products/\{id}"
  expect page_dialog(["{stem}/reviews", "{stem}/offers"], "", (each(80, 200), 24)) == [
    "Page Requests",
    "All pages 2",
    "{stem}/offers 1",
    "{stem}/reviews 1",
    "enter choose escape cancel",
  ]
}

test "p gives the selected name in full if the list cuts it, and Enter chooses that page" {
  names = ["a", "b"].map(last => "/" + "x".repeat(118) + last)
  at = each(0, 1)
  keys = down.repeat(at + 1)
  expect page_dialog(names, keys, (80, 24)).join("").contains(names[at])

  requests = names.map(name => "web - 0 9 ={name}")
  expect screen_after("p{keys}\r", samples.requests(requests), (200, 24)).filter()
    == "{names[at]} · any duration · 1 request"
}

test "the list of pages gives up all but one row for the selected name, which is then cut" {
  others = List.filled_by(20, at => "/z{at}")
  longest = "/" + "x".repeat(19 * 76 - 1)
  expect page_dialog([longest] + others, down, (80, 24))[2..21].join("") == longest

  rows = page_dialog([longest + "x"] + others, down, (80, 24))
  expect rows[1].starts_with("/xxx") and rows[20].ends_with("x…")
  expect rows[21..] == ["enter choose escape cancel"]
}

type NameLength = Int where 0 <= it <= 250
type Width = Int where 40 <= it <= 220
type Height = Int where 20 <= it <= 40

// The dialog's borders, its count and its scroll bar take 14 columns.
test "p lists each name whole that the terminal has room for, and the selected one in any case" (
  first: NameLength,
  rest: List<NameLength>,
  is_wide: Bool,
  choice: u8,
  size: (Width, Height),
) {
  lengths = [first] + rest.first_items(20)
  names = List.filled_by(lengths.size, at => {
    "{at.zero_pad(2)}{(if is_wide { "商" } else { "/x" }).repeat(lengths[at] / 2)}."
  })

  at = choice % names.size
  rows = page_dialog(names, down.repeat(at + 1), size)
  expect rows.join("").contains(names[at]) and rows.last() == "enter choose escape cancel"
  for name in names {
    if rows.first_where(row => row.starts_with(name[..2])) is some(row) {
      expect row.starts_with(name) or tui.display_width(name) > size.0 - 14
    }
  }
}

test "d narrows to a range, and a group then has only the requests in it" {
  expect screen_after("d3ms-4ms\r", shop()).filter() == "All pages · 3.0 ms to 4.0 ms · 2 requests"
  expect screen_after("d3ms-4ms\r", shop()).rows()[0].starts_with("home the usual 4 1 4.0 ms")
  expect screen_after("d3ms-4ms\r\r", shop()).summary().starts_with("4.0 ms on the path")
  expect screen_after("d3ms\rd\r", shop()).filter() == screen_after("", shop()).filter()
}

test "a mistyped range is explained, and Escape changes nothing" {
  expect screen_after("dquick\r", shop()).text().contains("A time is a number with us, ms or s")
  expect screen_after(each("dquick\r", "d3ms", "p" + down) + bare_escape, shop())
    == screen_after("", shop())
}

test "s steps through the slowest requests" {
  expect screen_after("s", shop()).filter()
    == "All pages · slowest 50%, 4.0 ms or more · 2 requests"
  expect screen_after("ssss", shop()).filter()
    == "All pages · slowest 1%, 10.0 ms or more · 1 request"
  expect screen_after("sssss", shop()).filter() == screen_after("", shop()).filter()
}

test "narrowing by page keeps the durations, and narrowing by duration keeps the page" {
  home = "p" + down + "\r"
  expect screen_after(each(home + "d3ms-4ms\r", "d3ms-4ms\r" + home), shop()).filter()
    == "home · 3.0 ms to 4.0 ms · 1 request"
  expect screen_after(each(home + "s", "s" + home), shop()).filter()
    == "home · slowest 50%, 4.0 ms or more · 2 requests"
}

test "when nothing matches, it says so and there's nothing to open" {
  expect screen_after("d1s\r", shop()).body()[0].starts_with("No request matches.")
  expect screen_after("d1s\r\rr", shop()) == screen_after("d1s\r", shop())
}

test "a filter for slow requests can miss one whose root was lost" {
  expect screen_after("d80ms\r", samples.requests(["a lost 0 50000, b lost 50000 100000"]))
    .filter()
    .ends_with(" 0 requests")
}

test "the title counts the records that were copies" {
  expect screen_after("", samples.requests(["web - 0 9, web - 0 9"]))
    .title()
    .ends_with("1 call in 1 request (1 copy ignored)")
}

test "a long time keeps its unit, and a clock that was reset to 1970 says which way it's out" {
  expect screen_after("", samples.requests(["web - 0 1234567000"]))
    .rows()[0]
    .contains(" 1234.57 s ")
  expect screen_after("c", samples.requests([
    "web - 1800000000000000 1800000000000100, db web 0 100 @x",
  ])).rows()[0] == "x 1800000000.00 s behind 1 1 0"
}

test "every table shows a time of any size in full" (digits: Digits) {
  length = 10.pow(digits) - 1
  records = samples.requests(["web - 0 {length}, db web {2 * length} {3 * length} @x"])
  time = units.time(length)
  expect screen_after("", records).rows()[0].starts_with("web the usual 2 1 {time} 100% ")
  expect screen_after("\r", records).rows()[0] == "db db {time} 100% 100% {time}"
  expect screen_after("r", records).rows()[0] == "r0 2 {time}"
  expect screen_after("r\r", records).rows_with_bars()[1].replace("█", "").trim()
    == "db db {time} {time}"
  expect screen_after("c", records).rows()[0] == "x {units.time(2 * length)} ahead 1 1 0"
}

test "the title gives way to the counts" {
  records = samples.requests(List.filled(1000, "web - 0 9"))
  expect screen_after("", records + records)
    .title()
    .ends_with("1,000 calls in 1,000 requests (1,000 copies ignored)")
}

test "the histogram spans all of the page's requests, whatever range is chosen" {
  expect screen_after(each("", "d4ms\r"), shop()).histogram()
    == ["█ █ █ █", "█ █ █ █", "2.0 ms durations, on a log scale 10.0 ms"]
}

test "a short terminal gives its rows to the groups" {
  screen = screen_after("", shop(), (80, 12))
  expect screen.text().contains("cart cart") and screen.histogram() == []
}

test "no keys or clicks break any screen, at any size" (
  first: samples.Messy,
  rest: List<samples.Messy>,
  choices: List<u8>,
  size: (Extent, Extent),
) {
  var driver = Driver([first.record()] + rest.map(call => call.record()), size)
  _ = driver.press("")
  for choice in choices.first_items(60) { driver.press_any(choice) }
}

test "every call is on its request's timeline" (first: samples.Messy, rest: List<samples.Messy>) {
  records = [first.record()] + rest.first_items(30).map(call => call.record())
  capture = Capture(records)
  var seen = 0
  for group_row, group in groups.find(capture.requests, Filter {}.apply(capture.requests).chosen) {
    for request_row in 0..group.members.size {
      keys = down.repeat(group_row) + "r" + down.repeat(request_row) + "\r"
      seen += screen_after(keys, records, (140, 45))
        .rows()
        .count(row => row.contains(" op") and row.contains(" µs "))
    }
  }

  expect seen == capture.call_count
}

// Returns the number before the first "µs" on a line.
fn micros_on(line: Str) -> Int {
  line.cut_text(" µs").0.words().last()?.to_int() else panic("there's no time in {line}")
}

// Checks the level that these keys lead to, and opens each row that's marked as having more.
// Returns the service of each call that has a row on those levels.
fn walk_levels(records: [Record], keys: Str, opened: Int?) -> List<Text> {
  screen = screen_after(keys, records, (140, 30))
  rows = screen.rows()

  // A row that has no share shows no time on the path, but only a length.
  whole = micros_on(screen.summary())
  expect rows.filter(row => row.contains("%")).sum(row => micros_on(row)) == whole
  expect opened is none or opened == whole

  var found = List<Text>()
  for at, row in rows {
    if row.words().first_where(word => word.starts_with("call")) is some(name) { found.push(name) }
    if row.starts_with("›") {
      time: Int? = if row.contains("%") {
        micros_on(row)
      } else if row.contains("(") {
        none
      } else {
        0
      }

      found.append(walk_levels(records, keys + down.repeat(at) + "\r", time))
    }
  }

  found
}

// With one request, times under a millisecond and a service for each call, nothing is averaged,
// rounded or merged.
test "on the screens, each level adds up, and every call can be opened down to" (
  first: samples.Messy,
  rest: List<samples.Messy>,
) {
  var records = [first.record()] + rest.first_items(11).map(call => call.record())
  for at, edit record in records {
    record.request = "r"
    record.service = "call{at}"
  }

  main = Capture(records).requests[0].main_call().record
  found = walk_levels(records, "\ra", main.duration_us) + [Text(main.service)]
  expect found.sorted() == records.map(record => Text(record.service)).sorted()
}

test "a trail that's too long keeps its end" {
  (long, longer) = ("a".repeat(20), "b".repeat(20))
  records = samples.requests(["{long} - 0 90, {longer} {long} 0 90, db {longer} 1 2"])
  trail = screen_after("\r\r", records).heading()[0]
  expect trail.starts_with("…aaa") and trail.ends_with(" › {longer} {longer}")
}
