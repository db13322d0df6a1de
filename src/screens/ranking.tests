// Opening a group, and the levels below it.
import ../capture { Capture }
import ../driver { bare_escape, down, left, screen_after }
import ../records { Record }
import ../samples { shop }

test "a group opens on the calls that held up the answer" {
  screen = screen_after("\r", shop())
  expect screen.heading()
    == ["home home", "10.0 ms on the path (100% of the answer), on average over 1 request"]

  expect screen.column_titles() == "Call On path Share Held up Length"
  expect screen.rows_with_bars() == [
    "› item item 6.0 ms 60% ██████▌ 100% 6.0 ms",
    "price price 3.5 ms 35% ███▊ 100% 3.5 ms",
    "(own time) 500 µs 5% ▌",
    "Hidden: 1 operation that held nothing up",
  ]
}

test "a shows and hides the calls that held nothing up" {
  expect screen_after("\ra", shop()).rows_with_bars().has("ads ads - 9.0 ms")
  expect screen_after("\raa", shop()) == screen_after("\r", shop())
}

test "a call opens on the next level, and going back keeps the selection" {
  expect screen_after("\r\r", shop()).heading() == [
    "home home › item item",
    "6.0 ms on the path (60% of the answer), on average over 1 request",
  ]
  expect screen_after("\r\r", shop()).rows()[0].starts_with("db db 4.0 ms 67%")
  expect screen_after(down + "\r" + left, shop()) == screen_after(down, shop())
  expect screen_after("\r\r" + bare_escape, shop()) == screen_after("\r", shop())
}

// One group, in which only three requests call a from the page. It calls db twice in the first,
// once without waiting in the second, and never in the third.
fn uneven() -> List<Record> {
  samples.requests([
    "web - 0 400, a web 0 200, db1 a 0 80, db2 a 100 160",
    "web - 0 300, a web 0 100, db a 10 70 async",
    "web - 0 200, db web 0 40, a web 100 200",
    "web - 0 100, db web 0 20, a db 0 8",
  ])
}

test "On path and Held up are over all of the group's requests, and Length is for one call" {
  first = screen_after("\r", uneven())
  expect first.summary() == "250 µs on the path (100% of the answer), on average over 4 requests"
  expect first.rows()
    == ["(own time) 135 µs 54%", "› a a 100 µs 40% 75% 133 µs", "› db db 15 µs 6% 50% 30 µs"]

  second = screen_after("\r" + down + "\r" + down, uneven())
  expect second.summary() == "100 µs on the path (40% of the answer), on average over 4 requests"
  expect second.rows() == ["(own time) 65 µs 65%", "db db 35 µs 35% 25% 66 µs"]
  expect second.details() == ["db db: 3 calls in 2 requests. It held up 1, by 140 µs on average."]
  expect each(first, second).column_titles() == "Call On path Share Held up Length"
}

test "a keeps the selection on its row, or goes to the first if that's hidden" {
  expect screen_after("\r" + down + "aa", shop()) == screen_after("\r" + down, shop())

  on_ads = "\ra" + down.repeat(3)
  expect screen_after(on_ads, shop())
    .details()
    .has("ads ads: 1 call in 1 request. It held up none.")
  expect screen_after(on_ads + "a", shop()) == screen_after("\r", shop())
}

test "a call whose parent is missing is listed, and can be opened" {
  cart = down + down + "\r"
  expect screen_after(cart, shop()).rows_with_bars().has("› (parent missing) tax tax - 600 µs")

  inside = screen_after(cart + down + down + "\r", shop())
  expect inside.heading()[0] == "(parent missing) tax tax"
  expect inside.summary() == "600 µs on average over 1 request, not charged to the answer"
  expect inside.rows()[0].starts_with("rates rates 400 µs 67%")
}

test "each stray is marked with why it isn't joined, and the longest is first" {
  expect screen_after("\r", samples.unjoined()).rows() == [
    "(own time) 100.0 ms 100%",
    "(parents loop) cache get - 7.0 ms",
    "(extra root) ping send - 5.0 ms",
    "Hidden: 1 operation that held nothing up",
  ]
}

test "a trail that's too long keeps its end" {
  (long, longer) = ("a".repeat(20), "b".repeat(20))
  records = samples.requests(["{long} - 0 90, {longer} {long} 0 90, db {longer} 1 2"])
  trail = screen_after("\r\r", records).heading()[0]
  expect trail.starts_with("…aaa") and trail.ends_with(" › {longer} {longer}")
}

// Returns the number before the first "µs" on a line.
fn micros_on(line: Str) -> Int {
  line.cut_text(" µs").0.words().last()?.to_int() else panic("there's no time in {line}")
}

// Checks the level that these keys lead to, and opens each row that's marked as having more.
// Returns the service of each call that has a row on those levels.
fn walk_levels(records: [Record], keys: Str, opened: Int?) -> List<Text> {
  screen = screen_after(keys, records, (140, 30))
  rows = screen.rows()

  // A row that has no share shows no time on the path, but only a length.
  whole = micros_on(screen.summary())
  expect rows.filter(row => row.contains("%")).sum(row => micros_on(row)) == whole
  expect opened is none or opened == whole

  var found = List<Text>()
  for at, row in rows {
    if row.words().first_where(word => word.starts_with("call")) is some(name) { found.push(name) }
    if row.starts_with("›") {
      time: Int? = if row.contains("%") {
        micros_on(row)
      } else if row.contains("(") {
        none
      } else {
        0
      }

      found.append(walk_levels(records, keys + down.repeat(at) + "\r", time))
    }
  }

  found
}

// With one request, times under a millisecond and a service for each call, nothing is averaged,
// rounded or merged.
test "on the screens, each level adds up, and every call can be opened down to" (
  first: samples.Messy,
  rest: List<samples.Messy>,
) {
  var records = [first.record()] + rest.first_items(11).map(call => call.record())
  for at, edit record in records {
    record.request = "r"
    record.service = "call{at}"
  }

  main = Capture(records).requests[0].main_call().record
  found = walk_levels(records, "\ra", main.duration_us) + [Text(main.service)]
  expect found.sorted() == records.map(record => Text(record.service)).sorted()
}
