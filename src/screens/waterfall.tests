// A request's timeline.
import ../capture { Capture }
import ../driver { Driver, down, screen_after }
import ../filter { Filter }
import ../groups
import ../samples { shop }

test "a timeline shows every call, and picks out the path" {
  screen = screen_after("r\r", shop())
  expect screen.heading() == ["r0: home in 10.0 ms"]
  expect screen.column_titles() == "Call Length On path █ critical path ─ running"
  expect screen.rows_with_bars() == [
    "home home 10.0 ms 10.0 ms ────────────────────────────█",
    "ads ads 9.0 ms - ───────────────────────────",
    "item item 6.0 ms 6.0 ms ███───────────███─",
    "db db 4.0 ms 4.0 ms ─███████████─",
    "price price 3.5 ms 3.5 ms ███████████",
  ]
}

test "a timeline says how far a call was moved" {
  expect screen_after("r\r" + down.repeat(3), shop())
    .text()
    .contains("db db (db) on x, from 1.0 ms. Moved 500.0 ms earlier to correct the clock.")

  expect screen_after("r\r" + down, samples.requests(["web - 1000 1100, db web 0 100 @x"]))
    .text()
    .contains("Moved 1.0 ms later")
}

test "a timeline gives a call's own time, unless it's a stray" {
  expect screen_after("r\r" + down + down, shop()).text().contains("Own time on the path: 2.0 ms.")
  expect not screen_after(down + down + "r\r" + down + down, shop()).text().contains("Own time")
}

test "a timeline picks out one call in each column, and never a stray" (
  first: samples.Messy,
  rest: List<samples.Messy>,
) {
  var records = [first.record()] + rest.first_items(15).map(call => call.record())
  for edit record in records { record.request = "r" }

  var driver = Driver(records, (140, 30))
  screen = driver.press("r\r")
  capture = driver.app.capture
  table_lines = screen.lines[screen.column_titles_at()..].map(line => line.char_list())
  rows = table_lines[1..1 + capture.call_count]

  // The bars run from the legend, in the row of titles, to all but the last two columns.
  left_edge = table_lines[0].find('█') else panic("there's a legend")
  expected = if capture.requests[0].duration() == 0 { 0 } else { 1 }
  for column in left_edge..138 { expect rows.count(row => row.get(column) == '█') == expected }

  first_stray = screen.rows()[1..].find_where(row => row.starts_with("("))
  if first_stray is some(at) { expect not rows[at + 1..].any(row => row.has('█')) }
}

test "a timeline shows a call whose parent is missing, and doesn't charge it" {
  shown = screen_after(down + down + "r\r" + down + down, shop())
  expect shown.rows_with_bars()[2].starts_with("(parent missing) tax tax 600 µs - ─")
  expect shown.rows_with_bars()[3].starts_with("rates rates 400 µs - ─")
  expect shown.text().contains("There's no record of its parent, lost.")
}

test "a timeline shows that an async call runs on, and says that nothing waited for it" {
  screen = screen_after("r\r" + down, samples.unjoined())
  mail = screen.rows_with_bars()[1]
  expect mail.starts_with("mail send 300.0 ms - ─") and mail.ends_with("─›")
  expect screen.details()
    == ["mail send (mail) on web-1, from 60.0 ms. It's async, so nothing waited for it."]
}

test "a request with no root says so" {
  records = samples.requests(["cart lost 0 500"])
  expect screen_after("\r", records).heading()[0] == "(parent missing) cart cart"

  shown = screen_after("r\r", records)
  expect shown.heading() == ["r0: (unknown page) in 500 µs"]
  expect shown.rows()[0].starts_with("(parent missing) cart")
}

test "every call is on its request's timeline" (first: samples.Messy, rest: List<samples.Messy>) {
  records = [first.record()] + rest.first_items(30).map(call => call.record())
  capture = Capture(records)
  var seen = 0
  for group_row, group in groups.find(capture.requests, Filter {}.apply(capture.requests).chosen) {
    for request_row in 0..group.members.size {
      keys = down.repeat(group_row) + "r" + down.repeat(request_row) + "\r"
      seen += screen_after(keys, records, (140, 45))
        .rows()
        .count(row => row.contains(" op") and row.contains(" µs "))
    }
  }

  expect seen == capture.call_count
}
