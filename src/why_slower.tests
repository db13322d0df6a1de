// The screens that compare slow requests with faster ones, driven by their keys.
import extra/term_ui as ui
import extra/tui { Frame }
import ./app { App }
import ./capture { Capture }
import ./records { Record }
import ./samples
import ./view

const down = "\x1b[B"
const left = "\x1b[D"
const escape = "\x1b[27u"

// Reads requests by name, with their times in milliseconds.
fn in_ms(requests: [(Str, Str)]) -> List<Record> {
  requests.flat_map(((name, calls)) => samples.request(name, calls)).map(call => Record {
    ..call,
    start_us: call.start_us * 1000,
    duration_us: call.duration_us * 1000,
  })
}

// The page waits for the catalog, which is slow in s1. In s2 it goes on to check for fraud.
fn shop() -> List<Record> {
  usual = "ads web 5 35 =pick @ads-1, db catalog 10 40 =select @db-1"
  fraud = "fraud web 45 125 =check @fraud-1, "
    + "db1 fraud 50 55 =select @db-2, db2 fraud 55 90 =select @db-2"

  in_ms([
    ("f1", "web - 0 50 =/p @web-1, catalog web 5 45 =item @cat-1, {usual}"),
    ("f2", "web - 0 50 =/p @web-1, catalog web 5 45 =item @cat-2, {usual}"),
    ("s1", "web - 0 150 =/p @web-1, catalog web 5 145 =item @cat-2, {usual}"),
    ("s2", "web - 0 130 =/p @web-1, catalog web 5 45 =item @cat-1, {usual}, {fraud}"),
  ])
}

fn with_another_page() -> List<Record> {
  shop() + in_ms([("q1", "web - 0 20 =/q @web-1"), ("q2", "web - 0 200 =/q @web-1")])
}

fn frame_after(keys: Str, records: [Record]) -> Frame {
  var app = App(Capture(copy records)), session = ui.Session.new((80, 24))
  session.send_keys(keys)
  session.render((edit provider) => with ui.View = edit provider { view.show(edit app) })
}

// Leaves out any bar, and runs of spaces.
fn tidy(line: Str) -> Text {
  line.words().filter(word => not word.chars.all(char => char is '─'..='▏')).join(" ")
}

// Returns the screen after these keys, less the title, the filter and blank rows.
fn screen_after(keys: Str, records: [Record] = shop()) -> List<Text> {
  frame_after(keys, records)
    .text()
    .lines()[2..]
    .map(line => tidy(line))
    .filter(row => not row.is_empty())
}

test "w compares all of the page's chosen requests, whichever group is selected" {
  expect screen_after("d100ms\rw")[..2]
    == ["Why slower: /p", "2 chosen, average 140.0 ms · 2 faster, average 50.0 ms · gap 90.0 ms"]

  expect screen_after("d100ms\r" + down) != screen_after("d100ms\r")
  expect screen_after("d100ms\r" + down + "w") == screen_after("d100ms\rw")
}

test "going back from a comparison keeps the selected group" {
  expect screen_after("d100ms\r" + down + "w" + each(left, escape))
    == screen_after("d100ms\r" + down)
}

test "with no faster request there's no gap, and a note says to narrow by duration" {
  expect screen_after(each("w", "d-1s\rw", "d50ms\rw"))[1..3] == [
    "4 chosen, average 95.0 ms · none faster · no gap",
    "Nothing faster to compare with. Go back, and narrow by duration with d or s.",
  ]
}

test "w does nothing if there are no groups, or on any other screen" {
  keys: Str = each("d1s\r", "\r", "r", "c", "w")
  expect screen_after(keys + "w") == screen_after(keys)
}

test "a request that's too long for the filter is on neither side" {
  expect screen_after("d130ms-140ms\rw")[1]
    == "1 chosen, average 130.0 ms · 2 faster, average 50.0 ms · gap 80.0 ms"
}

test "on all pages, each is compared with itself, by the range that they share" {
  records = with_another_page()
  expect frame_after("s", records).text().contains("slowest 50%, 130.0 ms or more")
  expect screen_after("s" + down.repeat(each(1, 2)) + "w", records) == screen_after("d100ms\rw")
  expect screen_after("sw", records)[..2]
    == ["Why slower: /q", "1 chosen, average 200.0 ms · 1 faster, average 20.0 ms · gap 180.0 ms"]
}

test "the gap is cut toward zero from the exact averages" {
  // The averages are 12 and 10.5, whose cut values differ by 2.
  records = samples.requests(["web - 0 12", "web - 0 10", "web - 0 11"])
  expect screen_after("d12us\rw", records)[1]
    == "1 chosen, average 12 µs · 2 faster, average 10 µs · gap 1 µs"
}

test "the list of groups names the key, and its keys still take one row" {
  expect screen_after("").last()
    == "enter open r requests w why p page d duration s slowest c clocks q quit"
}
