// The screens that compare slow requests with faster ones, driven by their keys.
import extra/term_ui as ui
import extra/tui { Frame }
import ./app { App }
import ./capture { Capture }
import ./records { Record }
import ./samples
import ./units
import ./view

const down = "\x1b[B"
const left = "\x1b[D"
const right = "\x1b[C"
const escape = "\x1b[27u"

const one_hidden = "Hidden: 1 operation that held nothing up"

// Reads requests by name, with their times in milliseconds.
fn in_ms(requests: [(Str, Str)]) -> List<Record> {
  requests.flat_map(((name, calls)) => samples.request(name, calls)).map(call => Record {
    ..call,
    start_us: call.start_us * 1000,
    duration_us: call.duration_us * 1000,
  })
}

// The page waits for the catalog, which is slow in s1. In s2 it goes on to check for fraud.
fn shop() -> List<Record> {
  usual = "ads web 5 35 =pick @ads-1, db catalog 10 40 =select @db-1"
  fraud = "fraud web 45 125 =check @fraud-1, "
    + "db1 fraud 50 55 =select @db-2, db2 fraud 55 90 =select @db-2"

  in_ms([
    ("f1", "web - 0 50 =/p @web-1, catalog web 5 45 =item @cat-1, {usual}"),
    ("f2", "web - 0 50 =/p @web-1, catalog web 5 45 =item @cat-2, {usual}"),
    ("s1", "web - 0 150 =/p @web-1, catalog web 5 145 =item @cat-2, {usual}"),
    ("s2", "web - 0 130 =/p @web-1, catalog web 5 45 =item @cat-1, {usual}, {fraud}"),
  ])
}

fn with_another_page() -> List<Record> {
  shop() + in_ms([("q1", "web - 0 20 =/q @web-1"), ("q2", "web - 0 200 =/q @web-1")])
}

// The slow request gives up on one call, doesn't wait for another, and has a stray.
fn loose_ends() -> List<Record> {
  slow = "web - 0 100 =/p @web-1, pricing web 60 300 =quote @web-1, "
    + "analytics web 1 400 =track @web-1 async, tax lost 10 90 =estimate @web-1"

  in_ms([("fast", "web - 0 50 =/p @web-1"), ("slow", slow)])
}

fn frame_after(keys: Str, records: [Record]) -> Frame {
  var app = App(Capture(copy records)), session = ui.Session.new((80, 24))
  session.send_keys(keys)
  session.render((edit provider) => with ui.View = edit provider { view.show(edit app) })
}

// Leaves out any bar, and runs of spaces.
fn tidy(line: Str) -> Text {
  line.words().filter(word => not word.chars.all(char => char is '─'..='▏')).join(" ")
}

// Returns the screen after these keys, less the title, the filter and blank rows.
fn screen_after(keys: Str, records: [Record] = shop()) -> List<Text> {
  frame_after(keys, records)
    .text()
    .lines()[2..]
    .map(line => tidy(line))
    .filter(row => not row.is_empty())
}

fn selected_after(keys: Str, records: [Record] = shop()) -> Text {
  tidy(ui.highlighted_text(frame_after(keys, records)))
}

// Returns the rows of the table, and any count of hidden ones.
fn rows_after(keys: Str, records: [Record] = shop()) -> List<Text> {
  lines = frame_after(keys, records).text().lines()
  titles = lines.find_where(line => line.contains(" Extra ")) else panic("there's a table")
  rule = lines.find_where(line => line.starts_with(" ──")) else panic("there's a rule below it")
  lines[titles + 1..rule].map(line => tidy(line)).filter(row => not row.is_empty())
}

test "w compares all of the page's chosen requests, whichever group is selected" {
  expect screen_after("d100ms\rw")[..2]
    == ["Why slower: /p", "2 chosen, average 140.0 ms · 2 faster, average 50.0 ms · gap 90.0 ms"]

  expect screen_after("d100ms\r" + down) != screen_after("d100ms\r")
  expect screen_after("d100ms\r" + down + "w") == screen_after("d100ms\rw")
}

test "going back from a comparison keeps the selected group" {
  expect screen_after("d100ms\r" + down + "w" + each(left, escape))
    == screen_after("d100ms\r" + down)
}

test "with no faster request there's no gap, and a note says to narrow by duration" {
  expect screen_after(each("w", "d-1s\rw", "d50ms\rw"))[1..3] == [
    "4 chosen, average 95.0 ms · none faster · no gap",
    "Nothing faster to compare with. Go back, and narrow by duration with d or s.",
  ]
}

test "w does nothing if there are no groups, or on any other screen" {
  keys: Str = each("d1s\r", "\r", "r", "c", "w")
  expect screen_after(keys + "w") == screen_after(keys)
}

test "a request that's too long for the filter is on neither side" {
  expect screen_after("d130ms-140ms\rw")[1]
    == "1 chosen, average 130.0 ms · 2 faster, average 50.0 ms · gap 80.0 ms"
}

test "on all pages, each is compared with itself, by the range that they share" {
  records = with_another_page()
  expect frame_after("s", records).text().contains("slowest 50%, 130.0 ms or more")
  expect screen_after("s" + down.repeat(each(1, 2)) + "w", records) == screen_after("d100ms\rw")
  expect screen_after("sw", records)[..2]
    == ["Why slower: /q", "1 chosen, average 200.0 ms · 1 faster, average 20.0 ms · gap 180.0 ms"]
}

test "the gap is cut toward zero from the exact averages" {
  // The averages are 12 and 10.5, whose cut values differ by 2.
  records = samples.requests(["web - 0 12", "web - 0 10", "web - 0 11"])
  expect screen_after("d12us\rw", records)[1]
    == "1 chosen, average 12 µs · 2 faster, average 10 µs · gap 1 µs"
}

test "the list of groups names the key, and its keys still take one row" {
  expect screen_after("").last()
    == "enter open r requests w why p page d duration s slowest c clocks q quit"
}

test "operations at any depth are ranked by their extra own time" {
  expect screen_after("d100ms\rw")[2] == "Operation Chosen Faster Extra Calls"
  expect rows_after("d100ms\rw") == [
    "catalog item 60.0 ms 10.0 ms +50.0 ms 1.00 vs 1.00",
    "db select 50.0 ms 30.0 ms +20.0 ms 2.00 vs 1.00",
    "fraud check 20.0 ms 0 µs +20.0 ms 0.50 vs 0.00",
    "web /p 10.0 ms 10.0 ms 0 µs 1.00 vs 1.00",
    one_hidden,
  ]
}

test "with no faster request, operations are ranked by Chosen and then by name" {
  expect rows_after("w") == [
    "db select 40.0 ms - - 1.50",
    "catalog item 35.0 ms - - 1.00",
    "fraud check 10.0 ms - - 0.25",
    "web /p 10.0 ms - - 1.00",
    one_hidden,
  ]
}

test "a tie in Extra goes to the larger Chosen, and then by name" {
  expect rows_after("d130ms-140ms\rw") == [
    "db select 70.0 ms 30.0 ms +40.0 ms 3.00 vs 1.00",
    "fraud check 40.0 ms 0 µs +40.0 ms 1.00 vs 0.00",
    "catalog item 10.0 ms 10.0 ms 0 µs 1.00 vs 1.00",
    "web /p 10.0 ms 10.0 ms 0 µs 1.00 vs 1.00",
    one_hidden,
  ]
}

test "a page that makes no calls has one row" {
  expect rows_after("sw", with_another_page()) == ["web /q 200.0 ms 20.0 ms +180.0 ms 1.00 vs 1.00"]
}

test "a call that slows down takes the path from the one beside it" {
  records = in_ms([
    ("f", "web - 0 50 =/p @web-1, ads web 5 45 =pick @web-1, catalog web 5 35 =item @web-1"),
    ("s", "web - 0 100 =/p @web-1, ads web 5 45 =pick @web-1, catalog web 5 95 =item @web-1"),
  ])

  expect screen_after("d100ms\rw", records)[1].ends_with("gap 50.0 ms")
  expect rows_after("d100ms\rw", records) == [
    "catalog item 90.0 ms 0 µs +90.0 ms 1.00 vs 1.00",
    "web /p 10.0 ms 10.0 ms 0 µs 1.00 vs 1.00",
    "ads pick 0 µs 40.0 ms -40.0 ms 1.00 vs 1.00",
  ]
}

test "rows are ranked by their exact times, which are cut for display" {
  page = "web - 0 200 =/p @web-1"
  calls = "{page}, x web 10 11 =get @web-1, y web 20 22 =get @web-1"
  records = samples.requests(["web - 0 100 =/p @web-1", page, page, calls])
  expect screen_after("d200us\rw", records)[1].ends_with("gap 100 µs")
  expect rows_after("d200us\rw", records) == [
    "web /p 199 µs 100 µs +99 µs 1.00 vs 1.00",
    "y get 0 µs 0 µs 0 µs 0.33 vs 0.00",
    "x get 0 µs 0 µs 0 µs 0.33 vs 0.00",
  ]
}

test "a negative Extra is cut toward zero, and has no sign if that leaves nothing" {
  records = samples.requests(["web - 0 20", "web - 0 10", "web - 0 10, a web 0 3, b web 4 5"])
  expect rows_after("d20us\rw", records)[1..]
    == ["b b 0 µs 0 µs 0 µs 0.00 vs 0.50", "a a 0 µs 1 µs -1 µs 0.00 vs 0.50"]
}

test "a shows and hides the operations that have no time on either side" {
  expect rows_after("d100ms\rwa")
    == rows_after("d100ms\rw")[..4] + ["ads pick 0 µs 0 µs 0 µs 1.00 vs 1.00"]

  expect screen_after("d100ms\rwaa") == screen_after("d100ms\rw")
}

test "async calls and strays are counted but have no time, and a timeout has what was waited" {
  on_path: List<Text> = [
    "pricing quote 40.0 ms 0 µs +40.0 ms 1.00 vs 0.00",
    "web /p 60.0 ms 50.0 ms +10.0 ms 1.00 vs 1.00",
  ]

  expect rows_after("d100ms\rw", loose_ends())
    == on_path + ["Hidden: 2 operations that held nothing up"]

  expect rows_after("d100ms\rwa", loose_ends())
    == on_path
      + ["analytics track 0 µs 0 µs 0 µs 1.00 vs 0.00", "tax estimate 0 µs 0 µs 0 µs 1.00 vs 0.00"]
}

test "hidden rows are shown above negative ones, and a keeps the selection on its row" {
  records = samples.requests(["web - 0 20, mail web 0 9 async", "web - 0 10, db web 0 5"])
  expect rows_after("d20us\rwa", records).map(row => Text(row.cut(' ').0)) == ["web", "mail", "db"]
  expect selected_after("d20us\rw" + down + each("", "a", "aa"), records).starts_with("db ")
  expect selected_after("d20us\rwa" + down, records).starts_with("mail ")
  expect selected_after("d20us\rwa" + down + "a", records).starts_with("web ")
}

test "if the requests took no time, every row is hidden until a shows it" {
  records = samples.requests(["web - 0 0"])
  expect rows_after("w" + each("", "aa", "\r", "r"), records) == [one_hidden]
  expect rows_after("wa", records) == ["web web 0 µs - - 1.00"]
}

test "an operation opens on its machines, which are averaged over all of a side's requests" {
  expect screen_after("d100ms\rw" + each("\r", right))[..3] == [
    "Why slower: /p › catalog item",
    "2 chosen, average 140.0 ms · 2 faster, average 50.0 ms · gap 90.0 ms",
    "Machine Chosen Faster Extra Calls",
  ]

  expect rows_after("d100ms\rw\r")
    == ["cat-2 55.0 ms 5.0 ms +50.0 ms 0.50 vs 0.50", "cat-1 5.0 ms 5.0 ms 0 µs 0.50 vs 0.50"]

  expect rows_after("w\r") == ["db-1 30.0 ms - - 1.00", "db-2 10.0 ms - - 0.50"]
}

test "a machine that only ran the faster requests' calls is listed too" {
  expect rows_after("d130ms-140ms\rw" + down + down + "\r")
    == ["cat-1 10.0 ms 5.0 ms +5.0 ms 1.00 vs 0.50", "cat-2 0 µs 5.0 ms -5.0 ms 0.00 vs 0.50"]
}

test "no machine is hidden, and a does nothing there" {
  expect rows_after("d100ms\rwa" + down.repeat(4) + "\r" + each("", "a"))
    == ["ads-1 0 µs 0 µs 0 µs 1.00 vs 1.00"]
}

test "going back from the machines keeps the selected operation, and the rows that a showed" {
  keys = "d100ms\rwa" + down.repeat(4)
  expect screen_after(keys + "\r" + each(left, escape)) == screen_after(keys)
  expect selected_after(keys + "\r" + left).starts_with("ads pick")
}

test "the selected row's whole name and its counts are below the table" {
  expect screen_after("d100ms\rw" + down)
    .has("db select: 4 calls in the chosen requests, and 2 in the faster ones.")

  expect screen_after("w\r" + down).has("db select on db-2: 2 calls in the chosen requests.")

  machine = "catalog-".repeat(6) + "7"
  expect screen_after("w\r", samples.requests(["web - 0 9 @{machine}"]))
    .join(" ")
    .contains("web web on {machine}: 1 call")
}

// Returns a list of requests with its heading, but not its titles or the keys.
fn requests_after(keys: Str, records: [Record] = shop()) -> List<Text> {
  lines = screen_after(keys, records)
  expect lines[1] == "Request Duration Own time on path"
  lines[..1] + lines[2..lines.size - 1]
}

test "r on an operation lists its chosen requests, with the most own time first" {
  expect requests_after("d100ms\rw" + down + "r")
    == ["2 chosen requests with db select", "s2 130.0 ms 70.0 ms", "s1 150.0 ms 30.0 ms"]
}

test "Enter or r on a machine lists the chosen requests that have such a call there" {
  expect requests_after("d100ms\rw\r" + each("\r", right, "r"))
    == ["1 chosen request with catalog item on cat-2", "s1 150.0 ms 110.0 ms"]

  expect requests_after("d100ms\rw" + down + "\r\r")
    == ["1 chosen request with db select on db-2", "s2 130.0 ms 40.0 ms"]
}

test "requests that tie are ranked by duration, and then by id" {
  expect requests_after("w" + down + "r")[1..]
    == ["s1 150.0 ms 110.0 ms", "s2 130.0 ms 10.0 ms", "f1 50.0 ms 10.0 ms", "f2 50.0 ms 10.0 ms"]
}

test "a request is listed even if its calls held nothing up" {
  expect requests_after("d100ms\rwa" + down.repeat(3) + "r", loose_ends())
    == ["1 chosen request with tax estimate", "slow 100.0 ms 0 µs"]
}

test "nothing opens if no chosen request has such a call" {
  on_machine = "d130ms-140ms\rw" + down + down + "\r" + down
  expect selected_after(on_machine).starts_with("cat-2 ")
  expect screen_after(on_machine + each("\r", right, "r")) == screen_after(on_machine)

  records = samples.requests(["web - 0 20", "web - 0 10, db web 0 5"])
  on_operation = "d20us\rw" + down
  expect selected_after(on_operation, records).starts_with("db ")
  expect screen_after(on_operation + "r", records) == screen_after(on_operation, records)
}

test "a request opens on its timeline, at the call with the most own time" {
  keys = "d100ms\rw" + down + "r" + each("\r", right)
  expect screen_after(keys)[0] == "s2: /p in 130.0 ms"
  expect selected_after(keys) == "db select 35.0 ms 35.0 ms"

  expect screen_after(keys + escape + escape) == screen_after("d100ms\rw" + down)
  expect selected_after(keys + escape + escape).starts_with("db select 50.0 ms")
}

test "from a machine, the timeline opens at a call on that machine" {
  keys = "d100ms\rw" + down + "\r" + down + "\r" + down + "\r"
  expect screen_after(keys)[0] == "s2: /p in 130.0 ms"
  expect selected_after(keys) == "db select 30.0 ms 30.0 ms"

  expect selected_after(keys + left).starts_with("s2 ")
  expect selected_after(keys + left + left).starts_with("db-1 ")
}

test "the timeline opens at a stray, if that's the only such call" {
  expect selected_after("d100ms\rwa" + down.repeat(3) + "r\r", loose_ends())
    == "(parent missing) tax estimate 80.0 ms -"
}

test "the timeline opens at the highest call in a tie, and a stray's own time doesn't count" {
  // db1 and db2 each have 20 µs of their own.
  calls = "web - 0 100, db1 web 10 80, cache db1 10 60, db2 web 80 100, db3 lost 0 90"
  expect selected_after("w" + down + "r\r", samples.requests([calls])) == "db db 70 µs 70 µs"

  // db2 starts later than db1, but its caller puts it higher.
  off_path = samples.requests(["web - 0 100, a web 0 80, db1 web 5 45 async, db2 a 10 20 async"])
  expect selected_after("wa" + down + down + "r\r", off_path).starts_with("db db 10 µs -")
}

test "the timeline scrolls to a call that's far down" {
  calls =
    List.filled_by(60, at => ", db{at} web {at * 10} {at * 10 + if at == 55 { 9 } else { 8 }}")
  expect selected_after("wr\r", samples.requests(["web - 0 600" + calls.join("")]))
    == "db db 9 µs 9 µs"
}

test "each screen names its keys" {
  expect screen_after(each("w", "wb")).last()
    == "enter open escape back a all calls b baseline r requests q quit"

  expect screen_after("wa").last()
    == "enter open escape back a path only b baseline r requests q quit"

  expect screen_after("w\r").last() == "enter open escape back r requests q quit"
  expect screen_after("wr").last() == "enter open escape back q quit"
}

// The catalog is slow on cat-2, and r4 goes on to check for fraud.
fn slow_machine() -> List<Record> {
  ads = "ads web 5 10 =pick @ads-1"
  fraud = "fraud web 35 95 =check @fraud-1"
  in_ms([
    ("r1", "web - 0 20 =/p @web-1, {ads}, catalog web 5 15 =item @cat-1"),
    ("r2", "web - 0 30 =/p @web-1, {ads}, catalog web 5 25 =item @cat-1"),
    ("r3", "web - 0 40 =/p @web-1, {ads}, catalog web 5 35 =item @cat-1"),
    ("r4", "web - 0 100 =/p @web-1, {ads}, catalog web 5 35 =item @cat-2, {fraud}"),
    ("r5", "web - 0 160 =/p @web-1, {ads}, catalog web 5 155 =item @cat-2"),
    ("r6", "web - 0 200 =/p @web-1, {ads}, catalog web 5 195 =item @cat-2"),
  ])
}

// Requests for a page that make no calls, and take this many milliseconds.
fn bare(page: Str, durations: [Int]) -> List<Record> {
  List
    .filled_by(durations.size, at => {
      in_ms([("{page}{at}", "web - 0 {durations[at]} ={page} @web-1")])
    })
    .join([])
}

fn heading_after(keys: Str, records: [Record] = slow_machine()) -> Text {
  screen_after(keys, records)[1]
}

test "b compares with the page's fastest half" {
  records = slow_machine()
  expect heading_after("d200ms\rwb")
    == "1 chosen, average 200.0 ms · 3 fastest half, average 30.0 ms · gap 170.0 ms"

  on_path: List<Text> = [
    "catalog item 190.0 ms 20.0 ms +170.0 ms 1.00 vs 1.00",
    "web /p 10.0 ms 10.0 ms 0 µs 1.00 vs 1.00",
  ]

  expect rows_after("d200ms\rwb", records) == on_path + [one_hidden]
  expect rows_after("d200ms\rwba", records) == on_path + ["ads pick 0 µs 0 µs 0 µs 1.00 vs 1.00"]
  expect screen_after("d200ms\rwb", records)
    .has("catalog item: 1 call in the chosen requests, and 3 in the fastest half.")
}

test "b again switches back" {
  records = slow_machine()
  expect screen_after("d200ms\rwbb", records) == screen_after("d200ms\rw", records)
  expect heading_after("d200ms\rwbb")
    == "1 chosen, average 200.0 ms · 5 faster, average 70.0 ms · gap 130.0 ms"

  expect rows_after("d200ms\rwbb", records)[2..]
    == ["fraud check 0 µs 12.0 ms -12.0 ms 0.00 vs 0.20", one_hidden]
}

test "an operation's machines are compared with the fastest half too" {
  expect heading_after("d200ms\rwb\r") == heading_after("d200ms\rwb")
  expect rows_after("d200ms\rwb\r", slow_machine())
    == ["cat-2 190.0 ms 0 µs +190.0 ms 1.00 vs 0.00", "cat-1 0 µs 20.0 ms -20.0 ms 0.00 vs 1.00"]
}

test "coming back keeps the baseline, but w always opens on the faster requests" {
  (keys, records) = ("d200ms\rwb", slow_machine())
  expect screen_after(keys + each("\r", "r") + escape, records) == screen_after(keys, records)
  expect screen_after(keys + escape + "w", records) == screen_after("d200ms\rw", records)
}

test "b does nothing on any other screen" {
  keys = "d200ms\r" + each("", "\r", "r", "c", "w\r", "wb\r", "wr", "wbr", "wr\r")
  records = slow_machine()
  expect screen_after(keys + "b", records) == screen_after(keys, records)
  expect screen_after(keys + "b" + escape, records) == screen_after(keys + escape, records)
}

test "b keeps a as it was, and the selection on its operation if that's left" {
  (keys, records) = ("d200ms\rwa" + down + down, slow_machine())
  expect selected_after(keys + each("", "b", "bb"), records).starts_with("ads pick")
  expect selected_after(keys + "bb" + down, records).starts_with("fraud check")
  expect selected_after(keys + "bb" + down + "b", records).starts_with("catalog item")
}

test "the selection follows its operation to another place, unless that's hidden" {
  records = samples.requests([
    "web - 0 10, db web 0 5, mail web 0 1 async",
    "web - 0 10, db web 0 5",
    "web - 0 90, db web 0 80, mail web 80 85",
    "web - 0 100, db web 0 60",
  ])

  expect selected_after("d100us\rw" + each("", "b", "bb"), records).starts_with("web ")
  expect rows_after("d100us\rwb", records)[1].starts_with("web ")

  on_mail = "d100us\rw" + down + down
  expect selected_after(on_mail, records).starts_with("mail ")
  expect selected_after(on_mail + "b", records).starts_with("db ")
  expect selected_after(on_mail + "ab", records).starts_with("mail ")
}

test "the list scrolls to an operation that b moves far down" {
  calls = List.filled_by(40, at => ", db{at} web {at * 5} {at * 5 + 5} =get{at}").join("")
  records = samples.requests([
    "web - 0 100, mail web 0 100",
    "web - 0 100, mail web 0 100",
    "web - 0 200{calls}",
    "web - 0 300{calls}, mail web 200 300",
  ])

  expect selected_after("d300us\rw", records).starts_with("mail ")
  expect selected_after("d300us\rwb", records) == "mail mail 100 µs 100 µs 0 µs 1.00 vs 1.00"
}

test "of an odd number of requests, the fastest half has the middle one" {
  records = slow_machine().filter(call => call.request != "r1")
  expect heading_after("d200ms\rwb", records)
    == "1 chosen, average 200.0 ms · 3 fastest half, average 56.7 ms · gap 143.3 ms"

  expect rows_after("d200ms\rwb", records) == [
    "catalog item 190.0 ms 26.7 ms +163.3 ms 1.00 vs 1.00",
    "web /p 10.0 ms 10.0 ms 0 µs 1.00 vs 1.00",
    "fraud check 0 µs 20.0 ms -20.0 ms 0.00 vs 0.33",
    one_hidden,
  ]
}

test "the fastest half has any request that ties with the median" {
  expect heading_after("d200ms\rwb", bare("/p", [20, 40, 40, 40, 160, 200]))
    == "1 chosen, average 200.0 ms · 4 fastest half, average 35.0 ms · gap 165.0 ms"
}

test "on all pages, the median is still the compared page's own" {
  expect screen_after("sswb", slow_machine() + bare("/q", [1, 2, 3, 4]))
    == screen_after("d200ms\rwb", slow_machine())
}

test "requests that are too long for the filter count toward the median" {
  expect heading_after("d160ms-160ms\rwb")
    == "1 chosen, average 160.0 ms · 3 fastest half, average 30.0 ms · gap 130.0 ms"

  expect rows_after("d160ms-160ms\rwb", slow_machine())[0]
    == "catalog item 150.0 ms 20.0 ms +130.0 ms 1.00 vs 1.00"
}

test "if the faster requests are the fastest half, b changes no figure" {
  expect heading_after("d100ms\rw")
    == "3 chosen, average 153.3 ms · 3 faster, average 30.0 ms · gap 123.3 ms"

  expect heading_after("d100ms\rwb")
    == "3 chosen, average 153.3 ms · 3 fastest half, average 30.0 ms · gap 123.3 ms"

  expect rows_after("d100ms\rwb", slow_machine()) == rows_after("d100ms\rw", slow_machine())
}

test "a chosen request stays chosen, and is left out of the fastest half" {
  expect heading_after("d40ms\rwb")
    == "4 chosen, average 125.0 ms · 2 fastest half, average 25.0 ms · gap 100.0 ms"

  expect heading_after("swb", bare("/p", [10, 20, 30]))
    == "2 chosen, average 25.0 ms · 1 fastest half, average 10.0 ms · gap 15.0 ms"
}

test "if all of the fastest half is chosen, there's nothing to compare with" {
  records = slow_machine()
  expect screen_after("wb", records)[1..3] == [
    "6 chosen, average 91.7 ms · fastest half all chosen · no gap",
    "Nothing faster to compare with. Go back, and narrow by duration with d or s.",
  ]

  expect rows_after("wb", records) == rows_after("w", records)
  expect rows_after("wb", samples.requests(["web - 0 0"])) == [one_hidden]
}

test "the fastest half may be slower than the chosen requests, and then the gap is negative" {
  expect heading_after("d-20ms\rwb")
    == "1 chosen, average 20.0 ms · 2 fastest half, average 35.0 ms · gap -15.0 ms"

  expect rows_after("d-20ms\rwb", slow_machine())[..2] == [
    "web /p 10.0 ms 10.0 ms 0 µs 1.00 vs 1.00",
    "catalog item 10.0 ms 25.0 ms -15.0 ms 1.00 vs 1.00",
  ]
}

test "if the fastest half's heading is too long for a row, the gap has the next" {
  records = bare("/p", List.filled(100, 200) + List.filled(10, 700))
  expect screen_after("d700ms\rwb" + each("", "\r"), records)[1..3]
    == ["10 chosen, average 700.0 ms · 100 fastest half, average 200.0 ms", "gap 500.0 ms"]

  // This one just fits.
  expect heading_after("d700ms\rwb", records[..109])
    == "9 chosen, average 700.0 ms · 100 fastest half, average 200.0 ms · gap 500.0 ms"
}

type Digits = Int where 1 <= it <= 18
type Extent = Int where 1 <= it <= 100

test "every figure shows in full at 80 columns, however long the times and names are" (
  digits: Digits,
) {
  keys: Str = each("d1us\rw", "d1us\rwb")
  (length, name) = (10.pow(digits) - 1, "catalog".repeat(20))
  time = units.time(length)
  records = samples.requests(["web - 0 0", "web - 0 {length}, {name} web 0 {length} @{name}"])
  figures = "… {time} 0 µs +{time} 1.00 vs 0.00"
  expect screen_after(keys, records).join(" ").contains("gap {time}")
  expect rows_after(keys + each("", "\r"), records)[0].ends_with(figures)
  expect selected_after(keys + "\r\r", records) == "r1 {time} {time}"
}

// It keeps returning to a comparison, which random keys from the list of groups seldom get far
// into.
test "no keys or clicks break a comparison's screens" (
  messy: List<samples.Messy>,
  choices: List<u8>,
  size: (Extent, Extent),
) {
  records = samples.requests(["c0 - 0 0 =op0"]) + messy.map(call => call.record())
  var app = App(Capture(records)), session = ui.Session.new(size)
  session.send_keys("s")
  for choice in choices.first_items(60) {
    if app.depth() == 0 { session.send_keys("w") }
    _ = session.render((edit provider) => with ui.View = edit provider { view.show(edit app) })
    events = session.active_events().filter(event => event is not :key(:char('q'), _))
    session.send_event(events[choice % events.size])
    _ = session.render((edit provider) => with ui.View = edit provider { view.show(edit app) })
    expect app.current.screen.value is not :level(_) | :requests(_) | :clocks
  }
}
