// The screens that compare slow requests with faster ones, driven by their keys.
import ../driver { Digits, Driver, Extent, down, escape, left, right, screen_after }
import ../records { Record }
import ../samples { request_in_ms }
import ../units

const one_hidden = "Hidden: 1 operation that held nothing up"

// The page waits for the catalog, which is slow in s1. In s2 it goes on to check for fraud.
fn shop() -> List<Record> {
  usual = "ads web 5 35 =pick @ads-1, db catalog 10 40 =select @db-1"
  fraud = "fraud web 45 125 =check @fraud-1, "
    + "db1 fraud 50 55 =select @db-2, db2 fraud 55 90 =select @db-2"

  request_in_ms("f1", "web - 0 50 =/p @web-1, catalog web 5 45 =item @cat-1, {usual}")
    + request_in_ms("f2", "web - 0 50 =/p @web-1, catalog web 5 45 =item @cat-2, {usual}")
    + request_in_ms("s1", "web - 0 150 =/p @web-1, catalog web 5 145 =item @cat-2, {usual}")
    + request_in_ms("s2", "web - 0 130 =/p @web-1, catalog web 5 45 =item @cat-1, {usual}, {fraud}")
}

fn with_another_page() -> List<Record> {
  shop()
    + request_in_ms("q1", "web - 0 20 =/q @web-1")
    + request_in_ms("q2", "web - 0 200 =/q @web-1")
}

// The slow request gives up on one call, doesn't wait for another, and has a stray.
fn loose_ends() -> List<Record> {
  slow = "web - 0 100 =/p @web-1, pricing web 60 300 =quote @web-1, "
    + "analytics web 1 400 =track @web-1 async, tax lost 10 90 =estimate @web-1"

  request_in_ms("fast", "web - 0 50 =/p @web-1") + request_in_ms("slow", slow)
}

test "w compares all of the page's chosen requests, whichever group is selected" {
  expect screen_after("d100ms\rw", shop()).heading()
    == ["Why slower: /p", "2 chosen, average 140.0 ms · 2 faster, average 50.0 ms · gap 90.0 ms"]

  expect screen_after("d100ms\r" + down, shop()).body() != screen_after("d100ms\r", shop()).body()
  expect screen_after("d100ms\r" + down + "w", shop()) == screen_after("d100ms\rw", shop())
}

test "going back from a comparison keeps the selected group" {
  expect screen_after("d100ms\r" + down + "w" + each(left, escape), shop())
    == screen_after("d100ms\r" + down, shop())
}

test "with no faster request there's no gap, and a note says to narrow by duration" {
  expect screen_after(each("w", "d-1s\rw", "d50ms\rw"), shop()).heading()[1..] == [
    "4 chosen, average 95.0 ms · none faster · no gap",
    "Nothing faster to compare with. Go back, and narrow by duration with d or s.",
  ]
}

test "w does nothing if there are no groups, or on any other screen" {
  keys: Str = each("d1s\r", "\r", "r", "c", "w")
  expect screen_after(keys + "w", shop()) == screen_after(keys, shop())
}

test "a request that's too long for the filter is on neither side" {
  expect screen_after("d130ms-140ms\rw", shop()).summary()
    == "1 chosen, average 130.0 ms · 2 faster, average 50.0 ms · gap 80.0 ms"
}

test "on all pages, each is compared with itself, by the range that they share" {
  records = with_another_page()
  expect screen_after("s", records).filter().contains("slowest 50%, 130.0 ms or more")
  expect screen_after("s" + down.repeat(each(1, 2)) + "w", records).body()
    == screen_after("d100ms\rw", shop()).body()
  expect screen_after("sw", records).heading()
    == ["Why slower: /q", "1 chosen, average 200.0 ms · 1 faster, average 20.0 ms · gap 180.0 ms"]
}

test "the gap is cut toward zero from the exact averages" {
  // The averages are 12 and 10.5, whose cut values differ by 2.
  records = samples.requests(["web - 0 12", "web - 0 10", "web - 0 11"])
  expect screen_after("d12us\rw", records).summary()
    == "1 chosen, average 12 µs · 2 faster, average 10 µs · gap 1 µs"
}

test "the list of groups names the key, and its keys still take one row" {
  expect screen_after("", shop()).keys()
    == "enter open r requests w why p page d duration s slowest c clocks q quit"
}

test "operations at any depth are ranked by their extra own time" {
  expect screen_after("d100ms\rw", shop()).column_titles() == "Operation Chosen Faster Extra Calls"
  expect screen_after("d100ms\rw", shop()).rows() == [
    "catalog item 60.0 ms 10.0 ms +50.0 ms 1.00 vs 1.00",
    "db select 50.0 ms 30.0 ms +20.0 ms 2.00 vs 1.00",
    "fraud check 20.0 ms 0 µs +20.0 ms 0.50 vs 0.00",
    "web /p 10.0 ms 10.0 ms 0 µs 1.00 vs 1.00",
    one_hidden,
  ]
}

test "with no faster request, operations are ranked by Chosen and then by name" {
  expect screen_after("w", shop()).rows() == [
    "db select 40.0 ms - - 1.50",
    "catalog item 35.0 ms - - 1.00",
    "fraud check 10.0 ms - - 0.25",
    "web /p 10.0 ms - - 1.00",
    one_hidden,
  ]
}

test "a tie in Extra goes to the larger Chosen, and then by name" {
  expect screen_after("d130ms-140ms\rw", shop()).rows() == [
    "db select 70.0 ms 30.0 ms +40.0 ms 3.00 vs 1.00",
    "fraud check 40.0 ms 0 µs +40.0 ms 1.00 vs 0.00",
    "catalog item 10.0 ms 10.0 ms 0 µs 1.00 vs 1.00",
    "web /p 10.0 ms 10.0 ms 0 µs 1.00 vs 1.00",
    one_hidden,
  ]
}

test "a page that makes no calls has one row" {
  expect screen_after("sw", with_another_page()).rows()
    == ["web /q 200.0 ms 20.0 ms +180.0 ms 1.00 vs 1.00"]
}

test "a call that slows down takes the path from the one beside it" {
  fast = "web - 0 50 =/p @web-1, ads web 5 45 =pick @web-1, catalog web 5 35 =item @web-1"
  slow = "web - 0 100 =/p @web-1, ads web 5 45 =pick @web-1, catalog web 5 95 =item @web-1"
  records = request_in_ms("f", fast) + request_in_ms("s", slow)
  expect screen_after("d100ms\rw", records).summary().ends_with("gap 50.0 ms")
  expect screen_after("d100ms\rw", records).rows() == [
    "catalog item 90.0 ms 0 µs +90.0 ms 1.00 vs 1.00",
    "web /p 10.0 ms 10.0 ms 0 µs 1.00 vs 1.00",
    "ads pick 0 µs 40.0 ms -40.0 ms 1.00 vs 1.00",
  ]
}

test "rows are ranked by their exact times, which are cut for display" {
  page = "web - 0 200 =/p @web-1"
  calls = "{page}, x web 10 11 =get @web-1, y web 20 22 =get @web-1"
  records = samples.requests(["web - 0 100 =/p @web-1", page, page, calls])
  expect screen_after("d200us\rw", records).summary().ends_with("gap 100 µs")
  expect screen_after("d200us\rw", records).rows() == [
    "web /p 199 µs 100 µs +99 µs 1.00 vs 1.00",
    "y get 0 µs 0 µs 0 µs 0.33 vs 0.00",
    "x get 0 µs 0 µs 0 µs 0.33 vs 0.00",
  ]
}

test "a negative Extra is cut toward zero, and has no sign if that leaves nothing" {
  records = samples.requests(["web - 0 20", "web - 0 10", "web - 0 10, a web 0 3, b web 4 5"])
  expect screen_after("d20us\rw", records).rows()[1..]
    == ["b b 0 µs 0 µs 0 µs 0.00 vs 0.50", "a a 0 µs 1 µs -1 µs 0.00 vs 0.50"]
}

test "a shows and hides the operations that have no time on either side" {
  expect screen_after("d100ms\rwa", shop()).rows()
    == screen_after("d100ms\rw", shop()).rows()[..4] + ["ads pick 0 µs 0 µs 0 µs 1.00 vs 1.00"]

  expect screen_after("d100ms\rwaa", shop()) == screen_after("d100ms\rw", shop())
}

test "async calls and strays are counted but have no time, and a timeout has what was waited" {
  on_path: List<Text> = [
    "pricing quote 40.0 ms 0 µs +40.0 ms 1.00 vs 0.00",
    "web /p 60.0 ms 50.0 ms +10.0 ms 1.00 vs 1.00",
  ]

  expect screen_after("d100ms\rw", loose_ends()).rows()
    == on_path + ["Hidden: 2 operations that held nothing up"]

  expect screen_after("d100ms\rwa", loose_ends()).rows()
    == on_path
      + ["analytics track 0 µs 0 µs 0 µs 1.00 vs 0.00", "tax estimate 0 µs 0 µs 0 µs 1.00 vs 0.00"]
}

test "hidden rows are shown above negative ones, and a keeps the selection on its row" {
  records = samples.requests(["web - 0 20, mail web 0 9 async", "web - 0 10, db web 0 5"])
  expect screen_after("d20us\rwa", records).rows().map(row => Text(row.cut(' ').0))
    == ["web", "mail", "db"]
  expect screen_after("d20us\rw" + down + each("", "a", "aa"), records).selected.starts_with("db ")
  expect screen_after("d20us\rwa" + down, records).selected.starts_with("mail ")
  expect screen_after("d20us\rwa" + down + "a", records).selected.starts_with("web ")
}

test "if the requests took no time, every row is hidden until a shows it" {
  records = samples.requests(["web - 0 0"])
  expect screen_after("w" + each("", "aa", "\r", "r"), records).rows() == [one_hidden]
  expect screen_after("wa", records).rows() == ["web web 0 µs - - 1.00"]
}

test "an operation opens on its machines, which are averaged over all of a side's requests" {
  machines = screen_after("d100ms\rw" + each("\r", right), shop())
  expect machines.heading() == [
    "Why slower: /p › catalog item",
    "2 chosen, average 140.0 ms · 2 faster, average 50.0 ms · gap 90.0 ms",
  ]

  expect machines.column_titles() == "Machine Chosen Faster Extra Calls"
  expect machines.rows()
    == ["cat-2 55.0 ms 5.0 ms +50.0 ms 0.50 vs 0.50", "cat-1 5.0 ms 5.0 ms 0 µs 0.50 vs 0.50"]

  expect screen_after("w\r", shop()).rows() == ["db-1 30.0 ms - - 1.00", "db-2 10.0 ms - - 0.50"]
}

test "a machine that only ran the faster requests' calls is listed too" {
  expect screen_after("d130ms-140ms\rw" + down + down + "\r", shop()).rows()
    == ["cat-1 10.0 ms 5.0 ms +5.0 ms 1.00 vs 0.50", "cat-2 0 µs 5.0 ms -5.0 ms 0.00 vs 0.50"]
}

test "no machine is hidden, and a does nothing there" {
  expect screen_after("d100ms\rwa" + down.repeat(4) + "\r" + each("", "a"), shop()).rows()
    == ["ads-1 0 µs 0 µs 0 µs 1.00 vs 1.00"]
}

test "going back from the machines keeps the selected operation, and the rows that a showed" {
  keys = "d100ms\rwa" + down.repeat(4)
  expect screen_after(keys + "\r" + each(left, escape), shop()) == screen_after(keys, shop())
  expect screen_after(keys + "\r" + left, shop()).selected.starts_with("ads pick")
}

test "the selected row's whole name and its counts are below the table" {
  expect screen_after("d100ms\rw" + down, shop())
    .details()
    .has("db select: 4 calls in the chosen requests, and 2 in the faster ones.")

  expect screen_after("w\r" + down, shop())
    .details()
    .has("db select on db-2: 2 calls in the chosen requests.")

  machine = "catalog-".repeat(6) + "7"
  expect screen_after("w\r", samples.requests(["web - 0 9 @{machine}"]))
    .text()
    .contains("web web on {machine}: 1 call")
}

// Returns the heading and the rows of a list of requests.
fn requests_after(keys: Str, records: [Record]) -> List<Text> {
  screen = screen_after(keys, records)
  expect screen.column_titles() == "Request Duration Own time on path"
  screen.heading() + screen.rows()
}

test "r on an operation lists its chosen requests, with the most own time first" {
  expect requests_after("d100ms\rw" + down + "r", shop())
    == ["2 chosen requests with db select", "s2 130.0 ms 70.0 ms", "s1 150.0 ms 30.0 ms"]
}

test "Enter or r on a machine lists the chosen requests that have such a call there" {
  expect requests_after("d100ms\rw\r" + each("\r", right, "r"), shop())
    == ["1 chosen request with catalog item on cat-2", "s1 150.0 ms 110.0 ms"]

  expect requests_after("d100ms\rw" + down + "\r\r", shop())
    == ["1 chosen request with db select on db-2", "s2 130.0 ms 40.0 ms"]
}

test "requests that tie are ranked by duration, and then by id" {
  expect screen_after("w" + down + "r", shop()).rows()
    == ["s1 150.0 ms 110.0 ms", "s2 130.0 ms 10.0 ms", "f1 50.0 ms 10.0 ms", "f2 50.0 ms 10.0 ms"]
}

test "a request is listed even if its calls held nothing up" {
  expect requests_after("d100ms\rwa" + down.repeat(3) + "r", loose_ends())
    == ["1 chosen request with tax estimate", "slow 100.0 ms 0 µs"]
}

test "nothing opens if no chosen request has such a call" {
  on_machine = "d130ms-140ms\rw" + down + down + "\r" + down
  expect screen_after(on_machine, shop()).selected.starts_with("cat-2 ")
  expect screen_after(on_machine + each("\r", right, "r"), shop())
    == screen_after(on_machine, shop())

  records = samples.requests(["web - 0 20", "web - 0 10, db web 0 5"])
  on_operation = "d20us\rw" + down
  expect screen_after(on_operation, records).selected.starts_with("db ")
  expect screen_after(on_operation + "r", records) == screen_after(on_operation, records)
}

test "a request opens on its timeline, at the call with the most own time" {
  keys = "d100ms\rw" + down + "r" + each("\r", right)
  expect screen_after(keys, shop()).heading()[0] == "s2: /p in 130.0 ms"
  expect screen_after(keys, shop()).selected == "db select 35.0 ms 35.0 ms"

  expect screen_after(keys + escape + escape, shop()) == screen_after("d100ms\rw" + down, shop())
  expect screen_after(keys + escape + escape, shop()).selected.starts_with("db select 50.0 ms")
}

test "from a machine, the timeline opens at a call on that machine" {
  keys = "d100ms\rw" + down + "\r" + down + "\r" + down + "\r"
  expect screen_after(keys, shop()).heading()[0] == "s2: /p in 130.0 ms"
  expect screen_after(keys, shop()).selected == "db select 30.0 ms 30.0 ms"

  expect screen_after(keys + left, shop()).selected.starts_with("s2 ")
  expect screen_after(keys + left + left, shop()).selected.starts_with("db-1 ")
}

test "the timeline opens at a stray, if that's the only such call" {
  expect screen_after("d100ms\rwa" + down.repeat(3) + "r\r", loose_ends()).selected
    == "(parent missing) tax estimate 80.0 ms -"
}

test "the timeline opens at the highest call in a tie, and a stray's own time doesn't count" {
  // db1 and db2 each have 20 µs of their own.
  calls = "web - 0 100, db1 web 10 80, cache db1 10 60, db2 web 80 100, db3 lost 0 90"
  expect screen_after("w" + down + "r\r", samples.requests([calls])).selected == "db db 70 µs 70 µs"

  // db2 starts later than db1, but its caller puts it higher.
  off_path = samples.requests(["web - 0 100, a web 0 80, db1 web 5 45 async, db2 a 10 20 async"])
  expect screen_after("wa" + down + down + "r\r", off_path).selected.starts_with("db db 10 µs -")
}

test "the timeline scrolls to a call that's far down" {
  calls =
    List.filled_by(60, at => ", db{at} web {at * 10} {at * 10 + if at == 55 { 9 } else { 8 }}")
  expect screen_after("wr\r", samples.requests(["web - 0 600" + calls.join("")])).selected
    == "db db 9 µs 9 µs"
}

test "each screen names its keys" {
  expect screen_after(each("w", "wb"), shop()).keys()
    == "enter open escape back a all calls b baseline r requests q quit"

  expect screen_after("wa", shop()).keys()
    == "enter open escape back a path only b baseline r requests q quit"

  expect screen_after("w\r", shop()).keys() == "enter open escape back r requests q quit"
  expect screen_after("wr", shop()).keys() == "enter open escape back q quit"
}

// The catalog is slow on cat-2, and r4 goes on to check for fraud.
fn slow_machine() -> List<Record> {
  ads = "ads web 5 10 =pick @ads-1"
  fraud = "fraud web 35 95 =check @fraud-1"
  request_in_ms("r1", "web - 0 20 =/p @web-1, {ads}, catalog web 5 15 =item @cat-1")
    + request_in_ms("r2", "web - 0 30 =/p @web-1, {ads}, catalog web 5 25 =item @cat-1")
    + request_in_ms("r3", "web - 0 40 =/p @web-1, {ads}, catalog web 5 35 =item @cat-1")
    + request_in_ms("r4", "web - 0 100 =/p @web-1, {ads}, catalog web 5 35 =item @cat-2, {fraud}")
    + request_in_ms("r5", "web - 0 160 =/p @web-1, {ads}, catalog web 5 155 =item @cat-2")
    + request_in_ms("r6", "web - 0 200 =/p @web-1, {ads}, catalog web 5 195 =item @cat-2")
}

// Requests for a page that make no calls, and take this many milliseconds.
fn bare(page: Str, durations: [Int]) -> List<Record> {
  List
    .filled_by(durations.size, at => {
      request_in_ms("{page}{at}", "web - 0 {durations[at]} ={page} @web-1")
    })
    .join([])
}

test "b compares with the page's fastest half" {
  records = slow_machine()
  expect screen_after("d200ms\rwb", slow_machine()).summary()
    == "1 chosen, average 200.0 ms · 3 fastest half, average 30.0 ms · gap 170.0 ms"

  on_path: List<Text> = [
    "catalog item 190.0 ms 20.0 ms +170.0 ms 1.00 vs 1.00",
    "web /p 10.0 ms 10.0 ms 0 µs 1.00 vs 1.00",
  ]

  expect screen_after("d200ms\rwb", records).rows() == on_path + [one_hidden]
  expect screen_after("d200ms\rwba", records).rows()
    == on_path + ["ads pick 0 µs 0 µs 0 µs 1.00 vs 1.00"]
  expect screen_after("d200ms\rwb", records)
    .details()
    .has("catalog item: 1 call in the chosen requests, and 3 in the fastest half.")
}

test "b again switches back" {
  records = slow_machine()
  expect screen_after("d200ms\rwbb", records) == screen_after("d200ms\rw", records)
  expect screen_after("d200ms\rwbb", slow_machine()).summary()
    == "1 chosen, average 200.0 ms · 5 faster, average 70.0 ms · gap 130.0 ms"

  expect screen_after("d200ms\rwbb", records).rows()[2..]
    == ["fraud check 0 µs 12.0 ms -12.0 ms 0.00 vs 0.20", one_hidden]
}

test "an operation's machines are compared with the fastest half too" {
  expect screen_after("d200ms\rwb\r", slow_machine()).summary()
    == screen_after("d200ms\rwb", slow_machine()).summary()
  expect screen_after("d200ms\rwb\r", slow_machine()).rows()
    == ["cat-2 190.0 ms 0 µs +190.0 ms 1.00 vs 0.00", "cat-1 0 µs 20.0 ms -20.0 ms 0.00 vs 1.00"]
}

test "coming back keeps the baseline, but w always opens on the faster requests" {
  (keys, records) = ("d200ms\rwb", slow_machine())
  expect screen_after(keys + each("\r", "r") + escape, records) == screen_after(keys, records)
  expect screen_after(keys + escape + "w", records) == screen_after("d200ms\rw", records)
}

test "b does nothing on any other screen" {
  keys = "d200ms\r" + each("", "\r", "r", "c", "w\r", "wb\r", "wr", "wbr", "wr\r")
  records = slow_machine()
  expect screen_after(keys + "b", records) == screen_after(keys, records)
  expect screen_after(keys + "b" + escape, records) == screen_after(keys + escape, records)
}

test "b keeps a as it was, and the selection on its operation if that's left" {
  (keys, records) = ("d200ms\rwa" + down + down, slow_machine())
  expect screen_after(keys + each("", "b", "bb"), records).selected.starts_with("ads pick")
  expect screen_after(keys + "bb" + down, records).selected.starts_with("fraud check")
  expect screen_after(keys + "bb" + down + "b", records).selected.starts_with("catalog item")
}

test "the selection follows its operation to another place, unless that's hidden" {
  records = samples.requests([
    "web - 0 10, db web 0 5, mail web 0 1 async",
    "web - 0 10, db web 0 5",
    "web - 0 90, db web 0 80, mail web 80 85",
    "web - 0 100, db web 0 60",
  ])

  expect screen_after("d100us\rw" + each("", "b", "bb"), records).selected.starts_with("web ")
  expect screen_after("d100us\rwb", records).rows()[1].starts_with("web ")

  on_mail = "d100us\rw" + down + down
  expect screen_after(on_mail, records).selected.starts_with("mail ")
  expect screen_after(on_mail + "b", records).selected.starts_with("db ")
  expect screen_after(on_mail + "ab", records).selected.starts_with("mail ")
}

test "the list scrolls to an operation that b moves far down" {
  calls = List.filled_by(40, at => ", db{at} web {at * 5} {at * 5 + 5} =get{at}").join("")
  records = samples.requests([
    "web - 0 100, mail web 0 100",
    "web - 0 100, mail web 0 100",
    "web - 0 200{calls}",
    "web - 0 300{calls}, mail web 200 300",
  ])

  expect screen_after("d300us\rw", records).selected.starts_with("mail ")
  expect screen_after("d300us\rwb", records).selected == "mail mail 100 µs 100 µs 0 µs 1.00 vs 1.00"
}

test "of an odd number of requests, the fastest half has the middle one" {
  records = slow_machine().filter(call => call.request != "r1")
  expect screen_after("d200ms\rwb", records).summary()
    == "1 chosen, average 200.0 ms · 3 fastest half, average 56.7 ms · gap 143.3 ms"

  expect screen_after("d200ms\rwb", records).rows() == [
    "catalog item 190.0 ms 26.7 ms +163.3 ms 1.00 vs 1.00",
    "web /p 10.0 ms 10.0 ms 0 µs 1.00 vs 1.00",
    "fraud check 0 µs 20.0 ms -20.0 ms 0.00 vs 0.33",
    one_hidden,
  ]
}

test "the fastest half has any request that ties with the median" {
  expect screen_after("d200ms\rwb", bare("/p", [20, 40, 40, 40, 160, 200])).summary()
    == "1 chosen, average 200.0 ms · 4 fastest half, average 35.0 ms · gap 165.0 ms"
}

test "on all pages, the median is still the compared page's own" {
  expect screen_after("sswb", slow_machine() + bare("/q", [1, 2, 3, 4])).body()
    == screen_after("d200ms\rwb", slow_machine()).body()
}

test "requests that are too long for the filter count toward the median" {
  expect screen_after("d160ms-160ms\rwb", slow_machine()).summary()
    == "1 chosen, average 160.0 ms · 3 fastest half, average 30.0 ms · gap 130.0 ms"

  expect screen_after("d160ms-160ms\rwb", slow_machine()).rows()[0]
    == "catalog item 150.0 ms 20.0 ms +130.0 ms 1.00 vs 1.00"
}

test "if the faster requests are the fastest half, b changes no figure" {
  expect screen_after("d100ms\rw", slow_machine()).summary()
    == "3 chosen, average 153.3 ms · 3 faster, average 30.0 ms · gap 123.3 ms"

  expect screen_after("d100ms\rwb", slow_machine()).summary()
    == "3 chosen, average 153.3 ms · 3 fastest half, average 30.0 ms · gap 123.3 ms"

  expect screen_after("d100ms\rwb", slow_machine()).rows()
    == screen_after("d100ms\rw", slow_machine()).rows()
}

test "a chosen request stays chosen, and is left out of the fastest half" {
  expect screen_after("d40ms\rwb", slow_machine()).summary()
    == "4 chosen, average 125.0 ms · 2 fastest half, average 25.0 ms · gap 100.0 ms"

  expect screen_after("swb", bare("/p", [10, 20, 30])).summary()
    == "2 chosen, average 25.0 ms · 1 fastest half, average 10.0 ms · gap 15.0 ms"
}

test "if all of the fastest half is chosen, there's nothing to compare with" {
  records = slow_machine()
  expect screen_after("wb", records).heading()[1..] == [
    "6 chosen, average 91.7 ms · fastest half all chosen · no gap",
    "Nothing faster to compare with. Go back, and narrow by duration with d or s.",
  ]

  expect screen_after("wb", records).rows() == screen_after("w", records).rows()
  expect screen_after("wb", samples.requests(["web - 0 0"])).rows() == [one_hidden]
}

test "the fastest half may be slower than the chosen requests, and then the gap is negative" {
  expect screen_after("d-20ms\rwb", slow_machine()).summary()
    == "1 chosen, average 20.0 ms · 2 fastest half, average 35.0 ms · gap -15.0 ms"

  expect screen_after("d-20ms\rwb", slow_machine()).rows()[..2] == [
    "web /p 10.0 ms 10.0 ms 0 µs 1.00 vs 1.00",
    "catalog item 10.0 ms 25.0 ms -15.0 ms 1.00 vs 1.00",
  ]
}

test "if the fastest half's heading is too long for a row, the gap has the next" {
  records = bare("/p", List.filled(100, 200) + List.filled(10, 700))
  expect screen_after("d700ms\rwb" + each("", "\r"), records).heading()[1..]
    == ["10 chosen, average 700.0 ms · 100 fastest half, average 200.0 ms", "gap 500.0 ms"]

  // This one just fits.
  expect screen_after("d700ms\rwb", records[..109]).summary()
    == "9 chosen, average 700.0 ms · 100 fastest half, average 200.0 ms · gap 500.0 ms"
}

test "every figure shows in full at 80 columns, however long the times and names are" (
  digits: Digits,
) {
  keys: Str = each("d1us\rw", "d1us\rwb")
  (length, name) = (10.pow(digits) - 1, "catalog".repeat(20))
  time = units.time(length)
  records = samples.requests(["web - 0 0", "web - 0 {length}, {name} web 0 {length} @{name}"])
  figures = "… {time} 0 µs +{time} 1.00 vs 0.00"
  expect screen_after(keys, records).text().contains("gap {time}")
  expect screen_after(keys + each("", "\r"), records).rows()[0].ends_with(figures)
  expect screen_after(keys + "\r\r", records).selected == "r1 {time} {time}"
}

// It keeps returning to a comparison, which random keys from the list of groups seldom get far
// into.
test "no keys or clicks break a comparison's screens" (
  messy: List<samples.Messy>,
  choices: List<u8>,
  size: (Extent, Extent),
) {
  records = samples.requests(["c0 - 0 0 =op0"]) + messy.map(call => call.record())
  var driver = Driver(records, size)
  _ = driver.press("s")
  for choice in choices.first_items(60) {
    if driver.app.depth() == 0 { _ = driver.press("w") }
    driver.press_any(choice)
    expect driver.app.current.screen.value is not :level(_) | :requests(_) | :clocks
  }
}
