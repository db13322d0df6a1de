// What holds on every screen. Each screen's own tests are beside it, in screens/.
import ./driver { Digits, Driver, Extent, screen_after }
import ./samples
import ./units

test "the title counts the records that were copies" {
  expect screen_after("", samples.requests(["web - 0 9, web - 0 9"]))
    .title()
    .ends_with("1 call in 1 request (1 copy ignored)")
}

test "a long time keeps its unit, and a clock that was reset to 1970 says which way it's out" {
  expect screen_after("", samples.requests(["web - 0 1234567000"]))
    .rows()[0]
    .contains(" 1234.57 s ")
  expect screen_after("c", samples.requests([
    "web - 1800000000000000 1800000000000100, db web 0 100 @x",
  ])).rows()[0] == "x 1800000000.00 s behind 1 1 0"
}

test "every table shows a time of any size in full" (digits: Digits) {
  length = 10.pow(digits) - 1
  records = samples.requests(["web - 0 {length}, db web {2 * length} {3 * length} @x"])
  time = units.time(length)
  expect screen_after("", records).rows()[0].starts_with("web the usual 2 1 {time} 100% ")
  expect screen_after("\r", records).rows()[0] == "db db {time} 100% 100% {time}"
  expect screen_after("r", records).rows()[0] == "r0 2 {time}"
  expect screen_after("r\r", records).rows_with_bars()[1].replace("█", "").trim()
    == "db db {time} {time}"
  expect screen_after("c", records).rows()[0] == "x {units.time(2 * length)} ahead 1 1 0"
}

test "the title gives way to the counts" {
  records = samples.requests(List.filled(1000, "web - 0 9"))
  expect screen_after("", records + records)
    .title()
    .ends_with("1,000 calls in 1,000 requests (1,000 copies ignored)")
}

test "no keys or clicks break any screen, at any size" (
  first: samples.Messy,
  rest: List<samples.Messy>,
  choices: List<u8>,
  size: (Extent, Extent),
) {
  var driver = Driver([first.record()] + rest.map(call => call.record()), size)
  _ = driver.press("")
  for choice in choices.first_items(60) { driver.press_any(choice) }
}
