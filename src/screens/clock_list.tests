// The list of clocks. clocks_on_screen.tests has the rules that decide what it lists.
import ../capture { Capture }
import ../driver { down, screen_after }
import ../samples { shop }

test "c lists the clocks, with the largest correction first" {
  screen = screen_after("c", shop())
  expect screen.heading() == ["Corrected 1 of 2 clocks"]
  expect screen.column_titles() == "Machine Clock Calls Out of place Moved apart"
  expect screen.rows() == ["x 500.0 ms ahead 1 1 0", "main left alone 1 1 0"]

  behind = samples.requests(["web - 1000 1100, db web 0 100 @x"])
  expect screen_after("c", behind).rows()[0] == "x 1.0 ms behind 1 1 0"
  expect screen_after("c", samples.requests(["web - 0 9"])).rows() == ["main no evidence 0 0 0"]
}

test "a call that timed out is still counted as out of place" {
  records = samples.requests_in_ms(["web - 0 100 @web, pricing web 60 140 @pricing"])
  expect screen_after("c", records).rows()[0] == "pricing left alone 1 1 0"
}

// 100 requests that each call pricing from 30 to 70 ms. Its clock is `usual` ms ahead, or `odd` in
// three of them. With `has_more`, pricing calls a cache on its own machine, and the page calls ads.
fn pricing_requests(usual: Int, odd: Int, has_more: Bool = false) -> List<Text> {
  List.filled_by(100, at => {
    start = 30_000 + 1000 * if at < 3 { odd } else { usual }
    var text = "web - 0 100000 @web-1, pricing web {start} {start + 40_000} @pricing-1"
    if has_more {
      text.add(", cache pricing {start + 1000} {start + 11_000} @pricing-1")
      text.add(", ads web 1000 11000 @ads-1")
    }

    text
  })
}

// Returns the heading and the rows of the list of clocks, after these keys have set a filter.
fn clock_list_for(requests: [Text], keys: Str = "") -> List<Text> {
  screen = screen_after(keys + "c", samples.requests(requests))
  screen.heading() + screen.rows()
}

test "a clock varies if it has no correction but calls were moved, whatever the filter is" {
  expect clock_list_for(pricing_requests(0, 5000), each("", "ssss", "d1s\r", "p" + down + "\r"))
    == [
      "Corrected 0 of 2 clocks, and moved 3 calls apart",
      "pricing-1 varies 100 3 3",
      "web-1 left alone 100 3 0",
    ]
}

test "a call that only moved along with its caller is moved apart too" {
  expect clock_list_for(pricing_requests(0, 5000, has_more: true)) == [
    "Corrected 0 of 3 clocks, and moved 6 calls apart",
    "pricing-1 varies 100 3 6",
    "ads-1 left alone 100 0 0",
    "web-1 left alone 200 3 0",
  ]
}

test "on a corrected clock, only the calls with another shift are moved apart" {
  expect clock_list_for(pricing_requests(5000, 10_000)) == [
    "Corrected 1 of 2 clocks, and moved 3 calls apart",
    "pricing-1 5.00 s ahead 100 100 3",
    "web-1 left alone 100 100 0",
  ]

  expect clock_list_for(pricing_requests(5000, 5000))
    == ["Corrected 1 of 2 clocks", "pricing-1 5.00 s ahead 100 100 0", "web-1 left alone 100 100 0"]
}

test "async calls and calls in strays are moved apart too, and the most come first" {
  steady: Text = "web - 0 100 @w, a web 1 99 @x, b web 1 99 @y"
  with_async: Text = "web - 0 100 @w, b web 530 570 @y, mail web 600 900 @y async"
  with_stray: Text = "web - 0 100 @w, lost gone 0 100 @w, a lost 530 570 @x"
  expect clock_list_for([steady, with_async, with_stray]) == [
    "Corrected 0 of 3 clocks, and moved 3 calls apart",
    "y varies 2 1 2",
    "x varies 2 1 1",
    "w left alone 4 2 0",
  ]

  expect screen_after("c", samples.requests([steady, with_stray])).heading()
    == ["Corrected 0 of 3 clocks, and moved 1 call apart"]
}

test "a correction comes before any number of calls moved apart" {
  requests = pricing_requests(0, 5000) + ["web - 0 100 @web-1, tax web -1 99 @tax-1"]
  expect screen_after("c", samples.requests(requests)).rows()[..2]
    == ["tax-1 1 µs behind 1 1 0", "pricing-1 varies 100 3 3"]
}

test "the note below the clocks explains the last column, and fits" {
  expect screen_after("c", shop())
    .text()
    .contains("Moved apart counts a machine's calls whose final shift differs from its correction.")
}

// The list is worked out here from where each call ended up. The steady and drifted requests
// often disagree about a clock, so that a call is moved apart even if there are few messy ones.
test "the list of clocks accounts for every call's shift" (
  messy: List<samples.Messy>,
  drifted: (samples.Few, samples.Few, samples.Instant),
) {
  (from, to, start) = drifted
  steady = "web - 0 30 @m{from}, a web 0 30 @m{to}"
  records = messy.map(call => call.record())
    + samples.request("steady", steady)
    + samples.request("drifted", "web - 0 30 @m{from}, a web {start} {start + 9} @m{to}")

  capture = Capture(records)
  calls = capture.requests.flat_map(request => request.calls)
  ranked = calls
    .group_by(call => copy call.record.machine)
    .map((machine, own) => {
      clock = capture.corrections.first_where(clock => clock.machine == machine)
        else panic("every machine is listed")
      (-clock.shift.abs(), -own.count(call => call.shift != clock.shift), copy machine)
    })
    .sorted()

  screen = screen_after("c", records)
  for at, (size, apart, machine) in ranked {
    row = screen.rows()[at]
    expect row.starts_with("{machine} ") and row.ends_with(" {-apart}")
    expect row.contains(" {units.time(-size)} ") == (size != 0)
    expect row.contains(" varies ") == (size == 0 and apart != 0)
  }

  total = -ranked.sum(clock => clock.1)
  note: Text = if total == 0 { "" } else { ", and moved {total.with_noun("call", "calls")} apart" }
  expect screen.heading()[0].ends_with("of {ranked.size.with_noun("clock", "clocks")}{note}")
}
