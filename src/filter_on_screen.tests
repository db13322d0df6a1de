// Narrowing the groups with p, d and s. filter.tests has which requests pass.
import ./driver { bare_escape, down, home_key, screen_after }
import ./samples { shop }

test "p narrows to one page, and widens again" {
  cart = "p" + down + down + "\r"
  expect screen_after("", shop()).filter() == "All pages · any duration · 4 requests"
  expect screen_after(cart, shop()).filter() == "cart · any duration · 1 request"
  expect screen_after(cart, shop()).rows() == ["cart the usual 4 1 3.0 ms 100% 67% cart cart"]
  expect screen_after(cart + "p\r", shop()).filter() == screen_after(cart, shop()).filter()
  expect screen_after(cart + "p" + home_key + "\r", shop()).filter()
    == screen_after("", shop()).filter()
}

test "d narrows to a range, and a group then has only the requests in it" {
  expect screen_after("d3ms-4ms\r", shop()).filter() == "All pages · 3.0 ms to 4.0 ms · 2 requests"
  expect screen_after("d3ms-4ms\r", shop()).rows()[0].starts_with("home the usual 4 1 4.0 ms")
  expect screen_after("d3ms-4ms\r\r", shop()).summary().starts_with("4.0 ms on the path")
  expect screen_after("d3ms\rd\r", shop()).filter() == screen_after("", shop()).filter()
}

test "a mistyped range is explained, and Escape changes nothing" {
  expect screen_after("dquick\r", shop()).text().contains("A time is a number with us, ms or s")
  expect screen_after(each("dquick\r", "d3ms", "p" + down) + bare_escape, shop())
    == screen_after("", shop())
}

test "s steps through the slowest requests" {
  expect screen_after("s", shop()).filter()
    == "All pages · slowest 50%, 4.0 ms or more · 2 requests"
  expect screen_after("ssss", shop()).filter()
    == "All pages · slowest 1%, 10.0 ms or more · 1 request"
  expect screen_after("sssss", shop()).filter() == screen_after("", shop()).filter()
}

test "narrowing by page keeps the durations, and narrowing by duration keeps the page" {
  home = "p" + down + "\r"
  expect screen_after(each(home + "d3ms-4ms\r", "d3ms-4ms\r" + home), shop()).filter()
    == "home · 3.0 ms to 4.0 ms · 1 request"
  expect screen_after(each(home + "s", "s" + home), shop()).filter()
    == "home · slowest 50%, 4.0 ms or more · 2 requests"
}

test "when nothing matches, it says so and there's nothing to open" {
  expect screen_after("d1s\r", shop()).body()[0].starts_with("No request matches.")
  expect screen_after("d1s\r\rr", shop()) == screen_after("d1s\r", shop())
}

test "a filter for slow requests can miss one whose root was lost" {
  expect screen_after("d80ms\r", samples.requests(["a lost 0 50000, b lost 50000 100000"]))
    .filter()
    .ends_with(" 0 requests")
}

test "the histogram spans all of the page's requests, whatever range is chosen" {
  expect screen_after(each("", "d4ms\r"), shop()).histogram()
    == ["█ █ █ █", "█ █ █ █", "2.0 ms durations, on a log scale 10.0 ms"]
}
