import ./capture { Capture }
import ./samples

// Returns the durations of the requests that pass.
fn passing(filter: Filter) -> List<Int> {
  texts: List<Text> = [
    "home - 0 10", "home - 0 20", "home - 0 30", "home - 0 30", "cart - 0 25", "cart - 0 90",
  ]
  requests = Capture(samples.requests(texts)).requests
  filter.apply(requests).chosen.map(at => Int(requests[at].duration()))
}

test "a page and a range narrow together, and both ends of the range count" {
  range = Durations.within(Range { low: 20, high: 30 })
  expect passing(Filter {}) == [90, 30, 30, 25, 20, 10]
  expect passing(Filter { page: "cart" }) == [90, 25]
  expect passing(Filter { durations: range }) == [30, 30, 25, 20]
  expect passing(Filter { page: "home", durations: range }) == [30, 30, 20]
}

test "the slowest are a share of the page's requests, rounded up, with their ties" {
  expect passing(Filter { durations: :slowest(50) }) == [90, 30, 30]
  expect passing(Filter { durations: :slowest(1) }) == [90]
  expect passing(Filter { page: "home", durations: :slowest(1) }) == [30, 30]
  expect passing(Filter { page: "nowhere", durations: :slowest(1) }) == []
}

test "a range is read with either end left out" {
  expect parse_durations(" ") == :all
  expect parse_durations("200ms") == :within(Range { low: 200_000 })
  expect parse_durations("200 ms - 1.5s") == :within(Range { low: 200_000, high: 1_500_000 })
  expect parse_durations("-50us") == :within(Range { high: 50 })
}

test "a range that makes no sense is refused" {
  expect parse_durations(
    each("200", "ms", "1-2s", "1s--2s", "0.5us", "9".repeat(30) + "s")
  ) fails :not_a_time
  expect parse_durations("2s-1s") fails :backward
}
