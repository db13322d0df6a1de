// Narrows the requests by page and by duration.
import ./request { Request }
import ./span { Micros }
import ./units

// Both ends are included.
pub data Range { low: Micros = 0, high: Micros? = none }

pub fn Range.has(self, duration: Micros) -> Bool {
  @low <= duration and if @high is some(high) { duration <= high } else { true }
}

pub fn Range.text(self) -> Text {
  high = @high else return "{units.time(@low)} or more"
  "{units.time(@low)} to {units.time(high)}"
}

pub type Percent = Int where 1 <= it <= 100

pub type Durations =
  | all
  | slowest(Percent)  // This is a share of the chosen page's requests, along with any that tie.
  | within(Range)

pub data Filter { page: Text? = none, durations: Durations = :all }

pub data Selection {
  page_durations: List<Micros>,  // Those of all the page's requests, with the shortest first.
  range: Range,
  chosen: List<Size>,  // The positions of the requests that pass, in order.
}

pub fn Filter.apply(self, requests: [Request]) -> Selection {
  claim every at, request in requests {
    result.chosen.has(at) == passes(request, @page, result.range)
  }

  claim every at in result.chosen { at < requests.size }
  claim result.chosen.all_distinct(at => at)
  claim @has_range(requests, result.range)

  page_durations = requests
    .filter_map(request => {
      if @admits_page(request) { request.duration() } else { none }
    })
    .sorted()

  prove is_permutation(page_durations, durations_of(requests, @page))
  range = @durations.range(page_durations)
  var chosen = List<Size>()
  for at, request in requests {
    // The claim holds for the requests that have been looked at.
    invariant every done in 0..at { chosen.has(done) == passes(requests[done], @page, range) }

    if @admits_page(request) and range.has(request.duration()) { chosen.push(at) }
  }

  Selection { page_durations, range, chosen }
}

// The range is the one that the filter asks for.
pub spec fn Filter.has_range(self, requests: [Request], range: Range) -> Bool {
  match @durations {
    :all => range.low == 0 and range.high is none
    :within(wanted) => range == wanted
    :slowest(percent) => {
      range.high is none and is_cut_at(durations_of(requests, @page), percent, range.low)
    }
  }
}

// At least this share of the times reach `low`, and only those that tie with it take them past
// that.
spec fn is_cut_at(times: [Micros], percent: Int, low: Int) -> Bool {
  share = times.size * percent
  times.count(time => time >= low) * 100 >= share
    and (share == 0 or times.count(time => time > low) * 100 < share)
}

pub spec fn durations_of(requests: [Request], page: Text?) -> List<Micros> {
  requests
    .filter(request => page is none or page == request.page())
    .map(request => i128(request.calls[request.main].record.duration_us))
}

pub spec fn passes(request: Request, page: Text?, range: Range) -> Bool {
  duration = request.calls[request.main].record.duration_us
  (page is none or page == request.page())
    and range.low <= duration
    and if range.high is some(high) { duration <= high } else { true }
}

fn Filter.admits_page(self, request: Request) -> Bool { @page is none or @page == request.page() }

fn Durations.range(self, shortest_first: [Micros]) -> Range {
  proved require shortest_first.is_sorted()

  claim if self is :slowest(percent) { is_cut_at(shortest_first, percent, result.low) }

  match self {
    :all => Range {}
    :within(range) => range
    :slowest(_) if shortest_first.is_empty() => Range {}
    :slowest(percent) => {
      count = (shortest_first.size * percent).ceil_div(100)
      proof counts_around(shortest_first, shortest_first.size - count)
      Range { low: shortest_first[shortest_first.size - count] }
    }
  }
}

proof fn counts_around(times: [Micros], at: Int) {
  require 0 <= at < times.size
  require every later in 0..times.size {
    every earlier in 0..later { times[earlier] <= times[later] }
  }

  claim times.count(time => time >= times[at]) >= times.size - at
  claim times.count(time => time > times[at]) < times.size - at
}

// Steps through ever smaller shares of the slowest requests, and then back to all of them.
pub table next_slower(durations: Durations) -> Durations {
  :slowest(50) => :slowest(10)
  :slowest(10) => :slowest(5)
  :slowest(5)  => :slowest(1)
  :slowest(_)  => :all
  else         => :slowest(50)
}

pub table BadRange | message: Str {
  not_a_time       | "A time is a number with us, ms or s after it."
  backward         | "The shorter time goes first."
}

// Reads "200ms" for at least that, "200ms-1.5s", or "-50ms" for at most that. A blank is any time.
pub fn parse_durations(text: Str) -> Durations {
  if text.is_blank() { return :all }

  (first, second) = text.cut('-')
  low = parse_bound(first) else 0
  high = parse_bound(second else "")
  if high is some(limit) and limit < low { fail BadRange.backward }
  :within(Range { low, high })
}

fn parse_bound(text: Str) -> Micros? {
  if text.is_blank() { return none }
  some(units.parse_time(text) else fail BadRange.not_a_time)
}
