// Narrows the requests by page and by duration.
import ./request { Request }
import ./span { Micros }
import ./units

// Both ends are included.
pub data Range { low: Micros = 0, high: Micros? = none }

pub fn Range.has(self, duration: Micros) -> Bool {
  @low <= duration and if @high is some(high) { duration <= high } else { true }
}

pub fn Range.text(self) -> Text {
  high = @high else return "{units.time(@low)} or more"
  "{units.time(@low)} to {units.time(high)}"
}

pub type Percent = Int where 1 <= it <= 100

pub type Durations =
  | all
  | slowest(Percent)  // This is a share of the chosen page's requests, along with any that tie.
  | within(Range)

pub data Filter { page: Text? = none, durations: Durations = :all }

pub data Selection {
  page_durations: List<Micros>,  // Those of all the page's requests, with the shortest first.
  range: Range,
  chosen: List<Size>,  // The positions of the requests that pass, in order.
}

pub fn Filter.apply(self, requests: [Request]) -> Selection {
  claim every at, request in requests {
    result.chosen.has(at) == passes(request, @page, result.range)
  }

  claim if @durations is :within(range) { result.range == range }
  claim if @durations is :all { result.range.low == 0 and result.range.high is none }

  page_durations = requests
    .filter_map(request => {
      if @admits_page(request) { request.duration() } else { none }
    })
    .sorted()

  range = @durations.range(page_durations)
  var chosen = List<Size>()
  for at, request in requests {
    // The claim holds for the requests that have been looked at.
    invariant every done in 0..at { chosen.has(done) == passes(requests[done], @page, range) }
    invariant every done in chosen { done < at }

    if @admits_page(request) and range.has(request.duration()) { chosen.push(at) }
  }

  Selection { page_durations, range, chosen }
}

spec fn passes(request: Request, page: Text?, range: Range) -> Bool {
  duration = request.calls[request.main].record.duration_us
  (page is none or page == request.page())
    and range.low <= duration
    and if range.high is some(high) { duration <= high } else { true }
}

fn Filter.admits_page(self, request: Request) -> Bool { @page is none or @page == request.page() }

fn Durations.range(self, shortest_first: [Micros]) -> Range {
  match self {
    :all => Range {}
    :within(range) => range
    :slowest(_) if shortest_first.is_empty() => Range {}
    :slowest(percent) => {
      count = (shortest_first.size * percent).ceil_div(100)
      Range { low: shortest_first[shortest_first.size - count] }
    }
  }
}

// Steps through ever smaller shares of the slowest requests, and then back to all of them.
pub table next_slower(durations: Durations) -> Durations {
  :slowest(50) => :slowest(10)
  :slowest(10) => :slowest(5)
  :slowest(5)  => :slowest(1)
  :slowest(_)  => :all
  else         => :slowest(50)
}

pub table BadRange | message: Str {
  not_a_time       | "A time is a number with us, ms or s after it."
  backward         | "The shorter time goes first."
}

// Reads "200ms" for at least that, "200ms-1.5s", or "-50ms" for at most that. A blank is any time.
pub fn parse_durations(text: Str) -> Durations {
  if text.is_blank() { return :all }

  (first, second) = text.cut('-')
  low = parse_bound(first) else 0
  high = parse_bound(second else "")
  if high is some(limit) and limit < low { fail BadRange.backward }
  :within(Range { low, high })
}

fn parse_bound(text: Str) -> Micros? {
  if text.is_blank() { return none }
  some(units.parse_time(text) else fail BadRange.not_a_time)
}
