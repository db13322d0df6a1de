// Narrows the requests by page and by duration.
import ./durations { Percent, durations_of, is_cut_at, shortest_first, start_of_slowest }
import ./request { Request }
import ./span { Micros }
import ./units

// Both ends are included.
pub data Range { low: Micros = 0, high: Micros? = none }

pub fn Range.has(self, duration: Micros) -> Bool {
  @low <= duration and if @high is some(high) { duration <= high } else { true }
}

pub fn Range.text(self) -> Text {
  high = @high else return "{units.time(@low)} or more"
  "{units.time(@low)} to {units.time(high)}"
}

pub type Durations =
  | all
  | slowest(Percent)  // This is a share of the chosen page's requests, along with any that tie.
  | within(Range)

pub data Filter { page: Text? = none, durations: Durations = :all }

pub data Selection {
  page_durations: List<Micros>,  // Those of all the page's requests, with the shortest first.
  range: Range,
  chosen: List<Size>,  // The positions of the requests that pass, in order.
}

pub fn Filter.apply(self, requests: [Request]) -> Selection {
  claim every at, request in requests {
    result.chosen.has(at) == passes(request, @page, result.range)
  }

  claim every at in result.chosen { at < requests.size }
  claim result.chosen.all_distinct(at => at)
  claim @has_range(requests, result.range)

  page_durations = shortest_first(requests, @page)
  range = @durations.range(page_durations)
  var chosen = List<Size>()
  for at, request in requests {
    // The claim holds for the requests that have been looked at.
    invariant every done in 0..at { chosen.has(done) == passes(requests[done], @page, range) }

    if request.is_for(@page) and range.has(request.duration()) { chosen.push(at) }
  }

  Selection { page_durations, range, chosen }
}

// The range is the one that the filter asks for.
pub spec fn Filter.has_range(self, requests: [Request], range: Range) -> Bool {
  match @durations {
    :all => range.low == 0 and range.high is none
    :within(wanted) => range == wanted
    :slowest(percent) => {
      range.high is none and is_cut_at(durations_of(requests, @page), percent, range.low)
    }
  }
}

pub spec fn passes(request: Request, page: Text?, range: Range) -> Bool {
  duration = request.calls[request.main].record.duration_us
  (page is none or page == request.page())
    and range.low <= duration
    and if range.high is some(high) { duration <= high } else { true }
}

fn Durations.range(self, times: [Micros]) -> Range {
  proved require times.is_sorted()

  claim if self is :slowest(percent) { is_cut_at(times, percent, result.low) }

  match self {
    :all => Range {}
    :within(range) => range
    :slowest(_) if times.is_empty() => Range {}
    :slowest(percent) => Range { low: start_of_slowest(times, percent) }
  }
}

// Steps through ever smaller shares of the slowest requests, and then back to all of them.
pub table next_slower(durations: Durations) -> Durations {
  :slowest(50) => :slowest(10)
  :slowest(10) => :slowest(5)
  :slowest(5)  => :slowest(1)
  :slowest(_)  => :all
  else         => :slowest(50)
}

pub table BadRange | message: Str {
  not_a_time       | "A time is a number with us, ms or s after it."
  backward         | "The shorter time goes first."
}

// Reads "200ms" for at least that, "200ms-1.5s", or "-50ms" for at most that. A blank is any time.
pub fn parse_durations(text: Str) -> Durations {
  if text.is_blank() { return :all }

  (first, second) = text.cut('-')
  low = parse_bound(first) else 0
  high = parse_bound(second else "")
  if high is some(limit) and limit < low { fail BadRange.backward }
  :within(Range { low, high })
}

fn parse_bound(text: Str) -> Micros? {
  if text.is_blank() { return none }
  some(units.parse_time(text) else fail BadRange.not_a_time)
}
