// The two sets of one page's requests that "why slower" compares.
part proofs/sides

import ./durations { duration_of, durations_of, is_in_fastest_half, median, shortest_first }
import ./filter { Range, passes }
import ./request { Request }
import ./span { Micros }

pub data Side {
  members: List<Size>,  // The positions of its requests.
  total: Micros,        // The sum of their durations.
}

// What the chosen requests are compared with: those that are too short for the filter, or those
// that take no longer than their page's median.
pub type Baseline = below_range | fastest_half

pub fn Baseline.other(self) -> Baseline {
  if self is :below_range { :fastest_half } else { :below_range }
}

pub data Sides { page: Text, baseline: Baseline, chosen: Side, faster: Side }

pub fn Sides.new(requests: [Request], page: Str, range: Range, baseline: Baseline) -> Sides {
  claim result.page == page and result.baseline == baseline and result.are_split_by(requests, range)

  // No request is on both sides, and no other page's request is on either.
  claim every at in result.chosen.members { not result.faster.members.has(at) }
  claim every at in result.chosen.members + result.faster.members { requests[at].page() == page }

  limit = baseline.limit(requests, page, range)
  var chosen = List<Size>(), faster = List<Size>()
  for at, request in requests {
    invariant every done in 0..at {
      chosen.has(done) == passes(requests[done], some(page), range)
        and faster.has(done) == baseline.has(requests[done], requests, page, range)
    }

    invariant chosen.all(done => done < at)
      and chosen.all_distinct(done => done)
      and chosen.is_sorted()
    invariant faster.all(done => done < at)
      and faster.all_distinct(done => done)
      and faster.is_sorted()

    if request.page() != page { continue }

    // A chosen request may be in the fastest half too, but it can't be on both sides.
    if range.has(request.duration()) {
      chosen.push(at)
    } else if request.duration() < limit {
      faster.push(at)
    }
  }

  Sides { page, baseline, chosen: Side(requests, chosen), faster: Side(requests, faster) }
}

// Returns the shortest duration that's too long for the faster side.
fn Baseline.limit(self, requests: [Request], page: Str, range: Range) -> Micros {
  claim if self is :below_range { result == range.low }
  claim if self is :fastest_half {
    times = durations_of(requests, some(page))
    every time: Int {
      if times.size > 0 { (time < result) == is_in_fastest_half(time, times) }
    }
  }

  if self is :below_range { return range.low }

  page_durations = shortest_first(requests, some(page))
  if page_durations.is_empty() { 0 } else { median(page_durations) + 1 }
}

fn Side.new(requests: [Request], take members: List<Size>) -> Side {
  proved require members.all(at => at < requests.size) and members.all_distinct(at => at)

  claim result.members == old members and result.is_of(requests)

  Side { total: members.sum(at => requests[at].duration()), members }
}

// The chosen requests are the page's that pass the filter, and the faster ones are those of the
// baseline.
pub spec fn Sides.are_split_by(self, requests: [Request], range: Range) -> Bool {
  @chosen.is_of(requests)
    and @faster.is_of(requests)
    and @chosen.members.is_sorted()
    and @faster.members.is_sorted()
    and every at, request in requests {
      @chosen.members.has(at) == passes(request, some(@page), range)
        and @faster.members.has(at) == @baseline.has(request, requests, @page, range)
    }
}

spec fn Baseline.has(self, request: Request, requests: [Request], page: Str, range: Range) -> Bool {
  duration = request.calls[request.main].record.duration_us
  request.page() == page and match self {
    :below_range => duration < range.low
    :fastest_half => is_in_fastest_half(duration, durations_of(requests, some(page)))
      and not passes(request, some(page), range)
  }
}

// It lists some of these requests, each once, and has their total.
pub spec fn Side.is_of(self, requests: [Request]) -> Bool {
  (every at in @members { at < requests.size })
    and @members.all_distinct(at => at)
    and @total == @members.sum(at => duration_of(requests, at))
}

// Returns the chosen requests' average of some time, less the faster ones' average. To keep that
// exact, it's multiplied by both sides' counts. So it's 0 if there's no faster request.
pub fn Sides.scaled_extra(self, chosen_time: Micros, faster_time: Micros) -> Micros {
  claim result == @exact_extra(chosen_time, faster_time)

  chosen_time * @faster.members.size - faster_time * @chosen.members.size
}

pub spec fn Sides.exact_extra(self, chosen_time: Int, faster_time: Int) -> Int {
  chosen_time * @faster.members.size - faster_time * @chosen.members.size
}

// Returns that difference cut toward zero, or none if there's nothing to compare.
pub fn Sides.extra(self, chosen_time: Micros, faster_time: Micros) -> Micros? {
  claim (result is none) == (@chosen.members.is_empty() or @faster.members.is_empty())
  claim if result is some(extra) {
    extra == @exact_extra(chosen_time, faster_time) / (@chosen.members.size * @faster.members.size)
  }

  scale = i128(@chosen.members.size) * @faster.members.size
  if scale == 0 { none } else { @scaled_extra(chosen_time, faster_time) / scale }
}

pub fn Sides.gap(self) -> Micros? { @extra(@chosen.total, @faster.total) }

// Returns a time for each of the side's requests, cut toward zero, or none if it has no requests.
pub fn Side.average(self, time: Micros) -> Micros? {
  if @members.is_empty() { none } else { time / @members.size }
}
