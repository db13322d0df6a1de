// The two sets of one page's requests that "why slower" compares.
import ./filter { Range, passes }
import ./request { Request }
import ./span { Micros }

pub data Side {
  members: List<Size>,  // The positions of its requests.
  total: Micros,        // The sum of their durations.
}

pub data Sides { page: Text, chosen: Side, faster: Side }

pub fn Sides.new(requests: [Request], page: Str, range: Range) -> Sides {
  claim result.page == page and result.are_split_by(requests, range)

  // No request is on both sides, and no other page's request is on either.
  claim every at in result.chosen.members { not result.faster.members.has(at) }
  claim every at in result.chosen.members + result.faster.members { requests[at].page() == page }

  var chosen = List<Size>(), faster = List<Size>()
  for at, request in requests {
    invariant every done in 0..at {
      chosen.has(done) == passes(requests[done], some(page), range)
        and faster.has(done) == is_faster(requests[done], page, range)
    }

    invariant chosen.all(done => done < at) and chosen.all_distinct(done => done)
    invariant faster.all(done => done < at) and faster.all_distinct(done => done)

    if request.page() != page { continue }

    if range.has(request.duration()) {
      chosen.push(at)
    } else if request.duration() < range.low {
      faster.push(at)
    }
  }

  Sides { page, chosen: Side(requests, chosen), faster: Side(requests, faster) }
}

fn Side.new(requests: [Request], take members: List<Size>) -> Side {
  proved require members.all(at => at < requests.size) and members.all_distinct(at => at)

  claim result.members == old members and result.is_of(requests)

  Side { total: members.sum(at => requests[at].duration()), members }
}

// The chosen requests are the page's that pass the filter, and the faster ones are the page's that
// are too short for it.
pub spec fn Sides.are_split_by(self, requests: [Request], range: Range) -> Bool {
  @chosen.is_of(requests) and @faster.is_of(requests) and every at, request in requests {
    @chosen.members.has(at) == passes(request, some(@page), range)
      and @faster.members.has(at) == is_faster(request, @page, range)
  }
}

spec fn is_faster(request: Request, page: Str, range: Range) -> Bool {
  request.page() == page and request.calls[request.main].record.duration_us < range.low
}

// It lists some of these requests, each once, and has their total.
pub spec fn Side.is_of(self, requests: [Request]) -> Bool {
  (every at in @members { at < requests.size })
    and @members.all_distinct(at => at)
    and @total == @members.sum(at => duration_of(requests, at))
}

pub spec fn duration_of(requests: [Request], at: Size) -> Int {
  request = requests.get(at) else return 0
  request.calls[request.main].record.duration_us
}

// Returns the chosen requests' average of some time, less the faster ones' average. To keep that
// exact, it's multiplied by both sides' counts. So it's 0 if there's no faster request.
pub fn Sides.scaled_extra(self, chosen_time: Micros, faster_time: Micros) -> Micros {
  claim result == @exact_extra(chosen_time, faster_time)

  chosen_time * @faster.members.size - faster_time * @chosen.members.size
}

pub spec fn Sides.exact_extra(self, chosen_time: Int, faster_time: Int) -> Int {
  chosen_time * @faster.members.size - faster_time * @chosen.members.size
}

// Returns that difference cut toward zero, or none if there's nothing to compare.
pub fn Sides.extra(self, chosen_time: Micros, faster_time: Micros) -> Micros? {
  claim (result is none) == (@chosen.members.is_empty() or @faster.members.is_empty())
  claim if result is some(extra) {
    extra == @exact_extra(chosen_time, faster_time) / (@chosen.members.size * @faster.members.size)
  }

  scale = i128(@chosen.members.size) * @faster.members.size
  if scale == 0 { none } else { @scaled_extra(chosen_time, faster_time) / scale }
}

pub fn Sides.gap(self) -> Micros? { @extra(@chosen.total, @faster.total) }

// Returns a time for each of the side's requests, cut toward zero, or none if it has no requests.
pub fn Side.average(self, time: Micros) -> Micros? {
  if @members.is_empty() { none } else { time / @members.size }
}
