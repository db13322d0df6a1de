// How long a page's requests took, and the median and other cuts of those times.
part proofs/durations

import ./request { Request }
import ./span { Micros }

// Returns the durations of a page's requests, or of all of them if the page is none.
pub fn shortest_first(requests: [Request], page: Text?) -> List<Micros> {
  claim result.is_sorted() and is_permutation(result, durations_of(requests, page))

  requests
    .filter_map(request => if request.is_for(page) { request.duration() } else { none })
    .sorted()
}

// Of an even number of times, it's the lower of the two in the middle.
pub fn median(times: [Micros]) -> Micros {
  require times.size > 0
  proved require times.is_sorted()

  claim every time: Int { (time <= result) == is_in_fastest_half(time, times) }

  middle = (times.size - 1) / 2
  proof counts_around(times, middle)
  times[middle]
}

// Returns the shortest time that's among the slowest `percent` of them, rounded up.
pub fn start_of_slowest(times: [Micros], percent: Percent) -> Micros {
  require times.size > 0
  proved require times.is_sorted()

  claim is_cut_at(times, percent, result)

  first = times.size - (times.size * percent).ceil_div(100)
  proof counts_around(times, first)
  times[first]
}

pub type Percent = Int where 1 <= it <= 100

pub spec fn duration_of(requests: [Request], at: Size) -> Int {
  request = requests.get(at) else return 0
  request.calls[request.main].record.duration_us
}

pub spec fn durations_of(requests: [Request], page: Text?) -> List<Micros> {
  requests
    .filter(request => page is none or page == request.page())
    .map(request => i128(request.calls[request.main].record.duration_us))
}

// A time is no longer than the lower median exactly when fewer than half of the times are shorter.
pub spec fn is_in_fastest_half(duration: Int, times: [Micros]) -> Bool {
  times.count(time => time < duration) * 2 < times.size
}

// At least this share of the times reach `low`, and only those that tie with it take them past
// that.
pub spec fn is_cut_at(times: [Micros], percent: Int, low: Int) -> Bool {
  share = times.size * percent
  times.count(time => time >= low) * 100 >= share
    and (share == 0 or times.count(time => time > low) * 100 < share)
}
