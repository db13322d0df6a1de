// Why a position in sorted times says how many are on each side of it.
part of durations

proof fn counts_around(times: [Micros], at: Int) {
  require 0 <= at < times.size
  require every later in 0..times.size {
    every earlier in 0..later { times[earlier] <= times[later] }
  }

  claim times.count(time => time >= times[at]) >= times.size - at
  claim times.count(time => time > times[at]) < times.size - at
  claim every limit: Int {
    (limit <= times[at]) == (times.count(time => time < limit) <= at)
  }
}
