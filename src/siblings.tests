import random
import ./samples
import ./tree

// Returns the overlaps of the calls on machine x, when every other clock is right.
fn overlaps_of(requests: [List<Call>], allowance: Size) -> List<Leeway> {
  var places = List<Place>()
  for request, calls in requests {
    for at, call in calls {
      if call.record.machine == "x" and call.link is :under(caller) {
        places.push(Place { request, caller, call: at })
      }
    }
  }

  overlaps(requests, places, allowance, machine => if machine == "x" { none } else { 0 })
}

fn assembled(name: Str, text: Str) -> List<Call> { tree.assemble(samples.request(name, text)) }

test "a call's overlaps with several siblings are joined, and touching isn't one" {
  calls = assembled("r", "web - 0 99, a web 0 9 @x, b web 10 30, c web 15 20, d web 39 50")
  expect overlaps_of([calls], 100) == [Leeway { low: 2, high: 29 }, Leeway { low: 31, high: 49 }]
}

test "a sample is the same whatever order the requests are in" (seed: u64) {
  var requests =
    List.filled_by(40, at => assembled("r{at}", "web - 0 99, a web 0 9 @x, b web {at} 50"))
  sample = overlaps_of(requests, 30)
  var rng = random.new(seed)
  rng.shuffle(edit requests)
  expect overlaps_of(requests, 30) == sample and sample.size == 10
  expect overlaps_of(requests, 120).size == 40
}

test "a very wide caller is sampled from end to end" {
  calls = List.filled_by(100, at => ", b{at} web {at * 10} {at * 10 + 1}").join("")
  sample = overlaps_of([assembled("r", "web - 0 999, a web 0 1 @x{calls}")], 5)
  expect sample.map(overlap => Int(overlap.low)) == [190, 390, 590, 790]
}
