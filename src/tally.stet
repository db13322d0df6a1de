// Adds up each operation's calls on both sides of a comparison.
import ./request { Request }
import ./sides { Sides }
import ./span { Micros }
import ./tree { Label }

// Some calls on one side: their own time on their requests' critical paths, and their number.
pub data Tally { time: Micros = 0, calls: Size = 0 }

pub data Row { label: Label, chosen: Tally, faster: Tally }

pub fn Row.is_on_path(self) -> Bool { @chosen.time > 0 or @faster.time > 0 }

type Which = chosen | faster

type Tallies { chosen: Tally = Tally {}, faster: Tally = Tally {} }

fn Tallies.add_call(edit self, which: Which, time: Micros) {
  edit tally = if which is :chosen { @chosen } else { @faster }
  tally.time += time
  tally.calls += 1
}

// Returns a row for each operation on either side, in no particular order.
pub fn rows(requests: [Request], sides: Sides) -> List<Row> {
  var found = Map<Label, Tallies>()
  for at in sides.chosen.members { add_request(edit found, :chosen, requests[at]) }
  for at in sides.faster.members { add_request(edit found, :faster, requests[at]) }
  found.map((label, tallies) => Row { label, chosen: tallies.chosen, faster: tallies.faster })
}

fn add_request(edit found: Map<Label, Tallies>, which: Which, request: Request) {
  times = request.own_times()
  for at, call in request.calls {
    found.get_or_insert(call.label(), Tallies {}).add_call(which, times[at])
  }
}
