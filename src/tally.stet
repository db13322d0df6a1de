// Adds up the calls on both sides of a comparison, by operation or by one operation's machines.
import ./request { Request }
import ./sides { Sides }
import ./span { Micros }
import ./tree { Call, Label }

// The calls that a row is about: all of an operation's, or those that ran on one machine.
pub data Subject { label: Label, machine: Text? }

// The name of its row.
pub fn Subject.name(self) -> Text { @machine else @label.text() }

pub fn Subject.text(self) -> Text {
  machine = @machine else return @label.text()
  "{@label.text()} on {machine}"
}

pub fn Subject.has(self, call: Call) -> Bool {
  call.is_to(@label) and (@machine is none or @machine == call.record.machine)
}

pub type Breakdown = operations | machines_of(Label)

// Returns the subject of the row that a call is counted in, if there's one.
fn Breakdown.subject_of(self, call: Call) -> Subject? {
  match self {
    :operations => Subject { label: call.label(), machine: none }
    :machines_of(label) if call.is_to(label) => Subject { label, machine: call.record.machine }
    :machines_of(_) => none
  }
}

// Some calls on one side: their own time on their requests' critical paths, and their number.
pub data Tally { time: Micros = 0, calls: Size = 0 }

pub data Row { subject: Subject, chosen: Tally, faster: Tally }

pub fn Row.is_on_path(self) -> Bool { @chosen.time > 0 or @faster.time > 0 }

type Which = chosen | faster

type Tallies { chosen: Tally = Tally {}, faster: Tally = Tally {} }

fn Tallies.add_call(edit self, which: Which, time: Micros) {
  edit tally = if which is :chosen { @chosen } else { @faster }
  tally.time += time
  tally.calls += 1
}

// Returns a row for each operation or machine on either side, in no particular order.
pub fn rows(requests: [Request], sides: Sides, breakdown: Breakdown) -> List<Row> {
  var found = Map<Subject, Tallies>()
  for at in sides.chosen.members { add_request(edit found, breakdown, :chosen, requests[at]) }
  for at in sides.faster.members { add_request(edit found, breakdown, :faster, requests[at]) }

  var listed = List<Row>()
  for (subject, tallies) in take found.into_list() {
    listed.push(Row { subject, chosen: tallies.chosen, faster: tallies.faster })
  }

  listed
}

fn add_request(
  edit found: Map<Subject, Tallies>,
  breakdown: Breakdown,
  which: Which,
  request: Request,
) {
  times = request.own_times()
  for at, call in request.calls {
    subject = breakdown.subject_of(call) else continue
    found.get_or_insert(subject, Tallies {}).add_call(which, times[at])
  }
}
