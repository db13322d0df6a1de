// Adds up the calls on both sides of a comparison, by operation or by one operation's machines.
part proofs/tally

import ./critical_path { Piece }
import ./durations { duration_of }
import ./request { Request, own_time }
import ./sides { Sides }
import ./span { Micros }
import ./tree { Call, Label }

// The calls that a row is about: all of an operation's, or those that ran on one machine.
pub data Subject { label: Label, machine: Text? }

// The name of its row.
pub fn Subject.name(self) -> Text { @machine else @label.text() }

pub fn Subject.text(self) -> Text {
  machine = @machine else return @label.text()
  "{@label.text()} on {machine}"
}

pub fn Subject.has(self, call: Call) -> Bool {
  call.is_to(@label) and (@machine is none or @machine == call.record.machine)
}

pub type Breakdown = operations | machines_of(Label)

// Returns the subject of the row that a call is counted in, if there's one.
fn Breakdown.subject_of(self, call: Call) -> Subject? {
  match self {
    :operations => Subject { label: call.label(), machine: none }
    :machines_of(label) if call.is_to(label) => Subject { label, machine: call.record.machine }
    :machines_of(_) => none
  }
}

// Some calls on one side: their own time on their requests' critical paths, and their number.
pub data Tally { time: Micros = 0, calls: Size = 0 }

pub data ComparisonRow { subject: Subject, chosen: Tally, faster: Tally }

pub fn ComparisonRow.is_on_path(self) -> Bool { @chosen.time > 0 or @faster.time > 0 }

type Which = chosen | faster

type Tallies { chosen: Tally = Tally {}, faster: Tally = Tally {} }

fn Tallies.add_call(edit self, which: Which, time: Micros) {
  edit tally = if which is :chosen { @chosen } else { @faster }
  tally.time += time
  tally.calls += 1
}

// Returns a row for each operation or machine on either side, in no particular order.
pub fn rows(requests: [Request], sides: Sides, breakdown: Breakdown) -> List<ComparisonRow> {
  claim are_tallied(requests, sides, breakdown, result)

  var found = Map<Subject, Tallies>()
  add_side(edit found, breakdown, :chosen, requests, sides.chosen.members)
  add_side(edit found, breakdown, :faster, requests, sides.faster.members)

  spec all = found.entry_list()
  var listed = List<ComparisonRow>()
  for at, (subject, tallies) in take found.into_list() {
    invariant listed.size == at and every done, row in listed { is_entry(row, all[done]) }

    listed.push(ComparisonRow { subject, chosen: tallies.chosen, faster: tallies.faster })
  }

  listed
}

fn add_side(
  edit found: Map<Subject, Tallies>,
  breakdown: Breakdown,
  which: Which,
  requests: [Request],
  members: [Size],
) {
  proved require has_only_rows_of(found, breakdown)

  claim has_only_rows_of(found, breakdown)
  claim has_grown_by(
    found,
    old found,
    breakdown,
    which,
    (subject, measure) => amount_in(requests, members, subject, measure),
  )

  for done, at in members {
    invariant has_only_rows_of(found, breakdown)
    invariant has_grown_by(
      found,
      old found,
      breakdown,
      which,
      (subject, measure) => amount_in(requests, members[..done], subject, measure),
    )

    add_request(edit found, breakdown, which, requests[at])
  }
}

fn add_request(
  edit found: Map<Subject, Tallies>,
  breakdown: Breakdown,
  which: Which,
  request: Request,
) {
  proved require has_only_rows_of(found, breakdown)

  claim has_only_rows_of(found, breakdown)
  claim has_grown_by(
    found,
    old found,
    breakdown,
    which,
    (subject, measure) => amount_before(request, request.calls.size, subject, measure),
  )

  times = request.own_times()
  for at, call in request.calls {
    invariant has_only_rows_of(found, breakdown)
    invariant has_grown_by(
      found,
      old found,
      breakdown,
      which,
      (subject, measure) => amount_before(request, at, subject, measure),
    )

    subject = breakdown.subject_of(call) else continue
    found.get_or_insert(subject, Tallies {}).add_call(which, times[at])
  }
}

type Measure = time | calls

spec fn Tally.amount(self, measure: Measure) -> Int {
  if measure is :time { @time } else { @calls }
}

// Each row is for a different operation or machine, and has the figures of just its own calls.
// Between them, the rows have the figures of all the calls that are being broken down, and one
// that's on neither side has no row.
pub spec fn are_tallied(
  requests: [Request],
  sides: Sides,
  breakdown: Breakdown,
  rows: [ComparisonRow],
) -> Bool {
  (chosen, faster) = (sides.chosen.members, sides.faster.members)
  rows.all_distinct(row => row.subject) and every measure: Measure {
    (every row in rows {
      breakdown.lists(row.subject)
        and row.chosen.calls + row.faster.calls > 0
        and row.chosen.amount(measure) == amount_in(requests, chosen, row.subject, measure)
        and row.faster.amount(measure) == amount_in(requests, faster, row.subject, measure)
    })
      and (every subject: Subject {
        if breakdown.lists(subject) and not rows.any(row => row.subject == subject) {
          amount_in(requests, chosen, subject, measure) == 0
            and amount_in(requests, faster, subject, measure) == 0
        }
      })
      and rows.sum(row => row.chosen.amount(measure))
        == amount_in(requests, chosen, breakdown.whole(), measure)
      and rows.sum(row => row.faster.amount(measure))
        == amount_in(requests, faster, breakdown.whole(), measure)
  }
}

spec fn Breakdown.lists(self, subject: Subject) -> Bool {
  match self {
    :operations => subject.machine is none
    :machines_of(label) => subject.label == label and subject.machine is not none
  }
}

// The calls that are being broken down, where none stands for every call.
spec fn Breakdown.whole(self) -> Subject? {
  match self {
    :operations => none
    :machines_of(label) => Subject { label, machine: none }
  }
}

// The subject's own time on the path in these requests, or its number of calls.
spec fn amount_in(
  requests: [Request],
  members: [Size],
  subject: Subject?,
  measure: Measure,
) -> Int {
  members.sum(at => if requests.get(at) is some(request) {
    amount_before(request, request.calls.size, subject, measure)
  } else {
    0
  })
}

// The same, for the calls of one request that come before position `end`.
spec fn amount_before(request: Request, end: Int, subject: Subject?, measure: Measure) -> Int {
  claim result >= 0

  range_list(0, end).sum(at => amount_of_call(request, at, subject, measure))
}

spec fn amount_of_call(request: Request, at: Int, subject: Subject?, measure: Measure) -> Int {
  call = request.calls.get(at) else return 0
  if subject is some(wanted) and not is_about(wanted, call) { return 0 }
  if measure is :time { own_time(request.path, at) } else { 1 }
}

spec fn is_about(subject: Subject, call: Call) -> Bool {
  call.record.service == subject.label.service
    and call.record.operation == subject.label.operation
    and if subject.machine is some(machine) { call.record.machine == machine } else { true }
}
