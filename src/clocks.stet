// Corrects for machines whose clocks disagree.
//
// One request says little about a clock, since a call could have run anywhere inside its caller. So
// each machine's error is estimated from all of the calls to and from it, in every request.
part proofs/clocks

import ./leeway { Leeway, is_more_than_a_few }
import ./records { Record }
import ./siblings { Place }
import ./span { Micros }
import ./tree { Call }

pub data Correction {
  machine: Text,
  shift: Micros,          // What's added to the machine's times.
  crossings: Size,        // How many calls between it and other machines the estimate rests on.
  misfits: Size,          // How many of those didn't fit their callers, as they were recorded.
  moved_apart: Size = 0,  // How many of the calls that ran on it ended up with another shift.
}

// A call between two machines, as shifts of one of them relative to the `other`.
type Crossing {
  other: Size,
  leeway: Leeway,  // Those that make it fit its caller.
  start: Leeway,   // Those that make it start inside its caller.
}

type Machine {
  name: Text,
  crossings: List<Crossing> = [],
  calls_made: Size = 0,
  places: List<Place> = [],  // The calls that ran on it, less any that are async or an only child.
}

fn Machine.misfits(self) -> Size { @crossings.count(crossing => not crossing.leeway.allows(0)) }

// Returns the shifts that fit each of its calls to and from the clocks that are set.
fn Machine.leeways(self, findings: [Finding]) -> List<Leeway> {
  @crossings.filter_map(crossing => crossing.leeway.plus(try findings[crossing.other].shift))
}

fn Machine.correction(self, shift: Micros) -> Correction {
  Correction { machine: @name, shift, crossings: @crossings.size, misfits: @misfits() }
}

// Corrects every call of every request, and returns what was done to each machine's clock.
pub fn adjust(edit requests: List<List<Call>>) -> List<Correction> {
  claim requests.size == (old requests).size
  claim every at, calls in requests { is_only_shifted(calls, (old requests)[at]) }

  // If every call starts inside its caller, no call is moved, however many of them end late.
  claim if every calls in old requests { all_start_inside(calls) } {
    every calls in requests { none_is_moved(calls) }
  }

  claim accounts_for(result, requests)

  corrections = estimate(requests, survey(requests))
  shifts = Map.of(corrections, correction => (correction.machine, correction.shift))
  for edit calls in requests { shift_calls(edit calls, shifts) }
  count_moved_apart(requests, corrections)
}

// Goes by where each call ended up, and not by why it was moved.
fn count_moved_apart(requests: [List<Call>], corrections: [Correction]) -> List<Correction> {
  proved require every clock in corrections { clock.moved_apart == 0 }

  claim accounts_for(result, requests)

  var by_machine = Map.of(corrections, clock => (clock.machine, clock))
  for done, calls in requests {
    invariant are_counted(by_machine, requests[..done], [])

    for at, call in calls {
      invariant are_counted(by_machine, requests[..done], calls[..at])

      edit clock = by_machine[call.record.machine]
      if call.shift != clock.shift { clock.moved_apart += 1 }
    }
  }

  by_machine.values()
}

// Each call keeps its record, and so its length, and its place in the tree.
pub spec fn is_only_shifted(after: [Call], before: [Call]) -> Bool {
  after.size == before.size and every at, call in after {
    call.record == before[at].record
      and call.link == before[at].link
      and call.children == before[at].children
      and call.rank.value == before[at].rank.value
  }
}

// The calls are as they were recorded, and each one that was waited for starts inside its caller.
pub spec fn all_start_inside(calls: [Call]) -> Bool {
  none_is_moved(calls) and every call in calls {
    every child in call.children {
      child < calls.size and starts_inside(calls[child].record, call.record)
    }
      and if call.link is :under(parent) {
        parent < calls.size and starts_inside(call.record, calls[parent].record)
      }
  }
}

pub spec fn starts_inside(call: Record, caller: Record) -> Bool {
  call.is_async or 0 <= call.start_us - caller.start_us <= caller.duration_us
}

pub spec fn none_is_moved(calls: [Call]) -> Bool {
  every call in calls { call.shift == 0 }
}

// The call's machine is listed, with either the call's own shift or a count of calls moved apart.
pub spec fn shows_move(corrections: [Correction], call: Call) -> Bool {
  any clock in corrections { clock.shows(call) }
}

spec fn Correction.shows(self, call: Call) -> Bool {
  @machine == call.record.machine and (@shift == call.shift or @moved_apart > 0)
}

// Every call's shift is shown, and each machine's count is exact.
pub spec fn accounts_for(corrections: [Correction], requests: [List<Call>]) -> Bool {
  requests.all(calls => calls.all(call => shows_move(corrections, call)))
    and every clock in corrections {
      clock.moved_apart == requests.sum(calls => moved_apart_in(calls, clock.machine, clock.shift))
    }
}

pub spec fn moved_apart_in(calls: [Call], machine: Str, shift: Micros) -> Int {
  calls.count(call => call.record.machine == machine and call.shift != shift)
}

spec fn no_start_is_outside(machines: [Machine]) -> Bool {
  every machine in machines {
    every crossing in machine.crossings { crossing.start.low <= 0 <= crossing.start.high }
  }
}

// Goes down each tree, so that a caller has been corrected before its children are.
fn shift_calls(edit calls: List<Call>, shifts: Map<Text, Micros>) {
  claim is_only_shifted(calls, old calls)
  spec needs_no_move = all_start_inside(old calls) and every _, shift in shifts { shift == 0 }
  claim if needs_no_move { none_is_moved(calls) }

  for top in tree.tops(calls) {
    invariant is_only_shifted(calls, old calls)
    invariant if needs_no_move { none_is_moved(calls) }

    calls[top].shift = shifts[calls[top].record.machine]
    for row in tree.outline(calls, [top]) {
      invariant is_only_shifted(calls, old calls)
      invariant if needs_no_move { none_is_moved(calls) }

      by_machine = calls[row.call].children.group_by(child => copy calls[child].record.machine)
      prove every _, together in by_machine {
        every child in together { calls[row.call].children.has(child) }
      }

      for machine, together in by_machine {
        invariant is_only_shifted(calls, old calls)
        invariant if needs_no_move { none_is_moved(calls) }

        shift = shift_for(calls, calls[row.call], machine, together, shifts[machine])
        for child in together { calls[child].shift = shift }
      }
    }
  }
}

// Returns the shift for the calls that `caller` made to one machine. They share a clock, so they
// move together.
fn shift_for(calls: [Call], caller: Call, machine: Str, together: [Size], usual: Micros) -> Micros {
  claim if usual == 0 and caller.shift == 0 and every at in together {
    at < calls.size and starts_inside(calls[at].record, caller.record)
  } {
    result == 0
  }

  if machine == caller.record.machine { return caller.shift }

  awaited = together.filter(at => not calls[at].is_async()).map(at => calls[at].recorded_span())
  leeway.shift_after_drift(caller.span(), awaited, usual)
}

// Lists the machines, with the calls between them. An async call may run at any time after it was
// made, so it's no evidence.
fn survey(requests: [List<Call>]) -> List<Machine> {
  claim if every calls in requests { all_start_inside(calls) } { no_start_is_outside(result) }

  var machines = List<Machine>(), positions = Map<Text, Size>()
  for request, calls in requests {
    hosts = calls.map(call => positions.get_or_insert_by(call.record.machine, () => {
      machines.push(Machine { name: call.record.machine })
      machines.size - 1
    }))

    for at, call in calls {
      :under(parent) = call.link else continue
      if call.is_async() { continue }

      (from, to) = (hosts[parent], hosts[at])
      if calls[parent].children.size > 1 {
        machines[to].places.push(Place { request, caller: parent, call: at })
      }

      if from == to { continue }

      (outer, inner) = (calls[parent].recorded_span(), call.recorded_span())
      (leeway, start) = (Leeway.between(outer, inner), Leeway.of_start(outer, inner))
      machines[to].crossings.push(Crossing { other: from, leeway, start })
      machines[from].crossings.push(Crossing {
        other: to,
        leeway: leeway.for_caller(),
        start: start.for_caller(),
      })

      machines[from].calls_made += 1
    }
  }

  machines
}

// Returns the machines' positions, with the most trustworthy clock first. That's the one with the
// lowest share of misfits. Between two that only disagree with each other, it's the caller.
fn by_trust(machines: [Machine]) -> List<Size> {
  keys = machines.map(machine => {
    misfit_share = F64(machine.misfits()) / F64(max(machine.crossings.size, 1))
    (misfit_share, -machine.calls_made, copy machine.name)
  })

  List<Size>.filled_by(machines.size, at => at).sorted_by(at => keys[at])
}

// Takes the most trustworthy clock as right, and spreads out from it. Each step sets one of the
// neighboring clocks by those that are already set, so a bad clock is set late, by many. One that
// looks wrong by only a few of its calls waits until the others have been set.
fn estimate(requests: [List<Call>], machines: [Machine]) -> List<Correction> {
  claim every correction in result { correction.moved_apart == 0 }
  claim if no_start_is_outside(machines) {
    every correction in result { correction.shift == 0 }
  }

  order = by_trust(machines)
  var progress = Progress(machines, order)

  // Machines that no call links to those that are set start again from their own most trustworthy.
  for first in order {
    progress.enqueue(first)
    while progress.next_clock() is some(at) {
      shift = progress.choose_shift(requests, at)
      progress.set_clock(at, shift)
    }
  }

  order.map(at => {
    machines[at].correction(progress.findings[at].shift else panic("every machine is reached"))
  })
}

// What's known so far about one machine's clock.
type Finding {
  shift: Micros? = none,      // This is none until the clock is set.
  judged_by: Size = 0,        // How many calls it has to and from the clocks that are set.
  started_outside: Size = 0,  // How many of those start outside their callers, unless it's moved.
}

// A call that ends late may have timed out, so only the starts can show that a clock is wrong.
fn Finding.is_suspect(self) -> Bool { is_more_than_a_few(@started_outside, @judged_by) }

// A clock that's suspect for only a few of all its calls may yet be shown right by the others.
fn Finding.must_wait(self, machine: Machine) -> Bool {
  @is_suspect() and not is_more_than_a_few(@started_outside, machine.crossings.size)
}

// A clock that looks right is taken as it is, though its turn to be set may not have come.
fn Finding.known_shift(self) -> Micros? {
  if @shift is none and @judged_by > 0 and not @is_suspect() { 0 } else { @shift }
}

// A clock's place in the queue to be set, by what was known when it joined.
type Turn { machine: Size, rank: Size, waits: Bool, judged_by: Size }

// Clocks go by their rank in trust, except that those that wait go last. The first of those is the
// one that's judged by the most calls.
fn Turn.is_before(self, other: Turn) -> Bool {
  if @waits != other.waits { return other.waits }
  if @waits and @judged_by != other.judged_by { return @judged_by > other.judged_by }
  @rank < other.rank
}

// The clocks, partway through being set. The lists have an item for each machine.
type Progress {
  machines: [Machine],
  positions: Map<Text, Size>,  // Each machine's, by its name.
  ranks: List<Size>,           // The most trustworthy is 0.
  findings: List<Finding>,
  queue: Heap<Turn> = Heap(),
  suspects: Size = 0,  // How many clocks have been suspect when their turns came.
}
  // If every call starts inside its caller, no clock is suspected or moved.
  claim if no_start_is_outside(@machines) {
    every finding in @findings { finding.started_outside == 0 and (finding.shift else 0) == 0 }
  }

fn Progress.new(machines: [Machine], most_trusted_first: [Size]) -> Progress {
  var ranks = List<Size>.filled(machines.size, 0)
  for rank, at in most_trusted_first { ranks[at] = rank }

  Progress {
    machines,
    positions: Map.of(most_trusted_first, at => (machines[at].name, at)),
    ranks,
    findings: List.filled(machines.size, Finding {}),
  }
}

fn Progress.enqueue(edit self, at: Size) {
  finding = @findings[at]
  waits = finding.must_wait(@machines[at])
  turn = Turn { machine: at, rank: @ranks[at], waits, judged_by: finding.judged_by }
  @queue.push(turn, (a, b) => a.is_before(b))
}

// A clock is queued again whenever it's judged by more calls, and only its latest turn counts.
fn Progress.next_clock(edit self) -> Size? {
  while @queue.pop((a, b) => a.is_before(b)) is some(turn) {
    finding = @findings[turn.machine]
    if finding.shift is none and finding.judged_by == turn.judged_by { return turn.machine }
  }

  none
}

fn Progress.choose_shift(edit self, requests: [List<Call>], at: Size) -> Micros {
  if not @findings[at].is_suspect() { return 0 }

  @suspects += 1
  overlaps = siblings.overlaps(
    requests,
    @machines[at].places,
    siblings.allowance_for(@suspects),
    machine => @findings[@positions[machine]].known_shift(),
  )

  leeway.correction(@machines[at].leeways(@findings), overlaps)
}

// Its neighbors are now judged by their calls with it too, and so they're queued.
fn Progress.set_clock(edit self, at: Size, shift: Micros) {
  proved require if no_start_is_outside(@machines) { shift == 0 }

  @findings[at].shift = shift
  for crossing in @machines[at].crossings {
    edit neighbor = @findings[crossing.other]
    neighbor.judged_by += 1
    if not crossing.start.allows(shift) { neighbor.started_outside += 1 }
  }

  for other in Set.of(@machines[at].crossings.map(crossing => crossing.other)) { @enqueue(other) }
}
