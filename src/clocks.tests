import ./samples { Few, Instant, Messy, Several }
import ./tree

fn assembled(texts: [Text]) -> List<List<Call>> {
  texts.map(text => tree.assemble(samples.request("r", text)))
}

// Returns the shift of each call in each request.
fn shifts_of(texts: [Text]) -> List<List<Int>> {
  var requests = assembled(texts)
  _ = adjust(edit requests)
  requests.map(calls => calls.map(call => Int(call.shift)))
}

test "a machine that's ahead or behind is brought into line, with the calls that it made" {
  expect shifts_of(["web - 0 100, a web 510 590 @x, b a 520 530 @x"]) == [[0, -500, -500]]
  expect shifts_of(["web - 0 100, a web -490 -410 @x"]) == [[0, 500]]
}

test "one request's evidence corrects another, and a call with no parent" {
  tight = "web - 0 100, a web 131 229 @x"
  loose = "web - 0 900, a web 230 328 @x, b lost 40 50 @x"
  expect shifts_of([tight, loose]) == [[0, -130], [0, -130, -130]]
}

test "when the first call's machine is the odd one out, it's the one that moves" {
  text = "web - 500 600 @w, a web 1 99 @x, b a 2 98 @y, c b 3 97 @z"
  expect shifts_of([text]) == [[-500, 0, 0, 0]]
}

test "errors add up along a chain of bad clocks" {
  expect shifts_of(["web - 0 100, a web 510 590 @x, b a 9020 9080 @y"]) == [[0, -500, -9000]]
}

// A request that shows machine x's clock to be right.
const steady = "web - 0 100, a web 1 99 @x"

test "calls from a time when a clock was wrong are moved together, in that request alone" {
  drifted = "web - 0 100, a web 705 745 @x, b web 750 795 @x, c b 760 770 @x, db b 60 70"
  expect shifts_of([steady, steady, steady, drifted])
    == [[0, 0], [0, 0], [0, 0], [0, -700, -700, -700, 0]]
}

test "a call that timed out stays where it is" {
  expect shifts_of([steady, steady, "web - 0 100, a web 60 150 @x"]) == [[0, 0], [0, 0], [0, 0]]
}

// Returns what's added to one machine's clock.
fn correction_of(machine: Str, texts: [Text]) -> Int {
  var requests = assembled(texts)
  found = adjust(edit requests).first_where(correction => correction.machine == machine)
  Int(found?.shift else panic("a call ran on it"))
}

test "a clock only moves if more than a twentieth of its calls start outside" {
  (late, outside): (Str, Str) = ("web - 0 100, a web 60 150 @x", "web - 0 100, a web 101 191 @x")
  expect correction_of("x", List.filled(19, late) + [outside]) == 0
  expect correction_of("x", List.filled(38, late) + [outside, outside]) == 0
  expect correction_of("x", List.filled(18, late) + [outside]) == -55
}

test "a start at the caller's first or last instant is inside" {
  expect correction_of("x", ["web - 0 100, a web 0 20 @x, b web 100 120 @x"]) == 0
  expect correction_of("x", ["web - 0 100, a web 100 120 @x"]) == 0
  expect correction_of("x", ["web - 0 100, a web 101 121 @x"]) == -42
  expect correction_of("x", ["web - 0 100, a web -1 19 @x"]) == 2
}

test "starts outside don't move a clock unless the move mends enough calls" {
  expect correction_of("x", [steady, "web - 0 100, a web 510 590 @x"]) == 0
}

test "a start is judged by the other machine's corrected clock" {
  timed_out = "web - 0 100, a web 510 590 @x, b a 60 120 @y"
  expect shifts_of([timed_out]) == [[0, -500, 0]]
  expect shifts_of(["web - 0 100, a web 510 590 @x, b a 560 620 @y"]) == [[0, -500, -540]]
}

test "a caller's clock isn't moved for giving up on a call" {
  expect shifts_of(["web - 0 100, a web 60 140 @x, b a 61 139 @y"]) == [[0, 0, 0]]
}

test "one start outside is enough to correct a caller's calls again" {
  late = List.filled_by(30, at => ", a{at} web 60 150 @x").join("")
  shifts = shifts_of(["web - 0 100, b web 101 102 @x{late}"])
  expect shifts == [[0] + List.filled(31, -55)]
}

test "a call that starts early stays there if no move makes more fit, or if it's async" {
  expect shifts_of([steady, "web - 0 100, a web -9 1 @x, b web 90 99 @x"])[1] == [0, 0, 0]

  fitting = List.filled_by(20, at => ", a{at} web 10 20 @x").join("")
  expect shifts_of(["web - 0 100, b web 101 102 @x, c web -9 1 @x async{fitting}"])
    == [List.filled(23, 0)]
}

test "a sibling counts by its corrected time" {
  // x is set before y, since one of its calls fits.
  text = "web - 0 100, a web 701 751 @x, b web 5052 5098 @y, c a 702 750 @z"
  anchored: List<Text> = ["web - 0 100, a web 700 800 @x", "web - 0 100, a web 1 99 @anchor", text]
  expect shifts_of(anchored)[2] == [0, -700, -5001, -700]
}

test "a sibling that timed out counts, though its clock hasn't been set yet" {
  expect correction_of("x", ["web - 0 100, a web 5001 5051 @x, b web 60 140 @y"]) == -4991
}

test "a sibling whose clock drifted counts where the second correction puts it" {
  drifted = "web - 0 100, a web -5 45 @x, b web 5056 5096 @y"
  expect shifts_of([steady, steady, drifted])[2] == [0, 10, -5001]
}

test "a sibling on the caller's machine counts, and one that's async or took no time doesn't" {
  expect correction_of("x", ["web - 0 100, a web 1 51, b web 5052 5098 @x"]) == -5001
  sibling: Str = each("a web 1 51 async", "a web 50 50", "a web 5001 5051 @x async")
  expect correction_of("x", ["web - 0 100, {sibling}, b web 5052 5098 @x"]) == -5025
}

test "a call to its caller's own machine is kept off its siblings too" {
  // Only a's call to y says that x is ahead, and it leaves room from -5050 to -5000.
  text = "a - 5000 5100 @x, b a 5060 5100 @x, c a 0 50 @y"
  expect correction_of("x", ["c - 0 9 @y, d c 1 2 @z", text]) == -5010
}

test "a call that overlaps two siblings counts once" {
  two = "web - 0 100, a web 0 55, b web 0 55, c web 5055 5095 @x"
  one = "web - 0 100, a web 45 100, c web 5055 5095 @x"
  expect correction_of("x", [two, one, one]) == -5050
}

test "the second correction takes no notice of siblings" {
  drifted = "web - 0 100, a web 1 51, b web 5052 5098 @x"
  expect shifts_of([steady, steady, drifted])[2] == [0, 0, -5025]
}

test "a call never moves apart from a caller on the same machine" (drawn: List<List<Messy>>) {
  var requests = drawn.map(messy => tree.assemble(messy.map(call => call.record())))
  _ = adjust(edit requests)
  for calls in requests {
    for call in calls {
      if call.link is :under(parent) and calls[parent].record.machine == call.record.machine {
        expect call.shift == calls[parent].shift
      }
    }
  }
}

test "an async call is no evidence" {
  expect shifts_of(["web - 0 100, mail web 500 600 @x async"]) == [[0, 0]]
}

test "the corrections say what they rest on" {
  var requests = assembled(["web - 0 100, a web 510 590 @x, b web 520 580 @x, c web 1 2 @y"])
  expect adjust(edit requests) == [
    Correction { machine: "y", shift: 0, crossings: 1, misfits: 0 },
    Correction { machine: "main", shift: 0, crossings: 3, misfits: 2 },
    Correction { machine: "x", shift: -500, crossings: 2, misfits: 2 },
  ]
}

// A call that truly ran inside an earlier one.
data Nested { parent: Several, machine: Few, after_start: Instant, before_end: Instant }

fn true_calls(nested: [Nested]) -> List<Call> {
  var records = samples.request("r", "c0 - 0 2000 @m0")
  for call in nested.first_items(15) {
    parent = records[call.parent % records.size]
    start = parent.start_us + call.after_start
    end = parent.start_us + parent.duration_us - call.before_end
    text = "c{records.size} {parent.id} {start} {end} @m{call.machine}"
    records.append(samples.request("r", text))
  }

  tree.assemble(records)
}

test "records that agree aren't moved" (drawn: List<List<Nested>>) {
  var requests = drawn.map(nested => true_calls(nested))
  _ = adjust(edit requests)
  expect requests.all(calls => calls.all(call => call.shift == 0))
}

// A call that started at some instant of an earlier one, and may have run on long after it.
data Started { parent: Several, machine: Few, after_start: Instant, length: Instant }

test "calls that start inside their callers aren't moved, however many end late" (
  drawn: List<List<Started>>,
) {
  var requests = drawn.map(started => {
    var records = samples.request("r", "c0 - 0 30 @m0")
    for call in started.first_items(15) {
      parent = records[call.parent % records.size]
      start = parent.start_us + min(call.after_start, parent.duration_us)
      text = "c{records.size} {parent.id} {start} {start + call.length} @m{call.machine}"
      records.append(samples.request("r", text))
    }

    tree.assemble(records)
  })

  expect adjust(edit requests).all(correction => correction.shift == 0)
  expect requests.all(calls => calls.all(call => call.shift == 0))
}

// A request in which one machine calls another. The caller truly runs from 0 to 60, and `errors`
// has how far each machine's clock is ahead.
fn one_call(from: Size, to: Size, start: Int, length: Int, errors: [Int] = [0; 8]) -> List<Call> {
  (outer, inner) = (errors[from], errors[to] + start)
  text = "a - {outer} {outer + 60} @m{from}, b a {inner} {inner + length} @m{to}"
  tree.assemble(samples.request("r", text))
}

// One step on a route through the machines. Of its calls, `backward` go the other way.
data Step { to: Several, backward: Several, start: Instant, length: Instant }
type Route = List<Step> where 1 <= it.size <= 6

// A call that starts this long before its caller, or after it.
data Outside { is_early: Bool, distance: Instant, length: Instant }

fn Outside.start(self) -> Int {
  if @is_early { -1 - @distance } else { 61 + @distance }
}

test "one call that starts outside corrects no clock, if twenty at each step link its machines" (
  first: Several,
  route: Route,
  others: List<(Several, Several, Instant, Instant)>,
  odd: Outside,
) {
  var requests = others.map(((from, to, start, length)) => one_call(from, to, start, length))
  var last = first
  for step in route {
    for at in 0..20 {
      (from, to) = if at < step.backward { (step.to, last) } else { (last, step.to) }
      requests.push(one_call(from, to, step.start, step.length))
    }

    last = step.to
  }

  (from, to) = each((first, last), (last, first))
  requests.push(one_call(from, to, odd.start(), odd.length))
  expect adjust(edit requests).all(correction => correction.shift == 0)
}

// Each machine after the first is called forty times by an earlier one. Those calls fill their
// callers, so they say exactly how the clocks differ.
test "a call or two that start outside sway no correction, whichever clocks are bad" (
  callers: [Several; 5],
  clocks: [Few; 6],
  odd: [(Several, Several, Outside); 2],
) {
  errors = clocks.map(clock => 5000 * (clock - 1))
  var requests = List<List<Call>>()
  for at, caller in callers {
    requests.grow_by(40, one_call(caller % (at + 1), at + 1, 0, 60, errors))
  }

  for (from, to, call) in odd[..each(1, 2)] {
    requests.push(one_call(from % 6, to % 6, call.start(), call.length, errors))
  }

  shifts = Map.of(adjust(edit requests), clock => (clock.machine, Int(clock.shift)))
  for at, error in errors { expect error + shifts["m{at}"] == errors[0] + shifts["m0"] }
}

// The page's machine calls m1 and m2, and m2 calls m3, each this many times. Twice, m1 calls m3
// too late.
fn corrected_beside_two_late_calls(calls: Size) -> List<Text> {
  var requests = List.filled(2, one_call(1, 3, 70, 5))
  for (from, to) in [(0, 1), (0, 2), (2, 3)] { requests.grow_by(calls, one_call(from, to, 0, 60)) }

  // These timeouts leave m1 the most trusted, and then m3.
  requests.grow_by(calls, one_call(0, 2, 30, 40))
  adjust(edit requests).filter(clock => clock.shift != 0).map(clock => copy clock.machine)
}

test "a clock only waits if at most a twentieth of all its calls have started outside" {
  expect corrected_beside_two_late_calls(38) == []
  expect corrected_beside_two_late_calls(37).has("m3")
}

// Some calls that truly ran inside their caller, from `start` to `end` or the other way round.
data Burst { start: Instant, end: Instant, repeats: Instant }

// The caller's own clock may be out too, and the other requests may or may not get one corrected.
test "if one shift can fit all of a caller's calls to a machine, none is left starting before it" (
  first: (Instant, Instant),
  bursts: [Burst; 2],
  errors: (ClockError, ClockError),
  steady_count: Several,
) {
  (outer, inner) = errors
  var text = "web - 0 100, a web {20 + outer} {80 + outer} @y"
  for kind, burst in [Burst { start: first.0, end: first.1, repeats: 1 }, bursts[0], bursts[1]] {
    (start, end) = (min(burst.start, burst.end), max(burst.start, burst.end))
    for at in 0..burst.repeats {
      text.add(", b{kind}{at} a {20 + inner + start} {20 + inner + end} @x")
    }
  }

  var requests = assembled([text] + List.filled(steady_count, steady))
  _ = adjust(edit requests)
  caller = requests[0][1].span()
  expect requests[0][2..].all(call => call.span().start >= caller.start)
}

test "no call changes its length" (drawn: List<List<Messy>>) {
  var requests = drawn.map(messy => tree.assemble(messy.map(call => call.record())))
  _ = adjust(edit requests)
  lengths = requests.map(calls => calls.map(call => Int(call.span().length())))
  expect lengths == drawn.map(messy => messy.map(call => Int(call.length)))
}

// A call from a page that runs from 0 to 60, to the page's own machine, to x or to y. Only x's
// clock may be wrong. Any call may end late.
data PageCall { machine: PageMachine, start: Instant, length: Instant, is_async: Bool? }
type PageMachine = main | x | y
type Pages = List<List<PageCall>> where it.size <= 4 and it.all(calls => calls.size <= 6)
type ClockError = Int where -90 <= it <= 90

fn PageCall.span(self, shift: Int) -> (Int, Int) { (@start + shift, @start + @length + shift) }

// Works out x's correction from the rules in README.md and NOTES.md, by trying every shift.
fn model_correction(pages: Pages, error: Int) -> Int {
  awaited = pages.map(calls => calls.filter(call => call.is_async != true))
  judged = awaited.join([]).filter(call => call.machine is :x)
  shifts = List.filled_by(601, at => at - 300)
  fits = Map.of(
    shifts,
    shift => (
      shift,
      judged.map(call => {
        (start, end) = call.span(error + shift)
        0 <= start <= 60 and (end <= 60 or call.length > 60)
      }),
    ),
  )

  votes = Map.of(shifts, shift => (shift, fits[shift].count(fit => fit)))
  most = votes.values().max() else panic("there are shifts")
  outside = judged.count(call => not (0 <= call.start + error <= 60))
  if outside * 20 <= judged.size or (most - votes[0]) * 20 <= judged.size { return 0 }

  best = shifts.filter(shift => votes[shift] == most)
  least = best.min_by(shift => shift.abs()) else panic("one is the best")
  room = shifts.count(shift => fits[shift] == fits[least]) - 1
  middle = least + least.sign() * min(room / 2, least.abs())
  allowed = best.filter(shift => shift.abs() <= 2 * least.abs())
  allowed.min_by(shift => {
    overlapping = awaited.sum(calls => model_overlapping(calls, error + shift))
    (overlapping, (shift - middle).abs(), shift.abs())
  }) else panic("the least is allowed")
}

// Counts x's calls that share an instant with another machine's, if they're this far from the
// truth.
fn model_overlapping(calls: [PageCall], offset: Int) -> Int {
  calls.count(
    call => call.machine is :x and calls.any(sibling => {
      (moved, other) = (call.span(offset), sibling.span(0))
      sibling.machine is not :x and max(moved.0, other.0) < min(moved.1, other.1)
    })
  )
}

test "a clock is corrected as a slow model says" (pages: Pages, error: ClockError) {
  texts = pages.map(calls => {
    var text = "web - 0 60"
    for at, call in calls {
      (start, end) = call.span(if call.machine is :x { error } else { 0 })
      text.add(", c{at} web {start} {end} @{call.machine.name}")
      if call.is_async == true { text.add(" async") }
    }

    text
  })

  // This request makes sure that the page's clock is taken as right, and that x has a call.
  anchor: Str = "web - 0 60, a web 1 2 @anchor, b web 0 0 @x async"
  expect correction_of("x", [anchor] + texts) == model_correction(pages, error)
}
