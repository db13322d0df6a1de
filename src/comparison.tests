// Compares every row behind "why slower" with a slow model, which goes an instant at a time.
import ./capture { Capture }
import ./filter { Range }
import ./records { Record }
import ./samples { Few, Instant, Messy }
import ./sides { Baseline }
import ./timeline { Timeline }

// A row's name: a service, an operation, and a machine or else a blank.
type Name = (Text, Text, Text)

// A row's name, then its time and its calls in the chosen requests, and then in the faster ones.
type Figures = (Name, (Int, Int), (Int, Int))

fn is_named(request: Request, at: Size, name: Name) -> Bool {
  record = request.calls[at].record
  (record.service, record.operation) == (name.0, name.1)
    and (name.2 == "" or name.2 == record.machine)
}

fn model_own_time(request: Request, at: Size) -> Int {
  start = request.main_call().span().start
  List.filled_by(Int(request.duration()), offset => start + offset).count(instant => {
    request.path.any(piece => piece.call == at and piece.span.start <= instant < piece.span.end)
  })
}

fn model_tally(requests: [Request], name: Name) -> (Int, Int) {
  var time = 0, calls = 0
  for request in requests {
    for at in 0..request.calls.size {
      if is_named(request, at, name) {
        time += model_own_time(request, at)
        calls += 1
      }
    }
  }

  (time, calls)
}

// Any count of requests here divides this, so that averages of it are whole.
const parts = 2520

fn model_average(requests: [Request], time: Int) -> Int {
  if requests.is_empty() { 0 } else { time * parts / requests.size }
}

// The shortest duration that at least half of the requests keep within.
fn model_median(requests: [Request]) -> Int {
  List.filled_by(61, limit => limit).find_where(limit => {
    requests.count(request => request.duration() <= limit) * 2 >= requests.size
  }) else panic("no request takes longer than 60")
}

fn model_rows(chosen: [Request], faster: [Request], names: [Name]) -> List<Figures> {
  Set.of(names)
    .map(name => (copy name, model_tally(chosen, name), model_tally(faster, name)))
    .sorted_by(((name, (slow, _), (fast, _))) => {
      average = model_average(chosen, slow)
      (model_average(faster, fast) - average, -average, name)
    })
}

fn Comparison.figures(self) -> List<Figures> {
  @shown.map(at => {
    ComparisonRow { subject, chosen, faster } = @rows[at]
    name: Name = (subject.label.service, subject.label.operation, subject.machine else "")
    (name, (Int(chosen.time), Int(chosen.calls)), (Int(faster.time), Int(faster.calls)))
  })
}

// Checks the requests behind each row, and the call that each one's timeline opens at.
fn check_evidence(requests: [Request], chosen: [Request], comparison: Comparison) {
  for place, (name, _, _) in comparison.figures() {
    expected = chosen
      .filter(request => model_tally([request], name).1 > 0)
      .map(request => (-model_tally([request], name).0, -request.duration(), Text(request.id())))
      .sorted()

    found = comparison.evidence(requests, place) else {
      expect expected.is_empty()
      continue
    }

    expect expected.size > 0
      and expected == found.examples.map(example => {
        request = requests[example.request]
        (-Int(example.time), -request.duration(), Text(request.id()))
      })

    for example in found.examples {
      (request, rows) = (requests[example.request], Timeline(requests, example.request).rows)
      times = rows.map(row => {
        if is_named(request, row.call, name) { model_own_time(request, row.call) } else { -1 }
      })

      expect found.worst_call(request, rows) == times.find(times.max() else panic("it has a call"))
    }
  }
}

// There are nine requests. Each gets a root for one page, which a messy root may outlast.
test "the operations, machines and requests agree with a slow model" (
  durations: [Instant; 9],
  messy: List<(Messy, Few)>,
  picked: samples.Several,
  width: Instant?,
  baseline: Baseline,
) {
  var records = messy.first_items(60).map(((call, more)) => {
    Record { ..call.record(), request: "r{call.request * 3 + more}" }
  })

  for at, duration in durations {
    records.append(samples.request("r{at}", "c0 - 0 {duration} =op0 @m{at % 3}"))
  }

  requests = Capture(records).requests
  (page, low) = (requests[picked].page(), requests[picked].duration())
  range = Range { low, high: width.map(more => low + more) }
  on_page = requests.filter(request => request.page() == page)
  chosen = on_page.filter(request => low <= request.duration() <= low + (width else 60))
  faster = match baseline {
    :below_range => on_page.filter(request => request.duration() < low)
    :fastest_half => on_page.filter(request => {
      request.duration() <= model_median(on_page) and chosen.all(each => each.id() != request.id())
    })
  }

  names: List<Name> = (chosen + faster).flat_map(request => request.calls.map(call => {
    (Text(call.record.service), Text(call.record.operation), Text(call.record.machine))
  }))

  sides = Frozen.of(Sides(requests, page, range, baseline))
  on_path = Comparison(requests, sides, :operations)
  operations = on_path.with_off_path_toggled()
  expected = model_rows(chosen, faster, names.map(name => (name.0, name.1, Text())))
  expect operations.figures() == expected and operations.hidden_count() == 0
  expect on_path.figures() == expected.filter(((_, slow, fast)) => slow.0 + fast.0 > 0)
  expect on_path.hidden_count() == expected.size - on_path.shown.size
  check_evidence(requests, chosen, operations)

  for place, (name, slow, fast) in expected {
    extra = (model_average(chosen, slow.0) - model_average(faster, fast.0)) / parts
    expect sides.extra(slow.0, fast.0) == if faster.is_empty() { none } else { some(i128(extra)) }

    machines = operations.machines(requests, place) else panic("every operation opens")
    on_machines = names.filter(other => (other.0, other.1) == (name.0, name.1))
    expect machines.figures() == model_rows(chosen, faster, on_machines)
    check_evidence(requests, chosen, machines)
  }
}
