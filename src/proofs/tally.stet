// What the map of tallies holds while the calls are being added up.
part of tally

spec fn Tallies.amount(self, which: Which, measure: Measure) -> Int {
  if which is :chosen { @chosen.amount(measure) } else { @faster.amount(measure) }
}

spec fn amount_at(
  found: Map<Subject, Tallies>,
  subject: Subject,
  which: Which,
  measure: Measure,
) -> Int {
  if found.get(subject) is some(tallies) { tallies.amount(which, measure) } else { 0 }
}

spec fn total_of(found: Map<Subject, Tallies>, which: Which, measure: Measure) -> Int {
  found.entry_list().sum(entry => entry.value.amount(which, measure))
}

spec fn has_only_rows_of(found: Map<Subject, Tallies>, breakdown: Breakdown) -> Bool {
  every subject, tallies in found {
    breakdown.lists(subject) and tallies.chosen.calls + tallies.faster.calls > 0
  }
}

spec fn is_entry(row: ComparisonRow, entry: MapEntry<Subject, Tallies>) -> Bool {
  row.subject == entry.key and row.chosen == entry.value.chosen and row.faster == entry.value.faster
}

// Each row on one side has grown by its `gain`, and so has their total. The other side is as it
// was.
spec fn has_grown_by(
  found: Map<Subject, Tallies>,
  before: Map<Subject, Tallies>,
  breakdown: Breakdown,
  which: Which,
  gain: fn(Subject?, Measure) -> Int,
) -> Bool {
  every side: Which {
    every measure: Measure {
      total_of(found, side, measure) - total_of(before, side, measure)
          == (if side == which { gain(breakdown.whole(), measure) } else { 0 })
        and every subject: Subject {
          if breakdown.lists(subject) {
            amount_at(found, subject, side, measure) - amount_at(before, subject, side, measure)
              == if side == which { gain(subject, measure) } else { 0 }
          }
        }
    }
  }
}

// Every instant of a request is some call's own time.
pub proof fn all_time_is_duration(requests: [Request], members: [Size]) {
  claim amount_in(requests, members, none, :time) == members.sum(at => duration_of(requests, at))

  prove every request in requests {
    amount_before(request, request.calls.size, none, :time)
      == request.calls[request.main].record.duration_us
  } by {
    own_times_add_up(request.path, request.calls.size)
  }
}

proof fn own_times_add_up(pieces: [Piece], count: Int) {
  require count >= 0
  decreases count
  claim range_list(0, count).sum(at => own_time(pieces, at))
    == pieces.sum(piece => if piece.call < count { piece.span.end - piece.span.start } else { 0 })

  if count > 0 { own_times_add_up(pieces, count - 1) }
}

// The sides decide which rows there are, and their figures.
pub proof fn rows_are_unique(
  requests: [Request],
  sides: Sides,
  breakdown: Breakdown,
  a: [ComparisonRow],
  b: [ComparisonRow],
) {
  require are_tallied(requests, sides, breakdown, a) and are_tallied(requests, sides, breakdown, b)

  claim every row in a { b.has(row) }
}
