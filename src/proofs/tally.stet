// What the map of tallies holds while the calls are being added up.
part of tally

spec fn Tallies.amount(self, which: Which, measure: Measure) -> Int {
  if which is :chosen { @chosen.amount(measure) } else { @faster.amount(measure) }
}

spec fn amount_at(
  found: Map<Subject, Tallies>,
  subject: Subject,
  which: Which,
  measure: Measure,
) -> Int {
  if found.get(subject) is some(tallies) { tallies.amount(which, measure) } else { 0 }
}

spec fn total_of(found: Map<Subject, Tallies>, which: Which, measure: Measure) -> Int {
  found.entry_list().sum(entry => entry.value.amount(which, measure))
}

spec fn has_only_rows_of(found: Map<Subject, Tallies>, breakdown: Breakdown) -> Bool {
  every subject, _ in found { breakdown.lists(subject) }
}

spec fn is_entry(row: Row, entry: MapEntry<Subject, Tallies>) -> Bool {
  row.subject == entry.key and row.chosen == entry.value.chosen and row.faster == entry.value.faster
}

// One side has gained the request's calls before position `end`, and the other is as it was.
spec fn has_calls_added(
  found: Map<Subject, Tallies>,
  before: Map<Subject, Tallies>,
  breakdown: Breakdown,
  which: Which,
  request: Request,
  end: Int,
) -> Bool {
  every side: Which {
    every measure: Measure {
      total_of(found, side, measure)
          == total_of(before, side, measure)
            + (if side == which {
              amount_before(request, end, breakdown.whole(), measure)
            } else {
              0
            })
        and every subject: Subject {
          if breakdown.lists(subject) {
            amount_at(found, subject, side, measure)
              == amount_at(before, subject, side, measure)
                + if side == which { amount_before(request, end, subject, measure) } else { 0 }
          }
        }
    }
  }
}

// One side has gained all of these requests' calls, and the other is as it was.
spec fn has_grown_by(
  found: Map<Subject, Tallies>,
  before: Map<Subject, Tallies>,
  breakdown: Breakdown,
  which: Which,
  requests: [Request],
  members: [Size],
) -> Bool {
  every side: Which {
    every measure: Measure {
      total_of(found, side, measure)
          == total_of(before, side, measure)
            + (if side == which {
              amount_in(requests, members, breakdown.whole(), measure)
            } else {
              0
            })
        and every subject: Subject {
          if breakdown.lists(subject) {
            amount_at(found, subject, side, measure)
              == amount_at(before, subject, side, measure)
                + if side == which { amount_in(requests, members, subject, measure) } else { 0 }
          }
        }
    }
  }
}
