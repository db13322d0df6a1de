// Ranks a page's operations, or one operation's machines, by how much more they held up the chosen
// requests than the faster ones.
part proofs/comparison

import ./evidence { Evidence }
import ./filter { Range }
import ./request { Request }
import ./sides { Sides, split_is_unique }
import ./tally { Breakdown, ComparisonRow, are_tallied }

pub type Comparison {
  pub readonly sides: Frozen<Sides>,
  pub readonly breakdown: Breakdown,
  pub readonly rows: Frozen<List<ComparisonRow>>,
  pub readonly shown: List<Size>,  // The positions of the rows that aren't hidden, in order.
  pub readonly shows_off_path: Bool,
}
  // A row is hidden exactly when she hasn't asked for all, and it has no time on either side.
  claim @shown == shown_of(@rows, @shows_off_path)

  // Before rounding, the operations' Extra adds up exactly to the gap.
  claim if @breakdown is :operations {
    total_extra(@sides, @rows) == @sides.exact_extra(@sides.chosen.total, @sides.faster.total)
  }

spec fn shown_of(rows: [ComparisonRow], shows_off_path: Bool) -> List<Int> {
  range_list(0, rows.size).filter(at => {
    shows_off_path or (rows.get(at) is some(row) and (row.chosen.time > 0 or row.faster.time > 0))
  })
}

spec fn total_extra(sides: Sides, rows: [ComparisonRow]) -> Int {
  rows.sum(row => sides.exact_extra(row.chosen.time, row.faster.time))
}

// Its rows have the figures of these requests.
pub spec fn Comparison.is_of(self, requests: [Request]) -> Bool {
  @sides.chosen.is_of(requests)
    and @sides.faster.is_of(requests)
    and are_tallied(requests, @sides, @breakdown, @rows)
}

pub fn Comparison.new(
  requests: [Request],
  take sides: Frozen<Sides>,
  take breakdown: Breakdown,
) -> Comparison {
  proved require sides.chosen.is_of(requests) and sides.faster.is_of(requests)

  claim result.sides == old sides and result.breakdown == old breakdown and result.is_of(requests)
  claim result.shows_off_path == (old breakdown is :machines_of(_))

  rows = ranked(tally.rows(requests, sides, breakdown), sides)
  prove are_tallied(requests, sides, breakdown, rows)
  proof tally.all_time_is_duration(requests, sides.chosen.members)
  proof tally.all_time_is_duration(requests, sides.faster.members)
  proof extras_add_up(sides, rows)
  shows_off_path = breakdown is :machines_of(_)
  Comparison {
    sides,
    breakdown,
    shown: to_show(rows, shows_off_path),
    rows: Frozen.of(rows),
    shows_off_path,
  }
}

fn ranked(take rows: List<ComparisonRow>, sides: Sides) -> List<ComparisonRow> {
  claim is_permutation(result, old rows)

  rows.sort_by(row => {
    extra = sides.scaled_extra(row.chosen.time, row.faster.time)
    (-extra, -row.chosen.time, row.subject.name())
  })

  rows
}

fn to_show(rows: [ComparisonRow], shows_off_path: Bool) -> List<Size> {
  claim result == shown_of(rows, shows_off_path)

  List<Size>.filled_by(rows.size, at => at).filter(at => shows_off_path or rows[at].is_on_path())
}

// Returns the row at this place on the screen. There's none if every row is hidden.
pub fn Comparison.row(self, place: Size) -> read ComparisonRow? { @rows[try @shown.get(place)] }

// Compares the machines that ran the operation at this place on the screen.
pub fn Comparison.machines(self, requests: [Request], place: Size) -> Comparison? {
  proved require @is_of(requests) and @breakdown is :operations

  // Every operation opens, and its machines add up exactly to its row.
  claim (result is not none) == (place < @shown.size)
  claim if result is some(machines) {
    row = @rows[@shown[place]]
    machines.sides == @sides
      and machines.is_of(requests)
      and machines.breakdown == :machines_of(row.subject.label)
      and machines.shows_off_path
      and machines.rows.sum(each => each.chosen.time) == row.chosen.time
      and machines.rows.sum(each => each.faster.time) == row.faster.time
      and machines.rows.sum(each => each.chosen.calls) == row.chosen.calls
      and machines.rows.sum(each => each.faster.calls) == row.faster.calls
      and total_extra(@sides, machines.rows) == @sides.exact_extra(row.chosen.time, row.faster.time)
  }

  row = try @row(place)
  machines = Comparison(requests, @sides, :machines_of(row.subject.label))
  proof extras_add_up(@sides, machines.rows)
  machines
}

// Lists the chosen requests behind the row at this place on the screen, if it has any.
pub fn Comparison.evidence(self, requests: [Request], place: Size) -> Evidence? {
  row = try @row(place)
  evidence.find(requests, @sides.chosen, row.subject)
}

pub fn Comparison.hidden_count(self) -> Size { @rows.size - @shown.size }

pub fn Comparison.with_off_path_toggled(self) -> Comparison {
  claim result.sides == @sides and result.breakdown == @breakdown and result.rows == @rows
  claim result.shows_off_path != @shows_off_path

  shows_off_path = not @shows_off_path
  Comparison { ..self, shown: to_show(@rows, shows_off_path), shows_off_path }
}

// Compares the same chosen requests, which `range` chose, with the other baseline.
pub fn Comparison.with_baseline_switched(self, requests: [Request], range: Range) -> Comparison {
  proved require @sides.are_split_by(requests, range) and @is_of(requests)

  claim result.sides.page == @sides.page and result.sides.baseline != @sides.baseline
  claim result.breakdown == @breakdown and result.shows_off_path == @shows_off_path
  claim result.sides.are_split_by(requests, range) and result.is_of(requests)

  // The chosen requests are the same, and so are each operation's time and calls in them.
  claim result.sides.chosen == @sides.chosen
  claim has_chosen_of(result.rows, @rows) and has_chosen_of(@rows, result.rows)

  sides = Frozen.of(Sides(requests, @sides.page, range, @sides.baseline.other()))
  proof split_is_unique(requests, range, sides, @sides)
  switched = Comparison(requests, sides, @breakdown)
  if switched.shows_off_path == @shows_off_path {
    switched
  } else {
    switched.with_off_path_toggled()
  }
}

// Each of the others that has any time or calls on the chosen side has a row with just the same.
spec fn has_chosen_of(rows: [ComparisonRow], others: [ComparisonRow]) -> Bool {
  every other in others {
    (other.chosen.time == 0 and other.chosen.calls == 0)
      or any row in rows { row.subject == other.subject and row.chosen == other.chosen }
  }
}

// Switching twice gives the same sides, and rows with the same figures. This isn't a lemma for
// another proof, so it isn't in proofs/. It's a claim for users, which takes two calls to state.
pub proof fn switches_back(
  first: Comparison,
  second: Comparison,
  last: Comparison,
  requests: [Request],
  range: Range,
) {
  require first.sides.are_split_by(requests, range) and first.is_of(requests)
  require second == first.with_baseline_switched(requests, range)
  require last == second.with_baseline_switched(requests, range)

  claim last.sides == first.sides and last.shows_off_path == first.shows_off_path
  claim every row in first.rows { last.rows.has(row) }
  claim every row in last.rows { first.rows.has(row) }

  split_is_unique(requests, range, last.sides, first.sides)
  tally.rows_are_unique(requests, first.sides, first.breakdown, first.rows, last.rows)
}
