// Ranks a page's operations, or one operation's machines, by how much more they held up the chosen
// requests than the faster ones.
import ./evidence { Evidence }
import ./request { Request }
import ./sides { Sides }
import ./tally { Breakdown, Row }

pub type Comparison {
  pub readonly sides: Frozen<Sides>,
  pub readonly breakdown: Breakdown,
  pub readonly rows: Frozen<List<Row>>,
  pub readonly shown: List<Size>,  // The positions of the rows that aren't hidden, in order.
  pub readonly shows_off_path: Bool,
}

pub fn Comparison.new(
  requests: [Request],
  take sides: Frozen<Sides>,
  take breakdown: Breakdown,
) -> Comparison {
  rows = ranked(tally.rows(requests, sides, breakdown), sides)
  shows_off_path = breakdown is :machines_of(_)
  Comparison {
    sides,
    breakdown,
    shown: to_show(rows, shows_off_path),
    rows: Frozen.of(rows),
    shows_off_path,
  }
}

fn ranked(take rows: List<Row>, sides: Sides) -> List<Row> {
  rows.sort_by(row => {
    extra = sides.scaled_extra(row.chosen.time, row.faster.time)
    (-extra, -row.chosen.time, row.subject.name())
  })

  rows
}

fn to_show(rows: [Row], shows_off_path: Bool) -> List<Size> {
  List<Size>.filled_by(rows.size, at => at).filter(at => shows_off_path or rows[at].is_on_path())
}

// Returns the row at this place on the screen. There's none if every row is hidden.
pub fn Comparison.row(self, place: Size) -> read Row? { @rows[try @shown.get(place)] }

// Compares the machines that ran the operation at this place on the screen.
pub fn Comparison.machines(self, requests: [Request], place: Size) -> Comparison? {
  row = try @row(place)
  Comparison(requests, @sides, :machines_of(row.subject.label))
}

// Lists the chosen requests behind the row at this place on the screen, if it has any.
pub fn Comparison.evidence(self, requests: [Request], place: Size) -> Evidence? {
  row = try @row(place)
  evidence.find(requests, @sides.chosen, row.subject)
}

pub fn Comparison.hidden_count(self) -> Size { @rows.size - @shown.size }

pub fn Comparison.with_off_path_toggled(self) -> Comparison {
  shows_off_path = not @shows_off_path
  Comparison { ..self, shown: to_show(@rows, shows_off_path), shows_off_path }
}
