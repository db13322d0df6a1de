// Ranks a page's operations by how much more they held up the chosen requests than the faster ones.
import ./request { Request }
import ./sides { Sides }
import ./tally { Row }

pub type Comparison {
  pub readonly sides: Frozen<Sides>,
  pub readonly rows: Frozen<List<Row>>,
  pub readonly shown: List<Size>,  // The positions of the rows that aren't hidden, in order.
  pub readonly shows_off_path: Bool,
}

pub fn Comparison.new(requests: [Request], take sides: Sides) -> Comparison {
  rows = ranked(tally.rows(requests, sides), sides)
  Comparison {
    sides: Frozen.of(sides),
    shown: to_show(rows, false),
    rows: Frozen.of(rows),
    shows_off_path: false,
  }
}

fn ranked(take rows: List<Row>, sides: Sides) -> List<Row> {
  rows.sort_by(row => {
    extra = sides.scaled_extra(row.chosen.time, row.faster.time)
    (-extra, -row.chosen.time, row.label.service[..], row.label.operation[..])
  })

  rows
}

fn to_show(rows: [Row], shows_off_path: Bool) -> List<Size> {
  List<Size>.filled_by(rows.size, at => at).filter(at => shows_off_path or rows[at].is_on_path())
}

pub fn Comparison.hidden_count(self) -> Size { @rows.size - @shown.size }

pub fn Comparison.with_off_path_toggled(self) -> Comparison {
  shows_off_path = not @shows_off_path
  Comparison { sides: @sides, rows: @rows, shown: to_show(@rows, shows_off_path), shows_off_path }
}
