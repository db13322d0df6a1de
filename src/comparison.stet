// Ranks a page's operations by how much more they held up the chosen requests than the faster ones.
import ./request { Request }
import ./sides { Sides }
import ./tally { Row }

pub type Comparison { pub readonly sides: Sides, pub readonly rows: List<Row> }

pub fn Comparison.new(requests: [Request], take sides: Sides) -> Comparison {
  var rows = tally.rows(requests, sides)
  rows.sort_by(
    row => (
      -sides.scaled_extra(row.chosen.time, row.faster.time),
      -row.chosen.time,
      row.label.service[..],
      row.label.operation[..],
    )
  )

  Comparison { sides, rows }
}
