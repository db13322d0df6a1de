// Why the rows' Extra adds up as their times do.
part of comparison

proof fn extras_add_up(sides: Sides, rows: [ComparisonRow]) {
  claim total_extra(sides, rows)
    == sides.exact_extra(rows.sum(row => row.chosen.time), rows.sum(row => row.faster.time))
}
