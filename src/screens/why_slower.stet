// A page's chosen requests beside its faster ones.
import extra/term_ui as ui
import extra/tui { Style }
import ../comparison { Comparison }
import ../sides { Side, Sides }
import ../span { Micros }
import ../tally { Row }
import ../units
import ./look

const columns = [
  ui.TableColumn { title: "Operation" },
  look.number_column("Chosen"),
  look.number_column("Faster"),
  look.number_column("Extra"),
  look.number_column("Calls"),
]

// Returns the selected row.
pub fn show(comparison: Comparison, selected: Size) -> Size {
  heading(comparison.sides)
  count = comparison.shown.size
  now_selected = ui.table_list("comparison", columns, count, selected, (row, column) => {
    cell(comparison.sides, comparison.rows[comparison.shown[row]], column)
  })

  look.hidden_note(comparison.hidden_count())
  now_selected
}

fn heading(sides: Sides) {
  ui.label("Why slower: {sides.page}", style: look.heading)

  gap = sides.gap().map(time => "gap {units.time(time)}") else "no gap"
  ui.text("{summary(sides.chosen, "chosen")} · {summary(sides.faster, "faster")} · {gap}")
  if sides.faster.members.is_empty() {
    ui.text(
      "Nothing faster to compare with. Go back, and narrow by duration with d or s.",
      style: look.filter,
    )
  }
}

fn summary(side: Side, name: Str) -> Text {
  average = side.average(side.total) else return "none {name}"
  "{side.members.size.with_commas()} {name}, average {units.time(average)}"
}

fn cell(sides: Sides, row: Row, column: Size) {
  style = if row.is_on_path() { Style {} } else { look.faint }
  match column {
    0 => ui.label(row.label.text(), style: style)
    1 => look.time(average_text(sides.chosen, row.chosen.time), style)
    2 => look.time(average_text(sides.faster, row.faster.time), style)
    3 => look.time(extra_text(sides, row), style)
    else => look.number(calls_text(sides, row), style)
  }
}

fn average_text(side: Side, time: Micros) -> Text {
  side.average(time).map(average => units.time(average)) else "-"
}

fn extra_text(sides: Sides, row: Row) -> Text {
  sides.extra(row.chosen.time, row.faster.time).map(extra => units.signed_time(extra)) else "-"
}

fn calls_text(sides: Sides, row: Row) -> Text {
  chosen = units.ratio(row.chosen.calls, sides.chosen.members.size)
  if sides.faster.members.is_empty() { return chosen }
  "{chosen} vs {units.ratio(row.faster.calls, sides.faster.members.size)}"
}
