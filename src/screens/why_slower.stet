// A page's chosen requests beside its faster ones.
import extra/term_ui as ui
import extra/tui { Style }
import ../comparison { Comparison }
import ../sides { Side, Sides }
import ../span { Micros }
import ../tally { ComparisonRow }
import ../units
import ./look

// Returns the selected row.
pub fn show(comparison: Comparison, selected: Size) -> Size {
  sides = comparison.sides.value
  (title, first_column) = match comparison.breakdown {
    :operations => ("Why slower: {sides.page}", "Operation")
    :machines_of(label) => ("Why slower: {sides.page} › {label.text()}", "Machine")
  }

  look.label_keeping_end(title, look.heading)
  describe(sides)

  columns = [
    ui.TableColumn { title: first_column },
    look.number_column("Chosen"),
    look.number_column("Faster"),
    look.number_column("Extra"),
    look.number_column("Calls"),
  ]

  count = comparison.shown.size
  now_selected = ui.table_list("comparison", columns, count, selected, (row, column) => {
    cell(sides, comparison.rows[comparison.shown[row]], column)
  })

  look.hidden_note(comparison.hidden_count())
  look.details(2, () => {
    if comparison.row(now_selected) is some(row) { ui.text(explanation(sides, row)) }
  })

  now_selected
}

fn describe(sides: Sides) {
  gap = sides.gap().map(time => "gap {units.time(time)}") else "no gap"
  both = "{summary(sides.chosen, "chosen")} · {baseline_summary(sides)}"
  line = "{both} · {gap}"
  ui.with_size(height: :fit, (columns, _) => {
    // "fastest half" often takes it just past 80 columns, which would part the gap from its unit.
    is_split = sides.baseline is :fastest_half and tui.display_width(line) > columns
    ui.text(if is_split { "{both}\n{gap}" } else { line })
  })

  if sides.faster.members.is_empty() {
    ui.text(
      "Nothing faster to compare with. Go back, and narrow by duration with d or s.",
      style: look.filter,
    )
  }
}

fn baseline_summary(sides: Sides) -> Text {
  match sides.baseline {
    :below_range => summary(sides.faster, "faster")
    :fastest_half if sides.faster.members.is_empty() => "fastest half all chosen"
    :fastest_half => summary(sides.faster, "fastest half")
  }
}

fn summary(side: Side, name: Str) -> Text {
  average = side.average(side.total) else return "none {name}"
  "{side.members.size.with_commas()} {name}, average {units.time(average)}"
}

fn cell(sides: Sides, row: ComparisonRow, column: Size) {
  style = if row.is_on_path() { Style {} } else { look.faint }
  match column {
    0 => ui.label(row.subject.name(), style: style)
    1 => look.time(average_text(sides.chosen, row.chosen.time), style)
    2 => look.time(average_text(sides.faster, row.faster.time), style)
    3 => look.time(extra_text(sides, row), style)
    else => look.number(calls_text(sides, row), style)
  }
}

fn average_text(side: Side, time: Micros) -> Text {
  side.average(time).map(average => units.time(average)) else "-"
}

fn extra_text(sides: Sides, row: ComparisonRow) -> Text {
  sides.extra(row.chosen.time, row.faster.time).map(extra => units.signed_time(extra)) else "-"
}

fn calls_text(sides: Sides, row: ComparisonRow) -> Text {
  chosen = units.ratio(row.chosen.calls, sides.chosen.members.size)
  if sides.faster.members.is_empty() { return chosen }
  "{chosen} vs {units.ratio(row.faster.calls, sides.faster.members.size)}"
}

// This has the whole of a name that the table cuts short, and counts too small for it to show.
fn explanation(sides: Sides, row: ComparisonRow) -> Text {
  calls = row.chosen.calls.with_noun("call", "calls")
  chosen = "{row.subject.text()}: {calls} in the chosen requests"
  if sides.faster.members.is_empty() { return "{chosen}." }
  others = if sides.baseline is :fastest_half { "fastest half" } else { "faster ones" }
  "{chosen}, and {row.faster.calls.with_commas()} in the {others}."
}
