// A page's chosen requests beside its faster ones.
import extra/term_ui as ui
import ../sides { Side, Sides }
import ../units
import ./look

// Returns the selected row.
pub fn show(sides: Sides) -> Size {
  heading(sides)
  ui.spacer()
  0
}

fn heading(sides: Sides) {
  ui.label("Why slower: {sides.page}", style: look.heading)

  gap = sides.gap().map(time => "gap {units.time(time)}") else "no gap"
  ui.text("{summary(sides.chosen, "chosen")} · {summary(sides.faster, "faster")} · {gap}")
  if sides.faster.members.is_empty() {
    ui.text(
      "Nothing faster to compare with. Go back, and narrow by duration with d or s.",
      style: look.filter,
    )
  }
}

fn summary(side: Side, name: Str) -> Text {
  average = side.average(side.total) else return "none {name}"
  "{side.members.size.with_commas()} {name}, average {units.time(average)}"
}
