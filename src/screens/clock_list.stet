// What was done to each machine's clock.
import extra/term_ui as ui
import ../clocks { Correction }
import ../units
import ./look

const columns = [
  ui.TableColumn { title: "Machine" },
  ui.TableColumn { title: "Clock", width: :fit },
  look.number_column("Calls"),
  look.number_column("Out of place"),
]

// Returns the selected row.
pub fn show(corrections: [Correction], selected: Size) -> Size {
  corrected = corrections.count(correction => correction.shift != 0)
  machines = corrections.size.with_noun("clock", "clocks")
  ui.label("Corrected {corrected.with_commas()} of {machines}", style: look.heading)

  now_selected = ui.table_list("clocks", columns, corrections.size, selected, (row, column) => {
    correction = corrections[row]
    match column {
      0 => ui.label(correction.machine)
      1 => ui.label(verdict(correction))
      2 => look.number(correction.crossings.with_commas())
      else => look.number(correction.misfits.with_commas())
    }
  })

  look.details(
    2,
    () => ui.text(
      "Each clock is judged by the calls to and from other machines. Those out of place didn't fit inside their callers before the correction.",
      style: look.faint,
    ),
  )

  now_selected
}

fn verdict(correction: Correction) -> Text {
  if correction.shift < 0 { return "{units.time(-correction.shift)} ahead" }
  if correction.shift > 0 { return "{units.time(correction.shift)} behind" }
  if correction.crossings == 0 { "no evidence" } else { "left alone" }
}
