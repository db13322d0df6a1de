// What was done to each machine's clock.
import extra/term_ui as ui
import ../clocks { Correction }
import ../units
import ./look

const columns = [
  ui.TableColumn { title: "Machine" },
  ui.TableColumn { title: "Clock", width: :fit },
  look.number_column("Calls"),
  look.number_column("Out of place"),
  look.number_column("Moved apart"),
]

const note = "Each clock is judged by the calls to and from other machines. Those out of place "
  + "didn't fit inside their callers before the correction. Moved apart counts a machine's calls "
  + "whose final shift differs from its correction."

// Returns the selected row.
pub fn show(corrections: [Correction], selected: Size) -> Size {
  ui.label(heading(corrections), style: look.heading)

  now_selected = ui.table_list("clocks", columns, corrections.size, selected, (row, column) => {
    correction = corrections[row]
    match column {
      0 => ui.label(correction.machine)
      1 => ui.label(verdict(correction))
      2 => look.number(correction.crossings.with_commas())
      3 => look.number(correction.misfits.with_commas())
      else => look.number(correction.moved_apart.with_commas())
    }
  })

  look.details(3, () => ui.text(note, style: look.faint))
  now_selected
}

fn heading(corrections: [Correction]) -> Text {
  corrected = corrections.count(correction => correction.shift != 0)
  machines = corrections.size.with_noun("clock", "clocks")
  var text = "Corrected {corrected.with_commas()} of {machines}"
  apart = corrections.sum(correction => correction.moved_apart)
  if apart > 0 {
    text.add(", and moved {apart.with_noun("call", "calls")} apart")
  }

  text
}

fn verdict(correction: Correction) -> Text {
  if correction.shift < 0 { return "{units.time(-correction.shift)} ahead" }
  if correction.shift > 0 { return "{units.time(correction.shift)} behind" }
  if correction.moved_apart > 0 { return "varies" }
  if correction.crossings == 0 { "no evidence" } else { "left alone" }
}
