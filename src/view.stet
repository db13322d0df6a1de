// What the screen shows, and what each key does.
import extra/term_ui as ui
import ./records { Record }

pub fn show(records: [Record]) {
  ui.label("Loaded {records.size.with_noun("call", "calls")}")
  ui.spacer()
  if ui.is_pressed(:char('q'), help: "quit") { ui.quit() }
  ui.key_help()
}
