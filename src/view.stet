// What's on every screen, and what each key does.
import extra/term_ui as ui
import ./app { App }
import ./screens/group_list
import ./screens/look

// This runs again after every key, so the state only changes inside a handler.
pub fn show(edit app: App) {
  ui.column(padding: (1, 0), () => {
    title_bar(app)
    app.select(show_screen(app))
    ui.key_help()
  })

  if ui.is_pressed(:char('q'), help: "quit") { ui.quit() }
}

fn title_bar(app: App) {
  calls = app.capture.call_count.with_noun("call", "calls")
  requests = app.capture.requests.size.with_noun("request", "requests")
  ui.row(gap: 2, () => {
    ui.label("What the request waited for", style: look.heading)
    ui.label("{calls} in {requests}", style: look.faint, align: :right, width: :fill)
  })
}

// Returns the selected row.
fn show_screen(app: App) -> Size {
  match app.current.screen.value {
    :groups(groups) => group_list.show(app.capture.value, groups, app.current.selected)
  }
}
