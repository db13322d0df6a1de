// The dialogs that change the filter.
import extra/term_ui as ui
import ../app { App }
import ../filter { Filter }
import ./look
import ./page_dialog

// `columns` and `rows` are the whole terminal's.
pub fn show(edit app: App, columns: Size, rows: Size) {
  match app.prompt {
    none => {}
    some(:page(selected)) => choose_page(edit app, selected, columns, rows)
    some(:durations(typed, problem)) => type_durations(edit app, typed, problem)
  }
}

fn choose_page(edit app: App, selected: Text?, columns: Size, rows: Size) {
  match page_dialog.show(app.capture.value, selected, columns, rows) {
    :selected(page) => app.prompt = :page(page)
    :chosen(page) => app.narrow(Filter { ..app.filter, page })
    :canceled => app.prompt = none
  }
}

fn type_durations(edit app: App, take typed: Text, problem: filter.BadRange?) {
  ui.dialog("durations", "How long?", () => {
    ui.text(
      "200ms for at least that, 200ms-1.5s for a range, -50ms for at most that, or nothing for any.",
      style: look.faint,
    )
    is_entered = ui.text_input("range", edit typed, placeholder: "any duration")
    app.prompt = :durations(typed, problem)
    if is_entered {
      app.narrow(Filter { ..app.filter, durations: filter.parse_durations(typed) }) catch e {
        app.prompt = :durations(typed, e)
      }
    }

    if problem is some(found) { ui.text(found.message, style: ui.theme().error) }
    if ui.is_pressed(:escape, help: "cancel") { app.prompt = none }
    ui.key_help()
  })
}
