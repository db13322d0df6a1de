// The dialogs that change the filter.
import extra/term_ui as ui
import ../app { App }
import ../filter { Filter }
import ./look

pub fn show(edit app: App) {
  match app.prompt {
    none => {}
    some(:page(selected)) => choose_page(edit app, selected)
    some(:durations(typed, problem)) => type_durations(edit app, typed, problem)
  }
}

const page_columns = [ui.TableColumn { title: "Page" }, look.number_column("Requests")]
const most_page_rows = 12

// The first row is for all of the pages.
//
// The dialog edits `app`, so reading the capture there through another name would copy all of it.
fn choose_page(edit app: App, selected: Size) {
  count = app.capture.pages.size + 1
  ui.dialog("page", "Which page?", () => {
    height = ui.Length.fixed(min(count, most_page_rows) + 1)
    row = ui.table_list("pages", page_columns, count, selected, height: height, (at, column) => {
      (name, requests) = if at == 0 {
        ("All pages", app.capture.requests.size)
      } else {
        (app.capture.pages.key_at(at - 1), app.capture.pages.value_at(at - 1).request_count)
      }

      if column == 0 { ui.label(name) } else { look.number(requests.with_commas()) }
    })

    app.prompt = :page(row)
    if ui.is_pressed(:enter, help: "choose") {
      page: Text? = if row == 0 { none } else { app.capture.pages.key_at(row - 1) }
      app.narrow(Filter { ..app.filter, page })
    }

    if ui.is_pressed(:escape, help: "cancel") { app.prompt = none }
    ui.key_help()
  })
}

fn type_durations(edit app: App, take typed: Text, problem: filter.BadRange?) {
  ui.dialog("durations", "How long?", () => {
    ui.text(
      "200ms for at least that, 200ms-1.5s for a range, -50ms for at most that, or nothing for any.",
      style: look.faint,
    )
    is_entered = ui.text_input("range", edit typed, placeholder: "any duration")
    app.prompt = :durations(typed, problem)
    if is_entered {
      app.narrow(Filter { ..app.filter, durations: filter.parse_durations(typed) }) catch e {
        app.prompt = :durations(typed, e)
      }
    }

    if problem is some(found) { ui.text(found.message, style: ui.theme().error) }
    if ui.is_pressed(:escape, help: "cancel") { app.prompt = none }
    ui.key_help()
  })
}
