// The dialogs that change the filter.
import extra/term_ui as ui
import extra/tui
import ../app { App }
import ../capture { Capture }
import ../filter { Filter }
import ./look

// `columns` and `rows` are the whole terminal's.
pub fn show(edit app: App, columns: Size, rows: Size) {
  match app.prompt {
    none => {}
    some(:page(selected, widest)) => choose_page(edit app, selected, widest, columns, rows)
    some(:durations(typed, problem)) => type_durations(edit app, typed, problem)
  }
}

const page_columns = [ui.TableColumn { title: "Page" }, look.number_column("Requests")]
const most_page_rows = 12
const least_dialog_width = 50

// What the dialog takes for itself: its borders and padding, and the rows of titles and of keys.
const frame_columns = 4
const frame_rows = 4

// The first row is for all of the pages.
//
// The dialog edits `app`, so reading the capture there through another name would copy all of it.
fn choose_page(edit app: App, selected: Size, widest: Size, columns: Size, rows: Size) {
  count = app.capture.pages.size + 1

  // Beside a name are a gap, its count and the scroll bar.
  count_width = max(page_columns[1].title.size, app.capture.requests.size.with_commas().size)
  beside_name = frame_columns + count_width + 2
  width = min(max(widest + beside_name, least_dialog_width), columns)

  // A name that's still cut is given in full, and the list gives up all but one row for that.
  (chosen, _) = page_row(app.capture.value, selected)
  is_cut = tui.display_width(chosen) > width - beside_name
  in_full: List<Text> = if is_cut {
    look.wrap_names(chosen, max(width - frame_columns, 0))
  } else {
    []
  }

  listed = min(min(count, most_page_rows), max(rows - frame_rows - in_full.size, 1))

  ui.dialog("page", "Which page?", width: :fixed(width), () => {
    height = ui.Length.fixed(listed + 1)
    row = ui.table_list("pages", page_columns, count, selected, height: height, (at, column) => {
      (name, requests) = page_row(app.capture.value, at)
      if column == 0 { ui.label(name) } else { look.number(requests.with_commas()) }
    })

    ui.column(height: :at_most(max(rows - frame_rows - listed, 0)), () => {
      for part in in_full.first_items(rows) { ui.label(part, style: look.heading) }
    })

    app.prompt = :page(row, widest)
    if ui.is_pressed(:enter, help: "choose") {
      page: Text? = if row == 0 { none } else { app.capture.pages.key_at(row - 1) }
      app.narrow(Filter { ..app.filter, page })
    }

    if ui.is_pressed(:escape, help: "cancel") { app.prompt = none }
    ui.key_help()
  })
}

// Returns a row's name, and how many requests it has.
fn page_row(capture: Capture, at: Size) -> (Str, Size) {
  if at == 0 { return ("All pages", capture.requests.size) }
  (capture.pages.key_at(at - 1), capture.pages.value_at(at - 1).request_count)
}

// This goes through every page, so it's only asked as the dialog opens.
pub fn widest_name(capture: Capture) -> Size {
  var widest = 0
  for name, _ in capture.pages { widest = max(widest, tui.display_width(name)) }
  widest
}

fn type_durations(edit app: App, take typed: Text, problem: filter.BadRange?) {
  ui.dialog("durations", "How long?", () => {
    ui.text(
      "200ms for at least that, 200ms-1.5s for a range, -50ms for at most that, or nothing for any.",
      style: look.faint,
    )
    is_entered = ui.text_input("range", edit typed, placeholder: "any duration")
    app.prompt = :durations(typed, problem)
    if is_entered {
      app.narrow(Filter { ..app.filter, durations: filter.parse_durations(typed) }) catch e {
        app.prompt = :durations(typed, e)
      }
    }

    if problem is some(found) { ui.text(found.message, style: ui.theme().error) }
    if ui.is_pressed(:escape, help: "cancel") { app.prompt = none }
    ui.key_help()
  })
}
