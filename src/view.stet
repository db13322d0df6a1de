// What's on every screen, and what each key does.
import extra/term_ui as ui
import ./app { App }
import ./filter { Filter }
import ./screens/clock_list
import ./screens/evidence_list
import ./screens/group_list
import ./screens/histogram
import ./screens/look
import ./screens/prompts
import ./screens/ranking
import ./screens/request_list
import ./screens/waterfall
import ./screens/why_slower

// With fewer rows than this, the groups need all of them.
const rows_for_histogram = 16

// This runs again after every key, so the state only changes inside a handler.
pub fn show(edit app: App) {
  ui.with_size((columns, rows) => {
    show_behind_dialogs(edit app)
    handle_keys(edit app)
    prompts.show(edit app, columns, rows)
  })
}

fn show_behind_dialogs(edit app: App) {
  ui.column(padding: (1, 0), () => {
    title_bar(app)
    ui.label(filter_text(app), style: look.filter)

    // Each depth has its own scroll position.
    ui.with_size((columns, rows) => {
      ui.component("screen {app.depth()}", () => app.select(show_screen(app, columns, rows)))
    })

    if app.prompt is none { ui.key_help() } else { ui.label("") }
  })
}

fn handle_keys(edit app: App) {
  screen = app.current.screen
  if screen.value is :groups(_) | :level(_) | :requests(_) | :comparison(_) | :evidence(_)
      and (ui.is_pressed(:enter, help: "open") or ui.is_pressed(:right)) {
    app.open()
  }

  if app.depth() > 0 and (ui.is_pressed(:escape, help: "back") or ui.is_pressed(:left)) {
    app.go_back()
  }

  if screen.value is :level(level) { handle_off_path_key(edit app, level.shows_off_path) }
  if screen.value is :comparison(comparison) and comparison.breakdown is :operations {
    handle_off_path_key(edit app, comparison.shows_off_path)
    if ui.is_pressed(:char('b'), help: "baseline") { app.switch_baseline() }
  }

  if screen.value is :groups(_) | :level(_) | :comparison(_)
      and ui.is_pressed(:char('r'), help: "requests") {
    app.list_requests()
  }

  if screen.value is :groups(_) {
    // With a longer name, the keys would take a second row at 80 columns.
    if ui.is_pressed(:char('w'), help: "why") { app.compare() }
    handle_filter_keys(edit app)
    if ui.is_pressed(:char('c'), help: "clocks") { app.list_clocks() }

    // That row has no room for this key, so the lines under the table name it when it's needed.
    if ui.is_pressed(:char('v')) { app.list_services() }
  }

  if ui.is_pressed(:char('q'), help: "quit") { ui.quit() }
}

fn handle_off_path_key(edit app: App, shows_off_path: Bool) {
  help = if shows_off_path { "path only" } else { "all calls" }
  if ui.is_pressed(:char('a'), help: help) { app.toggle_off_path() }
}

fn handle_filter_keys(edit app: App) {
  if ui.is_pressed(:char('p'), help: "page") { app.prompt = :page(app.filter.page) }
  if ui.is_pressed(:char('d'), help: "duration") { app.prompt = :durations("", none) }
  if ui.is_pressed(:char('s'), help: "slowest") {
    app.narrow(Filter { ..app.filter, durations: filter.next_slower(app.filter.durations) })
  }
}

fn filter_text(app: App) -> Text {
  range = app.selection.range
  durations = match app.filter.durations {
    :all => "any duration"
    :slowest(percent) => "slowest {percent}%, {range.text()}"
    :within(_) => range.text()
  }

  count = app.selection.chosen.size.with_noun("request", "requests")
  "{app.filter.page else "All pages"} · {durations} · {count}"
}

fn title_bar(app: App) {
  calls = app.capture.call_count.with_noun("call", "calls")
  requests = app.capture.requests.size.with_noun("request", "requests")
  repeats = app.capture.duplicates.with_noun("copy", "copies")
  note = if app.capture.duplicates > 0 { " ({repeats} ignored)" } else { "" }
  ui.row(gap: 2, () => {
    ui.label("What the request waited for", style: look.heading, width: :fill)
    ui.label("{calls} in {requests}{note}", style: look.faint)
  })
}

// Returns the selected row.
fn show_screen(app: App, columns: Size, rows: Size) -> Size {
  capture = app.capture.value
  selected = app.current.selected
  match app.current.screen.value {
    :groups(groups) => {
      if rows >= rows_for_histogram { histogram.show(app.selection.value) }
      group_list.show(capture, groups, selected, columns)
    }
    :services(shape) => {
      group_list.show_in_full(capture, shape, columns)
      selected
    }
    :level(level) => ranking.show(level, selected)
    :requests(group) => request_list.show(capture.requests, group, selected)
    :timeline(timeline) => waterfall.show(capture.requests[timeline.request], timeline, selected)
    :clocks => clock_list.show(capture.corrections, selected)
    :comparison(comparison) => why_slower.show(comparison, selected)
    :evidence(evidence) => evidence_list.show(capture.requests, evidence, selected)
  }
}
