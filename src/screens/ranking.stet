// One level of a group, ranked by time on the critical path.
import extra/term_ui as ui
import extra/tui { Style }
import ../level { Level }
import ../profile { LevelRow }
import ../span { Micros }
import ../units
import ./look

const columns = [
  ui.TableColumn { title: "Call", width: :weighted(3) },
  look.number_column("On path"),
  look.number_column("Share"),
  ui.TableColumn { title: "", width: :weighted(1) },
  look.number_column("Held up"),
  look.number_column("Length"),
]

// Returns the selected row.
pub fn show(level: Level, selected: Size) -> Size {
  heading(level)
  now_selected = ui.table_list("level", columns, level.rows.size, selected, (row, column) => {
    cell(level, level.rows[row], column)
  })

  if not level.shows_off_path { look.hidden_note(level.off_path_count()) }
  look.details(2, () => ui.text(explanation(level, level.rows[now_selected])))
  now_selected
}

fn heading(level: Level) {
  top = level.top()
  trail = level.trail.map(at => level.profile.nodes[at].label.text()).join(" › ")
  note = if level.trail[0] == 0 and top.link is :root {
    ""
  } else {
    "({look.link_note(top.link)}) "
  }

  look.label_keeping_end(note + trail, look.heading)

  time = per_request(level, level.opened().total)
  share = units.percent(level.opened().total, top.total)
  requests = top.seen_in.with_noun("request", "requests")
  if level.trail[0] == 0 {
    ui.label("{time} on the path ({share} of the answer), on average over {requests}")
  } else {
    ui.label("{time} on average over {requests}, not charged to the answer", style: look.warning)
  }
}

fn per_request(level: Level, total: Micros) -> Text { units.time(total / level.top().seen_in) }

fn cell(level: Level, row: LevelRow, column: Size) {
  node = level.node_of(row)
  whole = level.opened().total
  on_path = level.time_on_path(row)
  style = match row {
    :own | :awaited(_) => Style {}
    :off_path(_) => look.faint
    :stray(_) => look.warning
  }

  match column {
    0 => ui.label(title(level, row), style: style)
    1 => look.time(on_path.map(time => per_request(level, time)) else "-", style)
    2 => look.number(on_path.map(time => units.percent(time, whole)) else "", style)
    3 => look.bar(on_path else 0, whole)
    4 if row is :awaited(_) => look.number(units.percent(node.on_path_in, level.top().seen_in))
    5 if row is not :own => look.time(units.time(node.length / node.calls), style)
    else => ui.label("")
  }
}

fn title(level: Level, row: LevelRow) -> Text {
  node = level.node_of(row)
  mark = if node.children.is_empty() { " " } else { "›" }
  match row {
    :own => "  (own time)"
    :awaited(_) | :off_path(_) => "{mark} {node.label.text()}"
    :stray(_) => "{mark} ({look.link_note(node.link)}) {node.label.text()}"
  }
}

fn explanation(level: Level, row: LevelRow) -> Text {
  node = level.node_of(row)
  calls = node.calls.with_noun("call", "calls")
  ran = "{node.label.text()}: {calls} in {node.seen_in.with_noun("request", "requests")}"
  match row {
    :own => "Time when {node.label.text()} wasn't waiting for a recorded call: its own work, "
      + "queues and the network."
    :awaited(_) => "{ran}. It held up {node.on_path_in.with_commas()}, by "
      + "{units.time(node.total / node.on_path_in)} on average."
    :off_path(_) => "{ran}. It held up none."
    :stray(_) => "{ran}. The records don't join it to the answer, so it isn't charged."
  }
}
