// One request's calls against time, with its critical path picked out.
import extra/term_ui as ui
import extra/tui { Frame, Style }
import ../request { Request }
import ../span { Micros, Span }
import ../timeline { Timeline }
import ../tree { OutlineRow }
import ../units
import ./look

const columns = [
  ui.TableColumn { title: "Call" },
  look.number_column("Length"),
  look.number_column("On path"),
  ui.TableColumn { title: "█ critical path  ─ running" },
]

// Deeper calls show their depth as a number, so that their names still fit.
const deepest_indent = 10

// Returns the selected row.
pub fn show(request: Request, timeline: Timeline, selected: Size) -> Size {
  ui.label(
    "{request.id()}: {request.page()} in {units.time(request.duration())}",
    style: look.heading,
  )
  now_selected = ui.table_list("timeline", columns, timeline.rows.size, selected, (row, column) => {
    cell(request, timeline, timeline.rows[row], column)
  })

  look.details(3, () => ui.text(explanation(request, timeline, timeline.rows[now_selected].call)))
  now_selected
}

fn cell(request: Request, timeline: Timeline, row: OutlineRow, column: Size) {
  span = request.calls[row.call].span()
  total = timeline.charges[row.call].total
  is_stray = timeline.is_stray[row.call]
  style = if is_stray { look.warning } else if total == 0 { look.faint } else { Style {} }
  match column {
    0 => ui.label(title(request, row), style: style)
    1 => look.time(units.time(span.length()), style)
    2 => look.time(if is_stray or total == 0 { "-" } else { units.time(total) }, style)
    else => ui.canvas(height: :fixed(1), (edit frame) => {
      draw_bar(edit frame, request.main_call().span(), span, timeline.pieces[row.call], style)
    })
  }
}

fn title(request: Request, row: OutlineRow) -> Text {
  call = request.calls[row.call]
  var lead = " ".repeat(min(row.depth, deepest_indent))
  if row.depth > deepest_indent { lead.add("{row.depth}: ") }
  if row.depth == 0 and (row.call != request.main or call.link is not :root) {
    lead.add("({look.link_note(call.link)}) ")
  }

  lead + call.label().text()
}

// The frame's width stands for `whole`. A column is solid in the row that's charged for the instant
// at its middle, so each column has exactly one solid cell. The pieces run from the last to the
// first.
fn draw_bar(edit frame: Frame, whole: Span, span: Span, pieces: [Span], style: Style) {
  width = frame.columns
  if whole.length() == 0 or width == 0 { return }

  first = column_at(whole, width, span.start)
  last = max(column_at(whole, width, span.end - 1), first)
  for column in first..=last { frame.put(column, 0, "─", style) }
  if span.start < whole.start { frame.put(0, 0, "‹", style) }
  if span.end > whole.end { frame.put(width - 1, 0, "›", style) }

  for column in 0..width {
    middle = whole.start + whole.length() * (2 * column + 1) / (2 * width)
    later_count = pieces.partition_point(piece => middle < piece.start)
    if pieces.get(later_count) is some(piece) and middle < piece.end {
      frame.put(column, 0, "█", look.critical)
    }
  }
}

// An instant outside `whole` goes in the column at that edge.
fn column_at(whole: Span, width: Size, instant: Micros) -> Int {
  Int((instant.clamp(whole.start, whole.end - 1) - whole.start) * width / whole.length())
}

fn explanation(request: Request, timeline: Timeline, at: Size) -> Text {
  call = request.calls[at]
  offset = units.time(call.span().start - request.main_call().span().start)
  var text = "{call.label().text()} ({call.record.id}) on {call.record.machine}, from {offset}."
  if call.shift != 0 {
    direction = if call.shift > 0 { "later" } else { "earlier" }
    text.add(" Moved {units.time(call.shift.abs())} {direction} to correct the clock.")
  }

  if call.is_async() { text.add(" It's async, so nothing waited for it.") }
  if call.link is :parent_missing and call.record.parent is some(parent) {
    text.add(" There's no record of its parent, {parent}.")
  }

  own = timeline.charges[at].own
  if own > 0 and not timeline.is_stray[at] { text.add(" Own time on the path: {units.time(own)}.") }
  text
}
