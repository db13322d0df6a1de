// The first screen: groups of requests that are alike.
import extra/term_ui as ui
import extra/tui { Style }
import ../capture { Capture }
import ../groups { Group, Shape }
import ../request { unknown_page }
import ../units
import ./look

// A page's name is cut at this. An unknown page's first call may take more, so long as the other
// columns keep the room that they have on a terminal of 80.
const page_width = 20
const other_columns_width = 58

// Returns the selected row.
pub fn show(capture: Capture, groups: [Group], selected: Size, width: Size) -> Size {
  if groups.is_empty() {
    ui.label("No request matches. Press d or p to widen the search.")
    ui.spacer()
    return 0
  }

  total = groups.sum(group => group.total)
  columns = [
    ui.TableColumn { title: "Page", width: :at_most(max(page_width, width - other_columns_width)) },
    ui.TableColumn { title: "Services" },
    look.number_column("Requests"),
    look.number_column("Median"),
    look.number_column("Time"),
    ui.TableColumn { title: "Waited most for" },
  ]

  now_selected = ui.table_list("groups", columns, groups.size, selected, (row, column) => {
    group = groups[row]
    match column {
      0 if group.shape.page == unknown_page => ui.label(title(group.shape))
      0 => ui.label(tui.truncate(group.shape.page, page_width))
      1 => ui.label(capture.pages[group.shape.page].contrast(group.shape.services))
      2 => look.number(group.members.size.with_commas())
      3 => look.time(units.time(group.median))
      4 => look.number(units.percent(group.total, total))
      else => ui.label(bottleneck_text(group), style: look.critical)
    }
  })

  look.details(4, () => describe(capture, groups[now_selected].shape))
  now_selected
}

// Gives as much of the description as there's room for, and the key for any more.
fn describe(capture: Capture, shape: Shape) {
  ui.with_size((columns, room) => {
    rows = description(capture, shape, columns)
    is_cut = rows.size > room
    for (text, style) in rows.first_items(if is_cut { max(room - 1, 0) } else { room }) {
      ui.label(text, style: style)
    }

    if is_cut { ui.label("… Press v to read the rest.", style: look.faint) }
  })
}

// The screen that has all of a group's description.
pub fn show_in_full(capture: Capture, shape: Shape, width: Size) {
  // The last column is for the scroll bar.
  rows = description(capture, shape, max(width - 1, 0))
  ui.scroll_list("description", rows.size, at => ui.label(rows[at].0, style: rows[at].1))
}

// Returns the rows that give a group's first call, how its services differ, and all of them.
fn description(capture: Capture, shape: Shape, columns: Size) -> List<(Text, Style)> {
  heading = "{title(shape)}: {capture.pages[shape.page].contrast(shape.services)}"
  services = "{shape.services.size.with_noun("service", "services")}: {shape.services.join(" ")}"
  look.wrap_names(heading, columns).map(row => (row, look.heading))
    + look.wrap_names(services, columns).map(row => (row, Style {}))
}

// Names the first call, whose operation is the page if that's known.
fn title(shape: Shape) -> Text {
  if shape.page == unknown_page {
    "{unknown_page} {shape.entry.text()}"
  } else {
    shape.entry.text()
  }
}

fn bottleneck_text(group: Group) -> Text {
  worst = group.bottleneck else return ""
  "{units.percent(worst.time, group.total).pad_start(4)} {worst.label.text()}"
}
