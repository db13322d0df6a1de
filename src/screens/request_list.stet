// The requests of one group, with the slowest first.
import extra/term_ui as ui
import ../groups { Group }
import ../request { Request }
import ../units
import ./look

const columns = [
  ui.TableColumn { title: "Request", width: :at_most(36) },
  look.number_column("Calls"),
  look.number_column("Duration"),
  ui.TableColumn { title: "" },
]

// Returns the selected row.
pub fn show(requests: [Request], group: Group, selected: Size) -> Size {
  count = group.members.size.with_noun("request", "requests")
  ui.label("{count} for {group.shape.page}", style: look.heading)

  slowest = requests[group.members[0]].duration()
  ui.table_list("requests", columns, group.members.size, selected, (row, column) => {
    request = requests[group.members[row]]
    match column {
      0 => ui.label(request.id())
      1 => look.number(request.calls.size.with_commas())
      2 => look.time(units.time(request.duration()))
      else => look.bar(request.duration(), slowest)
    }
  })
}
