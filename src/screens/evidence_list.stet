// The chosen requests that called an operation, with those that it held up most first.
import extra/term_ui as ui
import ../evidence { Evidence }
import ../request { Request }
import ../units
import ./look

const columns = [
  ui.TableColumn { title: "Request", width: :at_most(36) },
  look.number_column("Duration"),
  look.number_column("Own time on path"),
  ui.TableColumn { title: "" },
]

// Returns the selected row.
pub fn show(requests: [Request], evidence: Evidence, selected: Size) -> Size {
  examples = evidence.examples
  count = examples.size.with_noun("chosen request", "chosen requests")
  ui.column(height: :at_most(2), () => {
    ui.text("{count} with {evidence.subject.text()}", style: look.heading)
  })

  ui.table_list("evidence", columns, examples.size, selected, (row, column) => {
    example = examples[row]
    match column {
      0 => ui.label(requests[example.request].id())
      1 => look.time(units.time(requests[example.request].duration()))
      2 => look.time(units.time(example.time))
      else => look.bar(example.time, examples[0].time)
    }
  })
}
