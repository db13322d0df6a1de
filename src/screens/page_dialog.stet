// The dialog that lists the pages to narrow to. Here, a page of none stands for all of them.
import bytes
import extra/term_ui as ui
import extra/tui
import ../capture { Capture }
import ./look

pub type Answer = selected(Text?) | chosen(Text?) | canceled

const table_columns = [ui.TableColumn { title: "Page" }, look.number_column("Requests")]
const most_listed = 12
const least_width = 50

// What the dialog takes for itself: its borders and padding, and the rows of titles and of keys.
const frame_columns = 4
const frame_rows = 4

// `columns` and `rows` are the whole terminal's.
pub fn show(capture: Capture, selected: Text?, columns: Size, rows: Size) -> Answer {
  layout = Layout(capture, widest_name(capture), selected, columns, rows)
  var answer = Answer.canceled
  ui.dialog("page", "Which page?", width: :fixed(layout.width), () => {
    answer = handle_keys(draw(capture, selected, layout))
    ui.key_help()
  })

  answer
}

fn handle_keys(take selected: Text?) -> Answer {
  is_chosen = ui.is_pressed(:enter, help: "choose")
  is_canceled = ui.is_pressed(:escape, help: "cancel")
  if is_chosen { :chosen(selected) } else if is_canceled { :canceled } else { :selected(selected) }
}

// Returns the page that's now selected.
fn draw(capture: Capture, selected: Text?, layout: Layout) -> Text? {
  (count, row) = (row_count(capture), row_of(capture, selected))
  height = ui.Length.fixed(layout.listed + 1)
  now_selected = ui.table_list("pages", table_columns, count, row, height: height, (at, column) => {
    page = page_at(capture, at)
    if column == 0 {
      ui.label(name_of(page))
    } else {
      look.number(request_count(capture, page).with_commas())
    }
  })

  ui.column(height: :at_most(layout.room_for_name), () => {
    for part in layout.name_in_full { ui.label(part, style: look.heading) }
  })

  page_at(capture, now_selected)
}

// The first row is for all of the pages, and only these three functions know that.
fn row_count(capture: Capture) -> Size { capture.pages.size + 1 }

fn page_at(capture: Capture, row: Size) -> Str? {
  if row == 0 { none } else { capture.pages.key_at(row - 1) }
}

fn row_of(capture: Capture, page: Str?) -> Size {
  name = page else return 0
  (capture.pages.position(name) else panic("the page was loaded")) + 1
}

fn name_of(page: Str?) -> Str { page else "All pages" }

fn request_count(capture: Capture, page: Str?) -> Size {
  if page is some(name) { capture.pages[name].request_count } else { capture.requests.size }
}

type Layout {
  width: Size,
  listed: Size,              // How many rows of the list are in view.
  name_in_full: List<Text>,  // The rows that give the selected name, if the list cuts it.
  room_for_name: Size,
}

fn Layout.new(capture: Capture, widest: Size, selected: Str?, columns: Size, rows: Size) -> Layout {
  // Beside a name are a gap, its count and the scroll bar.
  count_width = max(table_columns[1].title.size, capture.requests.size.with_commas().size)
  beside_name = frame_columns + count_width + 2
  width = min(max(widest + beside_name, least_width), columns)

  // A name that's still cut is given in full, and the list gives up all but one row for that.
  name = name_of(selected)
  is_cut = tui.display_width(name) > width - beside_name
  var name_in_full = List<Text>()
  if is_cut {
    name_in_full = look.wrap_names(name, max(width - frame_columns, 0))
  }

  name_in_full.truncate(rows)

  listed = min(min(row_count(capture), most_listed), max(rows - frame_rows - name_in_full.size, 1))
  Layout { width, listed, name_in_full, room_for_name: max(rows - frame_rows - listed, 0) }
}

// Measuring goes through every page, which is too slow to do at each key. So the answer is kept
// among the widgets' own state, until the dialog closes.
fn widest_name(capture: Capture) -> Size {
  var widest = 0
  (decode, encode) = (bytes.try_decode<Size?>, bytes.encode_to<Size?>)
  ui.with_state("measure", "pages", none, decode, encode, (edit kept) => {
    widest = kept else measure_names(capture)
    kept = widest
  })

  widest
}

fn measure_names(capture: Capture) -> Size {
  var widest = 0
  for name, _ in capture.pages { widest = max(widest, tui.display_width(name)) }
  widest
}
