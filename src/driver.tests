// Presses keys and reads the screen with no terminal, for other modules' tests.
import extra/term_ui as ui
import extra/tui { Frame }
import ./app { App }
import ./capture { Capture }
import ./records { Record }
import ./view

// Enter is "\r", and a letter stands for itself.
pub const down = "\x1b[B"
pub const left = "\x1b[D"
pub const right = "\x1b[C"
pub const home_key = "\x1b[H"
pub const page_down = "\x1b[6~"
pub const escape = "\x1b[27u"
pub const bare_escape = "\x1b"  // Older terminals send this. A key right after it would be Alt.

// For generated tests: a terminal's width or height, and the length of a time in digits.
pub type Extent = Int where 1 <= it <= 100
pub type Digits = Int where 1 <= it <= 18

// Loads the records, presses the keys, and returns what's then on the screen.
pub fn screen_after(keys: Str, records: [Record], size: (Int, Int) = (80, 24)) -> Screen {
  var driver = Driver(records, size)
  driver.press(keys)
}

// Opens the first group, and returns the operation and the time of each row that held the page up,
// as in "item 58.0 ms, own 2.0 ms".
pub fn first_level(records: [Record]) -> Text {
  screen_after("\r", records)
    .rows()
    .filter(row => row.contains("%"))
    .map(row => row.trim_prefix("› ").words().list()[1..4].join(" ").replace("time)", "own"))
    .join(", ")
}

// A running program, for a test that looks at one screen before it presses more keys.
pub type Driver { pub readonly app: App, session: ui.Session }

pub fn Driver.new(records: [Record], size: (Int, Int) = (80, 24)) -> Driver {
  Driver { app: App(Capture(copy records)), session: ui.Session.new(size) }
}

pub fn Driver.press(edit self, keys: Str) -> Screen {
  @session.send_keys(keys)
  Screen(@render())
}

// Sends one of the keys or clicks that the last screen listens for, other than the key that quits.
pub fn Driver.press_any(edit self, choice: u8) {
  events = @session.active_events().filter(event => event is not :key(:char('q'), _))
  @session.send_event(events[choice % events.size])
  _ = @render()
}

fn Driver.render(edit self) -> Frame {
  @session.render((edit provider) => with ui.View = edit provider { view.show(edit @app) })
}

// The methods give a screen's parts, from the top down. Those have no blank rows or runs of spaces.
pub data Screen {
  lines: List<Text>,  // These are exactly as they were drawn.
  selected: Text,     // The highlighted row, less its bar.
}

pub fn Screen.new(frame: Frame) -> Screen {
  Screen {
    lines: frame.text().lines().map(line => Text(line)),
    selected: without_bars(ui.highlighted_text(frame)),
  }
}

pub fn Screen.title(self) -> Text { tidy(@lines[0]) }

pub fn Screen.filter(self) -> Text { tidy(@lines[1]) }

// It ends with its axis, and is empty if there's none.
pub fn Screen.histogram(self) -> List<Text> { tidy_rows(@lines[2..@body_start()]) }

// All that's below the filter and the histogram.
pub fn Screen.body(self) -> List<Text> { tidy_rows(@lines[@body_start()..]) }

// The rows of the body that are above the table.
pub fn Screen.heading(self) -> List<Text> { tidy_rows(@lines[@body_start()..@column_titles_at()]) }

// The second of those, which gives the times for a whole level or comparison.
pub fn Screen.summary(self) -> Text { @heading()[1] }

pub fn Screen.column_titles(self) -> Text { tidy(@lines[@column_titles_at()]) }

// The table's rows less their bars, and any count of hidden ones.
pub fn Screen.rows(self) -> List<Text> { @rows_with_bars().map(row => without_bars(row)) }

pub fn Screen.rows_with_bars(self) -> List<Text> {
  tidy_rows(@lines[@column_titles_at() + 1..(@rule_at() else @lines.size - 1)])
}

// The lines under the table, which say more about the selected row.
pub fn Screen.details(self) -> List<Text> {
  rule = @rule_at() else panic("there's a rule under the table")
  tidy_rows(@lines[rule + 1..@lines.size - 1])
}

pub fn Screen.keys(self) -> Text { tidy(@lines[@lines.size - 1]) }

// What's inside the borders of the open dialog.
pub fn Screen.dialog(self) -> List<Text> {
  @lines.filter_map(line => tidy(try line.split_text("│").get(1)))
}

// The whole screen as one line, so that a sentence is whole even if it was wrapped.
pub fn Screen.text(self) -> Text { tidy_rows(@lines).join(" ") }

fn Screen.body_start(self) -> Size {
  axis = @lines.find_where(line => line.contains("on a log scale")) else return 2
  axis + 1
}

// A table is found by the title of its first column.
pub fn Screen.column_titles_at(self) -> Size {
  @lines.find_where(line => {
    line.words().first() is some("Page" | "Call" | "Request" | "Operation" | "Machine")
  }) else panic("there's a table")
}

fn Screen.rule_at(self) -> Size? { @lines.find_where(line => line.starts_with(" ──")) }

fn tidy(line: Str) -> Text { line.words().list().join(" ") }

fn tidy_rows(lines: [Text]) -> List<Text> {
  lines.map(line => tidy(line)).filter(row => not row.is_empty())
}

// A scroll bar touches the last figure, so it isn't a word of its own.
fn without_bars(row: Str) -> Text {
  row
    .trim_suffix("┃")
    .trim_suffix("│")
    .words()
    .filter(word => not word.chars.all(char => char is '─'..='▏'))
    .join(" ")
}
