// Styles and small pieces that the screens share.
import unicode
import extra/term_ui as ui
import extra/tui { Style }
import ../span { Micros }
import ../tree { Link }

pub const heading = Style { bold: true }
pub const faint = Style { dim: true }
pub const critical = Style { color: :yellow }
pub const filter = Style { color: :cyan }
pub const warning = Style { color: :magenta }

// It grows to fit, so that no figure is cut off.
pub fn number_column(title: Str) -> ui.TableColumn {
  ui.TableColumn { title, width: :fit, align: :right }
}

pub fn number(text: Str, style: Style = Style {}) { ui.label(text, style: style, align: :right) }

// Any time under 1,000 s fits in this, so a column of them seldom has to grow.
const time_width = 8

pub fn time(text: Str, style: Style = Style {}) { number(text.pad_start(time_width), style) }

// Says more about the selected row. Its height is fixed, so that the table above doesn't jump.
pub fn details(rows: Size, children: fn()) {
  ui.separator()
  ui.column(height: :fixed(rows), children)
}

// Counts the rows that `a` would show, if there are any.
pub fn hidden_note(count: Size) {
  if count == 0 { return }
  operations = count.with_noun("operation", "operations")
  ui.label("Hidden: {operations} that held nothing up", style: faint)
}

// A label that loses its start, and not its end, if it's too long.
pub fn label_keeping_end(text: Str, style: Style) {
  ui.with_size(height: :fixed(1), (columns, _) => {
    excess = tui.display_width(text) - columns
    if excess <= 0 { return ui.label(text, style: style) }

    ui.row(() => {
      ui.label("…", style: style)
      ui.label(text, style: style, width: :fill, first_column: excess + 1)
    })
  })
}

// Splits text into rows at its spaces. A name is only broken if it's longer than a row, where
// `ui.text` would break one at any hyphen or slash.
pub fn wrap_names(text: Str, columns: Size) -> List<Text> {
  var rows = List<Text>(), row = "", used = 0
  for word in text.replace("\t", " ").split(' ') {
    width = tui.display_width(word)
    if used > 0 and used + 1 + width > columns {
      rows.push(replace(edit row, ""))
      used = 0
    } else if used > 0 {
      row.push(' ')
      used += 1
    }

    if width <= columns {
      row.add(word)
      used += width
      continue
    }

    for letter in unicode.graphemes(word) {
      if used > 0 and used + tui.display_width(letter) > columns {
        rows.push(replace(edit row, ""))
        used = 0
      }

      row.add(letter)
      used += tui.display_width(letter)
    }
  }

  rows + [row]
}

const eighths: List<Text> = ["", "▏", "▎", "▍", "▌", "▋", "▊", "▉"]

// A bar that fills its cell if `part` is all of `whole`.
pub fn bar(part: Micros, whole: Micros) {
  require 0 <= part <= whole

  ui.canvas(height: :fixed(1), (edit frame) => {
    if part == 0 { return }
    length = max(Int(part * frame.columns * 8 / whole), 1)
    frame.put(0, 0, "█".repeat(length / 8) + eighths[length % 8], critical)
  })
}

// Says why a call that isn't the main one is at the top of a tree.
pub fn link_note(link: Link) -> Str {
  match link {
    :root => "extra root"
    :parent_missing => "parent missing"
    :in_loop => "parents loop"
    :under(_) => panic("a call with a parent isn't at the top")
  }
}
