// Styles and small pieces that the screens share.
import extra/term_ui as ui
import extra/tui { Style }

pub const heading = Style { bold: true }
pub const faint = Style { dim: true }
pub const critical = Style { color: :yellow }

pub fn number_column(title: Str, width: Size) -> ui.TableColumn {
  ui.TableColumn { title, width: :fixed(width), align: :right }
}

pub fn number(text: Str, style: Style = Style {}) { ui.label(text, style: style, align: :right) }

// Says more about the selected row. Its height is fixed, so that the table above doesn't jump.
pub fn details(rows: Size, children: fn()) {
  ui.separator()
  ui.column(height: :fixed(rows), children)
}
