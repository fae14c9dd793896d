// The styles and table cells that the screens share.
import extra/term_ui as ui
import extra/tui { Style }
import ./units { Mm }

pub const muted = Style { dim: true }
pub const bad = Style { color: :red, bold: true }

pub fn good_or_tight(room: Mm) -> Style {
  Style { color: if room > 0 { :green } else { :yellow } }
}

pub fn room_text(room: Mm) -> Text { "±{room.short_text()}" }

pub fn number_column(title: Str, width: Size) -> ui.TableColumn {
  ui.TableColumn { title, width: :fixed(width), align: :right }
}

pub fn put_cell(column: ui.TableColumn, text: Str, style: Style = Style {}) {
  ui.label(text, style: style, align: column.align)
}
