// The styles and table cells that the screens share.
import extra/term_ui as ui
import extra/tui { Style }
import ./geometry { Skeleton }
import ./rider { Rider }
import ./toe
import ./units { Mm }
import ./workshop { Workshop }

pub const muted = Style { dim: true }
pub const bad = Style { color: :red, bold: true }

pub fn good_or_tight(room: Mm) -> Style {
  Style { color: if room > 0 { :green } else { :yellow } }
}

pub fn room_text(room: Mm) -> Text { "±{room.short_text()}" }

pub fn number_column(title: Str, width: Size) -> ui.TableColumn {
  ui.TableColumn { title, width: :fixed(width), align: :right }
}

pub fn put_cell(column: ui.TableColumn, text: Str, style: Style = Style {}) {
  ui.label(text, style: style, align: column.align)
}

pub fn miss_cell(miss: Mm?, tolerance: Mm, if_no_part: Str) -> (Text, Style) {
  distance = miss else return (if_no_part, bad)
  (distance.text(), if distance <= tolerance { muted } else { bad })
}

// Why the hands can't be placed at all. There are stacks unless the top spacer is out of stock.
pub fn missing_for_hands(shop: Workshop) -> Str {
  if shop.stacks.is_empty() { "no spacer" } else { "no stem" }
}

pub fn toe_cell(skeleton: Skeleton, rider: Rider) -> (Text, Style) {
  claim result.0 == toe.clearance(skeleton, rider).text()

  // A toe that can touch the tire is red.
  claim result.1.color == :red or toe.is_clear(skeleton, rider)

  gap = toe.clearance(skeleton, rider)
  (gap.text(), if gap > 0 { Style {} } else { bad })
}
