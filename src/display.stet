// How the screens show what they have in common: the styles, the wording and the cells of tables.
import extra/term_ui as ui
import extra/tui { Style }
import ./geometry { Skeleton }
import ./rider { Rider }
import ./setups { Miss, Setup }
import ./toe
import ./units { Mm }
import ./workshop { Workshop }

pub const muted = Style { dim: true }
pub const bad = Style { color: :red, bold: true }

pub fn good_or_tight(room: Mm) -> Style {
  Style { color: if room > 0 { :green } else { :yellow } }
}

pub fn room_text(room: Mm) -> Text { "±{room.short_text()}" }

pub fn number_column(title: Str, width: Size) -> ui.TableColumn {
  ui.TableColumn { title, width: :fixed(width), align: :right }
}

pub fn put_cell(column: ui.TableColumn, text: Str, style: Style = Style {}) {
  ui.label(text, style: style, align: column.align)
}

// Draws both on one row. If that's too narrow, it's the name that's cut short.
pub fn put_with_ending(
  name: Str,
  ending: Str,
  style: Style = Style {},
  ending_style: Style = Style {},
) {
  if ending.is_empty() { return ui.label(name, style: style) }

  ui.row(() => {
    ui.label(name, style: style)
    ui.label(ending, style: ending_style, width: :fixed(ending.size))
  })
}

pub fn stem_text(shop: Workshop, setup: Setup) -> Text {
  stem = shop.stems[setup.bars.stem]
  "{stem.length.short_text()} at {stem.angle.short_text()}°{flip_text(setup)}"
}

pub fn flip_text(setup: Setup) -> Str {
  if setup.bars.is_flipped { ", flipped" } else { "" }
}

pub fn saddle_miss_cell(miss: Miss, rider: Rider) -> (Text, Style) {
  miss_cell(miss.saddle, rider.saddle_tolerance, "no post")
}

pub fn hands_miss_cell(miss: Miss, rider: Rider, shop: Workshop) -> (Text, Style) {
  // There are stacks unless the top spacer is out of stock.
  if_no_part = if shop.stacks.is_empty() { "no spacer" } else { "no stem" }
  miss_cell(miss.hands, rider.hand_tolerance, if_no_part)
}

fn miss_cell(miss: Mm?, tolerance: Mm, if_no_part: Str) -> (Text, Style) {
  distance = miss else return (if_no_part, bad)
  (distance.text(), if distance <= tolerance { muted } else { bad })
}

pub fn toe_cell(skeleton: Skeleton, rider: Rider) -> (Text, Style) {
  claim result.0 == toe.clearance(skeleton, rider).text()

  // A toe that can touch the tire is red.
  claim result.1.color == :red or toe.is_clear(skeleton, rider)

  gap = toe.clearance(skeleton, rider)
  (gap.text(), if gap > 0 { Style {} } else { bad })
}
