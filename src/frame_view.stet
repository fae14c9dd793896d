// The screen for an open frame: its workable setups, and a sketch of the selected one.
import extra/term_ui as ui
import extra/tui { Run, Style }
import ./display {
  bad, flip_text, good_or_tight, muted, number_column, put_cell, put_with_ending, room_text,
  stem_text,
}
import ./dots
import ./open_frame { OpenFrame }
import ./rating { Room }
import ./setups { Setup }
import ./sketch
import ./spacers { Stack }
import ./toe
import ./trial { Trial }
import ./units { Mm }
import ./workshop { Workshop }

const border_and_padding = 4
const label_width = 9

// The columns beside a label. The longest fact there can be is "2999.9 shorter, 2999.9 longer".
const narrowest_value = 23
const widest_value = 29

// Returns the selected row.
pub fn show(name: Str, opened: OpenFrame) -> Size {
  show_setups(name, opened.trial(), opened.setups.value, opened.selected_setup)
}

fn show_setups(name: Str, trial: Trial, setups: [Setup], row: Size) -> Size {
  setup = setups[row]

  ui.row(height: :fill, () => {
    ui.panel(name, width: :fill, padding: (1, 0), () => {
      ui.canvas((edit canvas) => dots.draw(edit canvas, sketch.strokes(trial, setup)))
      (text, style) = toe_line(trial)
      ui.label(text, style: style)
    })

    title = if row == 0 { "Best setup (mm)" } else { "Setup {row + 1} (mm)" }
    details_panel(title, detail_lines(trial.shop, setup))
  })

  // The table gives up a row for "On top", so that at 24 rows the details still have two to spare.
  table_percent: u8 = if trial.shop.top_spacer > 0 { 26 } else { 30 }
  var selected = row
  ui.panel(
    setups.size.with_noun("workable setup", "workable setups"),
    height: :percent(table_percent),
    padding: (1, 0),
    () => { selected = setup_list(trial.shop, setups, row) },
  )
  selected
}

pub fn is_back_pressed() -> Bool {
  ui.is_pressed(:escape, help: "back") or ui.is_pressed(:backspace)
}

fn toe_line(trial: Trial) -> (Text, Style) {
  // A toe that can touch the tire is red, and the words say so too.
  claim toe.is_clear(trial.skeleton, trial.rider)
    or (result.1.color == :red
      and (result.0.starts_with("Toe touches") or result.0.starts_with("Toe overlaps")))

  gap = toe.clearance(trial.skeleton, trial.rider)
  if gap > 0 {
    ("Toe clears the tire by {gap} mm", Style { color: :green })
  } else if gap == 0 {
    ("Toe touches the tire", bad)
  } else {
    ("Toe overlaps the tire by {-gap} mm", bad)
  }
}

// A fact is never cut short. Any spare rows go to the list of spacers, and then to the names.
type Kind = fact | spacers | name

// One line of a setup's details.
data Line {
  label: Text,
  text: Text,
  kind: Kind = :fact,
  label_style: Style = Style { bold: true },
  style: Style = Style {},
}

fn detail_lines(shop: Workshop, setup: Setup) -> List<Line> {
  post = shop.seatposts[setup.saddle.post]
  inserted = post.length - Mm(setup.saddle.extension)
  stack = shop.stacks[setup.bars.stack]
  var lines: List<Line> = [
    Line { label: "Seatpost", text: post.name, kind: :name },
    fact("", "{setup.saddle.extension} showing"),
    fact("", "{inserted.short_text()} inside, min {post.min_insertion.short_text()}"),
    room_line(setup.saddle_rating.height, "down", "up"),

    fact("Rails", slide_text(setup.saddle.slide)),
    room_line(setup.saddle_rating.reach, "back", "forward"),

    Line { label: "Spacers", text: stack_text(shop, stack), kind: :spacers },
    room_line(setup.bars_rating.height, "down", "up"),

    Line { label: "Stem", text: shop.stems[setup.bars.stem].name, kind: :name },
    fact("", stem_text(shop, setup)),
    room_line(setup.bars_rating.reach, "shorter", "longer"),
  ]
  if shop.top_spacer > 0 { lines.push(fact("On top", shop.top_spacer.short_text())) }

  lines.push(fact("Off by", "saddle {setup.saddle_rating.miss}, hands {setup.bars_rating.miss}"))
  lines
}

fn fact(label: Str, text: Str) -> Line { Line { label, text } }

fn room_line(room: Room, less: Str, more: Str) -> Line {
  text = "{room.less.short_text()} {less}, {room.more.short_text()} {more}"
  Line { label: "  room", text, label_style: muted, style: good_or_tight(room.each_way()) }
}

// The panel widens until each fact takes one row, so that they all fit a screen of 24.
fn details_panel(title: Str, lines: [Line]) {
  var width = narrowest_value
  for line in lines {
    if line.kind is not :name {
      width = max(width, min(tui.display_width(line.text), widest_value))
    }
  }

  ui.panel(title, width: :fixed(border_and_padding + label_width + width), padding: (1, 0), () => {
    ui.with_size((_, rows) => {
      for line in lines { put_line(line, width, max(rows - lines.size, 0)) }
    })
  })
}

fn put_line(line: Line, width: Size, spare_rows: Size) {
  // Only what's :auto gives up rows when the panel runs out of them.
  height: ui.Length = match line.kind {
    :fact => :fixed(1)
    :spacers => :fixed(min(tui.wrap([Run { text: line.text }], width).size, 1 + spare_rows))
    :name => :auto
  }

  ui.row(height: height, () => {
    ui.label(line.label, style: line.label_style, width: :fixed(label_width))
    ui.text(line.text, style: line.style, width: :fill)
  })
}

fn slide_text(slide: Int) -> Text {
  if slide == 0 { "centered" } else if slide < 0 { "{-slide} back" } else { "{slide} forward" }
}

fn stack_text(shop: Workshop, stack: Stack) -> Text {
  var used = List<Text>()
  for at, count in stack.counts {
    if count > 0 {
      used.push("{count}×{shop.spacers[at].thickness.short_text()}")
    }
  }

  if used.is_empty() { "none" } else { used.join(" + ") }
}

const setup_columns = [
  ui.TableColumn { title: "Seatpost" },
  number_column("Showing", 7),
  ui.TableColumn { title: "Stem" },
  number_column("Spacers", 7),
  number_column("Room", 5),
  number_column("Saddle", 6),
  number_column("Hands", 5),
]

// Returns the selected row.
fn setup_list(shop: Workshop, setups: [Setup], selected: Size) -> Size {
  ui.table_list("setups", setup_columns, setups.size, selected, (row, column) => {
    setup = setups[row]
    (text, style) = match column {
      0 => (Text(shop.seatposts[setup.saddle.post].name), Style {})
      1 => ("{setup.saddle.extension}", Style {})
      2 => return put_with_ending(shop.stems[setup.bars.stem].name, flip_text(setup))
      3 => (shop.stacks[setup.bars.stack].height.short_text(), Style {})
      4 => (room_text(setup.room()), good_or_tight(setup.room()))
      5 => (setup.saddle_rating.miss.text(), Style {})
      else => (setup.bars_rating.miss.text(), Style {})
    }

    put_cell(setup_columns[column], text, style)
  })
}
