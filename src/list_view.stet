// The first screen. It lists every frame until the rider is complete, and then those that fit her,
// or else how close each one gets.
import extra/term_ui as ui
import extra/tui { Style }
import ./app { App, SavedDraft, Search }
import ./display {
  bad, good_or_tight, hands_miss_cell, muted, number_column, put_cell, put_with_ending, room_text,
  saddle_miss_cell, toe_cell,
}
import ./geometry { Skeleton }
import ./rider { Rider }
import ./rider_view
import ./shortlist { Fit }
import ./toe
import ./workshop { Frame }

pub fn show(edit app: App) {
  ui.row(height: :fill, () => {
    ui.panel("Rider (mm)", width: :fixed(28), padding: (1, 0), () => rider_view.show(edit app))
    frames_panel(edit app)
  })

  if app.just_saved is some(saved) {
    confirm_save(saved)
    ui.intercept_keys(_ => {
      app.just_saved = none
      false  // The key goes on to do its usual job.
    })
  }
}

fn confirm_save(saved: SavedDraft) {
  ending = `" was saved.` + if saved.fits { "" } else { " It doesn't fit this rider." }
  style = Style { color: if saved.fits { :green } else { :yellow } }
  put_with_ending(`Draft "` + saved.name, ending, style, style)
}

fn frames_panel(edit app: App) {
  total = app.shop.frames.size
  title = if app.search is some(search) {
    "Frames that fit: {search.fits.size} of {total}"
  } else {
    "All frames: {total}"
  }

  ui.panel(title, width: :fill, padding: (1, 0), () => {
    app.selected_row = match app.search {
      none => full_list(app)
      some(search) if search.fits.is_empty() => miss_list(app, search.value)
      some(search) => fit_list(app, search.value)
    }

    can_open = app.search is some(search) and not search.fits.is_empty()
    if can_open and ui.is_pressed(:enter, help: "open") { app.open_selected() }
    if ui.is_pressed(:tab, help: "rider") { ui.focus("rider") }
  })
}

fn put_name(name: Str, is_draft: Bool, style: Style = Style {}) {
  put_with_ending(name, if is_draft { " draft" } else { "" }, style, Style { color: :cyan })
}

const full_columns = [
  ui.TableColumn { title: "Frame" },
  number_column("Seat", 5),
  number_column("Top", 5),
  number_column("Stack", 5),
  number_column("Reach", 5),
]

// Returns the selected row.
fn full_list(app: App) -> Size {
  frames = app.shop.frames
  selected = ui.table_list("frames", full_columns, frames.size, app.selected_row, (row, column) => {
    frame = frames[row]
    text = match column {
      0 => return put_name(frame.name, app.shop.is_draft(row))
      1 => frame.seat_tube.short_text()
      2 => frame.top_tube.short_text()
      3 => "{Skeleton.new(frame).stack_mm()}"
      else => "{Skeleton.new(frame).reach_mm()}"
    }

    put_cell(full_columns[column], text)
  })

  ui.text("Fill in the rider's measurements to narrow this list.", style: muted)
  selected
}

const fit_columns = [
  ui.TableColumn { title: "Frame" },
  number_column("Room", 5),
  number_column("Saddle", 6),
  number_column("Hands", 5),
  number_column("Toe", 6),
]

const fit_legend = "Room is the adjustment left in every direction. Saddle and Hands are how far "
  + "off they are. Toe is the gap to the front tire."

// Returns the selected row.
fn fit_list(app: App, search: Search) -> Size {
  selected = ui.table_list(
    "frames",
    fit_columns,
    search.fits.size,
    app.selected_row,
    (row, column) => {
      (text, style) = fit_cell(app.shop.frames, search.rider, search.fits[row], column)
      if column == 0 {
        return put_name(text, app.shop.is_draft(search.fits[row].frame_index))
      }

      put_cell(fit_columns[column], text, style)
    },
  )
  ui.text(fit_legend, style: muted)
  selected
}

fn fit_cell(frames: [Frame], rider: Rider, fit: Fit, column: Size) -> (Text, Style) {
  require column < fit_columns.size and fit.frame_index < frames.size

  // Each heading is over what it names, for the row's own frame.
  spec title = fit_columns[column].title
  spec own = frames[fit.frame_index]
  claim if title == "Frame" { result.0 == own.name }
  claim if title == "Room" { result.0 == room_text(fit.best.room()) }
  claim if title == "Saddle" { result.0 == fit.best.saddle_rating.miss.text() }
  claim if title == "Hands" { result.0 == fit.best.bars_rating.miss.text() }
  claim if title == "Toe" { result.0 == toe.clearance(Skeleton.new(own), rider).text() }

  // A toe that can touch the tire is red.
  claim if title == "Toe" {
    result.1.color == :red or toe.is_clear(Skeleton.new(own), rider)
  }

  (frame, best) = (frames[fit.frame_index], fit.best)
  match column {
    0 => (frame.name, Style {})
    1 => (room_text(best.room()), good_or_tight(best.room()))
    2 => (best.saddle_rating.miss.text(), Style {})
    3 => (best.bars_rating.miss.text(), Style {})
    else => toe_cell(Skeleton.new(frame), rider)
  }
}

const miss_columns = [
  ui.TableColumn { title: "Frame" },
  number_column("Saddle off", 10),
  number_column("Hands off", 9),
]

// Returns the selected row.
fn miss_list(app: App, search: Search) -> Size {
  ui.text("No frame fits. This is how close each gets.", style: bad)
  ui.table_list("frames", miss_columns, search.misfits.size, app.selected_row, (row, column) => {
    (index, miss) = (search.misfits[row].frame_index, search.misfits[row].miss)
    (text, style) = match column {
      0 => return put_name(app.shop.frames[index].name, app.shop.is_draft(index), muted)
      1 => saddle_miss_cell(miss, search.rider)
      else => hands_miss_cell(miss, search.rider, app.shop.value)
    }

    put_cell(miss_columns[column], text, style)
  })
}
