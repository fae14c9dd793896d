// What the screen shows, and what each key does.
import extra/term_ui as ui
import ./app { App }
import ./geometry { Skeleton, nearest_mm }

const frame_columns = [
  ui.TableColumn { title: "Frame" },
  ui.TableColumn { title: "Seat", width: :fixed(6), align: :right },
  ui.TableColumn { title: "Top", width: :fixed(6), align: :right },
  ui.TableColumn { title: "Stack", width: :fixed(6), align: :right },
  ui.TableColumn { title: "Reach", width: :fixed(6), align: :right },
]

pub fn show(edit app: App) {
  ui.panel("Frames", () => frame_list(edit app))
  if ui.is_pressed(:char('q'), help: "quit") { ui.quit() }
  ui.key_help()
}

fn frame_list(edit app: App) {
  frames = app.shop.frames
  selected = ui.table_list(
    "frames",
    frame_columns,
    frames.size,
    app.selected_frame,
    (row, column) => {
      frame = frames[row]
      text = match column {
        0 => frame.name
        1 => frame.seat_tube.short_text()
        2 => frame.top_tube.short_text()
        3 => "{nearest_mm(Skeleton.new(frame).head_top.y)}"
        else => "{nearest_mm(Skeleton.new(frame).head_top.x)}"
      }

      ui.label(text, align: frame_columns[column].align)
    },
  )
  app.selected_frame = selected
}
