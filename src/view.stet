// Chooses the screen, and takes the keys that work on more than one.
import extra/term_ui as ui
import ./app { App }
import ./draft_view
import ./form_view
import ./frame_view
import ./list_view

// `folder` is the workshop's, where drafts are saved.
pub fn show(edit app: App, folder: Path) {
  if app.draft is none { show_frames(edit app) } else { draft_view.show(edit app, folder) }
  if ui.is_pressed(:char('q'), help: "quit") { ui.quit() }
  ui.key_help()
  form_view.take_characters(edit app)
}

fn show_frames(edit app: App) {
  if app.opened is none { list_view.show(edit app) } else { show_open(edit app) }
  if app.current_index() is not none and form_view.is_command(edit app, :char('d'), "draft") {
    app.start_draft(if ui.has_focus("rider") { :rider_form } else { :frames })
  }
}

fn show_open(edit app: App) {
  opened = app.opened else panic("a frame is open")

  // The mark comes first, since a long title loses its end.
  mark = if app.shop.is_draft(opened.frame_index) { "draft: " } else { "" }
  app.select_setup(frame_view.show("{mark}{opened.frame().name}", opened))
  if frame_view.is_back_pressed() {
    app.close_frame()
    ui.focus("frames")
  }
}
