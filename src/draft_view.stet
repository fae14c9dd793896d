// The screen for a draft: its numbers, and how it suits the rider.
import extra/term_ui as ui
import extra/tui { Style }
import ./app { App }
import ./display {
  bad, good_or_tight, hands_miss_cell, muted, room_text, saddle_miss_cell, stem_text, toe_cell,
}
import ./draft { Draft, Results, Tailored }
import ./form_view { is_command }
import ./frame_form { Field, FrameForm }
import ./frame_view
import ./save
import ./setups { Setup }
import ./tailoring { Change, wanted_room, wanted_toe_gap }
import ./workshop { Workshop }

pub fn show(edit app: App, folder: Path) {
  edit draft = app.draft else panic("there's a draft")
  if draft.opened is not none { return show_open(edit draft) }

  ui.row(height: :fill, () => {
    ui.panel("Draft from {draft.form.start.name}", width: :fill, padding: (1, 0), () => {
      numbers(edit draft)
    })

    ui.panel("Results (mm)", width: :fixed(41), padding: (1, 0), () => {
      if draft.results is some(results) { show_results(results.value) } else { problem(draft.form) }
      show_tailored(draft.tailored)
    })
  })

  if draft.fits() and is_command(edit draft, :tab, "open") { draft.open() }
  if draft.results is not none and is_command(edit draft, :char('t'), "tailor") { draft.tailor() }
  if draft.results is not none and is_command(edit draft, :char('s'), "save") {
    draft.ask_for_name()
  }

  if draft.naming is not none {
    ui.dialog("save", "Save the draft as", width: :fixed(64), () => ask_for_name(edit app, folder))
  } else if ui.is_pressed(:escape, help: "drop") {
    ui.focus(if draft.started_from is :rider_form { "rider" } else { "frames" })
    app.draft = none
  }
}

fn ask_for_name(edit app: App, folder: Path) {
  edit draft = app.draft else panic("there's a draft")
  edit naming = draft.naming else panic("it's being named")
  results = draft.results else panic("only a valid draft is named")

  before = copy naming.name
  is_entered = ui.text_input("name", edit naming.name, placeholder: "name")
  if naming.name != before { naming.refusal = none }
  if naming.refusal is some(refusal) { ui.text(refusal, style: bad) }
  ui.text("Enter saves, and Escape returns to the draft.", style: muted)

  if is_entered {
    drafts = save.save_draft(folder, app.shop.past_frames(), naming.name, results.frame) catch e {
      naming.refusal = e.message
      return
    }

    app.list_saved(drafts)
    ui.focus("frames")
  } else if ui.is_pressed(:escape, help: "back") {
    draft.naming = none
  }
}

fn show_open(edit draft: Draft) {
  opened = draft.opened else panic("the draft is open")
  draft.select_setup(frame_view.show("Unsaved draft from {draft.form.start.name}", opened))
  if frame_view.is_back_pressed() { draft.close() }
}

fn numbers(edit draft: Draft) {
  form = draft.form
  _ = form_view.fields(edit draft, "numbers", form.entries, "", row => field_row(form, row))
  ui.text("Up, Down and Enter choose a number. Type a new one, in mm or degrees.", style: muted)
}

fn field_row(form: FrameForm, row: Size) {
  field = Field.all[row]
  was = if form.changed_from(field) is some(start) { "was {start}" } else { "" }
  ui.row(gap: 1, () => {
    ui.label(field.label, width: :fixed(13))
    form_view.put_entry(form.entries.text(row), form.problem(field) is none, :fixed(8))
    ui.label(was, style: muted, width: :fill)
  })
}

// Says what's wrong with the selected field, or else with the first that's blank or bad.
fn problem(form: FrameForm) {
  problems = Field.all.filter_map(field => form.problem(field))
  ui.text(form.problem(Field.all[form.entries.selected]) else problems[0], style: bad)
}

fn show_results(results: Results) {
  (skeleton, rider) = (results.trial().skeleton, results.rider)
  line("Stack", "{skeleton.stack_mm()}")
  line("Reach", "{skeleton.reach_mm()}")
  (gap, gap_style) = toe_cell(skeleton, rider)
  line("Toe", gap, gap_style)
  ui.label("")

  match results.verdict {
    :fits(best) => show_best(results.shop.value, best)
    :misses(miss) => {
      ui.label("It doesn't fit.", style: bad)
      (saddle_text, saddle_style) = saddle_miss_cell(miss, rider)
      (hands_text, hands_style) = hands_miss_cell(miss, rider, results.shop.value)
      line("Saddle off", saddle_text, saddle_style)
      line("Hands off", hands_text, hands_style)
    }
  }
}

fn show_best(shop: Workshop, best: Setup) {
  ui.label("It fits.", style: Style { color: :green })
  line("Room", room_text(best.room()), good_or_tight(best.room()))
  line("Seatpost", shop.seatposts[best.saddle.post].name)
  line("Stem", shop.stems[best.bars.stem].name)
  line("", stem_text(shop, best))
  line("Spacers", shop.stacks[best.bars.stack].height.short_text())
  if shop.top_spacer > 0 { line("On top", shop.top_spacer.short_text()) }
}

fn show_tailored(tailored: Tailored) {
  ui.label("")
  match tailored {
    :not_tried => {}
    :no_room => ui.text("No change gives room of {room_text(wanted_room)}.", style: bad)
    :changed(found) => {
      ui.text(change_text(found.change))
      if not found.clears_toe {
        ui.text("It couldn't clear the toe by {wanted_toe_gap.short_text()} mm.", style: bad)
      }
    }
  }
}

fn change_text(change: Change) -> Text {
  moves = [("seat", change.seat), ("top", change.top), ("head", change.head)]
    .filter(((_, move)) => move != 0)
    .map(((tube, move)) => "{tube} tube {if move > 0 { "+" } else { "" }}{move}")
  if moves.is_empty() { "Tailoring changed nothing." } else { "Tailored: {moves.join(", ")}." }
}

fn line(label: Str, text: Str, style: Style = Style {}) {
  ui.row(() => {
    ui.label(label, style: Style { bold: true }, width: :fixed(11))
    ui.label(text, style: style, width: :fill)
  })
}
