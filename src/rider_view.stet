// The rider's form, which is beside the list of frames.
import extra/term_ui as ui
import ./app { App }
import ./display { bad, muted }
import ./form { Field, Form, hint }
import ./form_view

pub fn show(edit app: App) {
  form = app.form
  is_finished =
    form_view.fields(edit app, "rider", form.entries, "next", row => field_row(form, row))
  if is_finished or ui.is_pressed(:tab, help: "frames") { ui.focus("frames") }

  field = Field.all[form.entries.selected]
  if form.problem(field) is some(problem) {
    ui.text(problem, style: bad)
  } else {
    ui.text(hint(field), style: muted)
  }
}

fn field_row(form: Form, row: Size) {
  ui.row(() => {
    ui.label(Field.all[row].label, width: :fixed(16))
    form_view.put_entry(form.entries.text(row), form.entries.has_number(row), :fill)
  })
}
