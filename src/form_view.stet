// Turns keys into a form's inputs, for the rider's form and a draft's alike. No other module does.
import extra/term_ui as ui
import extra/tui { Style }
import ./app { App }
import ./display { bad }
import ./entries { Entries, FormOwner, Input }

// Draws the fields as a list that has this name, and takes the keys that move in it or edit it.
// Returns true at Enter in the last field.
pub fn fields<T: FormOwner>(
  edit owner: T,
  name: Str,
  entries: Entries,
  enter_help: Str,
  put_row: fn(Size),
) -> Bool {
  row = ui.list(name, entries.size(), entries.selected, at => put_row(at))
  if row != entries.selected { owner.edit_form(:select(row)) }
  if entries.has_begun_number and not ui.has_focus(name) { owner.edit_form(:leave) }
  if ui.is_pressed(:backspace) { owner.edit_form(:backspace) }

  is_last = row == entries.size() - 1
  is_entered = ui.is_pressed(:enter, help: enter_help)
  if is_entered {
    owner.edit_form(if is_last { :leave } else { :select(row + 1) })
  }

  (less, more) = entries.range(entries.selected).nudge_names()
  if ui.is_pressed(:left, help: less) { owner.edit_form(:nudge(:less)) }
  if ui.is_pressed(:right, help: more) { owner.edit_form(:nudge(:more)) }
  is_entered and is_last
}

// Use this in place of `ui.is_pressed` for a command that works from a form, since a command ends
// the number that's being typed.
pub fn is_command<T: FormOwner>(edit owner: T, key: tui.Key, help: Str) -> Bool {
  if not ui.is_pressed(key, help: help) { return false }

  owner.edit_form(:leave)
  true
}

// Gives each character and paste to the form that has the focus. `fields` can't, since it gets a
// key before the commands do. So call this after every command, to get just the keys that are left.
pub fn take_characters(edit app: App) {
  ui.on_event(event => {
    input = match event {
      :key(:char(char), :plain) => Input.key(char)
      :paste(text) => Input.paste(text)
      else => return false
    }

    if ui.has_focus("rider") {
      app.edit_form(input)
    } else if edit app.draft is some(draft) and ui.has_focus("numbers") {
      draft.edit_form(input)
    } else {
      return false
    }

    true
  })
}

// Draws what's been typed in a field, or a question mark if it's blank.
pub fn put_entry(text: Str, is_good: Bool, width: ui.Length) {
  style = if is_good { Style {} } else { bad }
  ui.label(if text.is_empty() { "?" } else { text }, style: style, align: :right, width: width)
}
