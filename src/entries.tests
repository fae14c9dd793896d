// These type and paste anything into a field of each form, through the whole interface.
import unicode
import ./app { App }
import ./program { Screen, backspace, start, up }
import ./samples

with Fs, Disk, FileInfo, FileControl = samples.example_disk()

// The keys that lead to a field, and what's in it then.
table Place      | keys: Str                                 | initial: Str {
  new_rider      | "\r\r\r\r"                                | "5"
  complete_rider | "700\r205\r620\r470\r"                    | "5"
  draft          | "700\r205\r620\r470\r\td\r\r\r\r\r\r\r\r" | "47"
}

// Most generated characters would be far from a keyboard's, so these make up the rest.
const common = "0125.,- \u{a0}/½e+xdtsq"

type Character = common(u8) | other(Char)

fn Character.char(self) -> Char {
  match self {
    :common(choice) => common.char_list()[choice % common.char_count()]
    :other(char) => char
  }
}

type Step = key(Character) | backspace | paste(List<Character>) | leave_and_return

// The letters that the last line names as commands.
fn commands(screen: Screen) -> List<Text> {
  text = screen.text()
  (_, some(help)) = text.trim().cut_last('\n') else panic("there's a last line")
  help.words().filter(word => word.size == 1).map(word => Text(word))
}

fn field_text(app: App) -> Text {
  if app.draft is some(draft) {
    draft.form.text(:fork_rake)
  } else {
    app.form.text(:saddle_tolerance)
  }
}

// The model follows the rules for typing in NOTES.md. `typed` is all that the field should hold.
fn check_steps(place: Place, steps: [Step]) {
  var program = start(place.keys), typed = Text(place.initial), has_begun = false
  for step in steps {
    match step {
      :key(character) => {
        char = character.char()
        if commands(program.screen).has("{char}") { continue }

        program.send(:key(:char(char), :plain))
        if has_begun {
          typed.push_char(char)
        } else if char is '0'..='9' | '.' | ',' | '-' {
          (typed, has_begun) = ("{char}", true)
        }
      }
      :backspace => {
        program.press(backspace)
        _ = typed.pop()
        has_begun = true
      }
      :paste(characters) => {
        text = characters.map(character => "{character.char()}").join("")
        program.send(:paste(text))
        (typed, has_begun) = (unicode.trim(text), true)
      }
      :leave_and_return => {
        program.press("\r" + up)
        has_begun = false
      }
    }

    expect field_text(program.app) == unicode.trim(typed).replace(",", ".")
    expect not program.session.has_quit()
  }
}

test "a field holds all that was typed or pasted, whatever the steps" (
  place: Place,
  steps: List<Step>,
) {
  set_time_limit(120s)
  check_steps(place, steps)
}

test "no key on a keyboard is dropped from the middle of a number" {
  set_time_limit(120s)
  digit = Step.key(:other('1'))
  var steps = List<Step>()
  for code in 32..127 {
    steps.extend([Step.leave_and_return, digit, :key(:other(Char(u8(code)))), digit])
  }

  check_steps(each(Place.all), steps)
}
