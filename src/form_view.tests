// These type and paste anything into a field of each form, through the whole interface.
import unicode
import ./form
import ./frame_form
import ./program { Screen, backspace, drafting, right, screen_after, start, to_hand_tolerance, up }
import ./samples

with Fs, Disk, FileInfo, FileControl = samples.example_disk()

// The keys that lead to a field, and what's in it then.
table Place      | keys: Str                                 | initial: Str {
  new_rider      | "\r\r\r\r"                                | "5"
  complete_rider | "700\r205\r620\r470\r"                    | "5"
  draft          | "700\r205\r620\r470\r\td\r\r\r\r\r\r\r\r" | "47"
}

// Most generated characters would be far from a keyboard's, so these make up the rest.
const common = "0125.,- \u{a0}/½e+xdtsq"

type Character = common(u8) | other(Char)

fn Character.char(self) -> Char {
  match self {
    :common(choice) => common.char_list()[choice % common.char_count()]
    :other(char) => char
  }
}

type Step = key(Character) | backspace | paste(List<Character>) | leave_and_return

// The letters that the last line names as commands.
fn commands(screen: Screen) -> List<Text> {
  text = screen.text()
  (_, some(help)) = text.trim().cut_last('\n') else panic("there's a last line")
  help.words().filter(word => word.size == 1).map(word => Text(word))
}

fn field_text(app: App) -> Text {
  if app.draft is some(draft) {
    draft.form.entries.text(Int(frame_form.Field.fork_rake))
  } else {
    app.form.entries.text(Int(form.Field.saddle_tolerance))
  }
}

// The model follows the rules for typing in NOTES.md. `typed` is all that the field should hold.
fn check_steps(place: Place, steps: [Step]) {
  var program = start(place.keys), typed = Text(place.initial), has_begun = false
  for step in steps {
    match step {
      :key(character) => {
        char = character.char()
        if commands(program.screen).has("{char}") { continue }

        program.send(:key(:char(char), :plain))
        if has_begun {
          typed.push_char(char)
        } else if char is '0'..='9' | '.' | ',' | '-' {
          (typed, has_begun) = ("{char}", true)
        }
      }
      :backspace => {
        program.press(backspace)
        _ = typed.pop()
        has_begun = true
      }
      :paste(characters) => {
        text = characters.map(character => "{character.char()}").join("")
        program.send(:paste(text))
        (typed, has_begun) = (unicode.trim(text), true)
      }
      :leave_and_return => {
        program.press("\r" + up)
        has_begun = false
      }
    }

    expect field_text(program.app) == unicode.trim(typed).replace(",", ".")
    expect not program.session.has_quit()
  }
}

test "a field holds all that was typed or pasted, whatever the steps" (
  place: Place,
  steps: List<Step>,
) {
  set_time_limit(120s)
  check_steps(place, steps)
}

test "no key on a keyboard is dropped from the middle of a number" {
  set_time_limit(120s)
  digit = Step.key(:other('1'))
  var steps = List<Step>()
  for code in 32..127 {
    steps.extend([Step.leave_and_return, digit, :key(:other(Char(u8(code)))), digit])
  }

  check_steps(each(Place.all), steps)
}

test "a digit begins a new number after Right, even at the end of the range" {
  expect screen_after(to_hand_tolerance + each("7", "3000") + right + "3")
    .shows("Hand tolerance 3 │")

  var program = drafting("Cleo")
  program.enter("Top tube", "540{right}555")
  expect program.screen.changes() == ["Top tube 555"] and program.screen.shows("Toe 8.3 ")
}

test "a number goes on after Right, if it isn't one in its field's range" {
  screen = screen_after(to_hand_tolerance + "7x{right}3")
  expect screen.shows("Hand tolerance 7x3 │") and screen.colored(:red).has("7x3")

  var program = drafting("Cleo")
  program.enter("Top tube", "54{right}0")
  expect program.screen.changes() == ["Top tube 540"] and program.screen.shows("Toe -6.6 ")
}

test "a digit begins a new number after Enter in a draft's last field" {
  var program = drafting("Cleo")
  program.enter("Spacer limit", "50\r30")
  expect program.screen.changes() == ["Spacer limit 30"]
  expect program.screen.shows("Spacer limit 30 was 40 ")
}

test "a digit begins a new number after tailoring, even if that changed nothing" {
  var program = drafting("Cleo")
  program.enter("Spacer limit", "50\r30")
  program.enter("Top tube", "900t")
  expect program.screen.shows("No change gives room of ±10.")
  program.press("555")
  expect program.screen.changes() == ["Top tube 555", "Spacer limit 30"]
  expect not program.screen.shows("No change")
}
