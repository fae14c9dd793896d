import ./program {
  backspace, down, left, pasted, rider_keys, right, screen_after, start, to_hand_tolerance, topped,
  up,
}
import ./samples

with Fs, Disk, FileInfo, FileControl = samples.example_disk()

const to_crank_length = rider_keys + down.repeat(6)

// Moving around the form.

test "digits go to the form only while it has the focus" {
  expect screen_after(rider_keys + "\t99").listed().size == 5
  expect screen_after(rider_keys + "\t\t" + up + "99").contains("Frames that fit: 0 of 12")
}

test "Enter in the last field goes to the frames, and a new search starts from the top" {
  expect screen_after(rider_keys + "\r".repeat(9) + down).selection().contains("Dev's")
  expect screen_after(rider_keys + "\t" + down + "\t" + right + "\t").selection().contains("Cleo's")
}

test "Left, Right and Backspace change the selected field" {
  (key, value) = each((left, "4"), (right, "6"), (backspace, "?"))
  expect screen_after(rider_keys + key).shows("Saddle tolerance {value} │")
}

test "a digit starts a new number after a visit to the frames" {
  away_and_back = each("\t\t", "\t\r\x7f\t", Step.click_list.keys + Step.click_form.keys)
  expect screen_after(rider_keys + "3" + away_and_back + "8").shows("Saddle tolerance 8 │")
}

table Step    | keys: Str {
  digit       | "1"
  backspace   | "\x7f"
  enter       | "\r"
  tab         | "\t"
  shift_tab   | "\x1b[Z"
  field_above | "\x1b[A"
  field_below | "\x1b[B"
  click_form  | "\x1b[<0;5;6M\x1b[<0;5;6m"
  click_list  | "\x1b[<0;40;4M\x1b[<0;40;4m"
}

// A digit adds to a number only if she hasn't left it since she last typed there. Otherwise it
// replaces it. No other field changes.
fn check_typing(steps: [Step]) {
  var program = start(rider_keys)
  var typing_in: Size? = none
  for step in steps {
    (before, was_in_form) =
      (copy program.app.form.entries, program.session.focused_name() == "rider")
    program.press(step.keys)

    for field in 0..Field.all.size {
      is_here = was_in_form and field == before.selected
      if is_here and step is :digit {
        kept = if typing_in == field { before.text(field) } else { "" }
        expect program.app.form.entries.text(field) == "{kept}1"
      } else if not (is_here and step is :backspace) {
        expect program.app.form.entries.text(field) == before.text(field)
      }
    }

    if program.session.focused_name() != "rider"
        or program.app.form.entries.selected != before.selected {
      typing_in = none
    } else if was_in_form and step is :digit | :backspace {
      typing_in = before.selected
    }
  }
}

test "typing goes on or starts again, whatever two steps come between the digits" {
  check_typing([:digit, each(Step.all), each(Step.all), :digit])
}

test "typing goes on or starts again, after any steps" (steps: List<Step>) {
  set_time_limit(120s)
  check_typing(steps)
}

// Blank and bad fields.

test "a blank field keeps its hint, and brings back the whole list" {
  screen = screen_after(to_hand_tolerance + backspace)
  expect screen.shows("Hand tolerance ? │") and screen.contains("All frames: 12")
  expect screen.words(:left).ends_with("How far off the hands may be, in any direction.")
  expect not screen.contains("Needs")
}

test "a bad number is explained, and the last rider's list doesn't stay" {
  screen = screen_after(rider_keys + "-2")
  expect screen.contains("Needs 0 to 3000 mm") and screen.contains("All frames: 12")
}

test "a bad field is red, and its message gives that field's range" {
  screen = screen_after("700\r205\r620\r4700")
  expect screen.colored(:red).has("4700") and screen.contains("Needs -3000 to 3000 mm")
}

test "a key that can't be part of a number is ignored until I've begun one" {
  expect screen_after(to_hand_tolerance + each("x", " ", "½")).text()
    == screen_after(to_hand_tolerance).text()
}

test "a number with anything else in it is a bad field, and shows what I typed" {
  typed = each("2 1/2", "2½", "2cm", "2e1")
  screen = screen_after(to_hand_tolerance + "x" + typed)
  expect screen.shows("Hand tolerance {typed} │")
  expect screen.colored(:red)[..2] == [typed, "Needs 0 to 3000 mm, with"]
  expect screen.contains("All frames: 12")
}

test "a bad field can be corrected, and a space at its end doesn't count" {
  keys = to_hand_tolerance + each("2 1/2\x7f\x7f\x7f\x7f.5", "2.5 ", "\x7f 2.5")
  expect screen_after(keys).shows("Hand tolerance 2.5 │")
    and screen_after(keys).listed() == ["Cleo", "Bo", "Eli"]
}

test "d is typed like any letter while there's no draft to start" {
  expect screen_after("7d00").shows("Saddle height 7d00 │")
}

// Pasting.

test "a paste replaces the field's text, and the same field stays chosen" {
  screen = screen_after(to_crank_length + each("", "16") + pasted(each("175\n", " 175\r\n")))
  expect screen.selection().starts_with("Crank length 175")
  expect screen.rows(:right)[1] == "Cleo's road 52 ±10 0.4 0.6 -16.5"
  expect screen_after(to_crank_length + pasted("172,5")).shows("Crank length 172.5 │")
}

test "nothing in a paste is a command" {
  program = start(to_crank_length + pasted(each("17q5", "17d5", "17\r5", "17\t5")))
  (app, session) = (program.app, program.session)
  expect program.screen.contains("All frames: 12")
  expect Field.all[app.form.entries.selected] is :crank_length
  expect app.form.problem(:crank_length) is not none
  expect not session.has_quit() and app.draft is none and session.focused_name() == "rider"
}

// The top spacer.

test "Left and Right step through the listed thicknesses" {
  for presses, thickness in ["0", "2.5", "5", "10", "10"] {
    expect screen_after(topped(right.repeat(presses))).shows("Top spacer {thickness} │")
  }

  expect screen_after(topped(left)).shows("Top spacer 0 │")
  expect screen_after(topped("")).shows("left thinner right thicker tab frames d draft q quit")
}

test "a top spacer that isn't listed is a bad field" {
  screen = screen_after(topped("7"))
  expect screen.colored(:red)[..2] == ["7", "Needs 0 or a listed"]
  expect screen.contains("All frames: 12")
  expect screen_after(topped("7" + left)).shows("Top spacer 5 │")
    and screen_after(topped("7" + left)).shows("fit: 4 of 12")
  expect screen_after(topped("5.0\t\r")).text() == screen_after(topped("5\t\r")).text()
}

test "a top spacer counts even if it's typed before the rider" {
  top_first = down.repeat(12) + "2.5" + up.repeat(12) + rider_keys
  expect screen_after(top_first).rows(:right)
    == screen_after(topped("2.5", rider_keys)).rows(:right)
}
