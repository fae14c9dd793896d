import file_details
import tasks
import ./samples { drafts_file, frame_columns, road_frame }

with Fs, Disk, FileInfo, FileControl = samples.example_disk()

const file = "shop/drafts.csv"
const road_numbers = "530.0,73.50,545.0,145.0,73.00,410.0,70.0,370.0,45.0,339.0,12.0,15.0,27.2,40.0"

fn save(name: Str, numbers: Frame = road_frame()) -> List<Frame> {
  save_draft("shop", [Frame { ..road_frame(), name: "Past" }], name, numbers)
}

// Whatever is refused leaves every file as it was.
fn refusal(name: Str) -> Text {
  before = copy Fs.files
  _ = save(name) catch e {
    expect Fs.files == before
    return e.message
  }

  "saved"
}

fn drafts_at_next_start() -> List<Frame> { copy load.read_workshop("shop").frames[12..] }

test "a missing or empty file is made with a frame's columns, and no other is written" {
  var expected = copy Fs.files
  if each(false, true) { Fs.files[file] = [] }
  expect save("  Road ") == [road_frame()]
  expected[file] = copy "{frame_columns}\nRoad,{road_numbers}\n".bytes
  expect Fs.files == expected
}

test "any frame with any name reads back, after the earlier drafts" (first: Frame, second: Frame) {
  var expected = List<Frame>()
  for frame in [first, second] {
    name = unicode.trim(frame.name)
    if name.is_empty() or name == "Past" or expected.any(draft => draft.name == name) {
      expect not refusal(frame.name).starts_with("Can't save")
      continue
    }

    expected.push(Frame { ..frame, name })
    expect save(frame.name, frame) == expected and drafts_at_next_start() == expected
  }
}

test "a name is kept as it was typed" {
  name = each(`quick, "light" 56`, `"`, ",", "=1+1", "'007", "\u{feff}x", "日本  2", "past")
  _ = save(name)
  expect drafts_at_next_start().map(draft => draft.name) == [Text(name)]
}

test "a name that's blank or taken is refused" {
  Fs.files[file] = drafts_file([" Mine "])
  expect refusal(each("", "   ", "\u{3000}")) == "The name can't be blank."
  expect refusal(" Past") == "A past frame already has that name."
  expect refusal("Mine ") == "A saved draft already has that name."
}

test "the file keeps its bytes, and the new row follows its columns and line endings" {
  (mark, ending, separator) = each(("", "\n", ","), ("\u{feff}", "\r\n", ","), ("", "\n", " , "))
  header = frame_columns.split(',').list().reversed().join(separator)
  numbers = road_numbers.split(',').list().reversed().join(",")
  rows = "{mark}{header},notes,{ending}{numbers},Mine,\"stiff,\nlight\",x"
  tail = each("", ending, ending + ending)
  Fs.files[file] = copy (rows + tail).bytes

  expect save("Road") == [Frame { ..road_frame(), name: "Mine" }, road_frame()]
  expect Fs.files[file].utf8()
    == "{rows}{if tail.is_empty() { ending } else { tail }}{numbers},Road,,{ending}"
}

test "a file that can't be read is left alone, with the reason" {
  (from, to, reason) = each(
    ("73.5", "735".bytes, "seat_angle: must be 30 to 90, on line 2"),
    ("spacer_limit", "spacers".bytes, "spacer_limit: there's no column with this name"),
    ("Mine", `"Mine`.bytes, "line 2"),
    ("Mine", not_text[..], "UTF-8"),
  )
  Fs.files[file] = drafts_file(["Mine"]).replace(from, to)
  message = refusal("Road")
  expect message.starts_with("Can't save: shop/drafts.csv: ") and message.contains(reason)
}

const not_text: [u8; 1] = [0xff]

test "a full disk or a forbidden file is reported" {
  Fs.files[file] = drafts_file(["Mine"])
  if each(false, true) { Fs.free_bytes = 20 } else { Fs.denied = [file] }
  expect refusal("Road").starts_with("Can't save: shop/drafts.csv")
}

test "a link to one of the builder's own files isn't followed" {
  file_details.make_symlink("frames.csv", "shop/drafts.csv")
  expect refusal("Road") == "Can't save: drafts.csv is the same file as frames.csv."
}

// A save that's reported has to be there. One that isn't may be, but only as a whole row.
fn check_after_trouble(was_saved: Bool) {
  names = drafts_at_next_start().map(draft => draft.name)
  expect names == ["Mine", "Road"] or (names == ["Mine"] and not was_saved)
  expect Fs.files[file].starts_with(drafts_file(["Mine"]))
}

fn try_to_save(name: Str) -> Bool {
  _ = save(name) catch _ { return false }
  true
}

test "no draft is lost or torn, whichever step of a save fails" {
  Fs.files[file] = drafts_file(["Mine"])
  Fs.failing_changes = [each(0..12)]
  check_after_trouble(try_to_save("Road"))
}

test "no draft is lost or torn, whenever the power fails" {
  Fs.files[file] = drafts_file(["Mine"])
  Disk.power_loss_after = each(0..12)
  was_saved = try_to_save("Road")
  Disk.restart(each(0..10))
  check_after_trouble(was_saved)
}

test "saves at the same time are all kept, and a name goes to only one" {
  names: List<Text> = ["One", "Two", "One"]
  outcomes = tasks.map(names, name => try_to_save(name))
  expect outcomes.count(was_saved => was_saved) == 2
  expect drafts_at_next_start().map(draft => draft.name).sorted() == ["One", "Two"]
}

const pieces = [" ", "\t", "\r", "\n", "\u{feff}", "\u{a0}", ",", "x"]

// Only the first four pieces are blank anywhere. A byte order mark is blank only at the start.
test "a short file counts as missing exactly when it's blank, and is otherwise left alone" {
  set_time_limit(120s)
  var choices: List<List<Int>> = [[]]
  for _ in 0..3 {
    choices = choices.flat_map(before => List.filled_by(pieces.size, next => before + [next]))
    for chosen in choices {
      text = chosen.map(at => pieces[at]).join("")
      is_blank = chosen[0] <= 4 and chosen[1..].all(at => at < 4)
      Fs.files[file] = copy text.bytes
      at_start = some(drafts_at_next_start()) catch _ { none }
      if is_blank {
        expect (text, at_start?.size) == (text, 0)
        expect save("Road") == [road_frame()] and drafts_at_next_start() == [road_frame()]
      } else {
        expect (text, at_start?.size) == (text, none)
        expect refusal("Road").starts_with("Can't save: shop/drafts.csv: ")
      }
    }
  }
}

test "blanks around earlier drafts never make a save drop them" {
  had = concat([each("", "\u{feff}", "\n", " "), drafts_file(["Mine"]), each("", "\r\n", " \t")])
  Fs.files[file] = had
  was_saved = try_to_save("Road")
  expect Fs.files[file].starts_with(had)
  if was_saved {
    expect drafts_at_next_start().map(draft => draft.name) == ["Mine", "Road"]
  }
}
