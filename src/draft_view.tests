// These type into the whole interface, and read back what it shows.
import file_details
import io
import ./load
import ./program {
  Program, backspace, down, drafting, escape, left, listing, pasted, right, typing_events, up,
}
import ./samples
import ./workshop { Frame }

with Fs, Disk, FileInfo, FileControl = samples.example_disk()

// Starting a draft, and dropping it.

test "a draft starts with all fourteen of its frame's numbers, and its answers" {
  var program = drafting("Dev")
  expect program.screen.shows("Draft from Dev's road 54")
  expect program.screen.words(:left).starts_with(
    "Seat tube 530 Seat angle 73.5 Top tube 545 Head tube 145 Head angle 73 Chainstay 410 "
      + "BB drop 70 Fork length 370 Fork rake 45 Wheel radius 339 Lower headset 12 "
      + "Upper headset 15 Post diameter 27.2 Spacer limit 40 Up, Down"
  )
  expect program.screen.words(:right)
    == "Stack 561 Reach 379 Toe -13.1 It fits. Room ±5 "
      + "Seatpost Inline 330 Stem Lugged 105 105 at -17° Spacers 22.5"
}

test "a longer top tube gives new results, and Escape leaves no trace of it" {
  var program = listing()
  list = program.screen
  program.draft_from("Cleo")
  program.enter("Top tube", "555")
  expect program.screen.words(:left).contains("Top tube 555 was 535 Head tube 135 Head angle")
  expect program.screen.words(:right)
    == "Stack 551 Reach 397 Toe 8.3 It fits. Room ±15 "
      + "Seatpost Setback 350 Stem 90 x 6° 90 at -6° Spacers 17.5"
  expect program.screen.colored(:red) == []

  editing = program.screen
  program.press("\t")
  expect program.screen.shows("6 workable setups")
    and program.screen.shows("Toe clears the tire by 8.3 mm")
  program.press(escape)
  expect program.screen.runs() == editing.runs()

  program.press(escape)
  expect program.screen.runs() == list.runs() and not Fs.files.has("shop/drafts.csv")
  expect program.screen.shows("Cleo's road 52 ±10 0.4 0.6 -11.5")
}

test "Escape goes back to where the draft was started" {
  var program = listing()
  program.press(down + each("", "\t", "\r" + down))
  before = program.screen
  program.press("d1")
  expect program.screen.shows("Draft from Dev's road 54")
  program.press(escape)
  expect program.screen.runs() == before.runs()
}

test "a digit starts a new number in the rider's form after a draft" {
  var program = listing()
  program.press("\t3d")
  program.press(escape)
  program.press("8")
  expect program.screen.shows("Saddle tolerance 8 ")
}

test "there's no draft without a complete rider, or without a frame" {
  var early = listing("700 205 620")
  early.press("d")
  expect early.screen.shows("All frames: 12") and not early.screen.shows("draft")

  Fs.files["shop/frames.csv"] = samples.drafts_file([])
  var empty = listing()
  empty.press("d")
  expect empty.screen.shows("Frames that fit: 0 of 0") and not empty.screen.shows("draft")
}

// Typing its numbers.

test "numbers are typed as the rider's are" {
  var program = drafting("Cleo")
  program.press("x520,5\r{right}\r{backspace}9\r{right}{right}")
  expect program.screen.words(:left).starts_with(
    "Seat tube 520.5 was 510 Seat angle 74.1 was 74 Top tube 539 was 535 Head tube 137 was 135 "
  )
}

test "a blank or bad field is explained in place of the results, wherever I go next" {
  (label, keys, problem) = each(
    ("Head angle", "91", "Head angle needs 30° to 90°, with two decimal places at most."),
    ("Chainstay", "72", "The chainstay has to be longer than the drop."),
    ("Fork rake", "4\x7f", "Fork rake needs -3000 to 3000 mm, with one decimal place at most."),
  )
  var program = drafting("Cleo")
  program.enter(label, keys + each("", up))
  expect program.screen.words(:right) == problem
}

test "a draft's number with anything else in it is a bad field" {
  // An angle of 7 is bad, so t and s aren't commands there.
  (label, typed) =
    each(("Top tube", "53 5"), ("Top tube", "53x5"), ("Head angle", "7t2"), ("Head angle", "7s2"))
  var program = drafting("Cleo")
  program.enter(label, typed)
  expect program.screen.changes() == ["{label} {typed}"] and program.screen.colored(:red).has(typed)
  expect program.screen.words(:right).starts_with("{label} needs ")
}

test "a draft's seat tube and top tube have to be 100 mm or more" {
  label = each("Seat tube", "Top tube")
  var program = drafting("Cleo")
  program.enter(label, "99.9")
  expect program.screen.words(:right)
    == "{label} needs 100 to 3000 mm, with one decimal place at most."
  program.enter(label, "\x7f\x7f\x7f\x7f100{left}")
  expect program.screen.changes() == ["{label} 100"] and program.screen.shows("It doesn't fit.")
}

test "a paste replaces a draft's number" {
  var program = drafting("Cleo")
  program.enter("Top tube", pasted("540"))
  expect program.screen.words(:left).contains("Top tube 540 was 535")
    and program.screen.shows("It fits.")
}

test "a paste changes no number while the focus is elsewhere" {
  var program = listing()
  program.press(each("", "\r", "d\t", "ds"))
  program.press(pasted("540"))
  expect program.app.form == listing().app.form
  expect program.app.draft is none
    or program.app.draft?.form.entries.text(Int(Field.seat_tube)) == "510"
}

// Its results.

test "a draft that doesn't fit says how close it gets" {
  var program = drafting("Cleo")
  program.enter("Head tube", "175")
  expect program.screen.words(:right)
    .ends_with("Toe -10.4 It doesn't fit. Saddle off 0.4 Hands off 11.8")
  expect program.screen.colored(:red) == ["-10.4", "It doesn't fit.", "11.8"]

  program.enter("Head tube", "135")
  program.enter("Head angle", left)
  expect program.screen.words(:left).contains("Head tube 135 Head angle 72.4 was 72.5 Chainstay")
  expect program.screen.words(:right).contains("Toe -10.6 It fits.")

  program.press("72.25")
  expect program.screen.shows("Head angle 72.25 was 72.5") and program.screen.shows("It fits.")
}

test "a draft's results have all of its stem's numbers, however long they are" {
  (length, angle) = (each("88.9", "2999.9"), each("-6", "-44.99"))
  Fs.files["shop/stems.csv"] =
    concat(["name,length,angle,clamp_height,flips\n", "A,{length},{angle},40,yes\n"])
  var program = drafting("Cleo", "700 205 3000 1500 5 3000")
  expect program.screen.words(:right).contains("Stem A {length} at {angle}°, flipped Spacers")
}

test "a draft can have a taller stack than any past frame" {
  Fs.files["shop/frames.csv"] = concat([
    "{samples.frame_columns}\n",
    "Bo's crit bike,500,74.5,530,115,73,405,68,367,43,336,3,10,27.2,30\n",
  ])
  Fs.files["shop/spacers.csv"] = Fs.files["shop/spacers.csv"].replace("10,4", "10,8")
  var program = drafting("Bo", "700 205 660 460")
  expect program.screen.words(:right).ends_with("Hands off 18.7")

  program.enter("Spacer limit", "90")
  expect program.screen.words(:right).contains("It fits. Room ±10 ")
  expect program.screen.words(:right).ends_with("Stem 110 x 6° 110 at -6°, flipped Spacers 72.5")

  program.press("sTall\r")
  expect program.screen.shows("Frames that fit: 1 of 2") and program.screen.shows("Tall draft ±10 ")
  var again = listing("700 205 660 460")
  expect again.screen.words(:right) == program.screen.words(:right)
}

// Opening it.

test "Tab opens a draft as Enter opens a past frame with its numbers" {
  name = each("Cleo", "Bo", "Hana")
  var past = listing(), program = drafting(name)
  past.select(name)
  past.press("\r" + down)
  program.press("\t" + down)
  expect program.screen.shows("Unsaved draft from {name}") and program.screen.shows("Setup 2")

  // Only the title and the keys differ.
  expect program.screen.runs()[1..23] == past.screen.runs()[1..23]
}

test "an open draft isn't lost to d, and comes back ready for a new number" {
  var program = drafting("Cleo")
  program.press("511\t" + down + "d")
  program.press(each(escape, backspace))
  program.press("512")
  expect program.screen.shows("Seat tube 512 was 510")
  program.press("\t")
  expect program.screen.shows("Best setup")
}

test "a draft that's bad or doesn't fit can't be opened" {
  var program = drafting("Cleo")
  program.enter("Head tube", each("175", "0"))
  before = program.screen
  program.press("\t")
  expect program.screen.runs() == before.runs() and not program.screen.shows("tab open")
}

// Tailoring.

test "tailoring makes the least change that gives the room and clears the toe" {
  var dev = drafting("Dev")
  dev.press("t")
  expect dev.screen.changes() == ["Top tube 564"]
    and dev.screen.words(:right).contains("Toe 5.7 It fits. Room ±10 ")
  expect dev.screen.words(:right).ends_with("Tailored: top tube +19.")
    and dev.screen.colored(:red) == []
  dev.press("t")
  expect dev.screen.changes() == ["Top tube 564"]
    and dev.screen.words(:right).ends_with("Tailoring changed nothing.")

  var bo = drafting("Bo")
  bo.press("t")
  expect bo.screen.changes() == ["Top tube 553", "Head tube 134"]
  expect bo.screen.words(:right).contains("Toe 5.9 It fits. Room ±10 ")

  var hana = drafting("Hana")
  hana.press("t")
  expect hana.screen.changes() == ["Head tube 145"]
    and hana.screen.shows("Tailored: head tube -30.")

  var taller = drafting("Dev", "770 225 625 475")
  taller.press("t")
  expect taller.screen.changes() == ["Seat tube 531", "Top tube 564"]
}

test "tailoring settles for the room if it can't clear the toe, and says so" {
  var program = listing("640 180 680 400")
  expect program.screen.shows("No frame fits")
  program.draft_from("Eli")
  program.press("t")
  expect program.screen.changes() == ["Top tube 530"]
  expect program.screen.words(:right).contains("Toe -27.7 It fits. Room ±10 ")
  expect program.screen.colored(:red) == ["-27.7", "It couldn't clear the toe by 5 mm."]
}

test "tailoring changes nothing if no change gives the room, and says so" {
  var program = drafting("Lev", "640 180 680 400")
  program.press("t")
  expect program.screen.changes() == []
    and program.screen.words(:right).ends_with("No change gives room of ±10.")
}

test "tailoring starts from the present numbers, and its report goes once one changes" {
  var program = drafting("Dev")
  program.enter("Top tube", "523t")
  expect program.screen.shows("It couldn't clear the toe")
  program.press("524\r145")
  expect program.screen.changes() == ["Top tube 524"] and not program.screen.shows("Tailor")
  program.press("t")
  expect program.screen.changes() == ["Top tube 564"]
    and program.screen.shows("Tailored: top tube +40.")
}

test "a draft that's bad can't be tailored" {
  var program = drafting("Dev")
  program.enter("Head angle", "91\rt")
  expect program.screen.changes() == ["Head angle 91"] and not program.screen.shows("ailor")
}

// The top spacer.

// Starts the program for the usual rider, with this as her top spacer.
fn listing_topped(thickness: Str) -> Program {
  var program = listing()
  program.press("\t{down.repeat(8)}{thickness}\t")
  program
}

test "a draft has the top spacer, but isn't saved with it" {
  var program = listing_topped("5")
  program.draft_from("Dev")
  program.press("t")
  expect program.screen.changes() == ["Top tube 564"]
    and program.screen.words(:right).contains(" Room ±10 ")
  expect program.screen.words(:right).ends_with("Spacers 10 On top 5 Tailored: top tube +19.")

  program.press("\t")
  expect program.screen.words(:right).contains("Spacers 1×10 room 10 down")
    and program.screen.shows("On top 5 ")
  expect program.screen.shows(" 10 ±10 ")

  program.press(escape)
  program.press("sTopped\r")
  expect Fs.files["shop/drafts.csv"].utf8_lossy().lines() == [
    samples.frame_columns,
    "Topped,530.0,73.50,564.0,145.0,73.00,410.0,70.0,370.0,45.0,339.0,12.0,15.0,27.2,40.0",
  ]

  program.press("\r")
  expect program.screen.shows("draft: Topped") and program.screen.shows("On top 5 ")
}

test "a draft that doesn't fit has no line for the top spacer" {
  var program = listing_topped("5")
  program.draft_from("Cleo")
  program.enter("Head tube", "175")
  expect program.screen.shows("It doesn't fit.") and not program.screen.shows("On top")
}

test "a draft can't fit under a top spacer that's out of stock, even if it's tailored" {
  Fs.files["shop/spacers.csv"].extend("8,0\n")
  var program = listing_topped("8")
  program.draft_from("Dev")
  program.press("t\t")
  expect program.screen.words(:right).ends_with("Hands off no spacer No change gives room of ±10.")
}

// Saving.

test "a saved draft is listed at once, and again at the next start" {
  own_files = copy Fs.files
  var program = drafting("Dev")
  program.press(`tsquick, "light" 56` + "\r")
  expect program.screen.shows("Frames that fit: 6 of 13")
  expect program.screen.words(:right).starts_with(
    "Frame Room Saddle Hands Toe Cleo's road 52 ±10 0.4 0.6 -11.5 "
      + `quick, "light"… draft ±10 0.6 3.3 5.7 Dev's road 54 ±5 0.6 4.1 -13.1 `
  )

  var again = listing()
  expect again.screen.words(:right) == program.screen.words(:right)
  expect own_files.all((name, contents) => Fs.files[name] == contents)

  program.press("\r")
  expect program.screen.shows(`draft: quick, "light" 56 `)
    and program.screen.shows("clears the tire by 5.7 mm")
}

test "a draft that doesn't fit can be saved, and leads to the list even from an open frame" {
  var program = listing()
  program.press("\rd")
  program.enter("Head tube", "175sTall\r")
  expect program.screen.shows("Frames that fit: 5 of 13")
    and not program.screen.words(:right).contains("Tall")
  expect program.screen.selection().contains("Cleo")
}

test "a saved draft is selected among the closest frames, when none fits" {
  var program = listing("700 205 620 570")
  expect program.screen.shows("No frame fits")
  expect program.screen.rows(:right)[2] == "Lev's hardtail 0.6 42.5"
  program.press("dsTwin\r")
  expect program.screen.shows("Frames that fit: 0 of 13")
  expect program.screen.rows(:right)[2..4] == ["Lev's hardtail 0.6 42.5", "Twin draft 0.6 42.5"]
  program.press("d")
  expect program.screen.shows("Draft from Twin ")
}

test "a save doesn't read the parts again, but the next start does" {
  var program = drafting("Cleo")
  Fs.files["shop/stems.csv"] = copy "name,length,angle,clamp_height,flips\n".bytes
  program.press("sSame\r")
  expect program.screen.shows("Frames that fit: 6 of 13")

  again = listing()
  expect again.screen.shows("Frames that fit: 0 of 13") and again.screen.shows("no stem")
}

test "a draft that's bad can't be saved" {
  var program = drafting("Cleo")
  program.enter("Chainstay", "72" + each("", "\r") + "sx\r")
  expect not program.screen.shows("ave") and not Fs.files.has("shop/drafts.csv")
}

test "a name takes every printable key, and Escape returns to the draft" {
  var program = drafting("Cleo")
  program.press("511")
  editing = program.screen
  program.press("sqdts-1.,é\t{down}")
  expect program.screen.shows("qdts-1.,é") and program.screen.shows("Enter saves, and Escape")
  program.press(escape)
  expect program.screen.runs() == editing.runs() and not Fs.files.has("shop/drafts.csv")

  program.press("512")
  expect program.screen.changes() == ["Seat tube 512"] and not program.session.has_quit()
}

test "a name that's taken or blank is refused, and the file is unchanged" {
  (name, refusal) = each(
    (`quick, "light" 56`, "A saved draft already has that name."),
    ("Bo's crit bike", "A past frame already has that name."),
    ("   ", "The name can't be blank."),
  )
  var program = drafting("Dev")
  program.press(`tsquick, "light" 56` + "\r")
  before = copy Fs.files
  program.draft_from("Cleo")
  program.press("s{name}\r")
  expect program.screen.colored(:red).has(refusal) and Fs.files == before

  program.press("2")
  expect not program.screen.shows(refusal)
  program.press("\r")
  expect program.screen.shows("Frames that fit: 7 of 14")
}

test "a drafts.csv that I make meanwhile is kept, in its own shape" {
  var program = drafting("Cleo")
  columns = samples.frame_columns.split(',').list().reversed().join(",")
  mine = "{columns},notes\n40,27.2,15,12,339,45,370,70,410,73,145,545,73.5,530,Road,too twitchy"
  Fs.files["shop/drafts.csv"] = copy mine.bytes
  program.enter("Top tube", "555sRoad\r")
  expect program.screen.shows("A saved draft already has that name.")

  program.press(" two\r")
  expect program.screen.shows("of 14") and Fs.files["shop/drafts.csv"].starts_with(mine)
  frames = load.read_workshop("shop").frames
  expect frames[12..]
    == [samples.road_frame(), Frame { ..frames[2], name: "Road two", top_tube: 555 }]
}

test "a drafts.csv that only looks empty has no drafts, and takes a save" {
  blank = each("\n", "\u{feff}", "\u{feff}\r\n")
  is_blank_at_start = each(true, false)
  Fs.files["shop/drafts.csv"] = if is_blank_at_start { copy blank.bytes } else { [] }
  var program = listing()
  expect program.screen.shows("Frames that fit: 5 of 12")

  Fs.files["shop/drafts.csv"] = copy blank.bytes
  program.press("dsSame\r")
  var again = listing()
  expect again.screen.shows("Frames that fit: 6 of 13") and again.screen.shows("Same draft ")
}

test "a save that fails says why, and keeps the draft for another try" {
  var program = drafting("Cleo")
  io.make_folders("shop/drafts.csv")
  program.enter("Top tube", "555sLong\r")
  expect program.screen.colored(:red) == ["Can't save: shop/drafts.csv: it's a folder"]
  program.press(escape)
  expect program.screen.changes() == ["Top tube 555"] and program.app.shop.frames.size == 12

  io.remove("shop/drafts.csv")
  program.press("sLong\r")
  expect program.screen.shows("Frames that fit: 6 of 13")
    and program.screen.shows("Long draft ±15 ")
}

test "a save is refused if drafts.csv has become a link to one of my own files" {
  own: Path = each("frames.csv", "stems.csv", "spacers.csv", "seatposts.csv")
  var program = drafting("Cleo")
  file_details.make_symlink(own, "shop/drafts.csv")
  before = copy Fs.files
  program.press("sLinked\r")
  expect program.screen.colored(:red)
    .has("Can't save: drafts.csv is the same file as {own.display()}.")
  expect Fs.files == before
}

// A save's confirmation.

test "a save is confirmed until my next key, and says if the draft doesn't fit" {
  var program = drafting("Cleo")
  program.enter("Top tube", "700sLong\r")
  expect program.screen.shows("Frames that fit: 5 of 13")
  expect program.screen.shows(`Draft "Long" was saved. It doesn't fit this rider.`)

  program.press(down)
  expect program.screen.selection().contains("Dev") and not program.screen.shows("saved")

  program.draft_from("Cleo")
  program.press("sSame\r")
  expect program.screen.shows("Frames that fit: 6 of 14")
  expect program.screen.selection().contains("Same")
  expect program.screen.shows(`Draft "Same" was saved.`) and not program.screen.shows("doesn't fit")
}

test "a click leaves a save's confirmation, and selects as usual" {
  var program = drafting("Cleo")
  program.enter("Top tube", "700sLong\r")
  program.click("Bo's crit bike")
  expect program.screen.shows(`Draft "Long" was saved. It doesn't fit this rider.`)
  program.press("\r")
  expect program.screen.text().starts_with("╭ Bo's crit bike ")
}

table Origin | rider: Str        | keys: Str {
  list       | "700 205 620 470" | "d"
  form       | "700 205 620 470" | "\td"
  open_frame | "700 205 620 470" | "\rd"
  no_fits    | "700 205 620 570" | "d"
}

table Word | text: Str {
  short    | "x"
  spaced   | "Road 5"
  wide     | "日本"
}

type Repeats = Size where 1 <= it <= 50

// The top tube is from 510 to 573 mm, so that some of these drafts fit and some don't.
test "any save is confirmed, and the next key does its usual job" (
  origin: Origin,
  longer: u8,
  word: Word,
  repeats: Repeats,
  choice: u8,
) {
  set_time_limit(120s)
  var program = listing(origin.rider)
  program.press("{origin.keys}\r\r{510 + Int(longer) / 4}")
  ending = `" was saved.`
    + if program.screen.shows("It fits.") { "" } else { " It doesn't fit this rider." }
  name = word.text.repeat(repeats)
  program.press("s  {name} \r")

  // It's on the line above the one that names the keys.
  message = Text(program.screen.text().lines()[22].trim())
  expect message.starts_with(`Draft "`) and message.ends_with(ending)
  shown = message.trim_prefix(`Draft "`).trim_suffix(ending).trim()
  if tui.display_width(`Draft "` + name + ending) <= 80 {
    expect shown == name
  } else {
    expect shown.ends_with("…") and name.starts_with(shown.trim_suffix("…")) and shown.size > 30
  }

  // A program that's just been started on the same files has no message.
  var plain = listing(origin.rider)
  plain.press(down.repeat(program.app.selected_row))
  events = plain.session.active_events().filter(event => event is :key(_, _)) + typing_events()
  program.send(events[choice % events.size])
  plain.send(events[choice % events.size])
  expect program.screen.runs() == plain.screen.runs()
}

// Any keys, on any screen.

test "every key is named within 80 columns" {
  var program = drafting("Cleo")
  program.select("Head angle")
  expect program.screen.shows("left -0.1 right +0.1 tab open t tailor s save escape drop q quit")
  program.press("q")
  expect program.session.has_quit()
}

test "no keys or clicks break a draft's screens, or change what was there" (choices: List<u8>) {
  set_time_limit(120s)
  Fs.files["shop/drafts.csv"] = samples.drafts_file(["Earlier"])
  files = copy Fs.files
  var program = drafting("Cleo")
  frames = copy program.app.shop.frames
  for choice in choices {
    program.send_any(choice)

    // A name is the one thing that no listed event types.
    if choice >= 128 and program.app.draft?.naming is not none { program.press("{choice}") }

    expect program.app.shop.frames[..frames.size] == frames
    expect files.all((name, contents) => Fs.files[name].starts_with(contents))
  }

  expect load.read_workshop("shop").frames == program.app.shop.frames
}

test "a draft can be drawn on a screen of any size" (columns: u8, rows: u8) {
  var program = drafting("Cleo")
  program.press(each("", "0", "\t", "s\r"))
  program.resize(columns, rows)
}
