import ./form { Field }
import ./load
import ./program {
  Screen, backspace, down, escape, left, pasted, rider_keys, right, screen_after, start, start_with,
  up,
}
import ./samples
import ./spacers { Spacer }
import ./units { PositiveLength }
import ./workshop { Frame, Seatpost, Stem, Workshop }

with Fs, Disk, FileInfo, FileControl = samples.example_disk()

test "every frame is listed until the rider is complete" {
  screen = screen_after("700\r205\r620\r")
  expect screen.contains("All frames: 12") and screen.contains("Lev's hardtail")
}

test "the list narrows as the last position is typed, with the most room first" {
  screen = screen_after("700\r205\r620\r470")
  expect screen.contains("Frames that fit: 5 of 12")
  expect screen.listed() == ["Cleo", "Dev", "Bo", "Eli", "Hana"]
}

test "a wider tolerance lets more frames in" {
  expect screen_after(rider_keys + down + right.repeat(5)).contains("Frames that fit: 9 of 12")
}

test "when nothing fits, it says so and lists the closest frames first" {
  screen = screen_after("1000\r205\r620\r470")
  expect screen.contains("Frames that fit: 0 of 12") and screen.contains("No frame fits")
  expect screen.listed().size == 12 and screen.listed().last() == "Ada"
}

test "a bad number is explained, and the last rider's list doesn't stay" {
  screen = screen_after(rider_keys + "-2")
  expect screen.contains("Needs 0 to 3000 mm") and screen.contains("All frames: 12")
}

test "digits go to the form only while it has the focus" {
  expect screen_after(rider_keys + "\t99").listed().size == 5
  expect screen_after(rider_keys + "\t\t" + up + "99").contains("Frames that fit: 0 of 12")
}

test "Enter in the last field goes to the frames, and a new search starts from the top" {
  expect screen_after(rider_keys + "\r".repeat(9) + down).selection().contains("Dev's")
  expect screen_after(rider_keys + "\t" + down + "\t" + right + "\t").selection().contains("Cleo's")
}

// Opens Dev's frame, which is second in the list.
const open_keys = rider_keys + "\t" + down + "\r"

test "an open frame lists its setups, and describes the best" {
  screen = screen_after(open_keys)
  for expected in [
    "Dev's road 54",
    "3 workable setups",
    "Best setup",
    "Seatpost Inline 330",
    "158 showing",
    "172 inside, min 90",
    "118 down, 82 up",
    "Rails    10 back",
    "10 back, 30 forward",
    "Spacers  2×10 + 1×2.5",
    "22.5 down, 17.5 up",
    "Stem     Lugged 105",
    "105 at -17°",
    "5 shorter, 25 longer",
    "Off by   saddle 0.6, hands 4.1",
    "Toe overlaps the tire by 13.1 mm",
  ] {
    expect screen.contains(expected)
  }
}

test "another setup can be selected" {
  screen = screen_after(open_keys + down)
  expect screen.contains("Setup 2") and screen.contains("Rails    11 forward")
  expect screen.selection() == "Setback 350 164 Lugged 105 22.5 ±5 0.4 4.1"
}

test "a flipped stem and a clear toe are named" {
  expect screen_after(rider_keys + "\t" + down.repeat(2) + "\r").contains(", flipped")
  expect screen_after(rider_keys + "\t" + down.repeat(4) + "\r")
    .contains("Toe clears the tire by 24.1 mm")
}

test "the table of setups says when a stem is flipped" {
  expect screen_after(rider_keys + "\t" + down.repeat(2) + "\r")
    .setup_rows()[1]
    .contains(", flipped")
}

test "a toe with no gap isn't called clear" {
  expect screen_after(rider_keys + "\r".repeat(6) + "156.9\t" + down + "\r")
    .contains("Toe touches the tire")
}

test "Escape goes back to the same frame, and the next one opens at its best setup" {
  expect screen_after(open_keys + down + escape).selection().contains("Dev's")
  screen = screen_after(open_keys + down + backspace + up + "\r")
  expect screen.contains("╭ Cleo's road 52") and screen.contains("Best setup")
}

test "there's nothing to open until a frame fits" {
  expect not screen_after(each("\t\r", "1000\r205\r620\r470\t\r")).contains("setup")
}

test "no keys or clicks break the screen" (starts_open: Bool, choices: List<u8>) {
  set_time_limit(120s)
  var program = start(if starts_open { open_keys } else { rider_keys })
  for choice in choices {
    program.send_any(choice)
    app = program.app
    expect app.search?.rider == app.form.rider()
    expect app.form.top_spacer() is none or app.form.top_spacer() == app.shop.top_spacer
  }
}

fn sketch_after(keys: Str, size: (Int, Int)) -> List<Char> {
  screen_after(keys, size).text().chars.filter(char => char is '⠁'..='⣿')
}

test "an open frame is sketched, and the sketch follows the selection" {
  expect sketch_after(open_keys, (80, 24)).size > 100

  // These setups differ by 20 mm of setback, which is less than a dot on a small screen.
  expect sketch_after(open_keys + down, (200, 60)) != sketch_after(open_keys, (200, 60))
}

test "a screen of any size can be drawn" (columns: u8, rows: u8, is_open: Bool) {
  var program = start(if is_open { open_keys } else { rider_keys })
  program.resize(columns, rows)
}

test "each row of the list has its own frame's numbers, and every overlap is red" {
  screen = screen_after(rider_keys + each("", "\t", "\t" + down))
  expect screen.rows(:right)[..7] == [
    "Frame Room Saddle Hands Toe",
    "Cleo's road 52 ±10 0.4 0.6 -11.5",
    "Dev's road 54 ±5 0.6 4.1 -13.1",
    "Bo's crit bike ±0 0.6 0.5 -17.4",
    "Eli's audax ±0 0.4 2.2 -3.0",
    "Hana's randonneur ±0 0.4 2.7 24.1",
    "",
  ]
  expect screen.colored(:red) == ["-11.5", "-13.1", "-17.4", "-3.0"]
  expect screen.colored(:green) == ["±10", "±5"]
  expect screen.colored(:yellow) == ["±0", "±0", "±0"]
}

fn is_drawing(text: Str) -> Bool { text.chars.any(char => char is '⠁'..='⣿') }

// Dev's frame overlaps by 13.1 mm with 170 mm cranks.
test "the list, the words and the sketch all warn until there's a gap" {
  (crank, gap, words) = each(
    ("157", "-0.1", "Toe overlaps the tire by 0.1 mm"),
    ("156.9", "0.0", "Toe touches the tire"),
    ("156.8", "0.1", "Toe clears the tire by 0.1 mm"),
  )
  is_clear = gap == "0.1"
  keys = rider_keys + "\r".repeat(6) + crank + "\t" + down
  list = screen_after(keys)
  expect list.rows(:right)[2] == "Dev's road 54 ±5 0.6 4.1 {gap}"
  expect list.colored(:red).has(gap) == not is_clear

  open = screen_after(keys + "\r")
  expect open.colored(if is_clear { :green } else { :red }).has(words)
  expect open.colored(:green).any(text => is_drawing(text)) == is_clear
  expect open.colored(:red).any(text => is_drawing(text)) == not is_clear
}

test "the whole list has each frame's tubes, stack and reach" {
  rows = screen_after("").rows(:right)
  expect rows[0] == "Frame Seat Top Stack Reach" and rows[4] == "Dev's road 54 530 545 561 379"
}

test "when nothing fits, a miss is red only if it's outside its own tolerance" {
  screen = screen_after("1000\r205\r620\r470\r161.3\r2.7")
  expect screen.rows(:right)[1..5] == [
    "Frame Saddle off Hands off",
    "Hana's randonneur 193.8 2.7",
    "Gus's track 55 194.7 5.2",
    "Kit's road 61 161.3 37.9",
  ]
  expect screen.colored(:red)[1..5] == ["193.8", "194.7", "5.2", "37.9"]
}

test "a frame with no post or no stem says which it lacks" {
  Fs.files["shop/stems.csv"] = copy "name,length,angle,clamp_height,flips\n".bytes
  Fs.files["shop/seatposts.csv"] = Fs.files["shop/seatposts.csv"].replace("30.9", "25.4")
  rows = screen_after(rider_keys).rows(:right)
  expect rows.has("Lev's hardtail no post no stem") and rows.has("Dev's road 54 0.4 no stem")
}

test "Left, Right and Backspace change the selected field" {
  (key, value) = each((left, "4"), (right, "6"), (backspace, "?"))
  expect screen_after(rider_keys + key).shows("Saddle tolerance {value} │")
}

test "a frame opens with the room, the misses and the toe that the list gave it" {
  keys = each(rider_keys, "760\r225\r660\r480\r5\r15\r") + "\t"
  row = each(0..4)
  listed_row = screen_after(keys).rows(:right)[row + 1]
  words = listed_row.words().list()
  [room, saddle, hands, gap] = words.last_items(4) else panic("a row has four numbers")

  screen = screen_after(keys + down.repeat(row) + "\r", (80, 40))
  expect screen.text().starts_with("╭ {words[..words.size - 4].join(" ")} ─")
  expect screen.setup_rows()[1].contains(" {room} {saddle} {hands}")
  expect screen.contains(
    if gap.strip_prefix("-") is some(overlap) {
      "Toe overlaps the tire by {overlap} mm"
    } else {
      "Toe clears the tire by {gap} mm"
    }
  )
}

// Opens Dev's frame with a hand tolerance of 7, which lets in two more stems.
const wider_open_keys = rider_keys + "\r7\t" + down + "\r"

test "each row of the setups has its own parts and numbers" {
  expect screen_after(open_keys, (80, 40)).setup_rows() == [
    "Seatpost Showing Stem Spacers Room Saddle Hands",
    "Inline 330 158 Lugged 105 22.5 ±5 0.6 4.1",
    "Setback 350 164 Lugged 105 22.5 ±5 0.4 4.1",
    "Classic 250 166 Lugged 105 22.5 ±3 0.5 4.1",
  ]
  expect screen_after(wider_open_keys, (80, 40)).setup_rows()[1..] == [
    "Inline 330 158 110 x 6° 7.5 ±7.5 0.6 5.1",
    "Setback 350 164 110 x 6° 7.5 ±7.5 0.4 5.1",
    "Inline 330 158 Lugged 105 22.5 ±5 0.6 4.1",
    "Inline 330 158 100 x 6° 5 ±5 0.6 5.1",
    "Setback 350 164 Lugged 105 22.5 ±5 0.4 4.1",
    "Setback 350 164 100 x 6° 5 ±5 0.4 5.1",
    "Classic 250 166 110 x 6° 7.5 ±3 0.5 5.1",
    "Classic 250 166 Lugged 105 22.5 ±3 0.5 4.1",
    "Classic 250 166 100 x 6° 5 ±3 0.5 5.1",
  ]
}

test "the details are those of the selected setup" {
  expect screen_after(wider_open_keys + down.repeat(7)).rows(:right)[..12] == [
    "Seatpost Classic 250",
    "166 showing",
    "84 inside, min 65",
    "room 111 down, 19 up",
    "Rails 17 forward",
    "room 37 back, 3 forward",
    "Spacers 2×10 + 1×2.5",
    "room 22.5 down, 17.5 up",
    "Stem Lugged 105",
    "105 at -17°",
    "room 5 shorter, 25 longer",
    "Off by saddle 0.5, hands 4.1",
  ]
}

test "an adjustment that's at an end of its range is yellow" {
  screen = screen_after(rider_keys + "\t" + down.repeat(4) + "\r")
  expect screen.colored(:yellow).filter(text => not is_drawing(text))
    == ["0 down, 50 up", "0 shorter, 30 longer", "±0", "±0", "±0"]
}

// The saddle is now 10 mm lower. Before, this post had 164 mm showing.
test "a frame that's opened again is for the new rider" {
  screen = screen_after(open_keys + "\x7f\t" + up.repeat(4) + "690\t" + down + "\r")
  expect screen.rows(:right)[..2] == ["Seatpost Setback 350", "154 showing"]
}

test "a bad field is red, and its message gives that field's range" {
  screen = screen_after("700\r205\r620\r4700")
  expect screen.colored(:red).has("4700") and screen.contains("Needs -3000 to 3000 mm")
}

test "a digit starts a new number after a visit to the frames" {
  away_and_back = each("\t\t", "\t\r\x7f\t", Step.click_list.keys + Step.click_form.keys)
  expect screen_after(rider_keys + "3" + away_and_back + "8").shows("Saddle tolerance 8 │")
}

table Step    | keys: Str {
  digit       | "1"
  backspace   | "\x7f"
  enter       | "\r"
  tab         | "\t"
  shift_tab   | "\x1b[Z"
  field_above | "\x1b[A"
  field_below | "\x1b[B"
  click_form  | "\x1b[<0;5;6M\x1b[<0;5;6m"
  click_list  | "\x1b[<0;40;4M\x1b[<0;40;4m"
}

// A digit adds to a number only if she hasn't left it since she last typed there. Otherwise it
// replaces it. No other field changes.
fn check_typing(steps: [Step]) {
  var program = start(rider_keys)
  var typing_in: Size? = none
  for step in steps {
    (before, was_in_form) =
      (copy program.app.form.entries, program.session.focused_name() == "rider")
    program.press(step.keys)

    for field in 0..Field.all.size {
      is_here = was_in_form and field == before.selected
      if is_here and step is :digit {
        kept = if typing_in == field { before.text(field) } else { "" }
        expect program.app.form.entries.text(field) == "{kept}1"
      } else if not (is_here and step is :backspace) {
        expect program.app.form.entries.text(field) == before.text(field)
      }
    }

    if program.session.focused_name() != "rider"
        or program.app.form.entries.selected != before.selected {
      typing_in = none
    } else if was_in_form and step is :digit | :backspace {
      typing_in = before.selected
    }
  }
}

test "typing goes on or starts again, whatever two steps come between the digits" {
  check_typing([:digit, each(Step.all), each(Step.all), :digit])
}

test "typing goes on or starts again, after any steps" (steps: List<Step>) {
  set_time_limit(120s)
  check_typing(steps)
}

// Opens a frame that has one setup: a 100 mm stem of -30°, flipped, on all the spacers in stock.
// There may be one more, of 8 mm, for the top.
fn open_only_setup(
  post_name: Str,
  stem_name: Str,
  stock: List<Spacer>,
  has_top: Bool = false,
) -> Screen {
  stack = stock.sum(spacer => spacer.thickness * spacer.count)
  shop = Workshop.new(
    [Frame { ..samples.upright_frame(), head_tube: 168 - stack, spacer_limit: stack }],
    [Stem { ..samples.square_stem(), name: stem_name, angle: -30 }],
    if has_top { stock + [Spacer { thickness: 8, count: 1 }] } else { stock },
    [Seatpost { ..samples.inline_post(), name: post_name }],
  )
  top_keys = if has_top { down.repeat(7) + "8" } else { "" }
  start_with(shop, "690\r0\r705\r486.6\r0\r0.1{top_keys}\t\r").screen
}

const odd_sizes: List<PositiveLength> = [10, 5, 3, 2.5, 2, 1.5, 1]

fn one_of_each(sizes: Size) -> List<Spacer> {
  odd_sizes[..sizes].map(thickness => Spacer { thickness, count: 1 })
}

test "parts with names from a catalog still show how to build the setup" {
  screen = open_only_setup(
    "Nitto S83 Frog two-bolt polished silver 27.2 x 300",
    "Ritchey WCS C220 84D Blatte 100 mm",
    one_of_each(4),
  )
  details = screen.words(:right)
  expect details.contains("1×10 + 1×5 + 1×3 + 1×2.5")
  expect details.contains("100 ") and details.contains("flipped")
  expect screen.setup_rows()[1].contains("flipped")
}

test "whatever the parts are called, only their names are ever cut short" {
  word = each("x", "Ritchey ", "日本", "a\n")
  (post_name, stem_name) = (word.repeat(each(1, 5, 60)), word.repeat(each(1, 5, 60)))
  stock = one_of_each(each(1, 4, odd_sizes.size))
  has_top = each(false, true)
  screen = open_only_setup(post_name, stem_name, stock, has_top)

  details = screen.words(:right)
  height = stock.sum(spacer => spacer.thickness).short_text()
  for fact in [
    "150 showing 150 inside, min 100 room 100 down, 50 up",
    "Rails centered room 20 back, 20 forward",
    "Spacers {stock.map(spacer => "1×{spacer.thickness.short_text()}").join(" + ")} room",
    "room {height} down, 0 up",
    "100 at -30°, flipped",
    "room 0 shorter, 0 longer {if has_top { "On top 8 " } else { "" }}Off by saddle 0.0, hands 0.1",
  ] {
    expect details.contains(fact)
  }

  row = screen.setup_rows()[1]
  expect row.contains(" 150 ") and row.ends_with(", flipped {height} ±0 0.0 0.1")
}

// The post goes in any seat tube, and the tolerances are the widest there are, so most frames fit.
test "any frame that fits can be opened and sketched" (frame: Frame, stem: Stem, foot: (u8, u8)) {
  set_time_limit(120s)
  post = Seatpost {
    ..samples.inline_post(),
    diameter: frame.post_diameter,
    length: 299.1,
    min_insertion: 0.1,
  }

  shop = Workshop.new([frame], [stem], [samples.spacers_of_10(3)], [post])
  program = start_with(shop, rider_keys + "3000\r3000\r\r\r\r\r{foot.0}\r{foot.1}\r\r\r")
  screen = program.screen.text()
  search = program.app.search else panic("the form is complete")
  if search.fits.is_empty() {
    expect screen.contains("No frame fits")
  } else {
    expect screen.contains("Best setup") and is_drawing(screen)
  }
}

// The details of the best setup of this owner's frame, on one line.
fn best_of(owner: Str, keys: Str = rider_keys) -> Text {
  row = screen_after(keys).listed().find(owner) else panic("the frame is listed")
  screen_after(keys + "\t" + down.repeat(row) + "\r").words(:right)
}

test "a flipped stem has no room to one that can't be flipped" {
  details = best_of("Ada", "700\r198\r601\r435\r")
  expect details.contains("Spacers 3×10 room 30 down")
  expect details.contains("100 x 17° 100 at -17°, flipped room 0 shorter, 30 longer")
}

test "a new stem adds room only where it can be fitted within 2°" {
  (angle, flips, cleo_room, cleo_longer, bo_longer) = each(
    ("-8", "no", "±15", 30, 10),
    ("-8", "yes", "±15", 30, 30),
    ("-8.01", "no", "±10", 10, 10),
    ("-8.01", "yes", "±10", 10, 10),
  )
  Fs.files["shop/stems.csv"].extend("Long,140,{angle},40,{flips}\n")
  expect screen_after(rider_keys).rows(:right)[1].starts_with("Cleo's road 52 {cleo_room} ")
  expect best_of("Cleo").contains("110 at -6° room 40 shorter, {cleo_longer} longer")
  expect best_of("Bo").contains("110 at -6°, flipped room 40 shorter, {bo_longer} longer")
}

test "a rider who needs all the spacers has no room to go up" {
  expect best_of("Bo").contains("Spacers 3×10 room 30 down, 0 up Stem 110 x 6° 110 at -6°, flipped")
}

test "a stem is offered once with each post" {
  keys = rider_keys + "\t\r"
  expect screen_after(keys).contains("╭ 3 workable setups")
  for row, post in ["Setback 350", "Inline 330", "Classic 250"] {
    details = screen_after(keys + down.repeat(row)).words(:right)
    expect details.starts_with("Seatpost {post} ") and details.contains(", hands 0.6")
    expect details.contains("Spacers 1×10 + 1×5 room 15 down, 25 up")
    expect details.contains("Stem 110 x 6° 110 at -6° room 40 shorter, 10 longer")
  }
}

test "a frame whose only longer stem would drop the hands has no room" {
  keys = "729\r213\r640\r481\r"
  screen = screen_after(keys)
  expect screen.contains("Frames that fit: 6 of 12")
  for row, beginning in [
    "Ivo's cross 56 ±5 ",
    "Fay's gravel ±2.5 ",
    "Bo's crit bike ±0 ",
    "Hana's randonneur ±0 ",
    "Dev's road 54 ±0 ",
    "Eli's audax ±0 ",
  ] {
    expect screen.rows(:right)[row + 1].starts_with(beginning)
  }

  details = best_of("Dev", keys)
  expect details.contains("Spacers 2×10 + 1×2.5 room 22.5 down")
  expect details.contains("Stem 120 x 6° 120 at -6° room 50 shorter, 0 longer")
}

test "of two stacks that are equally close, every setup has the lower" {
  (hand_height, spacers) = each(("629", "0"), ("629.1", "10"))
  example = load.read_workshop("shop")
  shop = Workshop.new(
    [Frame { ..example.frames[2], head_angle: 90 }],
    [Stem { ..samples.square_stem(), flips: each(false, true) }],
    [samples.spacers_of_10(2)],
    example.seatposts,
  )
  screen = start_with(shop, "700\r205\r{hand_height}\r466\r\r6\t\r").screen
  rows = screen.setup_rows()[1..]
  expect rows.size == 3 and rows.all(row => row.contains(" Square {spacers} ±"))
}

test "a saved draft is marked in each list, and follows the past frame that it ties with" {
  Fs.files["shop/drafts.csv"] = samples.drafts_file(["Twin"])
  expect screen_after("").contains("All frames: 13")
  expect screen_after("").rows(:right)[12..14]
    == ["Lev's hardtail 440 625 620 447", "Twin draft 530 545 561 379"]

  expect screen_after(rider_keys).contains("Frames that fit: 6 of 13")
  expect screen_after(rider_keys).rows(:right)[2..4]
    == ["Dev's road 54 ±5 0.6 4.1 -13.1", "Twin draft ±5 0.6 4.1 -13.1"]

  misses = screen_after("1000\r205\r620\r470").rows(:right)
  dev = misses.find_where(row => row.starts_with("Dev's")) else panic("every frame is listed")
  expect misses[dev + 1] == misses[dev].replace("Dev's road 54", "Twin draft")
}

test "a draft is marked once on every screen, however long its name" {
  Fs.files["shop/drafts.csv"] =
    samples.drafts_file([each("x", "Road ", "日本").repeat(each(1, 60))])
  keys = each("", rider_keys, "1000\r205\r620\r470", rider_keys + "\t" + down.repeat(2) + "\r")
  (above_the_keys, _) = screen_after(keys).text().cut_last('\n')
  expect above_the_keys.count("draft") == 1
}

// Types the rider, and then these keys in the last field, which is Top spacer.
fn topped(keys: Str, rider: Str = "700\r205\r606\r474\r") -> Text { rider + down.repeat(8) + keys }

test "the same four frames fit with no top spacer and with one of 5" {
  expect screen_after(topped("")).shows("Top spacer 0 │")
    and screen_after(topped("")).shows("One spacer from your")
  expect screen_after(topped(each("", "5"))).listed() == ["Bo", "Gus", "Dev", "Cleo"]
}

test "Left and Right step through the listed thicknesses" {
  for presses, thickness in ["0", "2.5", "5", "10", "10"] {
    expect screen_after(topped(right.repeat(presses))).shows("Top spacer {thickness} │")
  }

  expect screen_after(topped(left)).shows("Top spacer 0 │")
  expect screen_after(topped("")).shows("left thinner right thicker tab frames d draft q quit")
}

test "a top spacer that isn't listed is a bad field" {
  screen = screen_after(topped("7"))
  expect screen.colored(:red)[..2] == ["7", "Needs 0 or a listed"]
  expect screen.contains("All frames: 12")
  expect screen_after(topped("7" + left)).shows("Top spacer 5 │")
    and screen_after(topped("7" + left)).shows("fit: 4 of 12")
  expect screen_after(topped("5.0\t\r")).text() == screen_after(topped("5\t\r")).text()
}

// Dev's frame needs 22.5 mm under the stem, which takes the only 2.5 mm spacer.
test "the spacer on top isn't also used under the stem" {
  expect best_of("Dev").contains("Spacers 2×10 + 1×2.5 ")
  expect not best_of("Dev", topped("2.5", rider_keys)).contains("×2.5")
  expect screen_after(topped("2.5\t\t0", rider_keys)).text()
    == screen_after(topped("", rider_keys)).text()
}

test "the room to go up leaves out the spacer on top" {
  expect best_of("Hana").contains("room 0 down, 50 up")
  expect best_of("Hana", topped("10", rider_keys)).contains("room 0 down, 42.5 up")
}

test "a top spacer counts even if it's typed before the rider" {
  top_first = down.repeat(12) + "2.5" + up.repeat(12) + rider_keys
  expect screen_after(top_first).rows(:right)
    == screen_after(topped("2.5", rider_keys)).rows(:right)
}

test "there's no line for the top spacer at 0" {
  expect screen_after(topped("\t\r")).shows("Bo's crit bike")
    and not screen_after(topped("\t\r")).shows("On top")
}

test "the top spacer has a line of its own, and isn't among the spacers" {
  screen = screen_after(topped("5\t\r"))
  expect screen.text().starts_with("╭ Bo's crit bike ")
  expect screen.rows(:right)[6..13] == [
    "Spacers 1×10 + 1×5",
    "room 15 down, 15 up",
    "Stem 110 x 6°",
    "110 at -6°, flipped",
    "room 40 shorter, 10 longer",
    "On top 5",
    "Off by saddle 0.6, hands 0.8",
  ]
  expect screen.setup_rows()[1] == "Setback 350 191 110 x 6°, flipped 15 ±10 0.6 0.8"
  expect screen_after(topped("5\t\r" + down)).shows("Setup 2")
    and screen_after(topped("5\t\r" + down)).shows("On top 5 ")
}

test "a stem on no spacers still has one on top" {
  details = best_of("Cleo", topped("5"))
  expect details.contains("Spacers none room 0 down, 40 up") and details.contains("On top 5 ")
}

test "a stack at the frame's limit can have a spacer on top" {
  details = best_of("Bo", topped("5", rider_keys))
  expect details.contains("Spacers 3×10 room 30 down, 0 up")
  expect details.contains("On top 5 Off by saddle 0.6, hands 0.5")
}

test "nothing fits under a top spacer that's out of stock, and the list says why" {
  Fs.files["shop/spacers.csv"] = Fs.files["shop/spacers.csv"].replace("5,2", "5,0")
  screen = screen_after(topped("5"))
  expect screen.contains("Frames that fit: 0 of 12")
  expect screen.rows(:right)[2..14].all(row => row.ends_with(" no spacer"))
  expect screen_after(topped("5" + left)).shows("Bo's crit bike ±")
}

const to_hand_tolerance = rider_keys + down
const to_crank_length = rider_keys + down.repeat(6)

test "a blank field keeps its hint, and brings back the whole list" {
  screen = screen_after(to_hand_tolerance + backspace)
  expect screen.shows("Hand tolerance ? │") and screen.contains("All frames: 12")
  expect screen.words(:left).ends_with("How far off the hands may be, in any direction.")
  expect not screen.contains("Needs")
}

test "a key that can't be part of a number is ignored until I've begun one" {
  expect screen_after(to_hand_tolerance + each("x", " ", "½")).text()
    == screen_after(to_hand_tolerance).text()
}

test "a number with anything else in it is a bad field, and shows what I typed" {
  typed = each("2 1/2", "2½", "2cm", "2e1")
  screen = screen_after(to_hand_tolerance + "x" + typed)
  expect screen.shows("Hand tolerance {typed} │")
  expect screen.colored(:red)[..2] == [typed, "Needs 0 to 3000 mm, with"]
  expect screen.contains("All frames: 12")
}

test "a bad field can be corrected, and a space at its end doesn't count" {
  keys = to_hand_tolerance + each("2 1/2\x7f\x7f\x7f\x7f.5", "2.5 ", "\x7f 2.5")
  expect screen_after(keys).shows("Hand tolerance 2.5 │")
    and screen_after(keys).listed() == ["Cleo", "Bo", "Eli"]
}

test "d is typed like any letter while there's no draft to start" {
  expect screen_after("7d00").shows("Saddle height 7d00 │")
}

test "a paste replaces the field's text, and the same field stays chosen" {
  screen = screen_after(to_crank_length + each("", "16") + pasted(each("175\n", " 175\r\n")))
  expect screen.selection().starts_with("Crank length 175")
  expect screen.rows(:right)[1] == "Cleo's road 52 ±10 0.4 0.6 -16.5"
  expect screen_after(to_crank_length + pasted("172,5")).shows("Crank length 172.5 │")
}

test "nothing in a paste is a command" {
  program = start(to_crank_length + pasted(each("17q5", "17d5", "17\r5", "17\t5")))
  (app, session) = (program.app, program.session)
  expect program.screen.contains("All frames: 12")
  expect Field.all[app.form.entries.selected] is :crank_length
  expect app.form.problem(:crank_length) is not none
  expect not session.has_quit() and app.draft is none and session.focused_name() == "rider"
}

// Stocks three stems that are sized in inches, and these rows of spacers.csv. Returns the keys that
// enter the rider, with this hand height and top spacer, and select Dev's frame.
fn select_with_inch_stems(spacer_rows: Str, hand_height: Int, top: Str) -> Text {
  Fs.files["shop/stems.csv"] = concat([
    "name,length,angle,clamp_height,flips\n",
    "A,88.9,-7.25,42,yes\nB,101.6,-7.25,42,yes\nC,127,-7.25,42,yes\n",
  ])
  Fs.files["shop/spacers.csv"] = concat(["thickness,count\n", spacer_rows.replace(" ", "\n")])
  keys = topped(top, "700\r205\r{hand_height}\r455\r")
  row = screen_after(keys).listed().find("Dev") else panic("the frame is listed")
  keys + "\t" + down.repeat(row)
}

test "four sizes of spacer and a flipped stem leave the misses in sight" {
  keys = select_with_inch_stems("10,2 5,1 2.5,2 1.5,1", 655, "2.5")
  details = screen_after(keys + "\r", (each(80, 120), 24)).words(:right)
  expect details.contains("Spacers 1×10 + 1×5 + 1×2.5 + 1×1.5 room")
  expect details.contains(
    "Stem B 101.6 at -7.25°, flipped room 12.7 shorter, 25.4 longer On top 2.5 "
      + "Off by saddle 0.6, hands 0.5"
  )
  expect screen_after(keys + "d").shows("Draft from Dev's")
    and screen_after(keys + "d").shows("On top 2.5 ")
}

test "seven sizes of spacer leave the top spacer in sight" {
  keys = select_with_inch_stems("10,2 5,1 2.5,1 1.5,1 0.5,1 0.3,1 0.2,1", 657, "10")
  details = screen_after(keys + "\r").words(:right)
  expect details.contains("1×10 + 1×5 + 1×2.5 + 1×1.5 + 1×0.5 + 1×0.3 + 1×0.2 room 20 down, 0 up")
  expect details.contains("On top 10 Off by saddle 0.6, hands 1.0")
}
