import ./bars
import ./load
import ./program {
  Screen, backspace, down, escape, open_keys, rider_keys, screen_after, start_with, topped, up,
}
import ./rating { Rating }
import ./saddle
import ./samples
import ./spacers { Spacer }
import ./units { Length, PositiveLength }
import ./workshop { Frame, Seatpost, Stem }

with Fs, Disk, FileInfo, FileControl = samples.example_disk()

// Opening a frame, and going back.

test "there's nothing to open until a frame fits" {
  expect not screen_after(each("\t\r", "1000\r205\r620\r470\t\r")).contains("setup")
}

test "Escape goes back to the same frame, and the next one opens at its best setup" {
  expect screen_after(open_keys + down + escape).selection().contains("Dev's")
  screen = screen_after(open_keys + down + backspace + up + "\r")
  expect screen.contains("╭ Cleo's road 52") and screen.contains("Best setup")
}

test "a frame opens with the room, the misses and the toe that the list gave it" {
  keys = each(rider_keys, "760\r225\r660\r480\r5\r15\r") + "\t"
  row = each(0..4)
  listed_row = screen_after(keys).rows(:right)[row + 1]
  words = listed_row.words().list()
  [room, saddle, hands, gap] = words.last_items(4) else panic("a row has four numbers")

  screen = screen_after(keys + down.repeat(row) + "\r", (80, 40))
  expect screen.text().starts_with("╭ {words[..words.size - 4].join(" ")} ─")
  expect screen.setup_rows()[1].contains(" {room} {saddle} {hands}")
  expect screen.contains(
    if gap.strip_prefix("-") is some(overlap) {
      "Toe overlaps the tire by {overlap} mm"
    } else {
      "Toe clears the tire by {gap} mm"
    }
  )
}

// The saddle is now 10 mm lower. Before, this post had 164 mm showing.
test "a frame that's opened again is for the new rider" {
  screen = screen_after(open_keys + "\x7f\t" + up.repeat(4) + "690\t" + down + "\r")
  expect screen.rows(:right)[..2] == ["Seatpost Setback 350", "154 showing"]
}

// The table of setups, and the details of the selected one.

// The details of the best setup of this owner's frame, on one line.
fn best_of(owner: Str, keys: Str = rider_keys) -> Text {
  row = screen_after(keys).listed().find(owner) else panic("the frame is listed")
  screen_after(keys + "\t" + down.repeat(row) + "\r").words(:right)
}

// Opens Dev's frame with a hand tolerance of 7, which lets in two more stems.
const wider_open_keys = rider_keys + "\r7\t" + down + "\r"

test "an open frame lists its setups, and describes the best" {
  screen = screen_after(open_keys)
  for expected in [
    "Dev's road 54",
    "3 workable setups",
    "Best setup",
    "Seatpost Inline 330",
    "158 showing",
    "172 inside, min 90",
    "118 down, 82 up",
    "Rails    10 back",
    "10 back, 30 forward",
    "Spacers  2×10 + 1×2.5",
    "22.5 down, 17.5 up",
    "Stem     Lugged 105",
    "105 at -17°",
    "5 shorter, 25 longer",
    "Off by   saddle 0.6, hands 4.1",
    "Toe overlaps the tire by 13.1 mm",
  ] {
    expect screen.contains(expected)
  }
}

test "another setup can be selected" {
  screen = screen_after(open_keys + down)
  expect screen.contains("Setup 2") and screen.contains("Rails    11 forward")
  expect screen.selection() == "Setback 350 164 Lugged 105 22.5 ±5 0.4 4.1"
}

test "each row of the setups has its own parts and numbers" {
  expect screen_after(open_keys, (80, 40)).setup_rows() == [
    "Seatpost Showing Stem Spacers Room Saddle Hands",
    "Inline 330 158 Lugged 105 22.5 ±5 0.6 4.1",
    "Setback 350 164 Lugged 105 22.5 ±5 0.4 4.1",
    "Classic 250 166 Lugged 105 22.5 ±3 0.5 4.1",
  ]
  expect screen_after(wider_open_keys, (80, 40)).setup_rows()[1..] == [
    "Inline 330 158 110 x 6° 7.5 ±7.5 0.6 5.1",
    "Setback 350 164 110 x 6° 7.5 ±7.5 0.4 5.1",
    "Inline 330 158 Lugged 105 22.5 ±5 0.6 4.1",
    "Inline 330 158 100 x 6° 5 ±5 0.6 5.1",
    "Setback 350 164 Lugged 105 22.5 ±5 0.4 4.1",
    "Setback 350 164 100 x 6° 5 ±5 0.4 5.1",
    "Classic 250 166 110 x 6° 7.5 ±3 0.5 5.1",
    "Classic 250 166 Lugged 105 22.5 ±3 0.5 4.1",
    "Classic 250 166 100 x 6° 5 ±3 0.5 5.1",
  ]
}

test "the details are those of the selected setup" {
  expect screen_after(wider_open_keys + down.repeat(7)).rows(:right)[..12] == [
    "Seatpost Classic 250",
    "166 showing",
    "84 inside, min 65",
    "room 111 down, 19 up",
    "Rails 17 forward",
    "room 37 back, 3 forward",
    "Spacers 2×10 + 1×2.5",
    "room 22.5 down, 17.5 up",
    "Stem Lugged 105",
    "105 at -17°",
    "room 5 shorter, 25 longer",
    "Off by saddle 0.5, hands 4.1",
  ]
}

test "a flipped stem and a clear toe are named" {
  expect screen_after(rider_keys + "\t" + down.repeat(2) + "\r").contains(", flipped")
  expect screen_after(rider_keys + "\t" + down.repeat(4) + "\r")
    .contains("Toe clears the tire by 24.1 mm")
}

test "the table of setups says when a stem is flipped" {
  expect screen_after(rider_keys + "\t" + down.repeat(2) + "\r")
    .setup_rows()[1]
    .contains(", flipped")
}

test "a stem is offered once with each post" {
  keys = rider_keys + "\t\r"
  expect screen_after(keys).contains("╭ 3 workable setups")
  for row, post in ["Setback 350", "Inline 330", "Classic 250"] {
    details = screen_after(keys + down.repeat(row)).words(:right)
    expect details.starts_with("Seatpost {post} ") and details.contains(", hands 0.6")
    expect details.contains("Spacers 1×10 + 1×5 room 15 down, 25 up")
    expect details.contains("Stem 110 x 6° 110 at -6° room 40 shorter, 10 longer")
  }
}

test "of two stacks that are equally close, every setup has the lower" {
  (hand_height, spacers) = each(("629", "0"), ("629.1", "10"))
  example = load.read_workshop("shop")
  shop = Workshop.new(
    [Frame { ..example.frames[2], head_angle: 90 }],
    [Stem { ..samples.square_stem(), flips: each(false, true) }],
    [samples.spacers_of_10(2)],
    example.seatposts,
  )
  screen = start_with(shop, "700\r205\r{hand_height}\r466\r\r6\t\r").screen
  rows = screen.setup_rows()[1..]
  expect rows.size == 3 and rows.all(row => row.contains(" Square {spacers} ±"))
}

test slide_text {
  -1 => "1 back"
  0  => "centered"
  1  => "1 forward"
}

test "a stack names each size that it uses, and how many" {
  stock: List<Spacer> = [
    samples.spacers_of_10(4),
    Spacer { thickness: 5, count: 2 },
    Spacer { thickness: 2.5, count: 1 },
  ]
  shop = Workshop.new([], [], stock, [])
  expect stack_text(shop, Stack { height: 42.5, counts: [4, 0, 1] }) == "4×10 + 1×2.5"
  expect stack_text(shop, Stack { height: 0, counts: [0, 0, 0] }) == "none"
}

expect good_or_tight(0.1).color == :green and good_or_tight(0).color == :yellow

// Room.

test "an adjustment that's at an end of its range is yellow" {
  screen = screen_after(rider_keys + "\t" + down.repeat(4) + "\r")
  expect screen.colored(:yellow).filter(text => not is_drawing(text))
    == ["0 down, 50 up", "0 shorter, 30 longer", "±0", "±0", "±0"]
}

test "a rider who needs all the spacers has no room to go up" {
  expect best_of("Bo").contains("Spacers 3×10 room 30 down, 0 up Stem 110 x 6° 110 at -6°, flipped")
}

test "a flipped stem has no room to one that can't be flipped" {
  details = best_of("Ada", "700\r198\r601\r435\r")
  expect details.contains("Spacers 3×10 room 30 down")
  expect details.contains("100 x 17° 100 at -17°, flipped room 0 shorter, 30 longer")
}

test "a new stem adds room only where it can be fitted within 2°" {
  (angle, flips, cleo_room, cleo_longer, bo_longer) = each(
    ("-8", "no", "±15", 30, 10),
    ("-8", "yes", "±15", 30, 30),
    ("-8.01", "no", "±10", 10, 10),
    ("-8.01", "yes", "±10", 10, 10),
  )
  Fs.files["shop/stems.csv"].extend("Long,140,{angle},40,{flips}\n")
  expect screen_after(rider_keys).rows(:right)[1].starts_with("Cleo's road 52 {cleo_room} ")
  expect best_of("Cleo").contains("110 at -6° room 40 shorter, {cleo_longer} longer")
  expect best_of("Bo").contains("110 at -6°, flipped room 40 shorter, {bo_longer} longer")
}

test "a frame whose only longer stem would drop the hands has no room" {
  keys = "729\r213\r640\r481\r"
  screen = screen_after(keys)
  expect screen.contains("Frames that fit: 6 of 12")
  for row, beginning in [
    "Ivo's cross 56 ±5 ",
    "Fay's gravel ±2.5 ",
    "Bo's crit bike ±0 ",
    "Hana's randonneur ±0 ",
    "Dev's road 54 ±0 ",
    "Eli's audax ±0 ",
  ] {
    expect screen.rows(:right)[row + 1].starts_with(beginning)
  }

  details = best_of("Dev", keys)
  expect details.contains("Spacers 2×10 + 1×2.5 room 22.5 down")
  expect details.contains("Stem 120 x 6° 120 at -6° room 50 shorter, 0 longer")
}

// The top spacer.

test "there's no line for the top spacer at 0" {
  expect screen_after(topped("\t\r")).shows("Bo's crit bike")
    and not screen_after(topped("\t\r")).shows("On top")
}

test "the top spacer has a line of its own, and isn't among the spacers" {
  screen = screen_after(topped("5\t\r"))
  expect screen.text().starts_with("╭ Bo's crit bike ")
  expect screen.rows(:right)[6..13] == [
    "Spacers 1×10 + 1×5",
    "room 15 down, 15 up",
    "Stem 110 x 6°",
    "110 at -6°, flipped",
    "room 40 shorter, 10 longer",
    "On top 5",
    "Off by saddle 0.6, hands 0.8",
  ]
  expect screen.setup_rows()[1] == "Setback 350 191 110 x 6°, flipped 15 ±10 0.6 0.8"
  expect screen_after(topped("5\t\r" + down)).shows("Setup 2")
    and screen_after(topped("5\t\r" + down)).shows("On top 5 ")
}

test "a stem on no spacers still has one on top" {
  details = best_of("Cleo", topped("5"))
  expect details.contains("Spacers none room 0 down, 40 up") and details.contains("On top 5 ")
}

test "a stack at the frame's limit can have a spacer on top" {
  details = best_of("Bo", topped("5", rider_keys))
  expect details.contains("Spacers 3×10 room 30 down, 0 up")
  expect details.contains("On top 5 Off by saddle 0.6, hands 0.5")
}

// Dev's frame needs 22.5 mm under the stem, which takes the only 2.5 mm spacer.
test "the spacer on top isn't also used under the stem" {
  expect best_of("Dev").contains("Spacers 2×10 + 1×2.5 ")
  expect not best_of("Dev", topped("2.5", rider_keys)).contains("×2.5")
  expect screen_after(topped("2.5\t\t0", rider_keys)).text()
    == screen_after(topped("", rider_keys)).text()
}

test "the room to go up leaves out the spacer on top" {
  expect best_of("Hana").contains("room 0 down, 50 up")
  expect best_of("Hana", topped("10", rider_keys)).contains("room 0 down, 42.5 up")
}

// The sketch and the toe.

fn is_drawing(text: Str) -> Bool { text.chars.any(char => char is '⠁'..='⣿') }

fn sketch_after(keys: Str, size: (Int, Int)) -> List<Char> {
  screen_after(keys, size).text().chars.filter(char => char is '⠁'..='⣿')
}

test "an open frame is sketched, and the sketch follows the selection" {
  expect sketch_after(open_keys, (80, 24)).size > 100

  // These setups differ by 20 mm of setback, which is less than a dot on a small screen.
  expect sketch_after(open_keys + down, (200, 60)) != sketch_after(open_keys, (200, 60))
}

// The post goes in any seat tube, and the tolerances are the widest there are, so most frames fit.
test "any frame that fits can be opened and sketched" (frame: Frame, stem: Stem, foot: (u8, u8)) {
  set_time_limit(120s)
  post = Seatpost {
    ..samples.inline_post(),
    diameter: frame.post_diameter,
    length: 299.1,
    min_insertion: 0.1,
  }

  shop = Workshop.new([frame], [stem], [samples.spacers_of_10(3)], [post])
  program = start_with(shop, rider_keys + "3000\r3000\r\r\r\r\r{foot.0}\r{foot.1}\r\r\r")
  screen = program.screen.text()
  search = program.app.search else panic("the form is complete")
  if search.fits.is_empty() {
    expect screen.contains("No frame fits")
  } else {
    expect screen.contains("Best setup") and is_drawing(screen)
  }
}

test "a toe with no gap isn't called clear" {
  expect screen_after(rider_keys + "\r".repeat(6) + "156.9\t" + down + "\r")
    .contains("Toe touches the tire")
}

// Dev's frame overlaps by 13.1 mm with 170 mm cranks.
test "the list, the words and the sketch all warn until there's a gap" {
  (crank, gap, words) = each(
    ("157", "-0.1", "Toe overlaps the tire by 0.1 mm"),
    ("156.9", "0.0", "Toe touches the tire"),
    ("156.8", "0.1", "Toe clears the tire by 0.1 mm"),
  )
  is_clear = gap == "0.1"
  keys = rider_keys + "\r".repeat(6) + crank + "\t" + down
  list = screen_after(keys)
  expect list.rows(:right)[2] == "Dev's road 54 ±5 0.6 4.1 {gap}"
  expect list.colored(:red).has(gap) == not is_clear

  open = screen_after(keys + "\r")
  expect open.colored(if is_clear { :green } else { :red }).has(words)
  expect open.colored(:green).any(text => is_drawing(text)) == is_clear
  expect open.colored(:red).any(text => is_drawing(text)) == not is_clear
}

// Keeping the details in sight.

// Opens a frame that has one setup: a 100 mm stem of -30°, flipped, on all the spacers in stock.
// There may be one more, of 8 mm, for the top.
fn open_only_setup(
  post_name: Str,
  stem_name: Str,
  stock: List<Spacer>,
  has_top: Bool = false,
) -> Screen {
  stack = stock.sum(spacer => spacer.thickness * spacer.count)
  shop = Workshop.new(
    [Frame { ..samples.upright_frame(), head_tube: 168 - stack, spacer_limit: stack }],
    [Stem { ..samples.square_stem(), name: stem_name, angle: -30 }],
    if has_top { stock + [Spacer { thickness: 8, count: 1 }] } else { stock },
    [Seatpost { ..samples.inline_post(), name: post_name }],
  )
  top_keys = if has_top { down.repeat(7) + "8" } else { "" }
  start_with(shop, "690\r0\r705\r486.6\r0\r0.1{top_keys}\t\r").screen
}

const odd_sizes: List<PositiveLength> = [10, 5, 3, 2.5, 2, 1.5, 1]

fn one_of_each(sizes: Size) -> List<Spacer> {
  odd_sizes[..sizes].map(thickness => Spacer { thickness, count: 1 })
}

test "parts with names from a catalog still show how to build the setup" {
  screen = open_only_setup(
    "Nitto S83 Frog two-bolt polished silver 27.2 x 300",
    "Ritchey WCS C220 84D Blatte 100 mm",
    one_of_each(4),
  )
  details = screen.words(:right)
  expect details.contains("1×10 + 1×5 + 1×3 + 1×2.5")
  expect details.contains("100 ") and details.contains("flipped")
  expect screen.setup_rows()[1].contains("flipped")
}

test "whatever the parts are called, only their names are ever cut short" {
  word = each("x", "Ritchey ", "日本", "a\n")
  (post_name, stem_name) = (word.repeat(each(1, 5, 60)), word.repeat(each(1, 5, 60)))
  stock = one_of_each(each(1, 4, odd_sizes.size))
  has_top = each(false, true)
  screen = open_only_setup(post_name, stem_name, stock, has_top)

  details = screen.words(:right)
  height = stock.sum(spacer => spacer.thickness).short_text()
  for fact in [
    "150 showing 150 inside, min 100 room 100 down, 50 up",
    "Rails centered room 20 back, 20 forward",
    "Spacers {stock.map(spacer => "1×{spacer.thickness.short_text()}").join(" + ")} room",
    "room {height} down, 0 up",
    "100 at -30°, flipped",
    "room 0 shorter, 0 longer {if has_top { "On top 8 " } else { "" }}Off by saddle 0.0, hands 0.1",
  ] {
    expect details.contains(fact)
  }

  row = screen.setup_rows()[1]
  expect row.contains(" 150 ") and row.ends_with(", flipped {height} ±0 0.0 0.1")
}

// Stocks three stems that are sized in inches, and these rows of spacers.csv. Returns the keys that
// enter the rider, with this hand height and top spacer, and select Dev's frame.
fn select_with_inch_stems(spacer_rows: Str, hand_height: Int, top: Str) -> Text {
  Fs.files["shop/stems.csv"] = concat([
    "name,length,angle,clamp_height,flips\n",
    "A,88.9,-7.25,42,yes\nB,101.6,-7.25,42,yes\nC,127,-7.25,42,yes\n",
  ])
  Fs.files["shop/spacers.csv"] = concat(["thickness,count\n", spacer_rows.replace(" ", "\n")])
  keys = topped(top, "700\r205\r{hand_height}\r455\r")
  row = screen_after(keys).listed().find("Dev") else panic("the frame is listed")
  keys + "\t" + down.repeat(row)
}

test "four sizes of spacer and a flipped stem leave the misses in sight" {
  keys = select_with_inch_stems("10,2 5,1 2.5,2 1.5,1", 655, "2.5")
  details = screen_after(keys + "\r", (each(80, 120), 24)).words(:right)
  expect details.contains("Spacers 1×10 + 1×5 + 1×2.5 + 1×1.5 room")
  expect details.contains(
    "Stem B 101.6 at -7.25°, flipped room 12.7 shorter, 25.4 longer On top 2.5 "
      + "Off by saddle 0.6, hands 0.5"
  )
  expect screen_after(keys + "d").shows("Draft from Dev's")
    and screen_after(keys + "d").shows("On top 2.5 ")
}

test "seven sizes of spacer leave the top spacer in sight" {
  keys = select_with_inch_stems("10,2 5,1 2.5,1 1.5,1 0.5,1 0.3,1 0.2,1", 657, "10")
  details = screen_after(keys + "\r").words(:right)
  expect details.contains("1×10 + 1×5 + 1×2.5 + 1×1.5 + 1×0.5 + 1×0.3 + 1×0.2 room 20 down, 0 up")
  expect details.contains("On top 10 Off by saddle 0.6, hands 1.0")
}

type SizeCount = Size where it <= 16
type Slide = Int where -3000 <= it <= 3000

// All that goes into a setup's details. The stack has one spacer of each size.
data Details {
  post: Seatpost,
  stem: Stem,
  is_flipped: Bool,
  slide: Slide,
  size_count: SizeCount,
  top: Length,
  rooms: [(Length, Length); 4],
  misses: (Length, Length),
}

// The rows of the panel of details. No search would find such a setup, so this draws it directly.
fn details_rows(given: Details, stock: List<Spacer>, size: (Int, Int)) -> List<Text> {
  frame = Frame { ..samples.road_frame(), spacer_limit: stock.sum(spacer => spacer.thickness) }

  // The spare row comes first, so it's the one that goes on top even if another has its thickness.
  spare: List<Spacer> = if given.top > 0 { [Spacer { thickness: given.top, count: 1 }] } else { [] }
  shop = Workshop.new([frame], [given.stem], spare + stock, [given.post]).with_top_spacer(given.top)
  stack = shop.stacks.find_max_by(built => built.height) else panic("there's a stack")
  rooms = given.rooms.map(((less, more)) => Room { less, more })
  setup = Setup {
    saddle: saddle.Setting { post: 0, extension: 0, slide: given.slide },
    bars: bars.Setting { stem: 0, is_flipped: given.is_flipped, stack },
    saddle_rating: Rating { height: rooms[0], reach: rooms[1], miss: given.misses.0 },
    bars_rating: Rating { height: rooms[2], reach: rooms[3], miss: given.misses.1 },
  }

  var session = ui.Session.new(size)
  cells = session.render((edit provider) => with ui.View = edit provider {
    _ = show_setups("Road", Trial.new(shop, frame, samples.upright_rider()), [setup], 0)
    ui.key_help()
    _ = is_back_pressed()
  })

  screen = Screen { cells }

  // However wide the details are, they leave room for the line about the toe.
  expect screen.contains(toe_line(Trial.new(shop, frame, samples.upright_rider())).0)
  screen.rows(:right)
}

// Returns the text between these two, which both have to be there.
fn between(text: Str, before: Str, after: Str) -> Text {
  (_, some(rest)) = text.cut_text(before) else panic("{before} isn't in {text}")
  (inside, some(_)) = rest.cut_text(after) else panic("{after} isn't in {text}")
  inside
}

fn is_whole_or_marked(shown: Str, whole: Str) -> Bool {
  shown.ends_with("…") or shown.replace(" ", "") == whole.replace(" ", "")
}

fn check_details(given: Details, size: (Int, Int)) {
  stock = List.filled_by(given.size_count, at => Spacer { thickness: Mm.units(101 + at), count: 1 })
  rows = details_rows(given, stock, size)
  text = rows.join(" ")
  rooms = [("down", "up"), ("back", "forward"), ("down", "up"), ("shorter", "longer")]
  room = List.filled_by(4, at => {
    (less, more) = given.rooms[at]
    "room {less.short_text()} {rooms[at].0}, {more.short_text()} {rooms[at].1}"
  })

  // Each of these has to be there in full, with a name or the spacers in each gap.
  (post, stem) = (given.post, given.stem)
  saddle_facts = " 0 showing {post.length.short_text()} inside, min "
    + "{post.min_insertion.short_text()} {room[0]} Rails {slide_text(given.slide)} {room[1]} Spacers "
  spacer_facts = " {room[2]} Stem "
  stem_facts = " {stem.length.short_text()} at {stem.angle.short_text()}°"
    + "{if given.is_flipped { ", flipped" } else { "" }} {room[3]} "
    + "{if given.top > 0 { "On top {given.top.short_text()} " } else { "" }}"
    + "Off by saddle {given.misses.0}, hands {given.misses.1}"
  expect is_whole_or_marked(between(text, "Seatpost ", saddle_facts), post.name)
  expect is_whole_or_marked(between(text, spacer_facts, stem_facts), stem.name)

  shown = between(text, saddle_facts, spacer_facts)
  pieces = stock.map(spacer => "1×{spacer.thickness.short_text()}")
  expect is_whole_or_marked(shown, if pieces.is_empty() { "none" } else { pieces.join(" + ") })

  // The spacers are the last resort: no row is empty, and neither name has a second one.
  if shown.ends_with("…") {
    expect not rows.has("") and rows[1] == "0 showing"
    expect rows[(rows.find(room[3]) else panic("it has one row")) - 2].starts_with("Stem ")
  }
}

type WordCount = Size where 1 <= it <= 30

fn named(given: Details, words: (WordCount, WordCount)) -> Details {
  Details {
    ..given,
    post: Seatpost { ..given.post, name: "Nitto ".repeat(words.0) },
    stem: Stem { ..given.stem, name: "Ritchey ".repeat(words.1) },
  }
}

test "any setup has all its details in sight, at 80 by 24 or more" (
  given: Details,
  words: (WordCount, WordCount),
  extra: (u8, u8),
) {
  set_time_limit(120s)
  check_details(named(given, words), (80 + each(0, extra.0), 24 + each(0, extra.1 % 16)))
}

test "so does a setup with the longest numbers that there are" {
  set_time_limit(120s)
  longest: Length = 2999.9
  given = Details {
    post: Seatpost { ..samples.inline_post(), length: longest, min_insertion: 2899.9 },
    stem: Stem { ..samples.square_stem(), length: longest, angle: -44.99 },
    is_flipped: true,
    slide: 3000,
    size_count: each(0, 4, 9, 16),
    top: each(0, 10.1, longest),
    rooms: [(longest, longest); 4],
    misses: (longest, longest),
  }

  check_details(named(given, (each(1, 30), each(1, 30))), (80, each(24..28)))
}
