import ./bars
import ./program { Screen }
import ./rating { Rating }
import ./saddle
import ./samples
import ./spacers { Spacer }
import ./units { Length }
import ./workshop { Frame, Seatpost, Stem }

test slide_text {
  -1 => "1 back"
  0  => "centered"
  1  => "1 forward"
}

test "a stack names each size that it uses, and how many" {
  stock: List<Spacer> = [
    samples.spacers_of_10(4),
    Spacer { thickness: 5, count: 2 },
    Spacer { thickness: 2.5, count: 1 },
  ]
  shop = Workshop.new([], [], stock, [])
  expect stack_text(shop, Stack { height: 42.5, counts: [4, 0, 1] }) == "4×10 + 1×2.5"
  expect stack_text(shop, Stack { height: 0, counts: [0, 0, 0] }) == "none"
}

expect good_or_tight(0.1).color == :green and good_or_tight(0).color == :yellow

type SizeCount = Size where it <= 16
type Slide = Int where -3000 <= it <= 3000

// All that goes into a setup's details. The stack has one spacer of each size.
data Details {
  post: Seatpost,
  stem: Stem,
  is_flipped: Bool,
  slide: Slide,
  size_count: SizeCount,
  top: Length,
  rooms: [(Length, Length); 4],
  misses: (Length, Length),
}

// The rows of the panel of details. No search would find such a setup, so this draws it directly.
fn details_rows(given: Details, stock: List<Spacer>, size: (Int, Int)) -> List<Text> {
  frame = Frame { ..samples.road_frame(), spacer_limit: stock.sum(spacer => spacer.thickness) }

  // The spare row comes first, so it's the one that goes on top even if another has its thickness.
  spare: List<Spacer> = if given.top > 0 { [Spacer { thickness: given.top, count: 1 }] } else { [] }
  shop = Workshop.new([frame], [given.stem], spare + stock, [given.post]).with_top_spacer(given.top)
  stack = shop.stacks.find_max_by(built => built.height) else panic("there's a stack")
  rooms = given.rooms.map(((less, more)) => Room { less, more })
  setup = Setup {
    saddle: saddle.Setting { post: 0, extension: 0, slide: given.slide },
    bars: bars.Setting { stem: 0, is_flipped: given.is_flipped, stack },
    saddle_rating: Rating { height: rooms[0], reach: rooms[1], miss: given.misses.0 },
    bars_rating: Rating { height: rooms[2], reach: rooms[3], miss: given.misses.1 },
  }

  var session = ui.Session.new(size)
  cells = session.render((edit provider) => with ui.View = edit provider {
    _ = show("Road", Trial.new(shop, frame, samples.upright_rider()), [setup], 0)
    ui.key_help()
    _ = is_back_pressed()
  })

  screen = Screen { cells }

  // However wide the details are, they leave room for the line about the toe.
  expect screen.contains(toe_line(Trial.new(shop, frame, samples.upright_rider())).0)
  screen.rows(:right)
}

// Returns the text between these two, which both have to be there.
fn between(text: Str, before: Str, after: Str) -> Text {
  (_, some(rest)) = text.cut_text(before) else panic("{before} isn't in {text}")
  (inside, some(_)) = rest.cut_text(after) else panic("{after} isn't in {text}")
  inside
}

fn is_whole_or_marked(shown: Str, whole: Str) -> Bool {
  shown.ends_with("…") or shown.replace(" ", "") == whole.replace(" ", "")
}

fn check_details(given: Details, size: (Int, Int)) {
  stock = List.filled_by(given.size_count, at => Spacer { thickness: Mm.units(101 + at), count: 1 })
  rows = details_rows(given, stock, size)
  text = rows.join(" ")
  rooms = [("down", "up"), ("back", "forward"), ("down", "up"), ("shorter", "longer")]
  room = List.filled_by(4, at => {
    (less, more) = given.rooms[at]
    "room {less.short_text()} {rooms[at].0}, {more.short_text()} {rooms[at].1}"
  })

  // Each of these has to be there in full, with a name or the spacers in each gap.
  (post, stem) = (given.post, given.stem)
  saddle_facts = " 0 showing {post.length.short_text()} inside, min "
    + "{post.min_insertion.short_text()} {room[0]} Rails {slide_text(given.slide)} {room[1]} Spacers "
  spacer_facts = " {room[2]} Stem "
  stem_facts = " {stem.length.short_text()} at {stem.angle.short_text()}°"
    + "{if given.is_flipped { ", flipped" } else { "" }} {room[3]} "
    + "{if given.top > 0 { "On top {given.top.short_text()} " } else { "" }}"
    + "Off by saddle {given.misses.0}, hands {given.misses.1}"
  expect is_whole_or_marked(between(text, "Seatpost ", saddle_facts), post.name)
  expect is_whole_or_marked(between(text, spacer_facts, stem_facts), stem.name)

  shown = between(text, saddle_facts, spacer_facts)
  pieces = stock.map(spacer => "1×{spacer.thickness.short_text()}")
  expect is_whole_or_marked(shown, if pieces.is_empty() { "none" } else { pieces.join(" + ") })

  // The spacers are the last resort: no row is empty, and neither name has a second one.
  if shown.ends_with("…") {
    expect not rows.has("") and rows[1] == "0 showing"
    expect rows[(rows.find(room[3]) else panic("it has one row")) - 2].starts_with("Stem ")
  }
}

type WordCount = Size where 1 <= it <= 30

fn named(given: Details, words: (WordCount, WordCount)) -> Details {
  Details {
    ..given,
    post: Seatpost { ..given.post, name: "Nitto ".repeat(words.0) },
    stem: Stem { ..given.stem, name: "Ritchey ".repeat(words.1) },
  }
}

test "any setup has all its details in sight, at 80 by 24 or more" (
  given: Details,
  words: (WordCount, WordCount),
  extra: (u8, u8),
) {
  set_time_limit(120s)
  check_details(named(given, words), (80 + each(0, extra.0), 24 + each(0, extra.1 % 16)))
}

test "so does a setup with the longest numbers that there are" {
  set_time_limit(120s)
  longest: Length = 2999.9
  given = Details {
    post: Seatpost { ..samples.inline_post(), length: longest, min_insertion: 2899.9 },
    stem: Stem { ..samples.square_stem(), length: longest, angle: -44.99 },
    is_flipped: true,
    slide: 3000,
    size_count: each(0, 4, 9, 16),
    top: each(0, 10.1, longest),
    rooms: [(longest, longest); 4],
    misses: (longest, longest),
  }

  check_details(named(given, (each(1, 30), each(1, 30))), (80, each(24..28)))
}
