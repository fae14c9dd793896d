import random
import ./load
import ./rating { Rating }
import ./saddle
import ./samples
import ./setups { all_setups }
import ./shortlist { closest_frames, frames_that_fit }
import ./spacers { Spacer, Stack }
import ./toe
import ./units { Length, Mm }

with Fs, Disk = samples.example_disk()

// A stack's position depends on the other frames' limits, so this has the stack itself.
data Shown { seat: saddle.Setting, stem: (Size, Bool), stack: Stack, ratings: (Rating, Rating) }

fn shown(shop: Workshop, setup: Setup) -> Shown {
  Shown {
    seat: setup.saddle,
    stem: (setup.bars.stem, setup.bars.is_flipped),
    stack: shop.stacks[setup.bars.stack],
    ratings: (setup.saddle_rating, setup.bars_rating),
  }
}

data Answers { best: Shown?, setups: List<Shown>, miss: Miss? }

// The answers for the workshop's last frame.
fn listed_answers(shop: Workshop, rider: Rider) -> Answers {
  last = shop.frames.size - 1
  setups = all_setups(Trial.new(shop, shop.frames[last], rider)).map(setup => shown(shop, setup))
  if frames_that_fit(shop, rider).first_where(fit => fit.frame_index == last) is some(fit) {
    return Answers { best: shown(shop, fit.best), setups, miss: none }
  }

  misfit =
    closest_frames(shop, rider).first_where(row => row.frame_index == last) else panic("it's there")
  Answers { best: none, setups, miss: misfit.miss }
}

fn draft_answers(shop: Workshop, frame: Frame, rider: Rider) -> Answers {
  var draft = Draft.new(Frozen.of(shop), shop.frames[0], rider, :frames)
  draft.change_form(form => form.fill(frame))
  draft.open()
  results = draft.results else panic("it's a valid frame")
  setups = if draft.opened is some(opened) {
    opened.setups.value.map(setup => shown(opened.shop.value, setup))
  } else {
    []
  }

  match results.verdict {
    :fits(best) => Answers { best: shown(results.shop.value, best), setups, miss: none }
    :misses(miss) => Answers { best: none, setups, miss }
  }
}

test "a draft has a past frame's answers, before and after it's saved" {
  example = load.read_workshop("shop")
  stock: List<Spacer> = [Spacer { thickness: 3, count: 9 }, samples.spacers_of_10(8)]
  top: Length = each(0, 3, 10)
  var rng = random.new(1), fit_count = 0
  for _ in 0..100 {
    // The draft's spacer limit is as often above the past frame's as below it.
    past = Frame { ..example.frames[0], spacer_limit: Length(rng.below(100)) }
    frame = Frame { ..example.frames[rng.below(12)], spacer_limit: Length(rng.below(100)) }
    rider = Rider {
      ..samples.upright_rider(),
      saddle_height: 720,
      saddle_setback: 210,
      hand_height: Length(620 + rng.below(80)),
      hand_reach: Length(440 + rng.below(50)),
      hand_tolerance: 8,
    }

    with_both = Workshop.new([past, frame], example.stems, stock, example.seatposts)
    expected = listed_answers(with_both.with_top_spacer(top), rider)
    shop = Workshop.new([past], example.stems, stock, example.seatposts).with_top_spacer(top)
    expect draft_answers(shop, frame, rider) == expected
    expect listed_answers(shop.with_frames([past], [frame]), rider) == expected
    if expected.best is not none { fit_count += 1 }
  }

  // Both answers have to be common, or the comparison would show little.
  expect 25 < fit_count < 75
}

fn check_tailoring(frame: Frame, rider: Rider) {
  var draft = Draft.new(Frozen.of(samples.small_shop([frame])), frame, rider, :frames)
  draft.tailor()
  results = draft.results else panic("it's still a valid frame")
  if draft.tailored is :changed(found) {
    expect results.frame == tailoring.changed(frame, found.change)
    expect results.verdict is :fits(best) and best.room() >= 10
    expect found.clears_toe == (toe.clearance(results.trial().skeleton, rider) >= 5)
  } else {
    expect draft.tailored is :no_room and results.frame == frame
  }
}

// The tolerances are the widest there are, so that the search gets past the saddle.
test "any frame can be tailored" (frame: Frame) {
  set_time_limit(120s)
  rider = Rider { ..samples.upright_rider(), saddle_tolerance: 3000, hand_tolerance: 3000 }
  check_tailoring(Frame { ..frame, post_diameter: 27.2 }, rider)
}

// Each tube is off by up to 38.4 mm, so most of these can be given the room.
test "a tailored draft has what's reported" (off: (i8, i8, i8), toe_length: u8) {
  set_time_limit(120s)
  start = samples.upright_frame()
  frame = Frame {
    ..start,
    seat_tube: start.seat_tube + Mm.units(3 * Int(off.0)),
    top_tube: start.top_tube + Mm.units(3 * Int(off.1)),
    head_tube: start.head_tube + Mm.units(3 * Int(off.2)),
    wheel_radius: 200,
  }

  check_tailoring(frame, Rider { ..samples.upright_rider(), toe_length: Length(toe_length) })
}
