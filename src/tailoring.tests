import random
import ./rider { Rider }
import ./samples { small_shop, upright_frame, upright_rider }
import ./setups { best_setup }
import ./units { Length }
import ./workshop { Seatpost, Stem, Workshop }

fn tailored(frame: Frame, rider: Rider, shop: Workshop) -> (Int, Int, Int, Bool)? {
  found = try tailor(Trial.new(shop, frame, rider))
  (found.change.seat, found.change.top, found.change.head, found.clears_toe)
}

// With this foot, the upright frame's toe is always clear.
fn small_footed() -> Rider { Rider { ..upright_rider(), crank_length: 0, toe_length: 0 } }

fn upright(frame: Frame, rider: Rider = small_footed()) -> (Int, Int, Int, Bool)? {
  tailored(frame, rider, small_shop([frame]))
}

test "a frame that already suits her isn't changed" {
  expect upright(upright_frame()) == (0, 0, 0, true)
}

// Only the 100 mm stem has room, and it needs a top tube from 397 to 403.
test "a tube moves by whole millimeters, and by 40 at most" {
  expect upright(Frame { ..upright_frame(), top_tube: 443 }) == (0, -40, 0, true)
  expect upright(Frame { ..upright_frame(), top_tube: 357 }) == (0, 40, 0, true)
  expect upright(Frame { ..upright_frame(), top_tube: 403.1 }) == (0, -1, 0, true)
  expect upright(Frame { ..upright_frame(), top_tube: each(443.1, 356.9) }) is none
}

// The post has room with 60 to 190 mm showing.
test "the seat tube moves until the post has room, or else nothing does" {
  expect upright(Frame { ..upright_frame(), seat_tube: 420 }) == (40, 0, 0, true)
  expect upright(Frame { ..upright_frame(), seat_tube: 630 }) == (-40, 0, 0, true)
  expect upright(Frame { ..upright_frame(), seat_tube: each(419, 631) }) is none
}

// The hands are 5 mm from one stack or the next, and have to be within 3.
test "of two equal changes, the longer head tube is taken" {
  expect upright(Frame { ..upright_frame(), head_tube: 143 }) == (0, 0, 2, true)
}

// The stack has to be 10 mm short of the tallest, and the hands within 3.
test "tailoring doesn't count the top spacer as room" {
  frame = upright_frame()
  shop =
    Workshop.new([frame], small_shop([]).stems, [samples.spacers_of_10(3)], [samples.inline_post()])
  expect tailored(frame, small_footed(), shop) == (0, 0, 0, true)
  expect tailored(frame, small_footed(), shop.with_top_spacer(10)) == (0, 0, 7, true)
}

test "a tube stays a valid length" {
  short_head = Frame { ..upright_frame(), head_tube: 5, fork_length: 530 }
  expect upright(short_head) == (0, 0, -4, true)
  expect upright(Frame { ..short_head, head_tube: 4, fork_length: 531 }) is none

  short_top = Frame { ..upright_frame(), top_tube: 110 }
  near = Rider { ..small_footed(), hand_reach: 197 }
  expect upright(short_top, near) is some((0, -10, 0, _))
  expect upright(short_top, Rider { ..near, hand_reach: 196 }) is none

  long_top = Frame { ..upright_frame(), top_tube: 2990 }
  far = Rider { ..small_footed(), hand_reach: 3000, bar_reach: -103 }
  expect upright(long_top, far) == (0, 10, 0, true)
  expect upright(long_top, Rider { ..far, bar_reach: -104 }) is none
}

// The model follows the rule for tailoring in README.md and NOTES.md. It tries whole frames, all
// three tubes at once, and judges each as the list would.
fn model(shop: Workshop, frame: Frame, rider: Rider) -> (Int, Int, Int, Bool)? {
  var room_only: (Int, Int, Int, Bool)? = none
  for total in 0..=120 {
    for top in reverse -40..41 {
      for head in reverse -40..41 {
        rest = total - top.abs() - head.abs()
        if not (0 <= rest <= 40) { continue }
        for seat in [rest, -rest] {
          tried = Frame {
            ..frame,
            seat_tube: frame.seat_tube + Mm(seat),
            top_tube: frame.top_tube + Mm(top),
            head_tube: frame.head_tube + Mm(head),
          }

          trial = Trial.new(shop, tried, rider)
          is_clear = toe.clearance(trial.skeleton, rider) >= 5
          if room_only is not none and not is_clear { continue }
          if best_setup(trial) is some(best) and best.room() >= 10 {
            if is_clear { return (seat, top, head, true) }
            room_only = (seat, top, head, false)
          }
        }
      }
    }
  }

  room_only
}

// Returns what both say of the road frame, for a rider who's drawn from this seed.
fn check_against_model(seed: Int) -> (Int, Int, Int, Bool)? {
  // A post that hardly moves makes the seat tube matter, and keeps the model quick.
  post = Seatpost { ..samples.inline_post(), setback: 20, length: 270, min_extension: 145 }
  lengths: List<PositiveLength> = [80, 100, 110]
  stems = lengths.map(length => Stem { ..samples.square_stem(), length, angle: -6 })
  frame = samples.road_frame()
  shop = Workshop.new([frame], stems, [samples.spacers_of_10(3)], [post])

  var rng = random.new(seed)
  rider = Rider {
    ..upright_rider(),
    saddle_height: Length(670 + rng.below(50)),
    saddle_setback: 210,
    hand_height: Length(610 + rng.below(60)),
    hand_reach: Length(430 + rng.below(80)),
    hand_tolerance: Length(1 + rng.below(6)),
    toe_length: Length(50 + rng.below(40)),
  }

  expected = model(shop, frame, rider)
  expect tailored(frame, rider, shop) == expected
  expected
}

test "tailoring agrees with a model that tries whole frames" {
  set_time_limit(120s)
  answers = List.filled_by(7, seed => check_against_model(seed))

  // The riders have to meet each kind of answer, or the comparison would show little.
  expect answers.has(none)
  expect answers.any(answer => answer is some((_, _, _, true)))
  expect answers.any(answer => answer is some((_, _, _, false)))
}
