import ./rider { Rider }
import ./samples { road_frame, spacers_of_10, square_stem, upright_frame, upright_rider }
import ./spacers { Count, Spacer }
import ./units { Length, PositiveLength, StemAngle }
import ./workshop { Frame, Stem, Workshop }

// Returns the height of the spacers in each workable setting, and whether its stem is flipped.
fn settings(
  rider: Rider,
  stem: Stem = square_stem(),
  frame: Frame = upright_frame(),
  spacer_count: Count = 9,
) -> List<(Length, Bool)> {
  shop = Workshop.new([frame], [stem], [spacers_of_10(spacer_count)], [])
  workable_settings(Trial.new(shop, frame, rider))
    .map(setting => (shop.stacks[setting.stack].height, setting.is_flipped))
}

test "only the closest stack is offered, and a square stem isn't flipped" {
  expect settings(Rider { ..upright_rider(), hand_tolerance: each(3, 10, 3000) }) == [(20, false)]
}

test "each way up has its own closest stack" {
  stem = Stem { ..square_stem(), angle: 6 }
  expect settings(Rider { ..upright_rider(), hand_tolerance: 30 }, stem)
    == [(10, false), (30, true)]
}

// Both misses are shown as 30.5, but 30 mm is closer by 0.03.
test "the closest stack is chosen before the misses are rounded" {
  rider = Rider { ..upright_rider(), hand_height: 660.1, hand_reach: 530, hand_tolerance: 40 }
  expect settings(rider) == [(30, false)]
}

type Thin = Int where 1 <= it <= 12

// With no spacers, the hands are 635 mm up. The stacks aren't listed in order of height.
test "whatever the spacers, the stack is the closest, or the lower of two" (a: Thin, b: Thin) {
  frame = Frame { ..upright_frame(), spacer_limit: 20 }
  stock = [a, b].map(mm => Spacer { thickness: PositiveLength(2 * mm), count: 2 })
  shop = Workshop.new([frame, upright_frame()], [square_stem()], stock, [])
  heights = [0, a, b, 2 * a, a + b, 2 * b, 2 * a + b, a + 2 * b, 2 * a + 2 * b]
    .map(half => 2 * half)
    .filter(height => height <= 20)
    .sorted()

  for wanted in -2..=24 {
    rider = Rider { ..upright_rider(), hand_height: Length(635 + wanted), hand_tolerance: 30 }
    [offered] = workable_settings(Trial.new(shop, frame, rider)) else panic("there's one setting")
    expect shop.stacks[offered.stack].height.units / 10
      == heights.min_by(height => (height - wanted).abs())
  }
}

test "a height between two whole numbers of spacers can't be reached" {
  expect settings(Rider { ..upright_rider(), hand_height: 660 }) == []
}

test "spacers stop at the frame's limit" {
  expect settings(Rider { ..upright_rider(), hand_height: 675 }) == [(40, false)]
  expect settings(Rider { ..upright_rider(), hand_height: 685 }) == []
}

test "spacers stop where the stock runs out" {
  expect settings(upright_rider(), spacer_count: 2) == [(20, false)]
  expect settings(upright_rider(), spacer_count: 1) == []
}

test "a stem is turned over only if it's listed as one that flips" {
  stem = Stem { ..square_stem(), angle: -30 }
  rider = Rider { ..upright_rider(), hand_reach: 486.6, hand_height: 705 }
  expect settings(rider, stem) == [(20, true)]
  expect settings(rider, Stem { ..stem, flips: false }) == []
}

test "the bar's own reach and rise move the hands" {
  rider = Rider { ..upright_rider(), hand_reach: 580, bar_reach: 80, bar_rise: 10 }
  expect settings(rider) == [(10, false)]
}

// By hand: 55 mm up the steerer from (378.9, 560.8) is (362.8, 613.4).
test "a -17° stem is level on a 73° head tube" {
  rider = Rider { ..upright_rider(), hand_reach: 462.8, hand_height: 613.4, hand_tolerance: 0.1 }
  expect settings(rider, Stem { ..square_stem(), angle: -17 }, road_frame()) == [(20, false)]
}

// Returns the room of a 100 mm stem, if the only others are of 80 and 130 mm at `other_angle`.
fn stem_room(
  angle: StemAngle,
  is_flipped: Bool,
  other_angle: StemAngle,
  other_flips: Bool,
) -> Room {
  other = Stem { ..square_stem(), angle: other_angle, flips: other_flips }
  stems: List<Stem> = [
    Stem { ..other, length: 130 },
    Stem { ..square_stem(), angle },
    Stem { ..other, length: 80 },
  ]
  shop = Workshop.new([upright_frame()], stems, [], [])
  trial = Trial.new(shop, shop.frames[0], upright_rider())
  rate(trial, Setting { stem: 1, is_flipped, stack: 0 }).reach
}

const both_stems = Room { less: 20, more: 30 }
const neither_stem = Room { less: 0, more: 0 }

test "another stem counts as room up to exactly 2° away, on either side" {
  expect stem_room(-6, false, each(-8, -6, -4), each(false, true)) == both_stems
  expect stem_room(-6, false, each(-8.01, -3.99, -45, 45), each(false, true)) == neither_stem
}

test "another stem counts the other way up only if it may be flipped" {
  expect stem_room(-6, false, each(4, 8), true) == both_stems
  expect stem_room(-6, false, each(4, 8), false) == neither_stem
  expect stem_room(-6, false, each(3.99, 8.01), true) == neither_stem
}

test "a flipped stem's room goes by the opposite of its listed angle" {
  expect stem_room(-6, true, 6, false) == both_stems
  expect stem_room(-6, true, -6, true) == both_stems
  expect stem_room(-6, true, -6, false) == neither_stem
}
