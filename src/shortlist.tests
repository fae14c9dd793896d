import random
import ./bars
import ./load
import ./saddle
import ./samples { small_shop, upright_frame, upright_rider }
import ./setups { all_setups }
import ./toe
import ./units { Length, Mm }
import ./workshop { Frame }

with Fs, Disk = samples.example_disk()

fn listed(frames: List<Frame>) -> List<Size> {
  frames_that_fit(small_shop(frames), upright_rider()).map(fit => fit.frame_index)
}

test "frames that can't reach are dropped, and those with room come first" {
  too_long = Frame { ..upright_frame(), top_tube: 450 }
  no_spacers_left = Frame { ..upright_frame(), head_tube: 168 }
  shortest_stem = Frame { ..upright_frame(), top_tube: 420 }
  at_two_ends = Frame { ..shortest_stem, head_tube: 168 }
  some_room = Frame { ..upright_frame(), head_tube: 158 }
  expect listed([too_long, at_two_ends, no_spacers_left, some_room, upright_frame(), shortest_stem])
    == [4, 3, 2, 5, 1]
}

test "frames that tie stay in order" { expect listed([upright_frame(), upright_frame()]) == [0, 1] }

test "the closest frames are sorted by how far they are outside a tolerance" {
  shop = small_shop([
    Frame { ..upright_frame(), post_diameter: 31.6 },
    Frame { ..upright_frame(), top_tube: 450 },
    Frame { ..upright_frame(), seat_tube: 440 },
  ])
  expect closest_frames(shop, upright_rider()) == [
    Misfit { frame_index: 2, miss: Miss { saddle: 10, hands: 0 } },
    Misfit { frame_index: 1, miss: Miss { saddle: 0, hands: 30 } },
    Misfit { frame_index: 0, miss: Miss { saddle: none, hands: 0 } },
  ]
}

test "an empty workshop fits nobody" {
  expect listed([]) == []
  expect frames_that_fit(Workshop.new([upright_frame()], [], [], []), upright_rider()) == []
}

test "any workshop and rider can be searched" (
  frame: Frame,
  stem: workshop.Stem,
  post: workshop.Seatpost,
  rider: Rider,
) {
  shop = Workshop.new(
    [Frame { ..frame, post_diameter: post.diameter }],
    [stem],
    [samples.spacers_of_10(3)],
    [post],
  )
  _ = frames_that_fit(shop, rider)
  _ = closest_frames(shop, rider)
}

// The model is written from README.md's measurements, in floats, and tries everything.

fn model_saddle(
  frame: Frame,
  post: workshop.Seatpost,
  rider: Rider,
  extension: Int,
  slide: Int,
) -> F64 {
  angle = F64(frame.seat_angle).to_radians()
  along = F64(frame.seat_tube) + F64(extension)
  behind = along * angle.cos() + F64(post.setback) * angle.sin() - F64(slide)
  above = along * angle.sin() - F64(post.setback) * angle.cos() + F64(rider.saddle_thickness)
  (behind - F64(rider.saddle_setback)).hypot(above - F64(rider.saddle_height))
}

fn model_hands(
  frame: Frame,
  stem: workshop.Stem,
  rider: Rider,
  is_flipped: Bool,
  spacers: Mm,
) -> F64 {
  (seat, head) = (F64(frame.seat_angle).to_radians(), F64(frame.head_angle).to_radians())
  front_end = F64(frame.fork_length + frame.lower_headset + frame.head_tube)
  stack = F64(frame.bb_drop) + front_end * head.sin() - F64(frame.fork_rake) * head.cos()
  reach = F64(frame.top_tube) - stack / seat.tan()
  steerer = F64(frame.upper_headset + spacers) + F64(stem.clamp_height) / 2.0
  tilt = head - F64(if is_flipped { -stem.angle } else { stem.angle }).to_radians()
  ahead = reach - steerer * head.cos() + F64(stem.length) * tilt.sin() + F64(rider.bar_reach)
  above = stack + steerer * head.sin() + F64(stem.length) * tilt.cos() + F64(rider.bar_rise)
  (ahead - F64(rider.hand_reach)).hypot(above - F64(rider.hand_height))
}

// Returns the miss on the stem's closest stack, which is infinite if it can't go that way up.
fn model_closest_hands(
  shop: Workshop,
  frame: Frame,
  stem: workshop.Stem,
  rider: Rider,
  is_flipped: Bool,
) -> F64 {
  var hands = F64.infinity()
  if is_flipped and not stem.flips { return hands }

  // The top spacer is picked out of the box first.
  var loose = shop.spacers.flat_map(spacer => List.filled(spacer.count, spacer.thickness))
  if shop.top_spacer != 0 {
    _ = loose.remove(loose.find_where(thickness => thickness == shop.top_spacer) else return hands)
  }

  var piles: List<Mm> = [0]
  for thickness in loose { piles = piles + piles.map(pile => pile + thickness) }

  for pile in piles.filter(pile => pile <= frame.spacer_limit) {
    hands = min(hands, model_hands(frame, stem, rider, is_flipped, pile))
  }

  hands
}

// Returns by how much the frame's closest setup is outside a tolerance. It's negative if it fits.
fn model_excess(shop: Workshop, frame: Frame, rider: Rider) -> F64 {
  var saddle = F64.infinity(), hands = F64.infinity()
  for post in shop.seatposts.filter(post => post.diameter == frame.post_diameter) {
    for extension in 0..400 {
      inserted = post.length - Mm(extension)
      if Mm(extension) < post.min_extension
          or not (post.min_insertion <= inserted <= frame.seat_tube) {
        continue
      }

      for slide in -10..=10 {
        if Mm(slide.abs()) > rider.rail_travel { continue }
        saddle = min(saddle, model_saddle(frame, post, rider, extension, slide))
      }
    }
  }

  for stem in shop.stems {
    for is_flipped in [false, true] {
      hands = min(hands, model_closest_hands(shop, frame, stem, rider, is_flipped))
    }
  }

  max(saddle - F64(rider.saddle_tolerance), hands - F64(rider.hand_tolerance))
}

// Returns how much shorter and how much longer a stem can be, at about this one's fitted angle.
fn model_stem_room(shop: Workshop, own: workshop.Stem, is_flipped: Bool) -> (Mm, Mm) {
  fitted = if is_flipped { -own.angle } else { own.angle }
  mountings = shop.stems.map(stem => (stem.length, stem.angle))
    + shop.stems.filter(stem => stem.flips).map(stem => (stem.length, -stem.angle))
  lengths = mountings
    .filter(((_, angle)) => fitted - 2 <= angle <= fitted + 2)
    .map(((length, _)) => length)
    .sorted()
  (own.length - lengths[0], lengths[lengths.size - 1] - own.length)
}

// The model doesn't round to microns, so it can't judge a frame that's this close to a tolerance.
const rounding = 0.02

// Each stem that can work, each way up, is offered once with each post, on its closest stack.
fn check_stacks(shop: Workshop, frame: Frame, rider: Rider, offered: [Setup]) {
  post_count = Set.of(offered.map(setup => setup.saddle.post)).size
  for at, stem in shop.stems {
    for is_flipped in [false, true] {
      closest = model_closest_hands(shop, frame, stem, rider, is_flipped)
      excess = closest - F64(rider.hand_tolerance)
      own = offered.filter(setup => setup.bars.stem == at and setup.bars.is_flipped == is_flipped)
      expect excess.abs() < rounding or own.size == (if excess < 0.0 { post_count } else { 0 })
      for setup in own {
        height = shop.stacks[setup.bars.stack].height
        expect model_hands(frame, stem, rider, is_flipped, height) < closest + rounding
      }
    }
  }
}

// Returns how many frames fit.
fn check_against_model(shop: Workshop, rider: Rider) -> Int {
  fits = frames_that_fit(shop, rider)
  for at, frame in shop.frames {
    excess = model_excess(shop, frame, rider)
    fit = fits.first_where(fit => fit.frame_index == at)
    expect excess.abs() < rounding
      or fits.count(each_fit => each_fit.frame_index == at) == (if excess < 0.0 { 1 } else { 0 })

    setups = all_setups(Trial.new(shop, frame, rider))
    expect setups.first() == fit?.best
    expect Set.of(setups.map(setup => (setup.saddle.post, setup.bars))).size == setups.size
    check_stacks(shop, frame, rider, setups)
    for setup in setups {
      (seat, front) = (setup.saddle, setup.bars)
      saddle = model_saddle(frame, shop.seatposts[seat.post], rider, seat.extension, seat.slide)
      hands = model_hands(
        frame,
        shop.stems[front.stem],
        rider,
        front.is_flipped,
        shop.stacks[front.stack].height,
      )
      expect -rounding < F64(setup.saddle_rating.miss) - saddle < 0.1 + rounding
      expect -rounding < F64(setup.bars_rating.miss) - hands < 0.1 + rounding
      expect (setup.bars_rating.reach.less, setup.bars_rating.reach.more)
        == model_stem_room(shop, shop.stems[front.stem], front.is_flipped)
    }
  }

  fits.size
}

test "the list agrees with a model, for riders from short to tall" {
  set_time_limit(120s)
  shop = load.read_workshop("shop").with_top_spacer(each(0, 2.5, 5, 10))
  var rng = random.new(1), fit_count = 0
  for _ in 0..150 {
    size = rng.below(220)
    rider = Rider {
      ..upright_rider(),
      saddle_height: Length(590 + size),
      saddle_setback: Length(165 + size / 3 + rng.below(40)),
      saddle_tolerance: Length(1 + rng.below(8)),
      hand_height: Length(540 + size / 2 + rng.below(80)),
      hand_reach: Length(480 + size / 3 + rng.below(60)),
      hand_tolerance: Length(1 + rng.below(15)),
      rail_travel: Length(rng.below(11)),
      bar_reach: 70,
      bar_rise: 5,
    }

    fit_count += check_against_model(shop, rider)
  }

  // Both answers have to be common, or the comparison would show little.
  expect 150 < fit_count < 1200
}

fn model_toe_gap(frame: Frame, rider: Rider) -> F64 {
  (seat, head) = (F64(frame.seat_angle).to_radians(), F64(frame.head_angle).to_radians())
  front_end = F64(frame.fork_length + frame.lower_headset + frame.head_tube)
  stack = F64(frame.bb_drop) + front_end * head.sin() - F64(frame.fork_rake) * head.cos()
  reach = F64(frame.top_tube) - stack / seat.tan()
  axle = reach + front_end * head.cos() + F64(frame.fork_rake) * head.sin()
  (axle - F64(rider.toe_length)).hypot(F64(frame.bb_drop))
    - F64(rider.crank_length + frame.wheel_radius)
}

// Rounding grows with size, and here a tube can be 3 m long and lean at 30°.
const widest_rounding = 0.05

fn is_close(microns: Int, mm: F64) -> Bool { (F64(microns) / 1000.0 - mm).abs() < widest_rounding }

// The proofs take these positions for granted, so this tries them on every kind of number.
test "the saddle, the hands and the toe are where the model has them" (
  frame: Frame,
  stem: workshop.Stem,
  post: workshop.Seatpost,
  rider: Rider,
  seat: (u8, i8),
  is_flipped: Bool,
) {
  shop =
    Workshop.new([frame], [stem], [samples.spacers_of_10(3)], [post]).with_top_spacer(each(0, 10))
  trial = Trial.new(shop, frame, rider)
  (extension, slide) = (Int(seat.0), Int(seat.1))
  saddle_top = saddle.position(trial, saddle.Setting { post: 0, extension, slide })
  expect is_close(
    saddle_top.squared_distance(rider.saddle()).isqrt(),
    model_saddle(frame, post, rider, extension, slide),
  )

  for stack, spacers in shop.stacks {
    hands = bars.position(trial, bars.Setting { stem: 0, is_flipped, stack })
    expect is_close(
      hands.squared_distance(rider.hands()).isqrt(),
      model_hands(frame, stem, rider, is_flipped, spacers.height),
    )
  }

  // A gap that's called clear is at least 0.1 mm, which is more than rounding can add.
  understated = model_toe_gap(frame, rider) - F64(toe.clearance(trial.skeleton, rider))
  expect -widest_rounding < understated < 0.1 + widest_rounding
}

test "how close each frame gets agrees with the model" {
  shop = load.read_workshop("shop").with_top_spacer(each(0, 2.5, 10))
  rider = Rider {
    ..upright_rider(),
    saddle_height: each(500, 700, 1000),
    saddle_setback: 205,
    saddle_tolerance: each(0, 60),
    hand_height: 620,
    hand_reach: each(300, 470),
    rail_travel: 10,
  }

  misfits = closest_frames(shop, rider)
  expect misfits.map(misfit => misfit.frame_index).sorted()
    == List.filled_by(shop.frames.size, at => at)

  var previous = -F64.infinity()
  for misfit in misfits {
    miss = misfit.miss
    (some(seat), some(hands)) = (miss.saddle, miss.hands) else panic("each frame has parts")
    excess = F64(max(seat - rider.saddle_tolerance, hands - rider.hand_tolerance))
    expect -rounding
      < excess - model_excess(shop, shop.frames[misfit.frame_index], rider)
      < 0.1 + rounding
    expect excess >= previous
    previous = excess
  }
}
