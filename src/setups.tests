import ./rating { Room }
import ./rider { Rider }
import ./samples { inline_post, small_shop, square_stem, upright_frame, upright_rider }
import ./units { Length }
import ./workshop { Seatpost, Stem, Workshop }

fn setups_for(rider: Rider, shop: Workshop = small_shop([upright_frame()])) -> List<Setup> {
  trial = Trial.new(shop, shop.frames[0], rider)
  setups = all_setups(trial)
  expect best_setup(trial) == setups.first()
  setups
}

test "a setup says how much adjustment is left each way" {
  rider = Rider { ..upright_rider(), saddle_setback: 5, hand_height: 647 }
  [setup] = setups_for(rider) else panic("there's one setup")
  expect setup.saddle_rating
    == Rating { height: Room { less: 100, more: 50 }, reach: Room { less: 15, more: 25 }, miss: 0 }
  expect setup.bars_rating
    == Rating { height: Room { less: 10, more: 30 }, reach: Room { less: 20, more: 30 }, miss: 2 }
  expect setup.room() == 10
}

test "spacers that aren't in stock don't count as room" {
  full = small_shop([upright_frame()])
  shop = Workshop.new(full.frames, full.stems, [samples.spacers_of_10(2)], full.seatposts)
  expect setups_for(upright_rider(), shop)[0].bars_rating.height == Room { less: 20, more: 0 }
}

test "meeting one tolerance isn't enough" {
  expect setups_for(Rider { ..upright_rider(), saddle_height: 800 }) == []
  expect setups_for(Rider { ..upright_rider(), hand_reach: 600 }) == []
}

test "spacers aren't set too low to gain room" {
  setups = setups_for(Rider { ..upright_rider(), hand_height: 675, hand_tolerance: 10 })
  expect setups.map(setup => (setup.room(), setup.bars_rating.miss)) == [(0, 0)]
}

// Adds 100 mm stems to the small shop. A clamp that's 2 mm taller raises the hands by 1 mm.
fn shop_with_clamps(heights: List<Length>) -> Workshop {
  full = small_shop([upright_frame()])
  added = heights.map(clamp_height => Stem { ..square_stem(), clamp_height })
  Workshop.new(full.frames, full.stems + added, full.spacers, full.seatposts)
}

test "room in both directions beats an exact hit at the end of the range" {
  rider = Rider { ..upright_rider(), hand_height: 675, hand_tolerance: 10 }
  setups = setups_for(rider, shop_with_clamps([66]))
  expect setups.map(setup => (setup.room(), setup.bars_rating.miss)) == [(10, 3), (0, 0)]
}

test "with equal room, the closer setup is first" {
  rider = Rider { ..upright_rider(), hand_height: 656, hand_tolerance: 11 }
  setups = setups_for(rider, shop_with_clamps([66, 22]))
  expect setups.map(setup => (setup.room(), setup.bars_rating.miss)) == [(20, 1), (10, 0), (10, 2)]
}

test "a post with room to spare beats one at its minimum insertion" {
  full = small_shop([upright_frame()])
  posts: List<Seatpost> = [Seatpost { ..inline_post(), length: 250 }, inline_post()]
  shop = Workshop.new(full.frames, full.stems, full.spacers, posts)
  expect setups_for(upright_rider(), shop).map(setup => setup.saddle.post) == [1, 0]
}

test "the room on the rails can be longer than any length that's entered" {
  rider = Rider { ..upright_rider(), saddle_setback: 2000, rail_travel: 2000 }
  expect setups_for(rider)[0].saddle_rating.reach == Room { less: 0, more: 4000 }
}

test "setups that tie stay in the files' order" {
  full = small_shop([upright_frame()])
  shop = Workshop.new(
    full.frames,
    full.stems + full.stems,
    full.spacers,
    full.seatposts + full.seatposts,
  )
  expect setups_for(upright_rider(), shop).map(setup => (setup.saddle.post, setup.bars.stem))
    == [(0, 1), (0, 4), (1, 1), (1, 4)]
}

test "a stem that ties with itself flipped stays in the order of the stacks" {
  (angle, flips) = each((6, [false, true]), (-6, [true, false]))
  full = small_shop([upright_frame()])
  stem = Stem { ..square_stem(), angle: units.StemAngle(angle) }
  shop = Workshop.new(full.frames, [stem], full.spacers, full.seatposts)
  [first, second] = setups_for(upright_rider(), shop) else panic("it works both ways up")
  expect first.rank() == second.rank() and [first.bars.is_flipped, second.bars.is_flipped] == flips
}
