// The ways to set up one frame for a rider.
import ./bars
import ./rating { Rating, Room }
import ./saddle
import ./trial { Trial }
import ./units { Distance, Mm }

pub data Setup {
  saddle: saddle.Setting,
  bars: bars.Setting,
  saddle_rating: Rating,
  bars_rating: Rating,
}

// Whether the setup can be built from the workshop's parts, and meets both tolerances.
pub spec fn is_workable(trial: Trial, setup: Setup) -> Bool {
  saddle.is_workable(trial, setup.saddle) and bars.is_workable(trial, setup.bars)
}

pub spec fn can_fit(trial: Trial) -> Bool {
  (any setting: saddle.Setting { saddle.is_workable(trial, setting) })
    and (any setting: bars.Setting { bars.is_workable(trial, setting) })
}

// Whether the setup's ratings are those of its own settings.
pub spec fn is_rated(trial: Trial, setup: Setup) -> Bool {
  saddle.is_allowed(trial, setup.saddle)
    and bars.is_allowed(trial, setup.bars)
    and setup.saddle_rating == saddle.rate(trial, setup.saddle)
    and setup.bars_rating == bars.rate(trial, setup.bars)
}

// Whether the builder is offered this setup. Of a post's workable settings, only one is offered,
// and the same goes for a stem that's one way up.
pub spec fn is_offered(trial: Trial, setup: Setup) -> Bool {
  saddle.workable_settings(trial).has(setup.saddle)
    and bars.workable_settings(trial).has(setup.bars)
    and is_rated(trial, setup)
}

fn Setup.new(trial: Trial, seat: saddle.Setting, front: bars.Setting) -> Setup {
  proved require saddle.is_allowed(trial, seat) and bars.is_allowed(trial, front)
  claim result.saddle == seat and result.bars == front and is_rated(trial, result)

  Setup {
    saddle: seat,
    bars: front,
    saddle_rating: saddle.rate(trial, seat),
    bars_rating: bars.rate(trial, front),
  }
}

// How far all four adjustments can still go, in both directions.
pub fn Setup.room(self) -> Distance {
  spec rooms = [
    @saddle_rating.height,
    @saddle_rating.reach,
    @bars_rating.height,
    @bars_rating.reach,
  ]
  claim every room in rooms { room.allows(-result.units) and room.allows(result.units) }
  claim any room in rooms { room.less == result or room.more == result }

  min(@saddle_rating.room(), @bars_rating.room())
}

spec fn least_room(rating: Rating) -> Int {
  min(
    min(rating.height.less.units, rating.height.more.units),
    min(rating.reach.less.units, rating.reach.more.units),
  )
}

spec fn at_an_end(room: Room) -> Int {
  if room.less == 0 or room.more == 0 { 1 } else { 0 }
}

// The order that NOTES.md gives, stated apart from the code that ranks. Lower comes first.
pub spec fn standing(setup: Setup) -> (Int, Int, Int, Int) {
  (seat, front) = (setup.saddle_rating, setup.bars_rating)
  (
    at_an_end(seat.height)
      + at_an_end(seat.reach)
      + at_an_end(front.height)
      + at_an_end(front.reach),
    -min(least_room(seat), least_room(front)),
    -(least_room(seat) + least_room(front)),
    seat.miss.units + front.miss.units,
  )
}

// Lower is better. Improving either half's own rank always improves this, which `best_setup`
// relies on.
pub fn Setup.rank(self) -> (Int, Mm, Mm, Mm) {
  claim (result.0, result.1.units, result.2.units, result.3.units) == standing(self)

  (seat, front) = (@saddle_rating, @bars_rating)
  (seat.ends() + front.ends(), -@room(), -(seat.room() + front.room()), seat.miss + front.miss)
}

pub proof fn room_follows_rank(better: Setup, worse: Setup) {
  require better.rank() <= worse.rank()
  claim better.room() >= worse.room()
}

// Returns the workable setups, with the best first.
pub fn all_setups(trial: Trial) -> List<Setup> {
  claim every setup in result { is_workable(trial, setup) and is_offered(trial, setup) }
  claim if can_fit(trial) { not result.is_empty() }
  claim every setup: Setup {
    if is_offered(trial, setup) { result.has(setup) }
  }

  // Every post that can work is there with every stem that can, each way up that it can.
  claim every seat: saddle.Setting {
    every front: bars.Setting {
      if saddle.is_workable(trial, seat) and bars.is_workable(trial, front) {
        any setup in result {
          setup.saddle.post == seat.post and bars.is_same_stem(setup.bars, front)
        }
      }
    }
  }

  // Each post is at its closest setting, and each stem is on its closest stack and no other.
  claim every setup in result { saddle.is_chosen(trial, setup.saddle) }
  claim every setup in result { bars.is_chosen(trial, setup.bars) }
  claim every a in result {
    every b in result {
      if bars.is_same_stem(a.bars, b.bars) { a.bars == b.bars }
    }
  }

  // No setup comes before one that has more room, or stands higher.
  claim every i in 1..result.size { result[i - 1].room() >= result[i].room() }
  claim every i in 1..result.size { standing(result[i - 1]) <= standing(result[i]) }

  setups = pairings(trial, saddle.workable_settings(trial), bars.workable_settings(trial))
  prove every setup: Setup {
    if is_offered(trial, setup) { setups.has(setup) }
  } by {
    prove has_pairing(setups, setup.saddle, setup.bars)
  }

  ranked(setups)
}

spec fn has_pairing(setups: [Setup], seat: saddle.Setting, front: bars.Setting) -> Bool {
  any setup in setups { setup.saddle == seat and setup.bars == front }
}

fn pairings(trial: Trial, seats: [saddle.Setting], fronts: [bars.Setting]) -> List<Setup> {
  proved require every seat in seats { saddle.is_allowed(trial, seat) }
  proved require every front in fronts { bars.is_allowed(trial, front) }

  claim every setup in result {
    seats.has(setup.saddle) and fronts.has(setup.bars) and is_rated(trial, setup)
  }

  claim every seat in seats {
    every front in fronts { has_pairing(result, seat, front) }
  }

  var setups = List<Setup>()
  for seat in seats {
    for front in fronts { setups.push(Setup.new(trial, seat, front)) }
  }

  setups
}

fn ranked(take setups: List<Setup>) -> List<Setup> {
  claim is_permutation(result, old setups)
  claim every i in 1..result.size { result[i - 1].room() >= result[i].room() }
  claim every i in 1..result.size { standing(result[i - 1]) <= standing(result[i]) }

  setups.sort_by(setup => setup.rank())
  prove every i in 1..setups.size { setups[i - 1].room() >= setups[i].room() } by {
    room_follows_rank(setups[i - 1], setups[i])
  }

  setups
}

// Whether no other setup of this frame has more room, or stands higher.
pub spec fn is_best(trial: Trial, best: Setup) -> Bool {
  is_offered(trial, best) and every other: Setup {
    if is_offered(trial, other) {
      best.room() >= other.room() and standing(best) <= standing(other)
    }
  }
}

// Whether the best setup has this many millimeters of room, which it does if each half can.
//
// Tailoring asks the saddle, the bars and the toe each for a number of millimeters, and doesn't
// build whole setups. The claims over `every mm: u8`, here and in those modules, show that it gets
// the answer that the screen would give, for whatever number it wants. That's a u8 only because
// `Mm(mm)` would overflow for the largest Ints, and 255 is far more than tailoring asks for.
pub spec fn offers_room(trial: Trial, mm: Int) -> Bool {
  saddle.offers_room(trial, mm) and bars.offers_room(trial, mm)
}

// Returns the first of `all_setups`, without trying every pair of a saddle and a bar setting.
pub fn best_setup(trial: Trial) -> Setup? {
  claim (result is not none) == can_fit(trial)
  claim if result is some(best) { is_workable(trial, best) and is_best(trial, best) }
  claim every mm: u8 {
    (result is some(best) and best.room() >= Mm(mm)) == offers_room(trial, mm)
  }

  seats = saddle.workable_settings(trial)
  seat = try seats.min_by(setting => saddle.rate(trial, setting).rank())
  fronts = bars.workable_settings(trial)
  front = try fronts.min_by(setting => bars.rate(trial, setting).rank())
  best = Setup.new(trial, seat, front)
  prove every other: Setup {
    if is_offered(trial, other) {
      best.room() >= other.room() and standing(best) <= standing(other)
    }
  } by {
    prove seats.has(other.saddle) and fronts.has(other.bars)

    // Each half of the best setup ranks at least as well as the other's.
    prove best.saddle_rating.rank() <= other.saddle_rating.rank()
    prove best.bars_rating.rank() <= other.bars_rating.rank()
  }

  prove every other in seats {
    best.saddle_rating.room() >= saddle.rate(trial, other).room()
  }

  prove every other in fronts { best.bars_rating.room() >= bars.rate(trial, other).room() }
  prove every mm: u8 {
    saddle.offers_room(trial, mm) == (best.saddle_rating.room() >= Mm(mm))
  }

  prove every mm: u8 {
    bars.offers_room(trial, mm) == (best.bars_rating.room() >= Mm(mm))
  }

  best
}

// How close a frame can get to each point, whatever the tolerances. It's none if there's no part to
// try.
pub data Miss { saddle: Mm?, hands: Mm? }

pub fn closest_miss(trial: Trial) -> Miss {
  Miss { saddle: saddle.smallest_miss(trial), hands: bars.smallest_miss(trial) }
}
