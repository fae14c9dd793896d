// Narrowing the workshop's frames to those that fit a rider.
import ./rider { Rider }
import ./setups {
  Miss, Setup, best_setup, can_fit, closest_miss, is_workable, room_follows_rank, standing,
}
import ./trial { Trial }
import ./units { Mm }
import ./workshop { Workshop }

// `frame_index` is a position in the workshop's frames.
pub data Fit { frame_index: Size, best: Setup }

spec fn is_real(shop: Workshop, rider: Rider, fit: Fit) -> Bool {
  frame = shop.frames.get(fit.frame_index) else return false
  is_workable(Trial.new(shop, frame, rider), fit.best)
}

// Returns the frames that fit, with the best first. Frames that tie stay in the workshop's order.
pub fn frames_that_fit(shop: Workshop, rider: Rider) -> List<Fit> {
  // Each frame that's listed comes with one setup that meets both tolerances.
  claim every fit in result { is_real(shop, rider, fit) }

  // That setup is the frame's best.
  claim every fit in result {
    fit.frame_index < shop.frames.size
      and best_setup(Trial.new(shop, shop.frames[fit.frame_index], rider)) == fit.best
  }

  // No frame that could fit is left out.
  claim every at, frame in shop.frames {
    if can_fit(Trial.new(shop, frame, rider)) {
      any fit in result { fit.frame_index == at }
    }
  }

  // No frame is listed twice.
  claim result.all_distinct(fit => fit.frame_index)

  // No frame comes before one that has more room to adjust.
  claim every i in 1..result.size { result[i - 1].best.room() >= result[i].best.room() }
  claim every i in 1..result.size { standing(result[i - 1].best) <= standing(result[i].best) }

  var fits = List<Fit>()
  for at, frame in shop.frames {
    invariant every fit in fits { is_real(shop, rider, fit) }
    invariant every fit in fits {
      fit.frame_index < at
        and best_setup(Trial.new(shop, shop.frames[fit.frame_index], rider)) == fit.best
    }

    invariant fits.all_distinct(fit => fit.frame_index)
    invariant every done in 0..at {
      if can_fit(Trial.new(shop, shop.frames[done], rider)) {
        any fit in fits { fit.frame_index == done }
      }
    }

    if best_setup(Trial.new(shop, frame, rider)) is some(best) {
      fits.push(Fit { frame_index: at, best })
    }
  }

  spec unsorted = fits
  sorted = ranked(fits)
  prove every fit in sorted { unsorted.has(fit) }
  sorted
}

fn ranked(take fits: List<Fit>) -> List<Fit> {
  claim is_permutation(result, old fits)
  claim every i in 1..result.size { result[i - 1].best.room() >= result[i].best.room() }
  claim every i in 1..result.size { standing(result[i - 1].best) <= standing(result[i].best) }

  fits.sort_by(fit => fit.best.rank())
  prove every i in 1..fits.size { fits[i - 1].best.room() >= fits[i].best.room() } by {
    room_follows_rank(fits[i - 1].best, fits[i].best)
  }

  fits
}

// A row of the list that's shown when no frame fits.
pub data Misfit { frame_index: Size, miss: Miss }

// Returns every frame, starting with the one that's least outside the tolerances.
pub fn closest_frames(shop: Workshop, rider: Rider) -> List<Misfit> {
  var misfits = List<Misfit>()
  for at, frame in shop.frames {
    misfits.push(Misfit { frame_index: at, miss: closest_miss(Trial.new(shop, frame, rider)) })
  }

  misfits.sort_by(misfit => misfit.rank(rider))
  misfits
}

// A frame that lacks a part goes last.
fn Misfit.rank(self, rider: Rider) -> (Bool, Mm) {
  (some(seat), some(hands)) = (@miss.saddle, @miss.hands) else return (true, 0)
  (false, max(seat - rider.saddle_tolerance, hands - rider.hand_tolerance))
}
