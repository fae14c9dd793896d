// Narrowing the workshop's frames to those that fit a rider.
import ./rider { Rider }
import ./setups { Setup, best_setup, can_fit, is_workable, room_follows_rank }
import ./trial { Trial }
import ./workshop { Workshop }

// `frame` is a position in the workshop's list.
pub data Fit { frame: Size, best: Setup }

spec fn is_real(shop: Workshop, rider: Rider, fit: Fit) -> Bool {
  frame = shop.frames.get(fit.frame) else return false
  is_workable(Trial.new(shop, frame, rider), fit.best)
}

// Returns the frames that fit, with the best first. Frames that tie stay in the workshop's order.
pub fn frames_that_fit(shop: Workshop, rider: Rider) -> List<Fit> {
  // Each frame that's listed comes with one setup that meets both tolerances.
  claim every fit in result { is_real(shop, rider, fit) }

  // No frame that could fit is left out.
  claim every at, frame in shop.frames {
    if can_fit(Trial.new(shop, frame, rider)) {
      any fit in result { fit.frame == at }
    }
  }

  // No frame comes before one that has more room to adjust.
  claim every i in 1..result.size { result[i - 1].best.room() >= result[i].best.room() }

  var fits = List<Fit>()
  for at, frame in shop.frames {
    invariant every fit in fits { is_real(shop, rider, fit) }
    invariant every done in 0..at {
      if can_fit(Trial.new(shop, shop.frames[done], rider)) {
        any fit in fits { fit.frame == done }
      }
    }

    if best_setup(Trial.new(shop, frame, rider)) is some(best) {
      fits.push(Fit { frame: at, best })
    }
  }

  fits.sort_by(fit => fit.best.rank())
  prove every i in 1..fits.size { fits[i - 1].best.room() >= fits[i].best.room() } by {
    room_follows_rank(fits[i - 1].best, fits[i].best)
  }

  fits
}
