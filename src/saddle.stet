// Putting the saddle in place, with a seatpost.
import ./geometry {
  Point, Skeleton, is_rounded_up, is_within, microns, microns_per_mm, nearer_across, nearest_mm,
  squared_span,
}
import ./rating { Rating, Room }
import ./rider { Rider }
import ./trial { Trial }
import ./units { Distance, Mm }
import ./workshop { Frame, Seatpost }

// `post` is a position in the workshop's list. `extension` is how much of the post shows, and
// `slide` is how far forward the saddle is on its rails. Both are whole millimeters.
pub data Setting { post: Size, extension: Int, slide: Int }

// Whether the setting can be built, and is safe to ride. A length's units are tenths.
pub spec fn is_allowed(trial: Trial, setting: Setting) -> Bool {
  post = trial.shop.seatposts.get(setting.post) else return false
  frame = trial.skeleton.frame
  inserted = post.length.units - 10 * setting.extension
  post.diameter == frame.post_diameter
    and post.min_insertion.units <= inserted <= frame.seat_tube.units
    and 10 * setting.extension >= post.min_extension.units
    and -trial.rider.rail_travel.units <= 10 * setting.slide <= trial.rider.rail_travel.units
}

pub spec fn is_workable(trial: Trial, setting: Setting) -> Bool {
  is_allowed(trial, setting)
    and is_within(position(trial, setting), trial.rider.saddle(), trial.rider.saddle_tolerance)
}

// Whether it's the one setting of its post that's offered: the closest that's allowed. Of those
// that are equally close, that's the lowest, and then the farthest forward.
pub spec fn is_chosen(trial: Trial, setting: Setting) -> Bool {
  is_allowed(trial, setting) and every other: Setting {
    if other.post == setting.post and is_allowed(trial, other) {
      exact_rank(trial, setting) <= exact_rank(trial, other)
    }
  }
}

spec fn exact_rank(trial: Trial, setting: Setting) -> (Int, Int, Int) {
  (exact_squared_miss(trial, setting), setting.extension, -setting.slide)
}

// Whether the post and the rails can each go this many millimeters both ways.
pub spec fn can_move(trial: Trial, setting: Setting, mm: Int) -> Bool {
  post = trial.shop.seatposts.get(setting.post) else return false
  (low, high) = (10 * (setting.extension - mm), 10 * (setting.extension + mm))
  low >= post.min_extension.units
    and post.length.units - low <= trial.skeleton.frame.seat_tube.units
    and post.length.units - high >= post.min_insertion.units
    and 10 * (setting.slide - mm) >= -trial.rider.rail_travel.units
    and 10 * (setting.slide + mm) <= trial.rider.rail_travel.units
}

// Whether a setting that's offered has this many millimeters of room. `setups.offers_room` says why
// the claims about room range over `every mm: u8`.
pub spec fn offers_room(trial: Trial, mm: Int) -> Bool {
  opaque
  any setting: Setting {
    is_workable(trial, setting) and is_chosen(trial, setting) and can_move(trial, setting, mm)
  }
}

// The point on the seat tube's axis that's this many millimeters above the tube's top.
pub fn post_top(skeleton: Skeleton, extension: Int) -> Point {
  distance = microns(skeleton.frame.seat_tube) + extension * microns_per_mm
  geometry.bottom_bracket.moved(skeleton.seat_axis, distance)
}

// Where the saddle's top is, above the middle of its rails. The rails are level.
pub fn position(trial: Trial, setting: Setting) -> Point {
  setback = microns(trial.shop.seatposts[setting.post].setback)
  rearward = trial.skeleton.seat_axis.turned()
  clamp = post_top(trial.skeleton, setting.extension).moved(rearward, setback)
  Point {
    x: clamp.x + setting.slide * microns_per_mm,
    y: clamp.y + microns(trial.rider.saddle_thickness),
  }
}

// A post stops going down when its head meets the frame, or its end meets the bottom bracket.
fn lowest_extension(frame: Frame, post: Seatpost) -> Int {
  max(post.min_extension.units, post.length.units - frame.seat_tube.units).ceil_div(10)
}

fn highest_extension(post: Seatpost) -> Int { (post.length.units - post.min_insertion.units) / 10 }

fn longest_slide(rider: Rider) -> Int { rider.rail_travel.units / 10 }

// The square of the distance from where the rider wants the saddle.
fn squared_miss(trial: Trial, setting: Setting) -> Int {
  claim result == exact_squared_miss(trial, setting)

  position(trial, setting).squared_distance(trial.rider.saddle())
}

// Slides the saddle as close as it goes, on a post at this extension.
fn with_best_slide(trial: Trial, post: Size, extension: Int) -> Setting {
  require post < trial.shop.seatposts.size

  claim result.post == post and result.extension == extension
  claim -longest_slide(trial.rider) <= result.slide <= longest_slide(trial.rider)
  claim every other: Setting {
    if other.post == post and other.extension == extension and is_allowed(trial, other) {
      exact_rank(trial, result) <= exact_rank(trial, other)
    }
  }

  centered = position(trial, Setting { post, extension, slide: 0 })
  gap = trial.rider.saddle().x - centered.x
  travel = longest_slide(trial.rider)
  best = Setting { post, extension, slide: nearest_mm(gap).clamp(-travel, travel) }
  prove every other: Setting {
    if other.post == post and other.extension == extension and is_allowed(trial, other) {
      exact_rank(trial, best) <= exact_rank(trial, other)
    }
  } by {
    nearer_across(position(trial, best), position(trial, other), trial.rider.saddle())
  }

  best
}

spec fn exact_squared_miss(trial: Trial, setting: Setting) -> Int {
  squared_span(position(trial, setting), trial.rider.saddle())
}

// Returns none if the post can't go in this frame.
fn closest_setting(trial: Trial, post: Size) -> Setting? {
  require post < trial.shop.seatposts.size

  claim if result is some(closest) { closest.post == post and is_allowed(trial, closest) }
  claim every other: Setting {
    if other.post == post and is_allowed(trial, other) {
      result is some(closest) and exact_rank(trial, closest) <= exact_rank(trial, other)
    }
  }

  (frame, seatpost) = (trial.skeleton.frame, trial.shop.seatposts[post])
  (lowest, highest) = (lowest_extension(frame, seatpost), highest_extension(seatpost))
  if seatpost.diameter != frame.post_diameter or lowest > highest { return none }

  var closest = with_best_slide(trial, post, lowest)
  for extension in lowest + 1..highest + 1 {
    invariant closest.extension < extension
    invariant every other: Setting {
      if other.post == post and other.extension < extension and is_allowed(trial, other) {
        exact_rank(trial, closest) <= exact_rank(trial, other)
      }
    }

    setting = with_best_slide(trial, post, extension)
    if squared_miss(trial, setting) < squared_miss(trial, closest) { closest = setting }
  }

  closest
}

// Returns the closest setting of each post that can put the saddle within its tolerance.
pub fn workable_settings(trial: Trial) -> List<Setting> {
  claim every setting in result { is_workable(trial, setting) }
  claim every other: Setting {
    if is_workable(trial, other) {
      any setting in result { setting.post == other.post }
    }
  }

  claim every setting in result { is_chosen(trial, setting) }
  claim every i in 1..result.size { result[i - 1].post < result[i].post }
  claim every mm: u8 {
    offers_room(trial, mm) == any setting in result { can_move(trial, setting, mm) }
  }

  var workable = List<Setting>()
  for post in 0..trial.shop.seatposts.size {
    invariant every other: Setting {
      if other.post < post and is_workable(trial, other) {
        any setting in workable { setting.post == other.post }
      }
    }

    closest = closest_setting(trial, post) else continue
    if position(trial, closest).is_near(trial.rider.saddle(), trial.rider.saddle_tolerance) {
      workable.push(closest)
    }
  }

  workable
}

fn miss(trial: Trial, setting: Setting) -> Mm {
  position(trial, setting).distance(trial.rider.saddle())
}

pub fn rate(trial: Trial, setting: Setting) -> Rating {
  proved require is_allowed(trial, setting)

  claim is_rounded_up(result.miss, position(trial, setting), trial.rider.saddle())

  // The room covers every other setting of this post that's allowed, and none that isn't.
  claim every other: Setting {
    if other.post == setting.post {
      is_allowed(trial, other)
        == (result.height.allows(10 * (other.extension - setting.extension))
          and result.reach.allows(10 * (other.slide - setting.slide)))
    }
  }

  claim every mm: u8 { (result.room() >= Mm(mm)) == can_move(trial, setting, mm) }

  // It has no part of a millimeter, which the claim above would overlook.
  claim every room in [result.height, result.reach] {
    room.less.units % 10 == 0 and room.more.units % 10 == 0
  }

  post = trial.shop.seatposts[setting.post]
  travel = longest_slide(trial.rider)
  Rating {
    height: room_within(
      lowest_extension(trial.skeleton.frame, post),
      setting.extension,
      highest_extension(post),
    ),
    reach: room_within(-travel, setting.slide, travel),
    miss: miss(trial, setting),
  }
}

fn room_within(low: Int, value: Int, high: Int) -> Room {
  Room { less: Distance(value - low), more: Distance(high - value) }
}

// Returns how close the saddle can get, or none if no post goes in this frame.
pub fn smallest_miss(trial: Trial) -> Mm? {
  var misses = List<Mm>()
  for post in 0..trial.shop.seatposts.size {
    if closest_setting(trial, post) is some(closest) { misses.push(miss(trial, closest)) }
  }

  misses.min()
}

// Whether a setting that's offered has this much room in every direction.
pub fn has_room(trial: Trial, wanted: u8) -> Bool {
  claim result == offers_room(trial, wanted)

  workable_settings(trial).any(setting => rate(trial, setting).room() >= Mm(wanted))
}
