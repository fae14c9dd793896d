// Putting the hands in place, with a stem and spacers.
import ./geometry { Direction, Point, is_rounded_up, is_within, microns, squared_span }
import ./rating { Rating, Room }
import ./spacers { is_built_from, leaves_one }
import ./trial { Trial }
import ./units { Degrees, Length, Mm }
import ./workshop { Stem }

// A shorter or longer stem only counts as room if it can be fitted this close to the same angle.
const angle_tolerance: Degrees = 2

// `stem` and `stack` are positions in the workshop's lists.
pub data Setting { stem: Size, is_flipped: Bool, stack: Size }

// Whether the setting can be built. Flipping a square stem changes nothing, so it doesn't count.
pub spec fn is_allowed(trial: Trial, setting: Setting) -> Bool {
  stem = trial.shop.stems.get(setting.stem) else return false
  stack = trial.shop.stacks.get(setting.stack) else return false
  (not setting.is_flipped or (stem.flips and stem.angle != 0))
    and is_built_from(stack, trial.shop.spacers)
    and leaves_one(trial.shop.top_spacer, stack.counts, trial.shop.spacers)
    and stack.height <= trial.skeleton.frame.spacer_limit
}

pub spec fn is_workable(trial: Trial, setting: Setting) -> Bool {
  is_allowed(trial, setting)
    and is_within(position(trial, setting), trial.rider.hands(), trial.rider.hand_tolerance)
}

// Whether both use the same stem, the same way up.
pub spec fn is_same_stem(a: Setting, b: Setting) -> Bool {
  a.stem == b.stem and a.is_flipped == b.is_flipped
}

// Whether it's the one setting that's offered for its stem, that way up: the closest that's
// allowed. Of two that are equally close, that's the lower.
pub spec fn is_chosen(trial: Trial, setting: Setting) -> Bool {
  is_allowed(trial, setting) and every other: Setting {
    if is_same_stem(other, setting) and is_allowed(trial, other) {
      exact_rank(trial, setting) <= exact_rank(trial, other)
    }
  }
}

spec fn exact_rank(trial: Trial, setting: Setting) -> (Int, Int) {
  (
    squared_span(position(trial, setting), trial.rider.hands()),
    trial.shop.stacks[setting.stack].height.units,
  )
}

// Whether the spacers and the stem can each go this many millimeters both ways.
pub spec fn can_move(trial: Trial, setting: Setting, mm: Int) -> Bool {
  own_stack = trial.shop.stacks.get(setting.stack) else return false
  own_stem = trial.shop.stems.get(setting.stem) else return false
  (height, length) = (own_stack.height.units, own_stem.length.units)
  height >= 10 * mm
    and (any stack in trial.shop.stacks {
      height + 10 * mm <= stack.height.units <= trial.skeleton.frame.spacer_limit.units
    })
    and (any stem in trial.shop.stems {
      can_swap_to(trial, setting, stem) and stem.length.units <= length - 10 * mm
    })
    and (any stem in trial.shop.stems {
      can_swap_to(trial, setting, stem) and stem.length.units >= length + 10 * mm
    })
}

// Whether a setting that's offered has this many millimeters of room. `setups.offers_room` says why
// the claims about room range over `every mm: u8`.
pub spec fn offers_room(trial: Trial, mm: Int) -> Bool {
  opaque
  any setting: Setting {
    is_workable(trial, setting) and is_chosen(trial, setting) and can_move(trial, setting, mm)
  }
}

// Where the stem's center line crosses the steerer's.
pub fn stem_root(trial: Trial, setting: Setting) -> Point {
  skeleton = trial.skeleton
  below_stem = skeleton.frame.upper_headset + trial.shop.stacks[setting.stack].height
  half_clamp = microns(trial.shop.stems[setting.stem].clamp_height) / 2
  skeleton.head_top.moved(skeleton.head_axis, microns(below_stem) + half_clamp)
}

fn fitted_angle(stem: Stem, is_flipped: Bool) -> Degrees {
  if is_flipped { -stem.angle } else { stem.angle }
}

pub fn bar_clamp(trial: Trial, setting: Setting) -> Point {
  stem = trial.shop.stems[setting.stem]
  angle = fitted_angle(stem, setting.is_flipped)
  direction = Direction.at(90 - trial.skeleton.frame.head_angle + angle)
  stem_root(trial, setting).moved(direction, microns(stem.length))
}

// Where the hands are.
pub fn position(trial: Trial, setting: Setting) -> Point {
  clamp = bar_clamp(trial, setting)
  Point { x: clamp.x + microns(trial.rider.bar_reach), y: clamp.y + microns(trial.rider.bar_rise) }
}

// Only the spacers under the stem place the hands. The two workshops may have any top spacers.
pub proof fn ignores_top_spacer(a: Trial, in_a: Setting, b: Trial, in_b: Setting) {
  require a.skeleton == b.skeleton and a.rider == b.rider and a.shop.stems == b.shop.stems
  require is_allowed(a, in_a) and is_allowed(b, in_b) and is_same_stem(in_a, in_b)
  require a.shop.stacks[in_a.stack].height == b.shop.stacks[in_b.stack].height
  claim if position(a, in_a) returns here and position(b, in_b) returns there { here == there }
}

// Returns the stem on each stack that the frame can take, if it can go that way up.
fn allowed_settings(trial: Trial, stem: Size, is_flipped: Bool) -> List<Setting> {
  require stem < trial.shop.stems.size

  claim every setting in result {
    setting.stem == stem and setting.is_flipped == is_flipped and is_allowed(trial, setting)
  }

  claim every setting: Setting {
    if setting.stem == stem and setting.is_flipped == is_flipped and is_allowed(trial, setting) {
      result.has(setting)
    }
  }

  part = trial.shop.stems[stem]
  if is_flipped and not (part.flips and part.angle != 0) { return [] }

  var allowed = List<Setting>()
  for stack, spacers in trial.shop.stacks {
    if spacers.height > trial.skeleton.frame.spacer_limit { continue }
    allowed.push(Setting { stem, is_flipped, stack })
  }

  allowed
}

// Lower is better: the closer stack, and then the lower one.
fn stack_rank(trial: Trial, setting: Setting) -> (Int, Int) {
  claim result == exact_rank(trial, setting)

  (
    position(trial, setting).squared_distance(trial.rider.hands()),
    trial.shop.stacks[setting.stack].height.units,
  )
}

// Returns none if the stem can't go that way up.
fn closest_setting(trial: Trial, stem: Size, is_flipped: Bool) -> Setting? {
  require stem < trial.shop.stems.size

  claim if result is some(closest) {
    closest.stem == stem and closest.is_flipped == is_flipped and is_chosen(trial, closest)
  }

  claim every other: Setting {
    if other.stem == stem and other.is_flipped == is_flipped and is_allowed(trial, other) {
      result is not none
    }
  }

  allowed = allowed_settings(trial, stem, is_flipped)
  closest = try allowed.min_by(setting => stack_rank(trial, setting))
  prove every other: Setting {
    if is_same_stem(other, closest) and is_allowed(trial, other) {
      exact_rank(trial, closest) <= exact_rank(trial, other)
    }
  }

  closest
}

// Returns each stem, each way up that it may go, on its closest stack.
fn closest_settings(trial: Trial) -> List<Setting> {
  claim every setting in result { is_chosen(trial, setting) }
  claim every other: Setting {
    if is_allowed(trial, other) {
      any setting in result { is_same_stem(setting, other) }
    }
  }

  claim result.all_distinct(setting => (setting.stem, setting.is_flipped))

  var settings = List<Setting>()
  for stem in 0..trial.shop.stems.size {
    // Only earlier stems are there so far, so this one can't repeat any.
    invariant every setting in settings { setting.stem < stem }
    invariant settings.all_distinct(setting => (setting.stem, setting.is_flipped))

    if closest_setting(trial, stem, false) is some(closest) { settings.push(closest) }
    if closest_setting(trial, stem, true) is some(closest) { settings.push(closest) }
  }

  settings
}

// Returns the closest setting of each stem, each way up, that can put the hands within their
// tolerance. They're in the order of the workshop's stems and then its stacks, which settles ties.
pub fn workable_settings(trial: Trial) -> List<Setting> {
  claim every setting in result { is_workable(trial, setting) }
  claim every other: Setting {
    if is_workable(trial, other) {
      any setting in result { is_same_stem(setting, other) }
    }
  }

  claim every setting in result { is_chosen(trial, setting) }
  claim result.all_distinct(setting => (setting.stem, setting.is_flipped))
  claim every mm: u8 {
    offers_room(trial, mm) == any setting in result { can_move(trial, setting, mm) }
  }

  var workable = closest_settings(trial).filter(
    setting => position(trial, setting).is_near(trial.rider.hands(), trial.rider.hand_tolerance)
  )
  workable.sort_by(setting => (setting.stem, setting.stack))
  prove every other: Setting {
    if is_workable(trial, other) and is_chosen(trial, other) {
      any setting in workable {
        is_same_stem(setting, other)
          and trial.shop.stacks[setting.stack].height == trial.shop.stacks[other.stack].height
      }
    }
  }

  workable
}

fn miss(trial: Trial, setting: Setting) -> Mm {
  position(trial, setting).distance(trial.rider.hands())
}

// Whether `other` can be fitted within 2° of the setting's stem. An angle's units are hundredths.
spec fn can_swap_to(trial: Trial, setting: Setting, other: Stem) -> Bool {
  own = trial.shop.stems.get(setting.stem) else return false
  fitted = if setting.is_flipped { -own.angle.units } else { own.angle.units }
  fitted - 200 <= other.angle.units <= fitted + 200
    or (other.flips and fitted - 200 <= -other.angle.units <= fitted + 200)
}

fn can_be_fitted_near(stem: Stem, angle: Degrees) -> Bool {
  (fitted_angle(stem, false) - angle).abs() <= angle_tolerance
    or (stem.flips and (fitted_angle(stem, true) - angle).abs() <= angle_tolerance)
}

// The bars go down and up by changing spacers, and back and forward by changing the stem.
pub fn rate(trial: Trial, setting: Setting) -> Rating {
  proved require is_allowed(trial, setting)

  claim is_rounded_up(result.miss, position(trial, setting), trial.rider.hands())

  // The room goes down to no spacers at all, and up to the tallest stack that's allowed.
  spec own_height = trial.shop.stacks[setting.stack].height.units
  claim result.height.less.units == own_height
  claim every stack in trial.shop.stacks {
    (stack.height <= trial.skeleton.frame.spacer_limit)
      == result.height.allows(stack.height.units - own_height)
  }

  claim any stack in trial.shop.stacks {
    stack.height.units == own_height + result.height.more.units
  }

  // It goes back to the shortest stem at about the same angle, and forward to the longest.
  spec own_length = trial.shop.stems[setting.stem].length.units
  claim every stem in trial.shop.stems {
    if can_swap_to(trial, setting, stem) { result.reach.allows(stem.length.units - own_length) }
  }

  // Neither end comes from a stem at another angle, which would raise or drop the hands.
  claim any stem in trial.shop.stems {
    can_swap_to(trial, setting, stem) and stem.length.units == own_length - result.reach.less.units
  }

  claim any stem in trial.shop.stems {
    can_swap_to(trial, setting, stem) and stem.length.units == own_length + result.reach.more.units
  }

  claim every mm: u8 { (result.room() >= Mm(mm)) == can_move(trial, setting, mm) }

  height = trial.shop.stacks[setting.stack].height
  var tallest = height
  for stack in trial.shop.stacks {
    if stack.height <= trial.skeleton.frame.spacer_limit { tallest = max(tallest, stack.height) }
  }

  length = trial.shop.stems[setting.stem].length
  angle = fitted_angle(trial.shop.stems[setting.stem], setting.is_flipped)
  var shortest = length, longest = length
  for stem in trial.shop.stems {
    if not can_be_fitted_near(stem, angle) { continue }
    (shortest, longest) = (min(shortest, stem.length), max(longest, stem.length))
  }

  Rating {
    height: Room { less: height, more: tallest - height },
    reach: Room { less: length - shortest, more: longest - length },
    miss: miss(trial, setting),
  }
}

// Returns how close the hands can get, or none if there are no stems or no stacks.
pub fn smallest_miss(trial: Trial) -> Mm? {
  closest_settings(trial).map(setting => miss(trial, setting)).min()
}

// Whether a setting that's offered has this much room in every direction.
pub fn has_room(trial: Trial, wanted: u8) -> Bool {
  claim result == offers_room(trial, wanted)

  workable_settings(trial).any(setting => rate(trial, setting).room() >= Mm(wanted))
}
