// Putting the hands in place, with a stem and spacers.
import ./geometry { Direction, Point, is_rounded_up, is_within, microns }
import ./rating { Rating, Room }
import ./spacers { is_built_from }
import ./trial { Trial }
import ./units { Degrees, Length, Mm }
import ./workshop { Stem }

// A shorter or longer stem only counts as room if it can be fitted this close to the same angle.
const angle_tolerance: Degrees = 2

// `stem` and `stack` are positions in the workshop's lists.
pub data Setting { stem: Size, is_flipped: Bool, stack: Size }

// Whether the setting can be built. Flipping a square stem changes nothing, so it doesn't count.
pub spec fn is_allowed(trial: Trial, setting: Setting) -> Bool {
  stem = trial.shop.stems.get(setting.stem) else return false
  stack = trial.shop.stacks.get(setting.stack) else return false
  (not setting.is_flipped or (stem.flips and stem.angle != 0))
    and is_built_from(stack, trial.shop.spacers)
    and stack.height <= trial.skeleton.frame.spacer_limit
}

pub spec fn is_workable(trial: Trial, setting: Setting) -> Bool {
  is_allowed(trial, setting)
    and is_within(position(trial, setting), trial.rider.hands(), trial.rider.hand_tolerance)
}

// Where the stem's center line crosses the steerer's.
pub fn stem_root(trial: Trial, setting: Setting) -> Point {
  skeleton = trial.skeleton
  below_stem = skeleton.frame.upper_headset + trial.shop.stacks[setting.stack].height
  half_clamp = microns(trial.shop.stems[setting.stem].clamp_height) / 2
  skeleton.head_top.moved(skeleton.head_axis, microns(below_stem) + half_clamp)
}

fn fitted_angle(stem: Stem, is_flipped: Bool) -> Degrees {
  if is_flipped { -stem.angle } else { stem.angle }
}

pub fn bar_clamp(trial: Trial, setting: Setting) -> Point {
  stem = trial.shop.stems[setting.stem]
  angle = fitted_angle(stem, setting.is_flipped)
  direction = Direction.at(90 - trial.skeleton.frame.head_angle + angle)
  stem_root(trial, setting).moved(direction, microns(stem.length))
}

// Where the hands are.
pub fn position(trial: Trial, setting: Setting) -> Point {
  clamp = bar_clamp(trial, setting)
  Point { x: clamp.x + microns(trial.rider.bar_reach), y: clamp.y + microns(trial.rider.bar_rise) }
}

// Returns each stem, each way up, on each stack that the frame can take.
fn allowed_settings(trial: Trial) -> List<Setting> {
  claim every setting in result { is_allowed(trial, setting) }
  claim every setting: Setting {
    if is_allowed(trial, setting) { result.has(setting) }
  }

  var allowed = List<Setting>()
  for stem, part in trial.shop.stems {
    for stack, spacers in trial.shop.stacks {
      if spacers.height > trial.skeleton.frame.spacer_limit { continue }
      allowed.push(Setting { stem, is_flipped: false, stack })
      if part.flips and part.angle != 0 { allowed.push(Setting { stem, is_flipped: true, stack }) }
    }
  }

  allowed
}

// Returns every setting that puts the hands within their tolerance.
pub fn workable_settings(trial: Trial) -> List<Setting> {
  claim every setting in result { is_workable(trial, setting) }
  claim every setting: Setting {
    if is_workable(trial, setting) { result.has(setting) }
  }

  allowed_settings(trial).filter(
    setting => position(trial, setting).is_near(trial.rider.hands(), trial.rider.hand_tolerance)
  )
}

fn miss(trial: Trial, setting: Setting) -> Mm {
  position(trial, setting).distance(trial.rider.hands())
}

// Whether `other` can be fitted within 2° of the setting's stem. An angle's units are hundredths.
spec fn can_swap_to(trial: Trial, setting: Setting, other: Stem) -> Bool {
  own = trial.shop.stems.get(setting.stem) else return false
  fitted = if setting.is_flipped { -own.angle.units } else { own.angle.units }
  fitted - 200 <= other.angle.units <= fitted + 200
    or (other.flips and fitted - 200 <= -other.angle.units <= fitted + 200)
}

fn can_be_fitted_near(stem: Stem, angle: Degrees) -> Bool {
  (fitted_angle(stem, false) - angle).abs() <= angle_tolerance
    or (stem.flips and (fitted_angle(stem, true) - angle).abs() <= angle_tolerance)
}

// The bars go down and up by changing spacers, and back and forward by changing the stem.
pub fn rate(trial: Trial, setting: Setting) -> Rating {
  proved require is_allowed(trial, setting)

  claim is_rounded_up(result.miss, position(trial, setting), trial.rider.hands())

  // The room goes down to no spacers at all, and up to the tallest stack that's allowed.
  spec own_height = trial.shop.stacks[setting.stack].height.units
  claim result.height.less.units == own_height
  claim every stack in trial.shop.stacks {
    (stack.height <= trial.skeleton.frame.spacer_limit)
      == result.height.allows(stack.height.units - own_height)
  }

  claim any stack in trial.shop.stacks {
    stack.height.units == own_height + result.height.more.units
  }

  // It goes back to the shortest stem at about the same angle, and forward to the longest.
  spec own_length = trial.shop.stems[setting.stem].length.units
  claim every stem in trial.shop.stems {
    if can_swap_to(trial, setting, stem) { result.reach.allows(stem.length.units - own_length) }
  }

  // Neither end comes from a stem at another angle, which would raise or drop the hands.
  claim any stem in trial.shop.stems {
    can_swap_to(trial, setting, stem) and stem.length.units == own_length - result.reach.less.units
  }

  claim any stem in trial.shop.stems {
    can_swap_to(trial, setting, stem) and stem.length.units == own_length + result.reach.more.units
  }

  height = trial.shop.stacks[setting.stack].height
  var tallest = height
  for stack in trial.shop.stacks {
    if stack.height <= trial.skeleton.frame.spacer_limit { tallest = max(tallest, stack.height) }
  }

  length = trial.shop.stems[setting.stem].length
  angle = fitted_angle(trial.shop.stems[setting.stem], setting.is_flipped)
  var shortest = length, longest = length
  for stem in trial.shop.stems {
    if not can_be_fitted_near(stem, angle) { continue }
    (shortest, longest) = (min(shortest, stem.length), max(longest, stem.length))
  }

  Rating {
    height: Room { less: height, more: tallest - height },
    reach: Room { less: length - shortest, more: longest - length },
    miss: miss(trial, setting),
  }
}

// Returns how close the hands can get, or none if there are no stems.
pub fn smallest_miss(trial: Trial) -> Mm? {
  allowed_settings(trial).map(setting => miss(trial, setting)).min()
}
