// What the builder has: her past frames and her parts. README.md says how each is measured.
import csv { Csv }
import ./spacers { Spacer, Stack, has_every_height, is_built_from, stacks_up_to }
import ./units { Length, Offset, PositiveLength, StemAngle, TubeAngle }

pub type Name = Text where not it.is_blank(), "can't be blank"

pub data Frame {
  name: Name,
  seat_tube: PositiveLength,
  seat_angle: TubeAngle,
  top_tube: PositiveLength,
  head_tube: PositiveLength,
  head_angle: TubeAngle,
  chainstay: PositiveLength,
  bb_drop: Offset,
  fork_length: PositiveLength,
  fork_rake: Offset,
  wheel_radius: PositiveLength,
  lower_headset: Length,
  upper_headset: Length,
  post_diameter: PositiveLength,
  spacer_limit: Length,
} where -chainstay < bb_drop < chainstay, "the chainstay has to be longer than bb_drop"

pub Frame is Csv

pub data Stem {
  name: Name,
  length: PositiveLength,
  angle: StemAngle,
  clamp_height: Length,
  flips: Bool,
}

pub Stem is Csv

pub data Seatpost {
  name: Name,
  diameter: PositiveLength,
  length: PositiveLength,
  setback: Offset,
  min_insertion: PositiveLength,
  min_extension: Length,
}
  where min_insertion + min_extension <= length,
    "min_insertion and min_extension add up to more than the length"

pub Seatpost is Csv

pub type Workshop {
  pub readonly frames: List<Frame>,
  pub readonly stems: List<Stem>,
  pub readonly spacers: List<Spacer>,
  pub readonly seatposts: List<Seatpost>,
  // The stacks are worked out once, for all the frames.
  pub readonly stacks: List<Stack>,
}
  // Each stack is a whole number of each listed spacer, and no more than there are.
  claim every stack in @stacks { is_built_from(stack, @spacers) }

  // No height that a frame could use is missing.
  claim every frame in @frames { has_every_height(@stacks, @spacers, frame.spacer_limit) }

pub fn Workshop.new(
  take frames: List<Frame>,
  take stems: List<Stem>,
  take spacers: List<Spacer>,
  take seatposts: List<Seatpost>,
) -> Workshop {
  claim result.frames == frames and result.stems == stems
  claim result.spacers == spacers and result.seatposts == seatposts

  highest_limit = frames.map(frame => frame.spacer_limit).max() else 0
  stacks = stacks_up_to(highest_limit, spacers)
  Workshop { frames, stems, spacers, seatposts, stacks }
}
