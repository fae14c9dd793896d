// What the builder has: her frames and her parts. README.md says how each is measured.
import csv { Csv }
import ./spacers { Spacer, Stack, has_every_height_under, is_built_from, leaves_one, stacks_under }
import ./units { Length, Offset, PositiveLength, StemAngle, TubeAngle, TubeLength }

pub type Name = Text where not it.is_blank(), "can't be blank"

pub data Frame {
  name: Name,
  seat_tube: TubeLength,
  seat_angle: TubeAngle,
  top_tube: TubeLength,
  head_tube: PositiveLength,
  head_angle: TubeAngle,
  chainstay: PositiveLength,
  bb_drop: Offset,
  fork_length: PositiveLength,
  fork_rake: Offset,
  wheel_radius: PositiveLength,
  lower_headset: Length,
  upper_headset: Length,
  post_diameter: PositiveLength,
  spacer_limit: Length,
} where can_reach_axle(chainstay, bb_drop), "the chainstay has to be longer than bb_drop"

pub Frame is Csv { is_saved = true }

// However a frame was made, neither tube is so short that it could be in centimeters or inches.
claim every frame: Frame { frame.seat_tube >= 100 and frame.top_tube >= 100 }

pub fn can_reach_axle(chainstay: PositiveLength, bb_drop: Offset) -> Bool {
  -chainstay < bb_drop < chainstay
}

pub data Stem {
  name: Name,
  length: PositiveLength,
  angle: StemAngle,
  clamp_height: Length,
  flips: Bool,
}

pub Stem is Csv

// No stem is so steep that its angle could have been measured from the steerer.
claim every stem: Stem { -45 <= stem.angle <= 45 }

pub data Seatpost {
  name: Name,
  diameter: PositiveLength,
  length: PositiveLength,
  setback: Offset,
  min_insertion: PositiveLength,
  min_extension: Length,
}
  where min_insertion + min_extension <= length,
    "min_insertion and min_extension add up to more than the length"

pub Seatpost is Csv

pub type Workshop {
  // The past frames come first, and the rest are drafts.
  pub readonly frames: List<Frame>,
  pub readonly past_count: Size,
  pub readonly stems: List<Stem>,
  pub readonly spacers: List<Spacer>,
  pub readonly seatposts: List<Seatpost>,
  // The thickness of the spacer that goes on top of every stem, or 0 for none.
  pub readonly top_spacer: Length,
  // The stacks that can go under a stem. They're worked out once, for all the frames.
  pub readonly stacks: List<Stack>,
}
  claim @past_count <= @frames.size

  // Each stack is a whole number of each listed spacer, and no more than there are.
  claim every stack in @stacks { is_built_from(stack, @spacers) }

  // No stack uses the spacer that's needed on top.
  claim every stack in @stacks { leaves_one(@top_spacer, stack.counts, @spacers) }

  // No height that a frame could use is missing.
  claim every frame in @frames {
    has_every_height_under(@top_spacer, @stacks, @spacers, frame.spacer_limit)
  }

pub fn Workshop.new(
  take frames: List<Frame>,
  take stems: List<Stem>,
  take spacers: List<Spacer>,
  take seatposts: List<Seatpost>,
) -> Workshop {
  claim result.frames == frames and result.past_count == frames.size and result.stems == stems
  claim result.spacers == spacers and result.seatposts == seatposts and result.top_spacer == 0

  stacks = stacks_under(0, highest_limit(frames), spacers)
  Workshop { past_count: frames.size, frames, stems, spacers, seatposts, top_spacer: 0, stacks }
}

fn highest_limit(frames: [Frame]) -> Length { frames.map(frame => frame.spacer_limit).max() else 0 }

// The same parts, with other frames.
pub fn Workshop.with_frames(self, past: [Frame], drafts: [Frame]) -> Workshop {
  claim result.frames == past + drafts and result.past_count == past.size
  claim result.stems == @stems and result.spacers == @spacers and result.seatposts == @seatposts
  claim result.top_spacer == @top_spacer

  frames = past + drafts
  limit = highest_limit(frames)
  has_the_stacks = @frames.any(frame => frame.spacer_limit >= limit)
  Workshop {
    frames,
    past_count: past.size,
    stems: copy @stems,
    spacers: copy @spacers,
    seatposts: copy @seatposts,
    top_spacer: @top_spacer,
    stacks: if has_the_stacks { copy @stacks } else { stacks_under(@top_spacer, limit, @spacers) },
  }
}

// The same frames and parts, with another spacer on top of the stem.
pub fn Workshop.with_top_spacer(self, top_spacer: Length) -> Workshop {
  claim result.frames == @frames and result.past_count == @past_count
  claim result.stems == @stems and result.spacers == @spacers and result.seatposts == @seatposts
  claim result.top_spacer == top_spacer

  stacks = stacks_under(top_spacer, highest_limit(@frames), @spacers)
  Workshop { ..copy self, top_spacer, stacks }
}

pub fn Workshop.past_frames(self) -> [Frame] { @frames[..@past_count] }

pub fn Workshop.is_draft(self, frame_index: Size) -> Bool { frame_index >= @past_count }
