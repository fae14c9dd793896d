// What the builder has: her past frames. README.md says how each is measured.
import csv { Csv }
import ./units { Length, Offset, PositiveLength, TubeAngle }

pub type Name = Text where not it.is_blank(), "can't be blank"

pub data Frame {
  name: Name,
  seat_tube: PositiveLength,
  seat_angle: TubeAngle,
  top_tube: PositiveLength,
  head_tube: PositiveLength,
  head_angle: TubeAngle,
  chainstay: PositiveLength,
  bb_drop: Offset,
  fork_length: PositiveLength,
  fork_rake: Offset,
  wheel_radius: PositiveLength,
  lower_headset: Length,
  upper_headset: Length,
  post_diameter: PositiveLength,
  spacer_limit: Length,
} where -chainstay < bb_drop < chainstay, "the chainstay has to be longer than bb_drop"

pub Frame is Csv

pub type Workshop { pub readonly frames: List<Frame> }

pub fn Workshop.new(take frames: List<Frame>) -> Workshop { Workshop { frames } }
