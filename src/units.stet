// The numbers that a builder writes down. Their ranges are far wider than any bicycle needs, and
// are only there to catch a slip, such as a missing decimal point or another convention.

pub const longest = 3000
pub const shortest_tube = 100

pub type Mm = Decimal(1)
pub type Length = Mm where 0 <= it <= longest
pub type PositiveLength = Mm where 0 < it <= longest

// A seat tube's or a top tube's length. A head tube may be shorter.
pub type TubeLength = Mm
  where shortest_tube <= it <= longest, "must be 100 to 3000, since lengths are in millimeters"

// A length that can go either way, such as a setback.
pub type Offset = Mm where -longest <= it <= longest

// A length that's worked out, and so may be longer than any that can be entered.
pub type Distance = Mm where it >= 0

pub type Degrees = Decimal(2)

// A seat tube's or a head tube's angle from the ground.
pub type TubeAngle = Degrees where 30 <= it <= 90

// A stem's angle from square to the steerer. It's negative if the stem points down from there.
pub type StemAngle = Degrees
  where -45 <= it <= 45, "must be -45 to 45, so write a stem marked 84° as -6"

pub fn Mm.short_text(self) -> Text { @text().without_trailing_zeros() }

pub fn Degrees.short_text(self) -> Text { @text().without_trailing_zeros() }
