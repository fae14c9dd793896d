// The numbers that a builder writes down. Their ranges are far wider than any bicycle needs, and
// are only there to catch a slip, such as a missing decimal point.

pub const longest = 3000

pub type Mm = Decimal(1)
pub type Length = Mm where 0 <= it <= longest
pub type PositiveLength = Mm where 0 < it <= longest

// A length that can go either way, such as a setback.
pub type Offset = Mm where -longest <= it <= longest

// A length that's worked out, and so may be longer than any that can be entered.
pub type Distance = Mm where it >= 0

pub type Degrees = Decimal(2)

// A seat tube's or a head tube's angle from the ground.
pub type TubeAngle = Degrees where 30 <= it <= 90

// A stem's angle from square to the steerer. It's negative if the stem points down from there.
pub type StemAngle = Degrees where -90 <= it <= 90

pub fn Mm.short_text(self) -> Text { @text().without_trailing_zeros() }

pub fn Degrees.short_text(self) -> Text { @text().without_trailing_zeros() }
