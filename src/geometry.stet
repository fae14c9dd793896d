// Where things are on a bicycle, seen from the right. The origin is the center of the bottom
// bracket, x runs forward and y runs up. Positions are whole microns, so that comparing one with a
// tolerance is exact.
import ./units { Degrees, Mm }
import ./workshop { Frame }

pub const microns_per_mm = 1000
pub const microns_per_tenth = 100

pub fn microns(length: Mm) -> Int { length.units * microns_per_tenth }

// Converts a length in microns to the nearest whole millimeter.
pub fn nearest_mm(length: Int) -> Int { (length + microns_per_mm / 2).floor_div(microns_per_mm) }

pub data Point { x: Int, y: Int }

pub const bottom_bracket = Point { x: 0, y: 0 }

// The square of the distance between two points, by Pythagoras.
pub spec fn squared_span(a: Point, b: Point) -> Int {
  (a.x - b.x) * (a.x - b.x) + (a.y - b.y) * (a.y - b.y)
}

pub fn Point.squared_distance(self, other: Point) -> Int {
  claim result == squared_span(self, other)

  (across, up) = (@x - other.x, @y - other.y)
  across * across + up * up
}

// Whether `distance` is the smallest tolerance that the point meets.
pub spec fn is_rounded_up(distance: Mm, point: Point, target: Point) -> Bool {
  shorter = 100 * (distance.units - 1)
  distance >= 0
    and is_within(point, target, distance)
    and (distance == 0 or squared_span(point, target) > shorter * shorter)
}

// This rounds up, so that a point that's outside a tolerance never seems to be inside it.
pub fn Point.distance(self, other: Point) -> Mm {
  claim is_rounded_up(result, self, other)

  squared = @squared_distance(other)
  root = squared.isqrt()
  whole_microns = if root * root < squared { root + 1 } else { root }
  Mm.units(whole_microns.ceil_div(microns_per_tenth))
}

// Of two points at one height, the one that's nearer in x is nearer.
pub proof fn nearer_across(near: Point, far: Point, target: Point) {
  require near.y == far.y
  require target.x - far.x <= near.x - target.x <= far.x - target.x
    or far.x - target.x <= near.x - target.x <= target.x - far.x
  claim squared_span(near, target) <= squared_span(far, target)
  claim if squared_span(near, target) == squared_span(far, target) {
    near.x == far.x or near.x - target.x == target.x - far.x
  }
}

// A tolerance is a straight-line distance, and a point that's exactly that far away meets it.
pub spec fn is_within(point: Point, target: Point, tolerance: Mm) -> Bool {
  squared_span(point, target) <= (100 * tolerance.units) * (100 * tolerance.units)
}

pub fn Point.is_near(self, target: Point, tolerance: Mm) -> Bool {
  claim result == is_within(self, target, tolerance)

  @squared_distance(target) <= microns(tolerance) * microns(tolerance)
}

// A unit vector, in millionths.
pub data Direction { x: Millionths, y: Millionths }

pub type Millionths = Int where -million <= it <= million

const million = 1_000_000

// The direction that's `angle` counterclockwise from straight ahead.
pub fn Direction.at(angle: Degrees) -> Direction { Direction.from_radians(F64(angle).to_radians()) }

pub fn Direction.from_radians(radians: F64) -> Direction {
  Direction { x: millionths(radians.cos()), y: millionths(radians.sin()) }
}

fn millionths(fraction: F64) -> Millionths {
  (fraction * F64(million)).round().to_int(-million, million) else panic("a sine is from -1 to 1")
}

// The direction a quarter turn counterclockwise, which is rearward for a tube that points up.
pub fn Direction.turned(self) -> Direction { Direction { x: -@y, y: @x } }

pub fn Point.moved(self, direction: Direction, distance: Int) -> Point {
  Point { x: @x + direction.x * distance / million, y: @y + direction.y * distance / million }
}

// A frame, with the points and axes that follow from its tube lengths and angles.
pub type Skeleton {
  pub readonly frame: Frame,
  // Both axes point up their tubes.
  pub readonly seat_axis: Direction,
  pub readonly head_axis: Direction,
  pub readonly head_top: Point,
  pub readonly front_axle: Point,
  pub readonly rear_axle: Point,
}

pub fn Skeleton.new(frame: Frame) -> Skeleton {
  claim result.frame == frame

  seat_axis = Direction.at(180 - frame.seat_angle)
  head_axis = Direction.at(180 - frame.head_angle)
  drop = microns(frame.bb_drop)

  // The front axle's height is known, so the fork and the head tube give the stack. The top tube
  // then gives the reach, from where the seat tube's axis crosses that height.
  front_end = microns(frame.fork_length + frame.lower_headset + frame.head_tube)
  rise =
    bottom_bracket.moved(head_axis.turned(), microns(frame.fork_rake)).moved(head_axis, front_end)
  stack = drop + rise.y
  reach = microns(frame.top_tube) + stack * seat_axis.x / seat_axis.y

  chainstay = microns(frame.chainstay)
  Skeleton {
    frame,
    seat_axis,
    head_axis,
    head_top: Point { x: reach, y: stack },
    front_axle: Point { x: reach - rise.x, y: drop },
    rear_axle: Point { x: -(chainstay * chainstay - drop * drop).isqrt(), y: drop },
  }
}

// How far the head tube's top is above and ahead of the bottom bracket, to the nearest millimeter.
pub fn Skeleton.stack_mm(self) -> Int { nearest_mm(@head_top.y) }

pub fn Skeleton.reach_mm(self) -> Int { nearest_mm(@head_top.x) }
