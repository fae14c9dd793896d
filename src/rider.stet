// Where a rider needs her saddle and hands, and the sizes of what she rides with.
import ./geometry { Point, microns }
import ./units { Length, Offset }

pub data Rider {
  saddle_height: Length,
  saddle_setback: Offset,
  saddle_tolerance: Length,
  hand_height: Offset,
  hand_reach: Offset,
  hand_tolerance: Length,
  // From the rails up to the saddle's top.
  saddle_thickness: Length,
  // How far the rails can slide each way from their middle.
  rail_travel: Length,
  // From the stem's bar clamp to the hands.
  bar_reach: Offset,
  bar_rise: Offset,
  crank_length: Length,
  // From the pedal's axle to the tip of the shoe.
  toe_length: Length,
}

pub fn Rider.saddle(self) -> Point {
  Point { x: -microns(@saddle_setback), y: microns(@saddle_height) }
}

pub fn Rider.hands(self) -> Point { Point { x: microns(@hand_reach), y: microns(@hand_height) } }
