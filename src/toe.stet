// How close the rider's toe comes to the front tire.
part proofs/toe

import ./geometry { Point, Skeleton, is_within, microns, squared_span }
import ./rider { Rider }
import ./units { Mm }

// With the foot level, the toe goes around this point as the pedal goes around the bottom bracket.
pub fn circle_center(rider: Rider) -> Point {
  claim result.x == 100 * rider.toe_length.units and result.y == 0

  Point { x: microns(rider.toe_length), y: 0 }
}

// Whether the toe misses the tire, wherever the crank can carry it.
pub spec fn is_clear(skeleton: Skeleton, rider: Rider) -> Bool {
  every toe: Point {
    if is_within(toe, circle_center(rider), rider.crank_length) {
      not is_within(skeleton.front_axle, toe, skeleton.frame.wheel_radius)
    }
  }
}

// Whether the toe's circle and the tire's are at least this many millimeters apart.
pub spec fn has_gap(skeleton: Skeleton, rider: Rider, mm: Int) -> Bool {
  apart = 100 * (rider.crank_length.units + 10 * mm + skeleton.frame.wheel_radius.units)
  squared_span(skeleton.front_axle, circle_center(rider)) >= apart * apart
}

// Returns the narrowest gap in a turn of the cranks, seen from the side, and rounded down. It's
// negative if the toe overlaps the tire.
pub fn clearance(skeleton: Skeleton, rider: Rider) -> Mm {
  // There's a gap only if the toe can't touch the tire.
  claim if result > 0 { is_clear(skeleton, rider) }

  // The crank, the gap and the wheel reach from one center to the other, to within 0.1 mm.
  spec span = squared_span(skeleton.front_axle, circle_center(rider))
  spec both_radii = rider.crank_length.units + skeleton.frame.wheel_radius.units
  claim is_rounded_down(result.units + both_radii, span)

  // This is for tailoring, and `setups.offers_room` says why it's over a u8.
  claim every mm: u8 { (result >= Mm(mm)) == has_gap(skeleton, rider, mm) }

  between_centers = skeleton.front_axle.squared_distance(circle_center(rider)).isqrt()
  proof apart_means_clear(skeleton, rider)
  Mm.units(between_centers / geometry.microns_per_tenth)
    - rider.crank_length
    - skeleton.frame.wheel_radius
}

// Whether `tenths` of a millimeter is the length that has this square in microns, rounded down.
spec fn is_rounded_down(tenths: Int, square: Int) -> Bool {
  (low, high) = (100 * tenths, 100 * tenths + 100)
  tenths >= 0 and low * low <= square < high * high
}
