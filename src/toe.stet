// How close the rider's toe comes to the front tire.
import ./geometry { Point, Skeleton, is_within, microns }
import ./rider { Rider }
import ./units { Mm }

// With the foot level, the toe goes around this point as the pedal goes around the bottom bracket.
pub fn circle_center(rider: Rider) -> Point { Point { x: microns(rider.toe_length), y: 0 } }

// Returns the narrowest gap in a turn of the cranks, seen from the side, and rounded down. It's
// negative if the toe overlaps the tire.
pub fn clearance(skeleton: Skeleton, rider: Rider) -> Mm {
  // There's a gap only if the toe's circle and the tire's are apart.
  claim if result > 0 {
    not is_within(
      skeleton.front_axle,
      circle_center(rider),
      rider.crank_length + skeleton.frame.wheel_radius,
    )
  }

  between_centers = skeleton.front_axle.squared_distance(circle_center(rider)).isqrt()
  Mm.units(between_centers / geometry.microns_per_tenth)
    - rider.crank_length
    - skeleton.frame.wheel_radius
}
