// Why a toe can't touch the tire if their circles are apart.
part of toe

proof fn apart_means_clear(skeleton: Skeleton, rider: Rider) {
  spec (axle, center) = (skeleton.front_axle, circle_center(rider))
  spec (crank, wheel) = (100 * rider.crank_length.units, 100 * skeleton.frame.wheel_radius.units)
  claim if squared_span(axle, center) > (crank + wheel) * (crank + wheel) {
    is_clear(skeleton, rider)
  }

  prove every toe: Point {
    if squared_span(toe, center) <= crank * crank and squared_span(axle, toe) <= wheel * wheel {
      squared_span(axle, center) <= (crank + wheel) * (crank + wheel)
    }
  } by {
    triangle_inequality(
      toe.x - center.x,
      toe.y - center.y,
      crank,
      axle.x - toe.x,
      axle.y - toe.y,
      wheel,
    )
  }
}

// A step of at most `a` and one of at most `b` go no farther than `a + b`.
proof fn triangle_inequality(x1: Int, y1: Int, a: Int, x2: Int, y2: Int, b: Int) {
  require a >= 0 and x1 * x1 + y1 * y1 <= a * a
  require b >= 0 and x2 * x2 + y2 * y2 <= b * b
  claim (x1 + x2) * (x1 + x2) + (y1 + y2) * (y1 + y2) <= (a + b) * (a + b)

  (dot, cross) = (x1 * x2 + y1 * y2, x1 * y2 - y1 * x2)
  (first, second) = (x1 * x1 + y1 * y1, x2 * x2 + y2 * y2)

  // Lagrange's identity shows that the dot product is at most the product of the lengths.
  prove dot * dot + cross * cross == first * second
  mul_monotonic(first, a * a, second)
  mul_monotonic(second, b * b, a * a)
  smaller_root(dot, a * b)
}

proof fn smaller_root(x: Int, limit: Int) {
  require limit >= 0 and x * x <= limit * limit
  claim x <= limit
}
