import ./samples { road_frame, upright_rider }
import ./workshop { Frame }

// By hand: the axle is at (575.99, 70), which is 500.91 from (80, 0).
test "the gap is what's left after the crank and the tire, rounded down" {
  expect clearance(Skeleton.new(road_frame()), upright_rider()) == -8.1
  expect clearance(Skeleton.new(road_frame()), Rider { ..upright_rider(), crank_length: 160 })
    == 1.9
}

test "it's the narrowest gap in a whole turn of the cranks" (
  extra_top_tube: u8,
  drop: i8,
  toe: u8,
) {
  frame = Frame { ..road_frame(), top_tube: 500 + Mm(extra_top_tube), bb_drop: Mm(drop) }
  skeleton = Skeleton.new(frame)
  (axle_x, axle_y) = (F64(skeleton.front_axle.x) / 1000.0, F64(drop))

  var narrowest = F64.infinity()
  for step in 0..720 {
    angle = (F64(step) / 2.0).to_radians()
    (toe_x, toe_y) = (170.0 * angle.cos() + F64(toe), 170.0 * angle.sin())
    narrowest = min(narrowest, (axle_x - toe_x).hypot(axle_y - toe_y) - 339.0)
  }

  // If the axle is inside the toe's circle, the overlap is overstated.
  shown = F64(clearance(skeleton, Rider { ..upright_rider(), toe_length: Mm(toe) }))
  expect shown <= narrowest + 0.000001
  expect shown > narrowest - 0.2 or (axle_x - F64(toe)).hypot(axle_y) < 170.0
}
