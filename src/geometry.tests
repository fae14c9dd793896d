import ./samples
import ./units { TubeAngle }

fn in_mm(point: Point) -> (Int, Int) { (nearest_mm(point.x), nearest_mm(point.y)) }

fn is_near(length: Int, mm: F64) -> Bool { (F64(length) / 1000.0 - mm).abs() < 0.02 }

test "an upright frame's stack and reach are sums of its lengths" {
  skeleton = Skeleton.new(samples.upright_frame())
  expect skeleton.head_top == Point { x: 400_000, y: 600_000 }
  expect skeleton.front_axle == Point { x: 445_000, y: 70_000 }
}

test "a road frame has the reach, stack and axles that a calculator gives" {
  skeleton = Skeleton.new(samples.road_frame())
  expect in_mm(skeleton.head_top) == (379, 561)
  expect in_mm(skeleton.front_axle) == (576, 70)
  expect in_mm(skeleton.rear_axle) == (-404, 70)
}

test "the head tube and the front axle follow the textbook formulas" (
  seat_angle: TubeAngle,
  head_angle: TubeAngle,
) {
  skeleton = Skeleton.new(Frame { ..samples.road_frame(), seat_angle, head_angle })
  (seat, head) = (F64(seat_angle).to_radians(), F64(head_angle).to_radians())
  stack = 70.0 + 527.0 * head.sin() - 45.0 * head.cos()
  reach = 545.0 - stack / seat.tan()
  expect is_near(skeleton.head_top.x, reach) and is_near(skeleton.head_top.y, stack)
  expect is_near(skeleton.front_axle.x, reach + 527.0 * head.cos() + 45.0 * head.sin())
}

test "any frame that can be loaded has a skeleton" (frame: Frame) { _ = Skeleton.new(frame) }

expect [1499, 1500, -499, -501].map(length => nearest_mm(length)) == [1, 2, 0, -1]

test "a distance is rounded up to a tenth of a millimeter" {
  expect bottom_bracket.distance(Point { x: 3000, y: -4000 }) == 5
  expect bottom_bracket.distance(Point { x: 1, y: 5000 }) == 5.1
}
