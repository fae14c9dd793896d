import ./dots { Shape }
import ./rider { Rider }
import ./samples { small_shop, upright_frame, upright_rider }
import ./workshop { Frame }

fn sketch_of(frame: Frame, rider: Rider) -> List<Stroke> {
  shop = small_shop([frame])
  trial = Trial.new(shop, frame, rider)
  strokes(trial, setups.best_setup(trial) else panic("the frame fits"))
}

fn line(x0: Int, y0: Int, x1: Int, y1: Int) -> Shape {
  :line(Point { x: x0 * 1000, y: y0 * 1000 }, Point { x: x1 * 1000, y: y1 * 1000 })
}

test "the post, the saddle, the stem and the front wheel are drawn where the setup has them" {
  shapes = sketch_of(upright_frame(), upright_rider()).map(stroke => stroke.shape)
  expect shapes.has(line(0, 500, 0, 650)) and shapes.has(line(-100, 690, 140, 690))
  expect shapes.has(line(400, 655, 500, 655))
  expect shapes.has(:circle(Point { x: 445_000, y: 70_000 }, 339_000))
}

test "the foot is red if it overlaps the tire, and green if it's clear" {
  expect sketch_of(upright_frame(), upright_rider()).last()?.style.color == :red
  expect sketch_of(Frame { ..upright_frame(), fork_rake: 200 }, upright_rider()).last()?.style.color
    == :green
}

test "the frame's tubes and the rear wheel are drawn" {
  shapes = sketch_of(upright_frame(), upright_rider()).map(stroke => stroke.shape)
  expect shapes.has(line(0, 500, 400, 600)) and shapes.has(line(400, 600, 400, 452))
  expect shapes.has(line(400, 452, 0, 0)) and shapes.has(line(400, 452, 445, 70))
  expect shapes.has(:circle(Point { x: -403_980, y: 70_000 }, 339_000))
}

test "the toe is drawn as far from the tire as the clearance says" (rake: u8, toe_length: u8) {
  frame = Frame { ..upright_frame(), fork_rake: Mm(rake) + 100 }
  rider = Rider { ..upright_rider(), toe_length: Mm(toe_length) }
  some(:line(_, tip)) = sketch_of(frame, rider).last()?.shape else panic("the foot is drawn last")

  skeleton = geometry.Skeleton.new(frame)
  drawn_gap = tip.distance(skeleton.front_axle) - frame.wheel_radius
  expect -0.1 <= drawn_gap - toe.clearance(skeleton, rider) <= 0.2
}
