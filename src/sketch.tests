import ./dots { Shape }
import ./rider { Rider }
import ./samples { small_shop, upright_frame, upright_rider }
import ./workshop { Frame }

fn sketch_of(frame: Frame, rider: Rider) -> List<Stroke> {
  shop = small_shop([frame])
  trial = Trial.new(shop, frame, rider)
  strokes(trial, setups.best_setup(trial) else panic("the frame fits"))
}

fn line(x0: Int, y0: Int, x1: Int, y1: Int) -> Shape {
  :line(Point { x: x0 * 1000, y: y0 * 1000 }, Point { x: x1 * 1000, y: y1 * 1000 })
}

test "the post, the saddle, the stem and the front wheel are drawn where the setup has them" {
  shapes = sketch_of(upright_frame(), upright_rider()).map(stroke => stroke.shape)
  expect shapes.has(line(0, 500, 0, 650)) and shapes.has(line(-100, 690, 140, 690))
  expect shapes.has(line(400, 655, 500, 655))
  expect shapes.has(:circle(Point { x: 445_000, y: 70_000 }, 339_000))
}

test "the foot is red if it overlaps the tire, and green if it's clear" {
  expect sketch_of(upright_frame(), upright_rider()).last()?.style.color == :red
  expect sketch_of(Frame { ..upright_frame(), fork_rake: 200 }, upright_rider()).last()?.style.color
    == :green
}
