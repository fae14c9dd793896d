// A side view of a frame with one setup, to scale.
import extra/tui { Style }
import ./bars
import ./dots { Stroke }
import ./geometry { Direction, Point, bottom_bracket, microns }
import ./saddle
import ./setups { Setup }
import ./toe
import ./trial { Trial }
import ./units { Mm }

const wheel_style = Style { dim: true }
const frame_style = Style { color: :cyan }
const part_style = Style { color: :yellow, bold: true }

// These sizes are only for the look of it.
const saddle_tail: Mm = 100
const saddle_nose: Mm = 140
const grip_radius: Mm = 20
const heel_length: Mm = 110

// The later strokes are on top.
pub fn strokes(trial: Trial, setup: Setup) -> List<Stroke> {
  // The foot is on top, and it's red if the toe can touch the tire.
  claim result.last()?.style.color == :red or toe.is_clear(trial.skeleton, trial.rider)

  skeleton = trial.skeleton
  radius = microns(skeleton.frame.wheel_radius)
  wheels = [skeleton.rear_axle, skeleton.front_axle].map(axle => Stroke {
    shape: :circle(axle, radius),
    style: wheel_style,
  })

  wheels + tubes(skeleton) + parts(trial, setup) + foot(trial)
}

fn path(points: [Point], style: Style) -> List<Stroke> {
  List.filled_by(points.size - 1, at => Stroke { shape: :line(points[at], points[at + 1]), style })
}

fn ahead(point: Point, distance: Mm) -> Point { Point { ..point, x: point.x + microns(distance) } }

fn tubes(skeleton: geometry.Skeleton) -> List<Stroke> {
  seat_top = saddle.post_top(skeleton, 0)
  head_bottom = skeleton.head_top.moved(skeleton.head_axis, -microns(skeleton.frame.head_tube))
  rear = [bottom_bracket, skeleton.rear_axle, seat_top, bottom_bracket]
  front = [seat_top, skeleton.head_top, head_bottom, bottom_bracket]
  path(rear, frame_style)
    + path(front, frame_style)
    + path([head_bottom, skeleton.front_axle], frame_style)
}

fn parts(trial: Trial, setup: Setup) -> List<Stroke> {
  skeleton = trial.skeleton
  seat = saddle.position(trial, setup.saddle)
  post = [saddle.post_top(skeleton, 0), saddle.post_top(skeleton, setup.saddle.extension), seat]
  hands = bars.position(trial, setup.bars)
  stem = [
    skeleton.head_top,
    bars.stem_root(trial, setup.bars),
    bars.bar_clamp(trial, setup.bars),
    hands,
  ]

  path(post, part_style)
    + path([ahead(seat, -saddle_tail), ahead(seat, saddle_nose)], part_style)
    + path(stem, part_style)
    + [Stroke { shape: :circle(hands, microns(grip_radius)), style: part_style }]
}

// The crank is turned to where the toe is closest to the tire.
fn foot(trial: Trial) -> List<Stroke> {
  (axle, center) = (trial.skeleton.front_axle, toe.circle_center(trial.rider))
  toward_axle = Direction.from_radians(F64(axle.y - center.y).atan2(F64(axle.x - center.x)))
  pedal = bottom_bracket.moved(toward_axle, microns(trial.rider.crank_length))
  is_clear = toe.clearance(trial.skeleton, trial.rider) > 0
  style = Style { color: if is_clear { :green } else { :red }, bold: true }
  path([bottom_bracket, pedal], Style {})
    + path([ahead(pedal, -heel_length), ahead(pedal, trial.rider.toe_length)], style)
}
