// Finding the least change to a frame's three main tubes that makes it suit a rider.
import ./bars
import ./geometry { Skeleton }
import ./rider { Rider }
import ./saddle
import ./toe
import ./trial { Trial }
import ./units { Mm, PositiveLength }
import ./workshop { Frame, Workshop }

pub const farthest_move = 40
pub const wanted_room: Mm = 10
pub const wanted_toe_gap: Mm = 5

// Whole millimeters. A negative one makes a tube shorter.
pub type Move = Int where -farthest_move <= it <= farthest_move

pub data Change { seat: Move, top: Move, head: Move }

// Lower is better: the least in all, and then the longer top tube, head tube and seat tube.
fn Change.rank(self) -> (Int, Int, Int, Int) {
  (@seat.abs() + @top.abs() + @head.abs(), -@top, -@head, -@seat)
}

// Returns none unless each tube is still a valid length.
pub fn changed(frame: Frame, change: Change) -> Frame? {
  Frame {
    ..frame,
    seat_tube: try PositiveLength.of(frame.seat_tube + Mm(change.seat)),
    top_tube: try PositiveLength.of(frame.top_tube + Mm(change.top)),
    head_tube: try PositiveLength.of(frame.head_tube + Mm(change.head)),
  }
}

pub data Tailoring { change: Change, clears_toe: Bool }

// Returns none if no change gives the room.
//
// The saddle depends only on the seat tube, and the hands and the toe only on the other two. So
// each half is searched by itself, in 81 + 81² tries and not 81³.
pub fn tailor(shop: Workshop, frame: Frame, rider: Rider) -> Tailoring? {
  back = try least_first(seat_changes()).first_where(change => {
    changed(frame, change) is some(tried) and has_saddle_room(Trial.new(shop, tried, rider))
  })

  fronts = least_first(front_changes())
  for clears_toe in [true, false] {
    front = fronts.first_where(change => {
      changed(frame, change) is some(tried)
        and has_toe_gap(tried, rider) == clears_toe
        and has_bars_room(Trial.new(shop, tried, rider))
    }) else continue

    return Tailoring { change: Change { ..front, seat: back.seat }, clears_toe }
  }

  none
}

fn seat_changes() -> List<Change> {
  var changes = List<Change>()
  for seat in -farthest_move..farthest_move + 1 { changes.push(Change { seat, top: 0, head: 0 }) }
  changes
}

fn front_changes() -> List<Change> {
  var changes = List<Change>()
  for top in -farthest_move..farthest_move + 1 {
    for head in -farthest_move..farthest_move + 1 { changes.push(Change { seat: 0, top, head }) }
  }

  changes
}

fn least_first(changes: [Change]) -> List<Change> { changes.sorted_by(change => change.rank()) }

fn has_saddle_room(trial: Trial) -> Bool {
  saddle.workable_settings(trial).any(setting => saddle.rate(trial, setting).room() >= wanted_room)
}

fn has_bars_room(trial: Trial) -> Bool {
  bars.workable_settings(trial).any(setting => bars.rate(trial, setting).room() >= wanted_room)
}

fn has_toe_gap(frame: Frame, rider: Rider) -> Bool {
  toe.clearance(Skeleton.new(frame), rider) >= wanted_toe_gap
}
