// Finding the least change to a frame's three main tubes that makes it suit a rider.
part proofs/tailoring

import ./bars
import ./geometry { Skeleton }
import ./saddle
import ./setups { offers_room }
import ./toe
import ./trial { Trial }
import ./units { Mm, PositiveLength, TubeLength }
import ./workshop { Frame }

pub const farthest_move = 40
pub const wanted_room = 10
pub const wanted_toe_gap: Mm = 5

// Whole millimeters. A negative one makes a tube shorter.
pub type Move = Int where -farthest_move <= it <= farthest_move

pub data Change { seat: Move, top: Move, head: Move }

// Returns none unless each tube is still a valid length.
pub fn changed(frame: Frame, change: Change) -> Frame? {
  // A length's units are tenths.
  spec seat = frame.seat_tube.units + 10 * change.seat
  spec top = frame.top_tube.units + 10 * change.top
  spec head = frame.head_tube.units + 10 * change.head
  claim (result is not none)
    == (1000 <= seat <= 30_000 and 1000 <= top <= 30_000 and 0 < head <= 30_000)
  claim if result is some(new) {
    new.seat_tube.units == seat
      and new.top_tube.units == top
      and new.head_tube.units == head
      and new == Frame {
        ..frame,
        seat_tube: new.seat_tube,
        top_tube: new.top_tube,
        head_tube: new.head_tube,
      }
  }

  Frame {
    ..frame,
    seat_tube: try TubeLength.of(frame.seat_tube + Mm(change.seat)),
    top_tube: try TubeLength.of(frame.top_tube + Mm(change.top)),
    head_tube: try PositiveLength.of(frame.head_tube + Mm(change.head)),
  }
}

pub data Tailoring { change: Change, clears_toe: Bool }

fn tried(start: Trial, change: Change) -> Trial? {
  Trial { ..start, skeleton: Skeleton.new(try changed(start.skeleton.frame, change)) }
}

// Whether the changed frame fits with room of ±10 or more. `best_setup` claims to agree.
spec fn gives_room(start: Trial, change: Change) -> Bool {
  opaque
  tried(start, change) is some(trial) and offers_room(trial, 10)
}

spec fn gives_toe_gap(start: Trial, change: Change) -> Bool {
  opaque
  tried(start, change) is some(trial) and toe.has_gap(trial.skeleton, trial.rider, 5)
}

spec fn total(change: Change) -> Int { change.seat.abs() + change.top.abs() + change.head.abs() }

// The order that NOTES.md gives, stated apart from the search.
spec fn is_no_worse(a: Change, b: Change) -> Bool {
  total(a) < total(b)
    or (total(a) == total(b) and (a.top, a.head, a.seat) >= (b.top, b.head, b.seat))
}

// Returns none if no change gives the room.
//
// The saddle depends only on the seat tube, and the hands and the toe only on the other two. So
// each half is searched by itself, in 81 + 81² tries and not 81³.
pub fn tailor(start: Trial) -> Tailoring? {
  // What it reports is so.
  claim if result is some(found) {
    gives_room(start, found.change) and found.clears_toe == gives_toe_gap(start, found.change)
  }

  // It gives up on the room or on the toe only if it has to, and misses no better change.
  claim every other: Change {
    if gives_room(start, other) {
      result is some(found)
        and (found.clears_toe or not gives_toe_gap(start, other))
        and (is_no_worse(found.change, other)
          or (found.clears_toe and not gives_toe_gap(start, other)))
    }
  }

  proof halves_are_apart(start)
  seat = try least_seat_move(start)
  if least_front_moves(start, true) is some((top, head)) {
    proof splits(start, Change { seat, top, head }, true)
    return Tailoring { change: Change { seat, top, head }, clears_toe: true }
  }

  (top, head) = try least_front_moves(start, false)
  proof splits(start, Change { seat, top, head }, false)
  Tailoring { change: Change { seat, top, head }, clears_toe: false }
}

// Tries the smaller moves first, and of two that are equal, the one that makes the tube longer.
fn least_seat_move(start: Trial) -> Move? {
  claim if result is some(least) { is_good_seat(start, least) }
  claim every other: Move {
    if is_good_seat(start, other) {
      result is some(least) and (least.abs(), -least) <= (other.abs(), -other)
    }
  }

  for size in 0..farthest_move + 1 {
    invariant every other: Move {
      if other.abs() < size { not is_good_seat(start, other) }
    }

    if suits_saddle(start, size) { return size }
    if suits_saddle(start, -size) { return -size }
  }

  none
}

// Returns the moves of the top tube and the head tube. It tries only those that clear the toe, or
// only those that don't: the smaller first, and then the longer top tube and head tube.
fn least_front_moves(start: Trial, clears_toe: Bool) -> (Move, Move)? {
  claim if result is some((top, head)) { is_good_front(start, top, head, clears_toe) }
  claim every t: Move {
    every h: Move {
      if is_good_front(start, t, h, clears_toe) {
        result is some((top, head))
          and (top.abs() + head.abs(), -top, -head) <= (t.abs() + h.abs(), -t, -h)
      }
    }
  } by {
    if suits_front(start, t, h, clears_toe) returns does_suit {
      prove does_suit == is_good_front(start, t, h, clears_toe)
    }
  }

  for size in 0..2 * farthest_move + 1 {
    invariant every t: Move {
      every h: Move {
        if t.abs() + h.abs() < size {
          suits_front(start, t, h, clears_toe) returns _
            and not suits_front(start, t, h, clears_toe)
        }
      }
    }

    for top in reverse -farthest_move..farthest_move + 1 {
      invariant every t: Move {
        every h: Move {
          if t.abs() + h.abs() == size and t >= top {
            suits_front(start, t, h, clears_toe) returns _
              and not suits_front(start, t, h, clears_toe)
          }
        }
      }

      head = size - top.abs()
      if not (0 <= head <= farthest_move) { continue }
      if suits_front(start, top, head, clears_toe) { return (top, head) }
      if suits_front(start, top, -head, clears_toe) { return (top, -head) }
    }
  }

  none
}

fn suits_saddle(start: Trial, seat: Move) -> Bool {
  claim result == is_good_seat(start, seat)

  tried(start, Change { seat, top: 0, head: 0 }) is some(trial)
    and saddle.has_room(trial, wanted_room)
}

fn suits_front(start: Trial, top: Move, head: Move, clears_toe: Bool) -> Bool {
  claim result == is_good_front(start, top, head, clears_toe)

  tried(start, Change { seat: 0, top, head }) is some(trial)
    and (toe.clearance(trial.skeleton, trial.rider) >= wanted_toe_gap) == clears_toe
    and bars.has_room(trial, wanted_room)
}
