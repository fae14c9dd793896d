// Why the seat tube can be searched apart from the other two tubes.
part of tailoring

spec fn is_good_seat(start: Trial, seat: Move) -> Bool {
  opaque
  tried(start, Change { seat, top: 0, head: 0 }) is some(trial) and saddle.offers_room(trial, 10)
}

spec fn is_good_front(start: Trial, top: Move, head: Move, clears_toe: Bool) -> Bool {
  opaque
  tried(start, Change { seat: 0, top, head }) is some(trial)
    and bars.offers_room(trial, 10)
    and toe.has_gap(trial.skeleton, trial.rider, 5) == clears_toe
}

spec fn back_of(change: Change) -> Change { Change { seat: change.seat, top: 0, head: 0 } }

spec fn front_of(change: Change) -> Change { Change { ..change, seat: 0 } }

spec fn has_same_seat(a: Trial, b: Trial) -> Bool {
  a.shop == b.shop
    and a.rider == b.rider
    and a.skeleton.seat_axis == b.skeleton.seat_axis
    and a.skeleton.frame.seat_tube == b.skeleton.frame.seat_tube
    and a.skeleton.frame.post_diameter == b.skeleton.frame.post_diameter
}

// The top tube and the head tube make no difference to the saddle.
proof fn ignores_front(a: Trial, b: Trial, mm: Int) {
  require has_same_seat(a, b)
  claim if saddle.offers_room(a, mm) { saddle.offers_room(b, mm) }

  prove every setting: saddle.Setting {
    if saddle.is_chosen(a, setting) { saddle.is_chosen(b, setting) }
  }
}

spec fn has_same_front(a: Trial, b: Trial) -> Bool {
  a.shop == b.shop
    and a.rider == b.rider
    and a.skeleton.head_top == b.skeleton.head_top
    and a.skeleton.head_axis == b.skeleton.head_axis
    and b.skeleton.frame == Frame { ..a.skeleton.frame, seat_tube: b.skeleton.frame.seat_tube }
}

// The seat tube's length makes no difference to the hands.
proof fn ignores_seat_tube(a: Trial, b: Trial, mm: Int) {
  require has_same_front(a, b)
  claim if bars.offers_room(a, mm) { bars.offers_room(b, mm) }

  prove every setting: bars.Setting {
    if bars.is_chosen(a, setting) { bars.is_chosen(b, setting) }
  }
}

// Each half of a change moves only its own half of the frame.
proof fn same_halves(start: Trial, change: Change) {
  spec (back, front) = (tried(start, back_of(change)), tried(start, front_of(change)))
  claim (tried(start, change) is not none) == (back is not none and front is not none)
  claim if (tried(start, change), back, front) is (some(whole), some(a), some(b)) {
    has_same_seat(whole, a)
      and has_same_front(whole, b)
      and whole.skeleton.front_axle == b.skeleton.front_axle
  }
}

proof fn splits(start: Trial, change: Change, clears_toe: Bool) {
  claim (gives_room(start, change) and gives_toe_gap(start, change) == clears_toe)
    == (is_good_seat(start, change.seat)
      and is_good_front(start, change.top, change.head, clears_toe))

  same_halves(start, change)
  if tried(start, change) is some(whole)
      and tried(start, back_of(change)) is some(back)
      and tried(start, front_of(change)) is some(front) {
    ignores_front(back, whole, 10)
    ignores_front(whole, back, 10)
    ignores_seat_tube(front, whole, 10)
    ignores_seat_tube(whole, front, 10)
    prove toe.has_gap(whole.skeleton, whole.rider, 5) == toe.has_gap(front.skeleton, front.rider, 5)
  }
}

proof fn halves_are_apart(start: Trial) {
  claim every change: Change {
    if gives_room(start, change) {
      is_good_seat(start, change.seat)
        and (if gives_toe_gap(start, change) {
          is_good_front(start, change.top, change.head, true)
        } else {
          is_good_front(start, change.top, change.head, false)
        })
    }
  } by {
    // The change either clears the toe or doesn't.
    splits(start, change, true)
    splits(start, change, false)
  }
}
