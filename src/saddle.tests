import ./samples { inline_post, road_frame, upright_frame, upright_rider }
import ./workshop { Workshop }

fn settings(
  rider: Rider,
  post: Seatpost = inline_post(),
  frame: Frame = upright_frame(),
) -> List<(Int, Int)> {
  shop = Workshop.new([frame], [], [], [post])
  workable_settings(Trial.new(shop, frame, rider))
    .map(setting => (setting.extension, setting.slide))
}

test "the post and the rails are set as close as they go" {
  expect settings(upright_rider()) == [(150, 0)]
  expect settings(Rider { ..upright_rider(), saddle_height: 700.6, saddle_setback: 7.4 })
    == [(161, -7)]
}

test "a post stops at its minimum insertion, though a higher saddle would be closer" {
  expect settings(Rider { ..upright_rider(), saddle_height: 743 }) == [(200, 0)]
  expect settings(Rider { ..upright_rider(), saddle_height: 743.1 }) == []
}

test "a minimum insertion with a fraction is rounded toward safety" {
  post = Seatpost { ..inline_post(), min_insertion: 100.1 }
  expect settings(Rider { ..upright_rider(), saddle_height: 740 }, post) == [(199, 0)]
}

test "a post stops going down at its head, or at the bottom bracket" {
  expect settings(Rider { ..upright_rider(), saddle_height: 587 }) == [(50, 0)]
  expect settings(Rider { ..upright_rider(), saddle_height: 586.9 }) == []
  expect settings(upright_rider(), Seatpost { ..inline_post(), length: 652 }) == [(152, 0)]
}

test "the rails stop at their ends, and a post's setback moves them" {
  rider = Rider { ..upright_rider(), saddle_setback: 30 }
  expect settings(rider) == []
  expect settings(rider, Seatpost { ..inline_post(), setback: 25 }) == [(150, -5)]
}

test "a post of another diameter isn't used" {
  expect settings(upright_rider(), Seatpost { ..inline_post(), diameter: each(27, 27.4) }) == []
}

test "the tolerance is a distance, and not a box" {
  rider = Rider { ..upright_rider(), saddle_height: 744, saddle_setback: 23 }
  expect settings(Rider { ..rider, saddle_tolerance: 5 }) == [(200, -20)]
  expect settings(Rider { ..rider, saddle_tolerance: 4.9 }) == []
}

// By hand: 680 mm up a 73.5° tube is (-193.1, 652.0), and the setback adds (-19.2, -5.7).
test "a leaning post carries the saddle back" {
  rider = Rider {
    ..upright_rider(),
    saddle_height: 686.3,
    saddle_setback: 212.3,
    saddle_tolerance: 0.1,
  }

  expect settings(rider, Seatpost { ..inline_post(), setback: 20 }, road_frame()) == [(150, 0)]
}

fn rating_for(rider: Rider, post: Seatpost) -> Rating {
  shop = Workshop.new([upright_frame()], [], [], [post])
  trial = Trial.new(shop, upright_frame(), rider)
  rate(trial, workable_settings(trial)[0])
}

// With 150 mm showing, 470 mm of this post is inside a 500 mm tube.
test "a long post's room downward ends at the bottom bracket" {
  expect rating_for(upright_rider(), Seatpost { ..inline_post(), length: 620 }).height
    == Room { less: 30, more: 370 }
}

test "part of a millimeter doesn't count as room" {
  post = Seatpost { ..inline_post(), min_insertion: 100.1, min_extension: 50.1 }
  rating = rating_for(Rider { ..upright_rider(), rail_travel: 20.9 }, post)
  expect rating.height == Room { less: 99, more: 49 }
  expect rating.reach == Room { less: 20, more: 20 }
}
