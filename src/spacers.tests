const stock = [
  Spacer { thickness: 2.5, count: 1 },
  Spacer { thickness: 5, count: 3 },
  Spacer { thickness: 10, count: 1 },
]

fn heights(stacks: [Stack]) -> List<Length> { stacks.map(stack => stack.height).sorted() }

test "stacks go up to the limit and include it" {
  expect heights(stacks_up_to(10, stock)) == [0, 2.5, 5, 7.5, 10]
  expect heights(stacks_up_to(9.9, stock)) == [0, 2.5, 5, 7.5]
}

test "stacks stop where the stock runs out" {
  expect stacks_up_to(100, stock).max_by(stack => stack.height)
    == Stack { height: 27.5, counts: [1, 3, 1] }
}

test "with no spacers, the stem sits on the headset" {
  expect stacks_up_to(40, []) == [Stack { height: 0, counts: [] }]
}

type Few = Int where 0 <= it <= 4
type Thin = Int where 1 <= it <= 12

test "each height is listed once, with the fewest spacers that make it" (
  a: (Thin, Few),
  b: (Thin, Few),
  c: (Thin, Few),
  limit: u8,
) {
  var fewest = Map<Int, Int>()
  for i in 0..=a.1 {
    for j in 0..=b.1 {
      for k in 0..=c.1 {
        height = i * a.0 + j * b.0 + k * c.0
        if height <= limit { fewest[height] = min(fewest.get(height) else 99, i + j + k) }
      }
    }
  }

  sizes = [a, b, c].map(((mm, count)) => Spacer { thickness: PositiveLength(mm), count })
  stacks = stacks_up_to(Length(limit), sizes)
  expect stacks.size == fewest.size
  expect Map.of(stacks, stack => (stack.height.units / 10, stack.counts.sum())) == fewest
}
