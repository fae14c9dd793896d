const stock = [
  Spacer { thickness: 2.5, count: 1 },
  Spacer { thickness: 5, count: 3 },
  Spacer { thickness: 10, count: 1 },
]

fn heights(stacks: [Stack]) -> List<Length> { stacks.map(stack => stack.height).sorted() }

test "stacks go up to the limit and include it" {
  expect heights(stacks_up_to(10, stock)) == [0, 2.5, 5, 7.5, 10]
  expect heights(stacks_up_to(9.9, stock)) == [0, 2.5, 5, 7.5]
}

test "stacks stop where the stock runs out" {
  expect stacks_up_to(100, stock).max_by(stack => stack.height)
    == Stack { height: 27.5, counts: [1, 3, 1] }
}

test "with no spacers, the stem sits on the headset" {
  expect stacks_up_to(40, []) == [Stack { height: 0, counts: [] }]
}

type Few = Int where 0 <= it <= 4
type Thin = Int where 1 <= it <= 12

test "each height is listed once, with the fewest spacers that make it" (
  a: (Thin, Few),
  b: (Thin, Few),
  c: (Thin, Few),
  limit: u8,
) {
  var fewest = Map<Int, Int>()
  for i in 0..=a.1 {
    for j in 0..=b.1 {
      for k in 0..=c.1 {
        height = i * a.0 + j * b.0 + k * c.0
        if height <= limit { fewest[height] = min(fewest.get(height) else 99, i + j + k) }
      }
    }
  }

  sizes = [a, b, c].map(((mm, count)) => Spacer { thickness: PositiveLength(mm), count })
  stacks = stacks_up_to(Length(limit), sizes)
  expect stacks.size == fewest.size
  expect Map.of(stacks, stack => (stack.height.units / 10, stack.counts.sum())) == fewest
}

test "the top spacer leaves one fewer of its size for the stack" {
  expect heights(stacks_under(2.5, 100, stock)) == [0, 5, 10, 15, 20, 25]
  expect stacks_under(10, 100, stock).first_where(stack => stack.height == 10)?.counts == [0, 2, 0]
}

test "the top spacer doesn't count toward the limit" {
  expect heights(stacks_under(5, 10, stock)) == [0, 2.5, 5, 7.5, 10]
}

test "there are no stacks under a top spacer that isn't in stock" {
  expect stacks_under(each(5, 7), 40, [Spacer { thickness: 5, count: 0 }]) == []
}

type Rows = List<(Few, Few)> where it.size <= 4

// There are only five thicknesses, so rows often share one, and some rows have no spacers.
test "the stacks under a top spacer are those that leave one over" (
  rows: Rows,
  top: Few,
  limit: u8,
) {
  sizes = rows.map(((mm, count)) => Spacer { thickness: PositiveLength(mm + 1), count })
  var choices: List<List<Int>> = [[]]
  for size in sizes {
    choices = choices.flat_map(counts => List.filled_by(size.count + 1, count => counts + [count]))
  }

  var fewest = Map<Int, Int>()
  for counts in choices.filter(counts => spares(counts, sizes, Length(top))) {
    height = List.filled_by(rows.size, at => counts[at] * (rows[at].0 + 1)).sum()
    if height <= limit {
      fewest[height] = min(fewest.get(height) else 99, counts.sum())
    }
  }

  stacks = stacks_under(Length(top), Length(limit), sizes)
  expect stacks.all(stack => choices.has(stack.counts) and spares(stack.counts, sizes, Length(top)))
  expect stacks.size == fewest.size
  expect Map.of(stacks, stack => (stack.height.units / 10, stack.counts.sum())) == fewest
}

// Whether there are more spacers of the top one's thickness, in all the rows, than `counts` uses.
fn spares(counts: [Int], sizes: [Spacer], top: Length) -> Bool {
  var unused = 0
  for at, size in sizes {
    if size.thickness == top { unused += size.count - counts[at] }
  }

  top == 0 or unused > 0
}
