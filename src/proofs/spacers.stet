// Why adding one size of spacer at a time finds every stack, and only real ones, and why that
// still holds once a spacer is set aside for the top.
part of spacers

spec fn height_with(base: Stack, count: Int, spacer: Spacer) -> Int {
  base.height.units + count * spacer.thickness.units
}

spec fn is_topped(stack: Stack, bases: [Stack], spacer: Spacer) -> Bool {
  count = stack.counts.last() else return false
  0 <= count <= spacer.count and any base in bases {
    stack.counts == base.counts + [count] and stack.height.units == height_with(base, count, spacer)
  }
}

spec fn has_toppings(
  by_height: Map<Int, Stack>,
  base: Stack,
  end: Int,
  spacer: Spacer,
  limit: Length,
) -> Bool {
  every count in 0..end {
    if height_with(base, count, spacer) <= limit.units {
      by_height.has(height_with(base, count, spacer))
    }
  }
}

proof fn one_more_size(bases: [Stack], stacks: [Stack], stock: [Spacer], limit: Length) {
  require stock.size > 0
  require every base in bases { is_built_from(base, stock[..stock.size - 1]) }
  require has_every_height(bases, stock[..stock.size - 1], limit)
  require every stack in stacks { is_topped(stack, bases, stock[stock.size - 1]) }
  require every base in bases {
    every count in 0..=stock[stock.size - 1].count {
      if height_with(base, count, stock[stock.size - 1]) <= limit.units {
        has_height(stacks, height_with(base, count, stock[stock.size - 1]))
      }
    }
  }

  claim every stack in stacks { is_built_from(stack, stock) }
  claim has_every_height(stacks, stock, limit)

  last = stock.size - 1
  prove every counts: List<Int> {
    if is_in_stock(counts, stock) and total_height(counts, stock) <= limit.units {
      has_height(stacks, total_height(counts, stock))
    }
  } by {
    spec below = total_height(counts[..last], stock[..last])
    if bases.first_where(base => base.height.units == below) is some(base) {
      prove has_height(stacks, height_with(base, counts[last], stock[last]))
    }
  }
}

spec fn with_count(counts: [Int], row: Int, count: Int) -> [Int] {
  if 0 <= row < counts.size { counts[..row] + [count] + counts[row + 1..] } else { counts }
}

// A stack's height depends on the thicknesses, and not on how many are in stock.
proof fn same_height(counts: [Int], a: [Spacer], b: [Spacer]) {
  require a.size == b.size and every i in 0..a.size { a[i].thickness == b[i].thickness }
  claim total_height(counts, a) == total_height(counts, b)

  if counts.size > 0 and a.size > 0 {
    same_height(counts[..counts.size - 1], a[..a.size - 1], b[..b.size - 1])
  }
}

proof fn one_taller(lower: [Int], taller: [Int], stock: [Spacer], row: Int) {
  require lower.size == stock.size and taller.size == stock.size and 0 <= row < stock.size
  require every i in 0..stock.size {
    taller[i] == lower[i] + (if i == row { 1 } else { 0 })
  }

  claim total_height(taller, stock) == total_height(lower, stock) + stock[row].thickness.units

  last = stock.size - 1
  if row < last {
    one_taller(lower[..last], taller[..last], stock[..last], row)
  }
}

// `left` is the stock with one spacer taken from this row.
spec fn is_one_short(left: [Spacer], stock: [Spacer], row: Int) -> Bool {
  left.size == stock.size and 0 <= row < stock.size and every i in 0..stock.size {
    left[i].thickness == stock[i].thickness
      and left[i].count == stock[i].count - (if i == row { 1 } else { 0 })
  }
}

// If a stack needs all of the row that the top spacer came from, it can use the spare of another
// row that has the same thickness.
proof fn keeps_height(
  counts: [Int],
  stacks: [Stack],
  stock: [Spacer],
  left: [Spacer],
  row: Int,
  spare: Int,
  limit: Length,
) {
  require is_one_short(left, stock, row) and has_every_height(stacks, left, limit)
  require is_in_stock(counts, stock) and total_height(counts, stock) <= limit.units
  require 0 <= spare < stock.size and stock[spare].thickness == stock[row].thickness
  require counts[spare] < stock[spare].count
  claim has_height(stacks, total_height(counts, stock))

  if counts[row] == stock[row].count {
    lower = with_count(counts, row, counts[row] - 1)
    swapped = with_count(lower, spare, counts[spare] + 1)
    one_taller(lower, counts, stock, row)
    one_taller(lower, swapped, stock, spare)
    same_height(swapped, stock, left)
  }
}

proof fn one_set_aside(stacks: [Stack], stock: [Spacer], left: [Spacer], row: Int, limit: Length) {
  require is_one_short(left, stock, row) and has_every_height(stacks, left, limit)
  claim has_every_height_under(stock[row].thickness, stacks, stock, limit)

  top = stock[row].thickness
  prove every counts: List<Int> {
    if is_in_stock(counts, stock)
        and leaves_one(top, counts, stock)
        and total_height(counts, stock) <= limit.units {
      has_height(stacks, total_height(counts, stock))
    }
  } by {
    prove every spare in 0..stock.size {
      if stock[spare].thickness == top and counts[spare] < stock[spare].count {
        has_height(stacks, total_height(counts, stock))
      }
    } by {
      keeps_height(counts, stacks, stock, left, row, spare, limit)
    }
  }
}
