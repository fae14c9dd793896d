// Why adding one size of spacer at a time finds every stack, and only real ones.
part of spacers

spec fn height_with(base: Stack, count: Int, spacer: Spacer) -> Int {
  base.height.units + count * spacer.thickness.units
}

spec fn is_topped(stack: Stack, bases: [Stack], spacer: Spacer) -> Bool {
  count = stack.counts.last() else return false
  0 <= count <= spacer.count and any base in bases {
    stack.counts == base.counts + [count] and stack.height.units == height_with(base, count, spacer)
  }
}

spec fn has_toppings(
  by_height: Map<Int, Stack>,
  base: Stack,
  end: Int,
  spacer: Spacer,
  limit: Length,
) -> Bool {
  every count in 0..end {
    if height_with(base, count, spacer) <= limit.units {
      by_height.has(height_with(base, count, spacer))
    }
  }
}

proof fn one_more_size(bases: [Stack], stacks: [Stack], stock: [Spacer], limit: Length) {
  require stock.size > 0
  require every base in bases { is_built_from(base, stock[..stock.size - 1]) }
  require has_every_height(bases, stock[..stock.size - 1], limit)
  require every stack in stacks { is_topped(stack, bases, stock[stock.size - 1]) }
  require every base in bases {
    every count in 0..=stock[stock.size - 1].count {
      if height_with(base, count, stock[stock.size - 1]) <= limit.units {
        has_height(stacks, height_with(base, count, stock[stock.size - 1]))
      }
    }
  }

  claim every stack in stacks { is_built_from(stack, stock) }
  claim has_every_height(stacks, stock, limit)

  last = stock.size - 1
  prove every counts: List<Int> {
    if is_in_stock(counts, stock) and total_height(counts, stock) <= limit.units {
      has_height(stacks, total_height(counts, stock))
    }
  } by {
    spec below = total_height(counts[..last], stock[..last])
    if bases.first_where(base => base.height.units == below) is some(base) {
      prove has_height(stacks, height_with(base, counts[last], stock[last]))
    }
  }
}
