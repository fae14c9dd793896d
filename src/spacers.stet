// The stacks that can be built from the spacers in stock.
part proofs/spacers

import csv { Csv }
import ./units { Length, PositiveLength }

pub type Count = Int where 0 <= it <= 1_000_000

// One size of spacer, and how many of it there are.
pub data Spacer { thickness: PositiveLength, count: Count }

pub Spacer is Csv

// `counts` says how many to use of each size, in the order that the stock lists them.
pub data Stack { height: Length, counts: List<Int> }

fn Stack.pieces(self) -> Int { @counts.sum() }

pub spec fn is_in_stock(counts: [Int], stock: [Spacer]) -> Bool {
  counts.size == stock.size and every i in 0..stock.size { 0 <= counts[i] <= stock[i].count }
}

// In tenths of a millimeter.
pub spec fn total_height(counts: [Int], stock: [Spacer]) -> Int {
  count = counts.last() else return 0
  spacer = stock.last() else return 0
  total_height(counts[..counts.size - 1], stock[..stock.size - 1]) + count * spacer.thickness.units
}

pub spec fn is_built_from(stack: Stack, stock: [Spacer]) -> Bool {
  is_in_stock(stack.counts, stock) and stack.height.units == total_height(stack.counts, stock)
}

spec fn has_height(stacks: [Stack], tenths: Int) -> Bool {
  any stack in stacks { stack.height.units == tenths }
}

// Whether `stacks` has every height up to the limit that the stock can make.
spec fn has_every_height(stacks: [Stack], stock: [Spacer], limit: Length) -> Bool {
  every counts: List<Int> {
    if is_in_stock(counts, stock) and total_height(counts, stock) <= limit.units {
      has_height(stacks, total_height(counts, stock))
    }
  }
}

// Whether a spacer of this thickness is left over to go on top of the stem. 0 needs none.
pub spec fn leaves_one(top: Length, counts: [Int], stock: [Spacer]) -> Bool {
  counts.size == stock.size
    and (top == 0
      or any i in 0..stock.size { stock[i].thickness == top and counts[i] < stock[i].count })
}

// Whether `stacks` has every height up to the limit that the stock can make with one left for
// `top`.
pub spec fn has_every_height_under(
  top: Length,
  stacks: [Stack],
  stock: [Spacer],
  limit: Length,
) -> Bool {
  every counts: List<Int> {
    if is_in_stock(counts, stock)
        and leaves_one(top, counts, stock)
        and total_height(counts, stock) <= limit.units {
      has_height(stacks, total_height(counts, stock))
    }
  }
}

// Returns the stacks that can be built once the top spacer has been taken from the stock. If
// there's none to take, there are no stacks, not even an empty one.
pub fn stacks_under(top: Length, limit: Length, stock: [Spacer]) -> List<Stack> {
  claim every stack in result {
    is_built_from(stack, stock) and leaves_one(top, stack.counts, stock)
  }

  claim has_every_height_under(top, result, stock, limit)
  claim if top == 0 { result == stacks_up_to(limit, stock) }

  if top == 0 { return stacks_up_to(limit, stock) }

  row = stock.find_where(spacer => spacer.thickness == top and spacer.count > 0) else return []
  var left = copy stock
  left[row].count -= 1
  stacks = stacks_up_to(limit, left)
  proof one_set_aside(stacks, stock, left, row, limit)
  stacks
}

// Returns one stack for each height up to the limit, made from as few spacers as possible.
fn stacks_up_to(limit: Length, stock: [Spacer]) -> List<Stack> {
  claim every stack in result { is_built_from(stack, stock) }
  claim has_every_height(result, stock, limit)

  var stacks: List<Stack> = [Stack { height: 0, counts: [] }]
  for at in 0..stock.size {
    // The two claims hold for the sizes that have been added so far.
    invariant every stack in stacks { is_built_from(stack, stock[..at]) }
    invariant has_every_height(stacks, stock[..at], limit)

    spec bases = stacks
    stacks = topped_with(stock[at], stacks, limit)
    proof one_more_size(bases, stacks, stock[..at + 1], limit)
  }

  stacks
}

// Tries each number of one more size on top of each base.
fn topped_with(spacer: Spacer, bases: [Stack], limit: Length) -> List<Stack> {
  claim every stack in result { is_topped(stack, bases, spacer) }
  claim every base in bases {
    every count in 0..=spacer.count {
      if height_with(base, count, spacer) <= limit.units {
        has_height(result, height_with(base, count, spacer))
      }
    }
  }

  var by_height = Map<Int, Stack>()
  for at, base in bases {
    for count in 0..spacer.count + 1 {
      invariant every tenths, stack in by_height {
        stack.height.units == tenths and is_topped(stack, bases, spacer)
      }

      invariant every done in bases[..at] {
        has_toppings(by_height, done, spacer.count + 1, spacer, limit)
      }

      invariant has_toppings(by_height, base, count, spacer, limit)

      height = base.height + spacer.thickness * count
      if height > limit { break }
      stack = Stack { height, counts: base.counts + [count] }
      if by_height.get(height.units) is some(known) and known.pieces() <= stack.pieces() {
        continue
      }

      by_height[height.units] = stack
    }
  }

  by_height.values()
}
