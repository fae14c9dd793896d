import ./samples
import ./spacers { Spacer }

test slide_text {
  -1 => "1 back"
  0  => "centered"
  1  => "1 forward"
}

test "a stack names each size that it uses, and how many" {
  stock: List<Spacer> = [
    samples.spacers_of_10(4),
    Spacer { thickness: 5, count: 2 },
    Spacer { thickness: 2.5, count: 1 },
  ]
  shop = Workshop.new([], [], stock, [])
  expect stack_text(shop, Stack { height: 42.5, counts: [4, 0, 1] }) == "4×10 + 1×2.5"
  expect stack_text(shop, Stack { height: 0, counts: [0, 0, 0] }) == "none"
}

expect good_or_tight(0.1).color == :green and good_or_tight(0).color == :yellow
