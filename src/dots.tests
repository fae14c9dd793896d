fn drawn(columns: Int, rows: Int, shapes: [Shape]) -> Text {
  var canvas = tui.Frame.new((columns, rows))
  draw(edit canvas, shapes.map(shape => Stroke { shape, style: Style {} }))
  canvas.text().trim_end()
}

fn line(x0: Int, y0: Int, x1: Int, y1: Int) -> Shape {
  :line(Point { x: x0, y: y0 }, Point { x: x1, y: y1 })
}

test "x runs right and y runs up" {
  expect drawn(2, 1, [line(0, 0, 900, 900)]) == "⡠⠊"
  expect drawn(2, 1, [line(0, 0, 0, 900), line(0, 0, 900, 0)]) == "⣇⣀"
}

test "a circle stays round in a wide canvas, and is centered" {
  expect drawn(8, 2, [:circle(Point { x: 5, y: 5 }, 1000)]) == "  ⡔⠉⠉⢢\n  ⠣⣀⣀⠜"
}

test "a point, or nothing at all, can be drawn at any size" {
  _ = drawn(each(0, 1, 5), each(0, 1, 5), [line(7, 7, 7, 7)])
  expect drawn(5, 5, []) == ""
}

// The sketch relies on this to show a red foot over the tire.
test "where strokes cross, the cell has the last one's style" {
  var canvas = tui.Frame.new((1, 1))
  (under, over) = (Style { dim: true }, Style { color: :red })
  draw(edit canvas, [
    Stroke { shape: line(0, 0, 9, 9), style: under },
    Stroke { shape: line(0, 9, 9, 0), style: over },
  ])
  expect canvas.runs()[0].map(run => run.style) == [over]
}
