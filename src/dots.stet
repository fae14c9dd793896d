// Line drawing with braille characters, each of which is two dots wide and four high.
import math { tau }
import extra/tui { Style }
import ./geometry { Point }

pub type Shape = line(Point, Point) | circle(Point, radius: Int)
pub data Stroke { shape: Shape, style: Style }

// The corners of the box around a shape.
fn Shape.extremes(self) -> [Point; 2] {
  match self {
    :line(from, to) => [from, to]
    :circle(center, radius) => [
      Point { x: center.x - radius, y: center.y - radius },
      Point { x: center.x + radius, y: center.y + radius },
    ]
  }
}

// Draws the strokes as large as they fit, in the middle of the canvas. A cell has one style, which
// is that of the last stroke to cross it.
pub fn draw(edit canvas: tui.Frame, strokes: [Stroke]) {
  if strokes.is_empty() or canvas.columns == 0 or canvas.rows == 0 { return }

  scale = Scale.to_fit(strokes, canvas.columns * 2, canvas.rows * 4)
  var cells = Map<(Int, Int), Cell>()
  for stroke in strokes {
    for (x, y) in scale.dots(stroke.shape) {
      edit cell = cells.get_or_insert((x / 2, y / 4), Cell { bits: 0, style: stroke.style })
      cell = Cell { bits: cell.bits | braille_bits[y % 4][x % 2], style: stroke.style }
    }
  }

  for (column, row), cell in cells {
    char = Char.of(blank_braille + cell.bits) else panic("all 256 patterns are characters")
    canvas.put(column, row, "{char}", cell.style)
  }
}

data Cell { bits: u8, style: Style }

const blank_braille: u32 = 0x2800
const braille_bits: [[u8; 2]; 4] = [[0x01, 0x08], [0x02, 0x10], [0x04, 0x20], [0x40, 0x80]]

// Turns points into dots, which count from the top left. It's the same both ways, since a
// terminal's cell is about twice as high as it's wide.
data Scale { dots_per_unit: F64, origin_x: F64, origin_y: F64 }

fn Scale.to_fit(strokes: [Stroke], width: Int, height: Int) -> Scale {
  var low = strokes[0].shape.extremes()[0], high = low
  for stroke in strokes {
    for point in stroke.shape.extremes() {
      low = Point { x: min(low.x, point.x), y: min(low.y, point.y) }
      high = Point { x: max(high.x, point.x), y: max(high.y, point.y) }
    }
  }

  // The extra unit lets a drawing be flat.
  dots_per_unit =
    min(F64(width - 1) / F64(high.x - low.x + 1), F64(height - 1) / F64(high.y - low.y + 1))
  Scale {
    dots_per_unit,
    origin_x: (F64(width - 1) - F64(low.x + high.x) * dots_per_unit) / 2.0,
    origin_y: (F64(height - 1) + F64(low.y + high.y) * dots_per_unit) / 2.0,
  }
}

fn Scale.place(self, point: Point) -> (F64, F64) {
  (@origin_x + F64(point.x) * @dots_per_unit, @origin_y - F64(point.y) * @dots_per_unit)
}

fn nearest(position: F64) -> Int {
  position.round().to_int() else panic("a dot is on the screen")
}

fn Scale.dots(self, shape: Shape) -> List<(Int, Int)> {
  match shape {
    :line(from, to) => {
      ((x0, y0), (x1, y1)) = (@place(from), @place(to))
      steps = max(nearest(max((x1 - x0).abs(), (y1 - y0).abs()).ceil()), 1)
      List.filled_by(steps + 1, step => {
        share = F64(step) / F64(steps)
        (nearest(x0 + (x1 - x0) * share), nearest(y0 + (y1 - y0) * share))
      })
    }
    :circle(center, radius) => {
      ((x, y), reach) = (@place(center), F64(radius) * @dots_per_unit)
      steps = 4 * (nearest(reach * tau / 4.0) + 1)
      List.filled_by(steps, step => {
        angle = tau * F64(step) / F64(steps)
        (nearest(x + reach * angle.cos()), nearest(y + reach * angle.sin()))
      })
    }
  }
}
