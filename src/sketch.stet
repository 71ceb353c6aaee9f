// Draws outlines in braille dots. A terminal's cell has two dots across and four down, which makes
// them about square. Only this picture is approximate: no check depends on it.
import extra/tui { Frame, Style }
import ./geometry { Outline }

pub const dots_across = 2
pub const dots_down = 4

// Which part of the panel is in view. The lengths are in twentieths, like an Outline's.
pub data Viewport { columns: Size, rows: Size, left: F64, top: F64, dot_size: F64 }

pub type Stroke = solid | dotted

type Cell { dots: u8 = 0, style: Style = Style {} }

pub type Sketch { viewport: Viewport, cells: List<Cell> }

const blank_braille = 0x2800
const dot_bits: [[u8; 2]; 4] = [[0x01, 0x08], [0x02, 0x10], [0x04, 0x20], [0x40, 0x80]]

fn Viewport.dot_x(self, x: Int) -> F64 { (F64(x) - @left) / @dot_size }
fn Viewport.dot_y(self, y: Int) -> F64 { (F64(y) - @top) / @dot_size }

// The dot that a coordinate falls in. Anything outside the `count` dots is just past their end.
fn nearest(coordinate: F64, count: Size) -> Int { coordinate.floor().to_int_clamped(-1, count) }

// The (column, row) of the outline's center, if that's in view.
pub fn Viewport.cell_of(self, outline: Outline) -> (Size, Size)? {
  x = nearest(@dot_x((outline.left + outline.right) / 2), @columns * dots_across)
  y = nearest(@dot_y((outline.top + outline.bottom) / 2), @rows * dots_down)
  if not (0 <= x < @columns * dots_across and 0 <= y < @rows * dots_down) { return none }
  (x / dots_across, y / dots_down)
}

// Whether the outline is at least this many columns wide and rows tall.
pub fn Viewport.spans(self, outline: Outline, columns: Size, rows: Size) -> Bool {
  edges = outline.bounds()
  @dot_x(edges.right) - @dot_x(edges.left) >= F64(columns * dots_across)
    and @dot_y(edges.bottom) - @dot_y(edges.top) >= F64(rows * dots_down)
}

pub fn Sketch.new(viewport: Viewport) -> Sketch {
  Sketch { viewport, cells: List.filled(viewport.columns * viewport.rows, Cell {}) }
}

// A cell has one style, which is that of the last dot to be put in it.
fn Sketch.put_dot(edit self, x: Int, y: Int, style: Style) {
  if not (0 <= x < @viewport.columns * dots_across and 0 <= y < @viewport.rows * dots_down) {
    return
  }

  edit cell = @cells[y / dots_down * @viewport.columns + x / dots_across]
  cell.dots |= dot_bits[y % dots_down][x % dots_across]
  cell.style = style
}

// An outline's rectangle along one axis, and how many dots are in view along it.
type Span { low: F64, high: F64, count: Size }

// Calls `put` with the dots of the two edges that run along the first axis, and of the nearer half
// of each corner. It only visits what's in view, so a huge outline costs no more than a small one.
fn trace_edges(along: Span, other: Span, radius: F64, stroke: Stroke, put: fn(Int, Int)) {
  half_corner = radius * F64(0.5).sqrt()
  for step in nearest(along.low - half_corner, along.count)..=nearest(
    along.high + half_corner,
    along.count,
  ) {
    if stroke is :dotted and step % 2 != 0 { continue }

    middle = F64(step) + 0.5
    past_end = max(max(along.low - middle, middle - along.high), 0.0)
    bulge = max(radius * radius - past_end * past_end, 0.0).sqrt()
    put(step, nearest(other.low - bulge, other.count))
    put(step, nearest(other.high + bulge, other.count))
  }
}

pub fn Sketch.draw(edit self, outline: Outline, style: Style, stroke: Stroke = :solid) {
  view = @viewport
  across = Span {
    low: view.dot_x(outline.left),
    high: view.dot_x(outline.right),
    count: view.columns * dots_across,
  }

  down = Span {
    low: view.dot_y(outline.top),
    high: view.dot_y(outline.bottom),
    count: view.rows * dots_down,
  }

  radius = F64(outline.radius) / view.dot_size
  trace_edges(across, down, radius, stroke, (x, y) => @put_dot(x, y, style))
  trace_edges(down, across, radius, stroke, (y, x) => @put_dot(x, y, style))
}

pub fn Sketch.frame(self) -> Frame {
  var frame = Frame.new((@viewport.columns, @viewport.rows))
  for at, cell in @cells {
    if cell.dots == 0 { continue }
    braille = Char.of(blank_braille + u32(cell.dots)) else panic("braille has all 256 patterns")
    frame.put(at % @viewport.columns, at / @viewport.columns, "{braille}", cell.style)
  }

  frame
}
