test "circles that touch don't overlap, and a tenth closer they do" {
  // The centers are 30 across and 40 down from each other, so 50 apart.
  expect not circle(0, 0, 49).overlaps(circle(30, 40, 51))
  expect circle(0, 0, 49).overlaps(circle(30, 39, 51))
}

test "odd widths aren't rounded" {
  expect not rectangle(0, 0, 5, 5).overlaps(rectangle(5, 0, 5, 5))
  expect rectangle(0, 0, 5, 5).overlaps(rectangle(5, 0, 6, 5))
}

test "a circle fits into the corner that a square of its size would hit" {
  block = rectangle(0, 0, 100, 100)
  expect not block.overlaps(circle(90, 90, 100)) and block.overlaps(rectangle(90, 90, 100, 100))
}

expect rectangle(0, 0, 100, 100).overlaps(each(circle(0, 0, 1), rectangle(0, 0, 1, 500)))
expect rounded(3, 4, 9, 9) == circle(3, 4, 9)
expect rounded(0, 0, 30, 10).bounds() == rectangle(0, 0, 30, 10)
expect circle(50, 50, 100).is_within(between(0, 0, 100, 100))
expect not circle(50, 50, 101).is_within(between(0, 0, 100, 100))
expect circle(10, 5, 7).mirrored(403) == circle(393, 5, 7)

test "solids need both their outlines and their depths to overlap" {
  shallow = Solid { outline: circle(0, 0, 100), near: 0, far: 100 }
  expect shallow.collides(Solid { outline: circle(50, 0, 100), near: 99, far: 200 })
  expect not shallow.collides(Solid { outline: circle(50, 0, 100), near: 100, far: 200 })
  expect not shallow.collides(Solid { outline: circle(100, 0, 100), near: 0, far: 100 })
}

type Small = Int where 1 <= it <= 8
data Shape { x: Small, y: Small, width: Small, height: Small, is_round: Bool }

fn Shape.outline(self) -> Outline {
  if @is_round { rounded(@x, @y, @width, @height) } else { rectangle(@x, @y, @width, @height) }
}

// Works from the shape's description, and shares nothing with Outline.
fn Shape.covers(self, x: F64, y: F64) -> Bool {
  across = (x - F64(@x)).abs()
  down = (y - F64(@y)).abs()
  if across >= F64(@width) / 2.0 or down >= F64(@height) / 2.0 { return false }
  if not @is_round { return true }

  radius = F64(min(@width, @height)) / 2.0
  past_x = across - (F64(@width) / 2.0 - radius)
  past_y = down - (F64(@height) / 2.0 - radius)
  past_x <= 0.0 or past_y <= 0.0 or past_x * past_x + past_y * past_y < radius * radius
}

test "outlines overlap just when a fine grid has a point in both" (first: Shape, second: Shape) {
  // At these sizes, the thinnest overlap is wider than this grid's spacing of 1/64.
  var is_shared = false
  for column in -200..800 {
    x = F64(column) / 64.0
    if not first.covers(x, F64(first.y)) or not second.covers(x, F64(second.y)) { continue }
    for row in -200..800 {
      y = F64(row) / 64.0
      if first.covers(x, y) and second.covers(x, y) { is_shared = true }
    }

    if is_shared { break }
  }

  expect first.outline().overlaps(second.outline()) == is_shared
}
