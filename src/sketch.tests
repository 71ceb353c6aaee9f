// One dot is a tenth of a millimeter, and is centered on it.
const close_up = Viewport { columns: 6, rows: 3, left: -1.0, top: -1.0, dot_size: 2.0 }

fn drawn(outline: Outline, stroke: Stroke = :solid) -> List<Text> {
  var sketch = Sketch.new(close_up)
  sketch.draw(outline, Style {}, stroke)
  sketch.frame().text().lines().map(line => "{line}")
}

test "a rectangle has straight edges" {
  expect drawn(geometry.between(0, 0, 11, 11)) == ["⡏⠉⠉⠉⠉⢹", "⡇    ⢸", "⣇⣀⣀⣀⣀⣸"]
  expect drawn(geometry.between(0, 0, 11, 11), :dotted)[0] == "⠅⠁⠁⠁⠁⠩"
}

test "a circle is round" {
  expect drawn(geometry.circle(5, 5, 10)) == ["⡠⠊⠉⠉⠢⡀", "⡇    ⡇", "⠈⠢⠤⠤⠊"]
}

test "what's out of view is left out" {
  expect drawn(geometry.between(-100_000, 0, 100_000, 100_000))[0] == "⠉⠉⠉⠉⠉⠉"
  expect drawn(each(geometry.circle(5, 5, 100_000), geometry.circle(-50, 5, 10)))
    .all(line => line.is_empty())
  expect close_up.cell_of(geometry.circle(11, 4, 0)) == (5, 1)
  expect close_up.cell_of(geometry.circle(each(-1, 12), 4, 0)) is none
}
