import ./footprint { footprint_of }
import ./pieces { alphabet, design_with }
import ./mm { Extent }

data Edges { left: Int, top: Int, right: Int, bottom: Int }

fn lettered(label: Label, x: Position = 0, y: Position = 0) -> Lettering {
  letter(label, x, y) else panic("{label.text} needs a font")
}

// The smallest rectangle that holds all of the ink.
fn ink_of(lines: Lettering) -> Edges {
  xs = lines.strokes.flat_map(stroke => stroke.map(vertex => vertex.x)).sorted()
  ys = lines.strokes.flat_map(stroke => stroke.map(vertex => vertex.y)).sorted()
  half = lines.line_width / 2
  Edges {
    left: xs[0] - half,
    top: ys[0] - half,
    right: xs[xs.size - 1] + half,
    bottom: ys[ys.size - 1] + half,
  }
}

fn expect_centered_in_its_box(label: Label, x: Position, y: Position) {
  layout = design_with([(:label(label), x, y)])
  box = footprint_of(layout, layout.items[0]).label else panic("a label has a box")
  lines = lettered(label, x, y)
  ink = ink_of(lines)

  // The box is in twentieths.
  expect box.left * 500 <= ink.left and ink.right <= box.right * 500
  expect box.top * 500 <= ink.top and ink.bottom <= box.bottom * 500
  expect ink.left + ink.right == 2000 * x and lines.line_width == label.height * 100
}

test "every character fits its box, alone or in a long run" {
  (count, height) = (each(1, 40), each(1, 25, mm.limit))
  for character in alphabet.replace(" ", "").chars {
    label = Label { text: "{character}".repeat(count), height }
    expect_centered_in_its_box(label, 200, -mm.limit)
  }
}

test "any lettered label is centered in its box" (
  picks: List<u8>,
  height: Extent,
  x: Position,
  y: Position,
) {
  characters = alphabet.char_list()
  middle = picks.map(pick => "{characters[pick % characters.size]}").join("")
  expect_centered_in_its_box(Label { text: "({middle}g", height }, x, y)
}

test "a capital is at least 0.7 of the height, and is centered down the box" {
  for capital in "ABCDEFGHIJKLMNOPQRSTUVWXYZ\u{3a9}".chars {
    ink = ink_of(lettered(Label { text: "{capital}", height: 100 }))
    expect ink.bottom - ink.top >= 70_000
    expect capital == 'Q' or ink.top == -ink.bottom
  }
}

test "letters read from left to right, upright, on one baseline" {
  [[top, corner, foot], _, _] =
    lettered(Label { text: "LT" }).strokes else panic("L and T have three strokes")
  expect top.x == corner.x and corner.x < foot.x and foot.x < 0
  expect top.y < corner.y and corner.y == foot.y
  expect lettered(Label { text: "Lg" }).strokes[0][2].y == foot.y
}

test "letters never touch, and a space parts them further" {
  // Each is one upright line, which is 0.25 mm wide.
  expect lettered(Label { text: "III" }).strokes.map(stroke => stroke[0].x) == [-6000, 0, 6000]
  expect lettered(Label { text: "I I" }).strokes.map(stroke => stroke[0].x) == [-6750, 6750]
}

expect letter(Label { text: each("音量", "Café") }, 0, 0) is none
