test "the standard widths are Eurorack's" {
  expect [4, 8, 10, 12, 16, 20].map(hp => width_of_hp(hp)) == [200, 403, 505, 606, 809, 1013]
  expect Panel {}.hp() == 8
}

test "an odd width steps to the standard ones on each side of it" {
  odd = Panel { width: 420 }
  expect odd.hp() == 9 and odd.narrower_width() == 403 and odd.wider_width() == 454
}

test "a step always changes the width, in the right direction" (panel: Panel) {
  if panel.narrower_width() is some(width) { expect width < panel.width }
  if panel.wider_width() is some(width) { expect width > panel.width }
}

expect Panel { width: 47 }.narrower_width() is none
expect Panel { width: mm.limit }.wider_width() is none

test "an odd width mirrors with no rounding" {
  expect Panel {}.x_from(:rear, 201) == 202 and Panel {}.x_from(:front, 201) == 201
  expect Panel {}.x_from(:rear, 500) == -97
}

test "the rails are at both ends, and the board is between them" {
  [top, bottom] = Panel {}.rails() else panic("there are two rails")
  expect top.outline.top == 0 and top.outline.bottom == 2 * 90
  expect bottom.outline.top == 2 * 1195 and bottom.outline.bottom == 2 * 1285
  expect Panel {}.board()
    == Solid { outline: geometry.between(10, 100, 393, 1185), near: 100, far: 116 }
}

expect Panel { rail_height: 0 }.rails().is_empty()
expect Panel { width: 20 }.board() is none and Panel { height: 200 }.board() is none

test "the screws meet the rails' threads" {
  expect Panel {}.screws() == [(75, 30), (75, 1255)]
  expect Panel { width: 505 }.screws() == [(75, 30), (75, 1255), (431, 30), (431, 1255)]
  expect Panel { width: 1013 }.screws()[2] == (939, 30)
  expect Panel { width: 47 }.screws()[0] == (23, 30)
  expect Panel { has_screws: false }.screws().is_empty()
}
