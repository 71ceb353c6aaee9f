test "the standard widths are Eurorack's" {
  expect [4, 8, 10, 12, 16, 20].map(hp => width_of_hp(hp)) == [200, 403, 505, 606, 809, 1013]
  expect Panel {}.hp() == 8
}

test "an odd width steps to the standard ones on each side of it" {
  odd = Panel { width: 420 }
  expect odd.hp() == 9 and odd.narrower_width() == 403 and odd.wider_width() == 454
}

test "a step always changes the width, in the right direction" (panel: Panel) {
  if panel.narrower_width() is some(width) { expect width < panel.width }
  if panel.wider_width() is some(width) { expect width > panel.width }
}

expect Panel { width: 47 }.narrower_width() is none
expect Panel { width: mm.limit }.wider_width() is none

test "an odd width mirrors with no rounding" {
  expect Panel {}.x_from(:rear, 201) == 202 and Panel {}.x_from(:front, 201) == 201
  expect Panel {}.x_from(:rear, 500) == -97
}
