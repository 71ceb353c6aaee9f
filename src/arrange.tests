import ./pieces { design_with, positions, socket }

fn sockets_at(places: [(Position, Position)]) -> Design {
  design_with(places.map(((x, y)) => (socket, x, y)))
}

test "aligning changes one coordinate of the chosen items" {
  var layout = sockets_at([(10, 20), (30, 40), (50, 60)])
  align(edit layout, [0, 2], :across, 50)
  expect positions(layout) == [(50, 20), (30, 40), (50, 60)]
  align(edit layout, [1, 2], :down, 7)
  expect positions(layout) == [(50, 20), (30, 7), (50, 7)]
}

test "spreading goes by position, and rounds to the nearest tenth" {
  var layout = sockets_at([(1, 100), (2, 0), (3, 99), (4, 1), (5, 50)])
  spread(edit layout, [0, 1, 2, 3], :down)
  expect positions(layout) == [(1, 100), (2, 0), (3, 67), (4, 33), (5, 50)]
}

test "items that start in one place are spread in the order they were chosen" {
  var layout = sockets_at([(0, 0), (0, 0), (0, 0), (90, 0)])
  spread(edit layout, [2, 0, 1, 3], :across)
  expect positions(layout) == [(30, 0), (60, 0), (0, 0), (90, 0)]
}

test "centering keeps a group's shape" {
  var layout = sockets_at([(10, 20), (111, 40), (30, 60), (5, 5)])
  center(edit layout, [0, 1, 2])
  expect positions(layout) == [(151, 20), (252, 40), (171, 60), (5, 5)]
}

test "centering gives one answer, from whichever side a part comes" {
  var layout = sockets_at([(each(10, 390), 20)])
  center(edit layout, [0])
  expect positions(layout) == [(201, 20)]
}

test "if one item can't be shifted, none is" {
  var layout = sockets_at([(0, 0), (mm.limit, 0)])
  expect shift(edit layout, [0, 1], :across, 1) fails TooFar {}
  expect positions(layout) == [(0, 0), (mm.limit, 0)]
}

test "spreading keeps the ends and the order, and evens the gaps" (
  items: List<(Position, Position, Bool)>,
  axis: Axis,
) {
  original = sockets_at(items.map(((x, y, _)) => (x, y)))
  var chosen = List<Size>(), layout = copy original
  for at, (_, _, is_chosen) in items {
    if is_chosen { chosen.push(at) }
  }

  spread(edit layout, chosen, axis)
  other_axis: Axis = if axis is :across { :down } else { :across }
  for at, item in layout.items {
    expect position_of(item, other_axis) == position_of(original.items[at], other_axis)
    expect chosen.has(at) or item == original.items[at]
  }

  ordered = chosen.sorted_by(at => position_of(original.items[at], axis))
  was = ordered.map(at => position_of(original.items[at], axis))
  now = ordered.map(at => position_of(layout.items[at], axis))
  expect now.first() == was.first() and now.last() == was.last() and now.is_sorted()
  for i in 1..now.size {
    for j in 1..now.size { expect (now[i] - now[i - 1]) - (now[j] - now[j - 1]) <= 1 }
  }
}
