// The tools that move several items at once. They go by the items' centers, since that's where the
// holes are drilled. `chosen` holds positions in the design's `items`.
import ./design { Design, Item }
import ./mm { Position }

pub type Axis = across | down

pub data TooFar {}

pub fn position_of(item: Item, axis: Axis) -> Position {
  if axis is :across { item.x } else { item.y }
}

fn slide(edit layout: Design, at: Size, axis: Axis, to: Position) {
  match axis {
    :across => layout.move_to(at, to, layout.items[at].y)
    :down => layout.move_to(at, layout.items[at].x, to)
  }
}

// Moves the chosen items by the same distance. If one would go out of range, none moves.
pub fn shift(edit layout: Design, chosen: [Size], axis: Axis, distance: Int) {
  targets = chosen.map(at => {
    Position.of(position_of(layout.items[at], axis) + distance) else fail TooFar {}
  })

  for rank, at in chosen { slide(edit layout, at, axis, targets[rank]) }
}

pub fn align(edit layout: Design, chosen: [Size], axis: Axis, to: Position) {
  for at in chosen { slide(edit layout, at, axis, to) }
}

// Shifts the chosen items so that the outer two are equally far from the panel's sides, or as near
// to that as whole tenths allow.
pub fn center(edit layout: Design, chosen: [Size]) {
  xs = chosen.map(at => layout.items[at].x)
  left = xs.min() else return
  right = xs.max() else return
  shift(edit layout, chosen, :across, (layout.panel.width - left - right).floor_div(2))
}

// Where stop number `rank` is, to the nearest tenth, if the way from `first` to `last` is divided
// into equal gaps.
fn even_position(first: Position, last: Position, gaps: Size, rank: Size) -> Position {
  require first <= last, gaps > 0, rank <= gaps

  first + ((last - first) * rank + gaps / 2) / gaps
}

// Spaces the chosen items evenly between the outer two, and keeps their order.
pub fn spread(edit layout: Design, chosen: [Size], axis: Axis) {
  if chosen.size < 3 { return }

  ordered = chosen.sorted_by(at => position_of(layout.items[at], axis))
  gaps = ordered.size - 1
  first = position_of(layout.items[ordered[0]], axis)
  last = position_of(layout.items[ordered[gaps]], axis)
  for rank, at in ordered {
    slide(edit layout, at, axis, even_position(first, last, gaps, rank))
  }
}
