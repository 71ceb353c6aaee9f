// The tools that move several items at once. They go by the items' centers, since that's where the
// holes are drilled. `chosen` holds positions in the design's `items`.
import ./design { Design, Item }
import ./mm { Position }

pub type Axis = across | down

pub data TooFar {}

pub fn position_of(item: Item, axis: Axis) -> Position {
  if axis is :across { item.x } else { item.y }
}

// Whether nothing has changed but where the chosen items are along the axis.
spec fn only_slid(was: Design, now: Design, chosen: [Size], axis: Axis) -> Bool {
  now.panel == was.panel
    and now.part_types == was.part_types
    and now.items.size == was.items.size
    and every at in 0..was.items.size {
      item = now.items[at]
      before = was.items[at]
      item.name == before.name
        and item.kind == before.kind
        and (item.x == before.x or (axis is :across and chosen.has(at)))
        and (item.y == before.y or (axis is :down and chosen.has(at)))
    }
}

fn slide(edit layout: Design, at: Size, axis: Axis, to: Position) {
  match axis {
    :across => layout.move_to(at, to, layout.items[at].y)
    :down => layout.move_to(at, layout.items[at].x, to)
  }
}

// Moves the chosen items by the same distance. If one would go out of range, none moves.
pub fn shift(edit layout: Design, chosen: [Size], axis: Axis, distance: Int) {
  claim only_slid(old layout, layout, chosen, axis)

  targets = chosen.map(at => {
    Position.of(position_of(layout.items[at], axis) + distance) else fail TooFar {}
  })

  for rank, at in chosen { slide(edit layout, at, axis, targets[rank]) }
}

pub fn align(edit layout: Design, chosen: [Size], axis: Axis, to: Position) {
  claim only_slid(old layout, layout, chosen, axis)
  claim every at in chosen {
    at < layout.items.size and position_of(layout.items[at], axis) == to
  }

  for at in chosen { slide(edit layout, at, axis, to) }
}

// Shifts the chosen items so that the outer two are equally far from the panel's sides, or as near
// to that as whole tenths allow.
pub fn center(edit layout: Design, chosen: [Size]) {
  xs = chosen.map(at => layout.items[at].x)
  left = xs.min() else return
  right = xs.max() else return
  shift(edit layout, chosen, :across, (layout.panel.width - left - right).floor_div(2))
}

// Where stop number `rank` is, to the nearest tenth, if the way from `first` to `last` is divided
// into equal gaps.
fn even_position(first: Position, last: Position, gaps: Size, rank: Size) -> Position {
  require first <= last, gaps > 0, rank <= gaps

  first + ((last - first) * rank + gaps / 2) / gaps
}

// The ends are kept, and each gap is the exact one, rounded down or up.
pub proof fn gaps_are_even(first: Position, last: Position, gaps: Size, rank: Size) {
  require first <= last, rank < gaps

  claim even_position(first, last, gaps, 0) == first
  claim even_position(first, last, gaps, gaps) == last
  claim 0
    <= even_position(first, last, gaps, rank + 1)
      - even_position(first, last, gaps, rank)
      - (last - first) / gaps
    <= 1
}

// Spaces the chosen items evenly between the outer two, and keeps their order.
pub fn spread(edit layout: Design, chosen: [Size], axis: Axis) {
  claim only_slid(old layout, layout, chosen, axis)

  if chosen.size < 3 { return }

  ordered = chosen.sorted_by(at => position_of(layout.items[at], axis))
  gaps = ordered.size - 1
  first = position_of(layout.items[ordered[0]], axis)
  last = position_of(layout.items[ordered[gaps]], axis)
  for rank, at in ordered {
    slide(edit layout, at, axis, even_position(first, last, gaps, rank))
  }
}
