// The tools that move several items at once. They go by the items' centers, since that's where the
// holes are drilled. `chosen` holds positions in the design's `items`.
import ./design { Design, Item }
import ./mm { Position }

pub type Axis = across | down

pub data TooFar {}

pub fn position_of(item: Item, axis: Axis) -> Position {
  // The tools' claims are written with this too, so it can't be left to agree with itself.
  claim if axis is :across { result == item.x } else { result == item.y }

  if axis is :across { item.x } else { item.y }
}

// Whether nothing has changed but where the chosen items are along the axis.
pub spec fn only_slid(was: Design, now: Design, chosen: [Size], axis: Axis) -> Bool {
  now.panel == was.panel
    and now.part_types == was.part_types
    and now.items.size == was.items.size
    and every at in 0..was.items.size {
      item = now.items[at]
      before = was.items[at]
      item.name == before.name
        and item.kind == before.kind
        and (item.x == before.x or (axis is :across and chosen.has(at)))
        and (item.y == before.y or (axis is :down and chosen.has(at)))
    }
}

pub spec fn all_moved_by(
  was: Design,
  now: Design,
  chosen: [Size],
  axis: Axis,
  distance: Int,
) -> Bool {
  every at in chosen {
    at < was.items.size
      and at < now.items.size
      and position_of(now.items[at], axis) == position_of(was.items[at], axis) + distance
  }
}

fn slide(edit layout: Design, at: Size, axis: Axis, to: Position) {
  match axis {
    :across => layout.move_to(at, to, layout.items[at].y)
    :down => layout.move_to(at, layout.items[at].x, to)
  }
}

// Moves the chosen items by the same distance. If one would go out of range, none moves.
pub fn shift(edit layout: Design, chosen: [Size], axis: Axis, distance: Int) {
  claim only_slid(old layout, layout, chosen, axis)
  claim if fails {
    layout == old layout
  } else {
    all_moved_by(old layout, layout, chosen, axis, distance)
  }

  claim fails == any at in chosen {
    at < layout.items.size
      and (position_of((old layout).items[at], axis) + distance).abs() > mm.limit
  }

  targets = chosen.map(at => {
    Position.of(position_of(layout.items[at], axis) + distance) else fail TooFar {}
  })

  for rank, at in chosen { slide(edit layout, at, axis, targets[rank]) }
}

pub fn align(edit layout: Design, chosen: [Size], axis: Axis, to: Position) {
  claim only_slid(old layout, layout, chosen, axis)
  claim every at in chosen {
    at < layout.items.size and position_of(layout.items[at], axis) == to
  }

  for at in chosen { slide(edit layout, at, axis, to) }
}

// Whether the room to the right of the chosen items equals that to their left, or is a tenth more.
pub spec fn is_centered(layout: Design, chosen: [Size]) -> Bool {
  xs = chosen.map(at => layout.items.get(at)?.x else 0)
  every left in xs {
    every right in xs {
      if every x in xs { left <= x <= right } { 0 <= (layout.panel.width - right) - left <= 1 }
    }
  }
}

// Shifts the chosen items so that the outer two are equally far from the panel's sides, or as near
// to that as whole tenths allow.
pub fn center(edit layout: Design, chosen: [Size]) {
  claim only_slid(old layout, layout, chosen, :across)
  claim if fails { layout == old layout } else { is_centered(layout, chosen) }

  // The group keeps its shape.
  claim every a in chosen {
    every b in chosen {
      if a < layout.items.size and b < layout.items.size {
        layout.items[a].x - layout.items[b].x == (old layout).items[a].x - (old layout).items[b].x
      }
    }
  }

  // It's refused only if the group is more than 10 m wide.
  claim if fails {
    any a in chosen {
      any b in chosen {
        a < layout.items.size
          and b < layout.items.size
          and layout.items[a].x - layout.items[b].x > mm.limit
      }
    }
  }

  xs = chosen.map(at => layout.items[at].x)
  left = xs.min() else return
  right = xs.max() else return
  shift(edit layout, chosen, :across, (layout.panel.width - left - right).floor_div(2))
}

// Where stop number `rank` is, to the nearest tenth, if the way from `first` to `last` is divided
// into equal gaps.
fn even_position(first: Position, last: Position, gaps: Size, rank: Size) -> Position {
  require first <= last, gaps > 0, rank <= gaps
  claim result == exact_position(first, last, gaps, rank)

  first + ((last - first) * rank + gaps / 2) / gaps
}

// `even_position` for proofs, where it can't overflow.
spec fn exact_position(first: Int, last: Int, gaps: Int, rank: Int) -> Int {
  opaque

  if gaps > 0 { first + ((last - first) * rank + gaps / 2) / gaps } else { first }
}

// The ends are kept, and each gap is the exact one, rounded down or up.
pub proof fn gaps_are_even(first: Position, last: Position, gaps: Size, rank: Size) {
  require first <= last, rank < gaps

  claim exact_position(first, last, gaps, 0) == first
  claim exact_position(first, last, gaps, gaps) == last
  claim 0
    <= exact_position(first, last, gaps, rank + 1)
      - exact_position(first, last, gaps, rank)
      - (last - first) / gaps
    <= 1
}

// The chosen items from left to right, or from top to bottom. Ties stay as they were chosen.
pub fn in_order(layout: Design, chosen: [Size], axis: Axis) -> List<Size> {
  claim is_permutation(result, chosen)
  claim every rank in 1..result.size {
    place_of(layout, result[rank - 1], axis) <= place_of(layout, result[rank], axis)
  }

  chosen.sorted_by(at => position_of(layout.items[at], axis))
}

spec fn place_of(layout: Design, at: Size, axis: Axis) -> Int {
  if layout.items.get(at) is some(item) { position_of(item, axis) } else { 0 }
}

spec fn gap_before(layout: Design, ordered: [Size], rank: Int, axis: Axis) -> Int {
  if 0 < rank < ordered.size {
    place_of(layout, ordered[rank], axis) - place_of(layout, ordered[rank - 1], axis)
  } else {
    0
  }
}

// Whether the outer two have stayed, the order is kept, and no two gaps differ by more than a
// tenth.
pub spec fn is_spread(was: Design, now: Design, ordered: [Size], axis: Axis) -> Bool {
  first = ordered.first() else return true
  last = ordered[ordered.size - 1]
  place_of(now, first, axis) == place_of(was, first, axis)
    and place_of(now, last, axis) == place_of(was, last, axis)
    and every rank in 1..ordered.size {
      gap = gap_before(now, ordered, rank, axis)
      gap >= 0
        and every other in 1..ordered.size { gap - gap_before(now, ordered, other, axis) <= 1 }
    }
}

// Spaces the chosen items evenly between the outer two, and keeps their order.
pub fn spread(edit layout: Design, chosen: [Size], axis: Axis) {
  claim only_slid(old layout, layout, chosen, axis)
  claim if chosen.size < 3 {
    layout == old layout
  } else if chosen.all_distinct(at => at) {
    is_spread(old layout, layout, in_order(old layout, chosen, axis), axis)
  }

  if chosen.size < 3 { return }

  ordered = in_order(layout, chosen, axis)
  gaps = ordered.size - 1
  first = position_of(layout.items[ordered[0]], axis)
  last = position_of(layout.items[ordered[gaps]], axis)
  for rank, at in ordered {
    invariant if chosen.all_distinct(each => each) {
      every done in 0..rank {
        place_of(layout, ordered[done], axis) == exact_position(first, last, gaps, done)
      }
    }

    slide(edit layout, at, axis, even_position(first, last, gaps, rank))
  }

  prove every rank in 1..ordered.size {
    0
      <= exact_position(first, last, gaps, rank)
        - exact_position(first, last, gaps, rank - 1)
        - (last - first) / gaps
      <= 1
  } by {
    gaps_are_even(first, last, gaps, rank - 1)
  }

  proof gaps_are_even(first, last, gaps, 0)
}
