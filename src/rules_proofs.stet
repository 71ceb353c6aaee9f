// What follows from the rules.
part of rules

// Whether a point is less than this many tenths from the origin, both across and down.
spec fn is_near(point: Point, distance: Int) -> Bool { point.is_in_box(2 * distance, 2 * distance) }

proof fn a_disc_is_in_its_box(point: Point, diameter: Int) {
  require diameter >= 0, point.is_in_disc(diameter)

  claim point.is_in_box(diameter, diameter)

  points.a_short_step_has_short_sides(point.x, point.y, diameter * point.scale)
}

proof fn a_slot_is_in_its_box(point: Point, width: Int, height: Int) {
  require width >= 0, height >= 0, point.is_in_slot(width, height)

  claim point.is_in_box(width, height)

  diameter = min(width, height)
  points.a_short_step_has_short_sides(
    max(point.x.abs() - (width - diameter) * point.scale, 0),
    max(point.y.abs() - (height - diameter) * point.scale, 0),
    diameter * point.scale,
  )
}

proof fn a_box_is_near(point: Point, x: Int, y: Int, width: Int, height: Int, distance: Int) {
  require point.from(x, y).is_in_box(width, height)
  require 2 * x.abs() + width <= 2 * distance, 2 * y.abs() + height <= 2 * distance

  claim is_near(point, distance)

  mul_monotonic(2 * x + width, 2 * distance, point.scale)
  mul_monotonic(width - 2 * x, 2 * distance, point.scale)
  mul_monotonic(2 * y + height, 2 * distance, point.scale)
  mul_monotonic(height - 2 * y, 2 * distance, point.scale)
}

proof fn a_body_is_near(body: part.Body, point: Point, turns: part.Turns) {
  require body.covers(point, turns)

  claim is_near(point, 2 * mm.limit) by { cases turns }

  turned = point.before_turns(turns)
  if body.is_round {
    a_slot_is_in_its_box(turned.from(body.offset_x, body.offset_y), body.width, body.height)
  }

  a_box_is_near(turned, body.offset_x, body.offset_y, body.width, body.height, 2 * mm.limit)
}

proof fn a_filled_place_is_near(layout: Design, item: Item, place: Place) {
  require fills(layout, item, place)

  claim is_near(place.point, 3 * mm.limit)

  :part(placed) = item.kind else return
  part_type = type_of(layout, item) else return
  from_center = place.point.from(item.x, item.y)
  if place.depth < part_type.body.near {
    a_disc_is_in_its_box(from_center, part_type.hole)
    a_box_is_near(place.point, item.x, item.y, part_type.hole, part_type.hole, 3 * mm.limit)
  } else {
    a_body_is_near(part_type.body, from_center, placed.turns)
    a_box_is_near(place.point, item.x, item.y, 4 * mm.limit, 4 * mm.limit, 3 * mm.limit)
  }
}

// The rails that the checks use have ends, but no part can be beyond them.
pub proof fn parts_are_within_rail_reach(layout: Design, item: Item) {
  claim every place: Place {
    if fills(layout, item, place) { is_within_rail_reach(place.point) }
  } by {
    a_filled_place_is_near(layout, item, place)
  }
}

pub proof fn board_is_within_rail_reach(blank: Panel) {
  claim every point: Point {
    if board_covers(blank, point) { is_within_rail_reach(point) }
  } by {
    mul_nonnegative(blank.board_side_margin, point.scale)
    mul_monotonic(blank.width, mm.limit, point.scale)
  }
}
