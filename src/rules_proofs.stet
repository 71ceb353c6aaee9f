// What follows from the rules.
part of rules

// Whether a point is less than this many tenths from the origin, both across and down.
spec fn is_near(point: Point, distance: Int) -> Bool { point.is_in_box(2 * distance, 2 * distance) }

proof fn a_disc_is_in_its_box(point: Point, diameter: Int) {
  require diameter >= 0, point.is_in_disc(diameter)

  claim point.is_in_box(diameter, diameter)

  points.a_short_step_has_short_sides(point.x, point.y, diameter * point.scale)
}

proof fn a_slot_is_in_its_box(point: Point, width: Int, height: Int) {
  require width >= 0, height >= 0, point.is_in_slot(width, height)

  claim point.is_in_box(width, height)

  diameter = min(width, height)
  points.a_short_step_has_short_sides(
    max(point.x.abs() - (width - diameter) * point.scale, 0),
    max(point.y.abs() - (height - diameter) * point.scale, 0),
    diameter * point.scale,
  )
}

proof fn a_box_is_near(point: Point, x: Int, y: Int, width: Int, height: Int, distance: Int) {
  require point.from(x, y).is_in_box(width, height)
  require 2 * x.abs() + width <= 2 * distance, 2 * y.abs() + height <= 2 * distance

  claim is_near(point, distance)
}

proof fn a_body_is_near(body: part.Body, point: Point, turns: part.Turns) {
  require body.covers(point, turns)

  claim is_near(point, 2 * mm.limit) by { cases turns }

  turned = point.before_turns(turns)
  if body.is_round {
    a_slot_is_in_its_box(turned.from(body.offset_x, body.offset_y), body.width, body.height)
  }

  a_box_is_near(turned, body.offset_x, body.offset_y, body.width, body.height, 2 * mm.limit)
}

proof fn a_filled_place_is_near(layout: Design, item: Item, place: Place) {
  require fills(layout, item, place)

  claim is_near(place.point, 3 * mm.limit)

  :part(placed) = item.kind else return
  part_type = type_of(layout, item) else return
  from_center = place.point.from(item.x, item.y)
  if place.depth < part_type.body.near {
    a_disc_is_in_its_box(from_center, part_type.hole)
  } else {
    a_body_is_near(part_type.body, from_center, placed.turns)

    // The body is near its center, and the center is near the origin.
    a_box_is_near(place.point, item.x, item.y, 4 * mm.limit, 4 * mm.limit, 3 * mm.limit)
  }
}

// The rails that the checks use have ends, but no part can be beyond them.
pub proof fn parts_are_within_rail_reach(layout: Design, item: Item) {
  claim every place: Place {
    if fills(layout, item, place) { is_within_rail_reach(place.point) }
  } by {
    a_filled_place_is_near(layout, item, place)
  }
}

pub proof fn board_is_within_rail_reach(panel: Panel) {
  claim every point: Point {
    if board_covers(panel, point) { is_within_rail_reach(point) }
  }
}

// A shaft whose center is over the board can't get past it.
proof fn a_shaft_crosses_the_board(layout: Design, item: Item, part_type: PartType) {
  require type_of(layout, item) == part_type, part_type.hole > 0, has_board_under(layout, item)
  require layout.panel.board_depth < part_type.body.near

  claim has_fault(:hits_board, layout, item)

  // This is just off the center, toward the board's middle, since the center may be on its edge.
  point = Point {
    x: 4 * item.x + if 2 * item.x < layout.panel.width { 1 } else { -1 },
    y: 4 * item.y + if 2 * item.y < layout.panel.height { 1 } else { -1 },
    scale: 2,
  }

  place = Place { point, depth: layout.panel.board_depth }
  prove fills(layout, item, place) and board_fills(layout.panel, place)
}

proof fn a_box_is_between(point: Point, x: Int, y: Int, size: Int, right: Int, bottom: Int) {
  require point.from(x, y).is_in_box(size, size)
  require size <= 2 * x <= 2 * right - size, size <= 2 * y <= 2 * bottom - size

  claim point.is_between(0, 0, right, bottom)
}

proof fn metal_is_on_the_panel(layout: Design, item: Item, point: Point) {
  require not is_near_edge(layout, item), is_around_hole(layout, item, point)

  claim is_on_panel(layout.panel, point)

  diameter = cut_diameter(layout, item) + 2 * layout.panel.least_metal
  a_disc_is_in_its_box(point.from(item.x, item.y), diameter)
  a_box_is_between(point, item.x, item.y, diameter, layout.panel.width, layout.panel.height)
}

proof fn a_far_hole_leaves_the_metal(layout: Design, item: Item, x: Int, y: Int, diameter: Int) {
  require diameter >= 0, not is_near_hole(layout, item, x, y, diameter)

  claim every point: Point {
    not (is_around_hole(layout, item, point) and point.from(x, y).is_in_disc(diameter))
  } by {
    around = cut_diameter(layout, item) + 2 * layout.panel.least_metal
    geometry.discs_that_meet_are_near(point, item.x, item.y, around, x, y, diameter)
  }
}

proof fn a_faultless_hole_has_metal(layout: Design, item: Item) {
  require not has_fault(:stranded, layout, item), not has_fault(:near_edge, layout, item)
  require not has_fault(:under_screw, layout, item), not has_fault(:near_screw, layout, item)

  claim has_metal(layout, item)

  prove every point: Point {
    if is_around_hole(layout, item, point) { is_on_panel(layout.panel, point) }
  } by {
    metal_is_on_the_panel(layout, item, point)
  }

  prove every screw in layout.panel.screws() {
    every point: Point {
      not (is_around_hole(layout, item, point)
        and point.from(screw.0, screw.1).is_in_disc(screw_cut_diameter(layout.panel)))
    }
  } by {
    a_far_hole_leaves_the_metal(layout, item, screw.0, screw.1, screw_cut_diameter(layout.panel))
  }
}

proof fn a_faultless_item_fits(layout: Design, item: Item) {
  require every fault: Fault { not has_fault(fault, layout, item) }

  claim fits_panel(layout, item)

  // No kind of fault can be spared.
  prove not has_fault(:stranded, layout, item)
    and not has_fault(:under_screw, layout, item)
    and not has_fault(:near_edge, layout, item)
    and not has_fault(:near_screw, layout, item)
    and not has_fault(:needs_font, layout, item)
    and not has_fault(:overhangs, layout, item)
    and not has_fault(:hits_rail, layout, item)
    and not has_fault(:hits_board, layout, item)
    and not has_fault(:no_board_under, layout, item)
    and not has_fault(:hangs_off_board, layout, item)
    and not has_fault(:short_of_board, layout, item)

  a_faultless_hole_has_metal(layout, item)
  a_patched_face_is_both(layout, item)
  part_type = type_of(layout, item) else return
  if not part_type.is_soldered { return }

  if part_type.hole > 0 and layout.panel.board_depth < part_type.body.near {
    a_shaft_crosses_the_board(layout, item, part_type)
  }

  depth = max(part_type.body.near, layout.panel.board_depth)
  prove every point: Point {
    not (fills(layout, item, Place { point, depth })
      and board_fills(layout.panel, Place { point, depth }))
  }
}

proof fn a_wider_disc_covers_more(point: Point, diameter: Int, wider: Int) {
  require 0 <= diameter <= wider

  claim if point.is_in_disc(diameter) { point.is_in_disc(wider) }

  (radius, larger) = (diameter * point.scale, wider * point.scale)

  // The radius grows with the diameter.
  product_grows(diameter, point.scale, wider, point.scale)

  // So does its square.
  product_grows(radius, radius, larger, larger)
}

proof fn a_patched_face_is_both(layout: Design, item: Item) {
  claim every point: Point {
    if covers(layout, item, :face, point) or covers(layout, item, :plug, point) {
      covers(layout, item, :patched_face, point)
    }
  } by {
    (from_center, widest) = (point.from(item.x, item.y), patched_diameter(layout, item))

    // The patched face is at least as wide as the face.
    a_wider_disc_covers_more(from_center, face_diameter(layout, item), widest)

    // It's at least as wide as the plug, too.
    a_wider_disc_covers_more(from_center, plug_diameter(layout, item), widest)
  }
}

proof fn items_that_never_clash_fit(layout: Design, first: Item, second: Item) {
  require every clash: Clash { not has_clash(clash, layout, first, second) }

  claim fit_together(layout, first, second)

  // No kind of clash can be spared.
  prove not has_clash(:bodies_collide, layout, first, second)
    and not has_clash(:fronts_collide, layout, first, second)
    and not has_clash(:holes_close, layout, first, second)
    and not has_clash(:cramped, layout, first, second)
    and not has_clash(:label_hidden, layout, first, second)
    and not has_clash(:label_covered, layout, first, second)
    and not has_clash(:labels_overlap, layout, first, second)

  a_far_hole_leaves_the_metal(layout, first, second.x, second.y, cut_diameter(layout, second))
  a_far_hole_leaves_the_metal(layout, second, first.x, first.y, cut_diameter(layout, first))
  a_patched_face_is_both(layout, first)
  a_patched_face_is_both(layout, second)
}

pub proof fn a_panel_with_no_problems_can_be_built(layout: Design) {
  claim if every problem: Problem { not is_real(problem, layout) } { can_be_built(layout) }

  if any problem: Problem { is_real(problem, layout) } { return }

  items = layout.items
  prove not is_real(:no_room_for_screws, layout) and not is_real(:board_hits_rail, layout)
  prove every at in 0..items.size { fits_panel(layout, items[at]) } by {
    prove every fault: Fault { not has_fault(fault, layout, items[at]) } by {
      prove not is_real(:fault(fault, at), layout)
    }

    a_faultless_item_fits(layout, items[at])
  }

  prove every at in 0..items.size {
    every earlier in 0..at { fit_together(layout, items[earlier], items[at]) }
  } by {
    prove every clash: Clash { not has_clash(clash, layout, items[earlier], items[at]) } by {
      prove not is_real(:clash(clash, earlier, at), layout)
    }

    items_that_never_clash_fit(layout, items[earlier], items[at])
  }
}

// Paint can only change whether there's enough metal. No knob, plug, shaft or body is bigger for
// it, and fingers need no more room.
pub proof fn paint_changes_only_the_metal(layout: Design, bare: Design, item: Item, other: Item) {
  require bare.part_types == layout.part_types
  require bare.panel == Panel { ..layout.panel, paint_allowance: 0 }

  claim board_hits_rail(layout.panel) == board_hits_rail(bare.panel)
  claim every fault: Fault {
    fault is :near_edge | :near_screw
      or has_fault(fault, layout, item) == has_fault(fault, bare, item)
  } by {
    cases fault
  }

  claim every clash: Clash {
    clash is :holes_close
      or has_clash(clash, layout, item, other) == has_clash(clash, bare, item, other)
  } by {
    cases clash
  }

  prove layout.panel.screws() == bare.panel.screws()
  prove every any_item: Item {
    every layer: Layer {
      every point: Point {
        covers(layout, any_item, layer, point) == covers(bare, any_item, layer, point)
      }
    }
  }
}
