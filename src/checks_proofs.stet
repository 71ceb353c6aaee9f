// Harms that the checks never miss, and a term for the invariants of `find_problems`.
part of checks

// Whether the search has passed this problem, once it has reached the pair (at, later).
spec fn is_passed(problem: Problem, at: Int, later: Int) -> Bool {
  match problem {
    :no_room_for_screws | :board_hits_rail => true
    :fault(_, owner) => owner < at or (owner == at and later > at)
    :clash(_, first, second) => first < at or (first == at and second < later)
  }
}

// An item whose center is off the panel is always flagged, however small it is.
pub proof fn nothing_is_left_off_the_panel(layout: Design, item: Item) {
  require layout.items.has(item)
  require not (0 <= item.x <= layout.panel.width and 0 <= item.y <= layout.panel.height)

  claim if footprint_of(layout, item) returns footprint {
    has_fault(:stranded, footprint, layout.panel)
  }
}

// So is a knob or a hole that's off it by as little as half a tenth.
pub proof fn no_edge_is_left_off_the_panel(
  layout: Design,
  item: Item,
  part_type: PartType,
  diameter: Int,
) {
  require item.kind is :part(placed) and layout.part_types.get(placed.part_type) == part_type
  require diameter == part_type.knob or diameter == part_type.hole
  require 2
      * min(min(item.x, layout.panel.width - item.x), min(item.y, layout.panel.height - item.y))
    < diameter

  claim if footprint_of(layout, item) returns footprint {
    has_fault(:stranded, footprint, layout.panel)
  }
}

// A part that was given finger room has it from every other part that shows in front, or is
// reported with that part. This goes by the numbers that the maker typed, and not by outlines or
// rules.
pub proof fn missing_finger_room_is_reported(
  layout: Design,
  at: Size,
  other: Size,
  a: PartType,
  b: PartType,
  a_diameter: Int,
  b_diameter: Int,
) {
  require at < layout.items.size, other < layout.items.size, at != other
  require layout.items[at].kind is :part(placed) and layout.part_types.get(placed.part_type) == a
  require layout.items[other].kind is :part(near) and layout.part_types.get(near.part_type) == b

  // Each is measured from its hole, knob or plug. With finger room, a diameter of 0 is its center.
  require a_diameter == a.hole or a_diameter == a.knob or a_diameter == a.plug
  require b_diameter == b.hole or b_diameter == b.knob or b_diameter == b.plug
  require a_diameter > 0 or a.finger_room > 0, b_diameter > 0 or b.finger_room > 0
  require points.is_shorter(
    2 * (layout.items[at].x - layout.items[other].x),
    2 * (layout.items[at].y - layout.items[other].y),
    a_diameter + b_diameter + 2 * a.finger_room,
  )

  claim if find_problems(layout) returns problems {
    (first, second) = (min(at, other), max(at, other))
    problems.has(:clash(:cramped, first, second))
      or problems.has(:clash(:fronts_collide, first, second))
  }

  (one, two) = (layout.items[at], layout.items[other])

  // The rule takes each part's widest diameter and the larger room, so it asks for no less.
  points.a_short_step_fits_a_longer_length(
    2 * (one.x - two.x),
    2 * (one.y - two.y),
    a_diameter + b_diameter + 2 * a.finger_room,
    a.patched_face() + b.patched_face() + 2 * max(a.finger_room, b.finger_room),
  )
}

// A part with no hole, knob or plug is in nothing's way in front. It can only be cramped, and then
// only if it was given finger room.
pub proof fn a_bare_part_blocks_nothing_in_front(layout: Design, at: Size, bare: PartType) {
  require at < layout.items.size
  require layout.items[at].kind is :part(placed) and layout.part_types.get(placed.part_type) == bare
  require bare.hole == 0, bare.knob == 0, bare.plug == 0

  claim if find_problems(layout) returns problems {
    not problems.has(:fault(:under_screw, at)) and every problem in problems {
      if problem is :clash(clash, first, second) and (first == at or second == at) {
        clash is :bodies_collide or (clash is :cramped and bare.finger_room > 0)
      }
    }
  }
}
