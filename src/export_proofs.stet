// What it means for a row to be right, and what follows from the lists' claims.
part of export

// Whether the spot is (x, y) on the panel, measured from a corner that's inset by these margins.
spec fn Spot.is_at(self, panel: Panel, x: Int, y: Int, side_margin: Int, end_margin: Int) -> Bool {
  @front_x + side_margin == x and @rear_x + side_margin == panel.width - x and @y + end_margin == y
}

spec fn is_drilled(layout: Design, item: Item) -> Bool {
  rules.type_of(layout, item) is some(part_type) and part_type.hole > 0
}

spec fn Hole.is_for_part(self, layout: Design, item: Item) -> Bool {
  part_type = rules.type_of(layout, item) else return false
  @name == item.name
    and @part_type == part_type.name
    and @diameter == part_type.hole + layout.panel.paint_allowance
    and @spot.is_at(layout.panel, item.x, item.y, 0, 0)
}

spec fn Hole.is_for_screw(self, panel: Panel, center: (Int, Int)) -> Bool {
  @name.is_empty()
    and @diameter == 32 + panel.paint_allowance
    and @spot.is_at(panel, center.0, center.1, 0, 0)
}

spec fn Hole.is_clear_of_edges(self, panel: Panel, metal: Int) -> Bool {
  nearest = min(min(@spot.front_x, @spot.rear_x), min(@spot.y, panel.height - @spot.y))
  2 * nearest >= @diameter + 2 * metal
}

spec fn Hole.is_clear_of(self, other: Hole, metal: Int) -> Bool {
  not is_shorter(
    2 * (@spot.front_x - other.spot.front_x),
    2 * (@spot.y - other.spot.y),
    @diameter + other.diameter + 2 * metal,
  )
}

// Whatever the paint allowance is, the holes that are exported from a panel with no problems can be
// cut. This goes by the numbers in the list, in which a screw has no name.
pub proof fn listed_holes_have_their_metal(layout: Design, hole: Hole, other: Hole) {
  require every problem: checks.Problem { not rules.is_real(problem, layout) }
  require holes(layout).has(hole), holes(layout).has(other)

  claim hole.is_clear_of_edges(layout.panel, 0)
  claim if not hole.name.is_empty() {
    hole.is_clear_of_edges(layout.panel, layout.panel.least_metal)
      and (other.name == hole.name or hole.is_clear_of(other, layout.panel.least_metal))
  }

  items = layout.items
  prove not rules.is_real(:no_room_for_screws, layout)
  at = items.find_where(item => item.name == hole.name) else return
  prove not rules.is_real(:fault(:stranded, at), layout)
    and not rules.is_real(:fault(:near_edge, at), layout)
    and not rules.is_real(:fault(:under_screw, at), layout)
    and not rules.is_real(:fault(:near_screw, at), layout)

  other_at = items.find_where(item => item.name == other.name) else return
  (first, second) = (min(at, other_at), max(at, other_at))
  prove not rules.is_real(:clash(:fronts_collide, first, second), layout)
    and not rules.is_real(:clash(:holes_close, first, second), layout)
}

spec fn BoardPart.is_for(self, layout: Design, item: Item) -> Bool {
  :part(placed) = item.kind else return false
  part_type = rules.type_of(layout, item) else return false
  panel = layout.panel
  @name == item.name
    and @part_type == part_type.name
    and @degrees == 90 * placed.turns
    and @spot.is_at(panel, item.x, item.y, panel.board_side_margin, panel.board_end_margin)
    and (if part_type.body.far <= panel.board_depth { not @is_on_back })
    and if part_type.body.near >= rules.board_back(panel) { @is_on_back }
}

// With the board centered behind the panel, a row of one list is over its namesake in the other.
pub proof fn lists_match(layout: Design) {
  claim every hole in holes(layout) {
    every row in board_parts(layout) {
      if row.name == hole.name {
        row.spot.front_x + layout.panel.board_side_margin == hole.spot.front_x
          and row.spot.rear_x + layout.panel.board_side_margin == hole.spot.rear_x
          and row.spot.y + layout.panel.board_end_margin == hole.spot.y
      }
    }
  }

  // No two items share a name, and a screw has none.
  prove every hole in holes(layout) {
    every item in layout.items {
      if hole.name == item.name { hole.spot.is_at(layout.panel, item.x, item.y, 0, 0) }
    }
  }
}
