// The two lists that go to the workshop: the holes to drill, and where the parts sit on the board.
// Both give x from the front and from the rear, and a part has the same name in each.
import csv
import ./checks
import ./design { Design, Item }
import ./mm
import ./panel { Panel, screw_hole }
import ./points { is_shorter }
import ./rules

// A position in tenths from the top left corner of the panel or the board, as seen from each side.
pub data Spot { front_x: Int, rear_x: Int, y: Int }

// The diameter is the one to cut, with the paint allowance in it.
pub data Hole { name: Text, part_type: Text, diameter: Size, spot: Spot }
data BoardPart { name: Text, part_type: Text, is_on_back: Bool, degrees: Int, spot: Spot }

fn on_panel(panel: Panel, x: Int, y: Int) -> Spot {
  Spot { front_x: x, rear_x: panel.x_from(:rear, x), y }
}

fn on_board(panel: Panel, x: Int, y: Int) -> Spot {
  Spot {
    front_x: x - panel.board_side_margin,
    rear_x: panel.x_from(:rear, x) - panel.board_side_margin,
    y: y - panel.board_end_margin,
  }
}

fn hole_for(layout: Design, item: Item) -> Hole? {
  :part(placed) = item.kind else return none
  part_type = layout.part_types[placed.part_type]
  if part_type.hole == 0 { return none }

  spot = on_panel(layout.panel, item.x, item.y)
  diameter = layout.panel.cut_diameter(part_type.hole)
  Hole { name: item.name, part_type: part_type.name, diameter, spot }
}

fn board_part_for(layout: Design, item: Item) -> BoardPart? {
  :part(placed) = item.kind else return none
  part_type = layout.part_types[placed.part_type]
  if not part_type.is_soldered { return none }

  BoardPart {
    name: item.name,
    part_type: part_type.name,
    is_on_back: part_type.body.near > layout.panel.board_depth,
    degrees: placed.turns * 90,
    spot: on_board(layout.panel, item.x, item.y),
  }
}

// A part's place on the board is its hole's place, less the board's margins.
pub proof fn rows_match(layout: Design, item: Item) {
  require layout.items.has(item)

  claim if hole_for(layout, item) is some(hole) {
    hole.name == item.name
      and hole.spot.front_x == item.x
      and hole.spot.y == item.y
      and hole.spot.front_x + hole.spot.rear_x == layout.panel.width
  }

  claim if hole_for(layout, item) is some(hole) and board_part_for(layout, item) is some(row) {
    row.name == hole.name
      and row.spot.front_x + layout.panel.board_side_margin == hole.spot.front_x
      and row.spot.rear_x + layout.panel.board_side_margin == hole.spot.rear_x
      and row.spot.y + layout.panel.board_end_margin == hole.spot.y
  }
}

// Whether the spot is (x, y) on the panel, measured from a corner that's inset by these margins.
spec fn Spot.is_at(self, panel: Panel, x: Int, y: Int, side_margin: Int, end_margin: Int) -> Bool {
  @front_x + side_margin == x and @rear_x + side_margin == panel.width - x and @y + end_margin == y
}

spec fn is_drilled(layout: Design, item: Item) -> Bool {
  rules.type_of(layout, item) is some(part_type) and part_type.hole > 0
}

spec fn Hole.is_for_part(self, layout: Design, item: Item) -> Bool {
  part_type = rules.type_of(layout, item) else return false
  @name == item.name
    and @part_type == part_type.name
    and @diameter == part_type.hole + layout.panel.paint_allowance
    and @spot.is_at(layout.panel, item.x, item.y, 0, 0)
}

spec fn Hole.is_for_screw(self, panel: Panel, center: (Int, Int)) -> Bool {
  @name.is_empty()
    and @diameter == 32 + panel.paint_allowance
    and @spot.is_at(panel, center.0, center.1, 0, 0)
}

// Holes of one size are together, so that each drill bit is fitted once.
pub fn holes(layout: Design) -> List<Hole> {
  // Every part that needs a hole has one, and so does every screw.
  claim every item in layout.items {
    if is_drilled(layout, item) {
      any hole in result { hole.is_for_part(layout, item) }
    }
  }

  claim every screw in layout.panel.screws() {
    any hole in result { hole.is_for_screw(layout.panel, screw) }
  }

  // Nothing else is drilled, and nothing twice.
  claim every hole in result {
    (any item in layout.items { is_drilled(layout, item) and hole.is_for_part(layout, item) })
      or any screw in layout.panel.screws() { hole.is_for_screw(layout.panel, screw) }
  }

  claim result.size
    == layout.panel.screws().size + layout.items.count(item => is_drilled(layout, item))
  claim every at in 1..result.size { result[at - 1].diameter <= result[at].diameter }

  screws = layout.panel.screws().map(((x, y)) => Hole {
    name: "",
    part_type: "Mounting screw",
    diameter: layout.panel.cut_diameter(screw_hole),
    spot: on_panel(layout.panel, x, y),
  })

  all = screws + layout.items.filter_map(item => hole_for(layout, item))
  all.sorted_by(hole => (hole.diameter, hole.spot.y, hole.spot.front_x))
}

spec fn Hole.is_clear_of_edges(self, panel: Panel, metal: Int) -> Bool {
  nearest = min(min(@spot.front_x, @spot.rear_x), min(@spot.y, panel.height - @spot.y))
  2 * nearest >= @diameter + 2 * metal
}

spec fn Hole.is_clear_of(self, other: Hole, metal: Int) -> Bool {
  not is_shorter(
    2 * (@spot.front_x - other.spot.front_x),
    2 * (@spot.y - other.spot.y),
    @diameter + other.diameter + 2 * metal,
  )
}

// Whatever the paint allowance is, the holes that are exported from a panel with no problems can be
// cut. This goes by the numbers in the list, in which a screw has no name.
pub proof fn listed_holes_have_their_metal(layout: Design, hole: Hole, other: Hole) {
  require every problem: checks.Problem { not rules.is_real(problem, layout) }
  require holes(layout).has(hole), holes(layout).has(other)

  claim hole.is_clear_of_edges(layout.panel, 0)
  claim if not hole.name.is_empty() {
    hole.is_clear_of_edges(layout.panel, layout.panel.least_metal)
      and (other.name == hole.name or hole.is_clear_of(other, layout.panel.least_metal))
  }

  items = layout.items
  prove not rules.is_real(:no_room_for_screws, layout)
  at = items.find_where(item => item.name == hole.name) else return
  prove not rules.is_real(:fault(:stranded, at), layout)
    and not rules.is_real(:fault(:near_edge, at), layout)
    and not rules.is_real(:fault(:under_screw, at), layout)
    and not rules.is_real(:fault(:near_screw, at), layout)

  other_at = items.find_where(item => item.name == other.name) else return
  (first, second) = (min(at, other_at), max(at, other_at))
  prove not rules.is_real(:clash(:fronts_collide, first, second), layout)
    and not rules.is_real(:clash(:holes_close, first, second), layout)
}

spec fn BoardPart.is_for(self, layout: Design, item: Item) -> Bool {
  :part(placed) = item.kind else return false
  part_type = rules.type_of(layout, item) else return false
  panel = layout.panel
  @name == item.name
    and @part_type == part_type.name
    and @degrees == 90 * placed.turns
    and @spot.is_at(panel, item.x, item.y, panel.board_side_margin, panel.board_end_margin)
    and (if part_type.body.far <= panel.board_depth { not @is_on_back })
    and if part_type.body.near >= rules.board_back(panel) { @is_on_back }
}

fn board_parts(layout: Design) -> List<BoardPart> {
  // Every part that's soldered has one row, and there are no others.
  claim every item in layout.items {
    if rules.is_soldered(layout, item) {
      any row in result { row.is_for(layout, item) }
    }
  }

  claim every row in result {
    any item in layout.items { rules.is_soldered(layout, item) and row.is_for(layout, item) }
  }

  claim result.size == layout.items.count(item => rules.is_soldered(layout, item))

  layout.items.filter_map(item => board_part_for(layout, item))
}

// With the board centered behind the panel, a row of one list is over its namesake in the other.
pub proof fn lists_match(layout: Design) {
  claim every hole in holes(layout) {
    every row in board_parts(layout) {
      if row.name == hole.name {
        row.spot.front_x + layout.panel.board_side_margin == hole.spot.front_x
          and row.spot.rear_x + layout.panel.board_side_margin == hole.spot.rear_x
          and row.spot.y + layout.panel.board_end_margin == hole.spot.y
      }
    }
  }

  // No two items share a name, and a screw has none.
  prove every hole in holes(layout) {
    every item in layout.items {
      if hole.name == item.name { hole.spot.is_at(layout.panel, item.x, item.y, 0, 0) }
    }
  }
}

fn write_row(edit writer: csv.Writer, name: Str, part_type: Str, spot: Spot, rest: [Text]) {
  writer.write_cell(name)
  writer.write_cell(part_type)
  for tenths in [spot.front_x, spot.rear_x, spot.y] { writer.write_cell(mm.text(tenths)) }
  for cell in rest { writer.write_cell(cell) }
  writer.end_row()
}

pub fn drilling_list(layout: Design) -> Text {
  var writer = csv.Writer.for_people(',', line_ending: :lf)
  writer.write_row(["name", "type", "front_x_mm", "rear_x_mm", "y_mm", "diameter_mm"])
  for hole in holes(layout) {
    write_row(edit writer, hole.name, hole.part_type, hole.spot, [mm.text(hole.diameter)])
  }

  writer.take_text()
}

pub fn board_positions(layout: Design) -> Text {
  var writer = csv.Writer.for_people(',', line_ending: :lf)
  writer.write_row(["name", "type", "front_x_mm", "rear_x_mm", "y_mm", "board_side", "degrees"])
  for row in board_parts(layout) {
    side = if row.is_on_back { "back" } else { "front" }
    write_row(edit writer, row.name, row.part_type, row.spot, [side, "{row.degrees}"])
  }

  writer.take_text()
}
