// The two lists that go to the workshop: the holes to drill, and where the parts sit on the board.
// Both give x from the front and from the rear, and a part has the same name in each.
part export_proofs

import csv
import ./checks
import ./design { Design, Item }
import ./mm
import ./panel { Panel, screw_hole }
import ./points { is_shorter }
import ./rules

// A position in tenths from the top left corner of the panel or the board, as seen from each side.
pub data Spot { front_x: Int, rear_x: Int, y: Int }

// The diameter is the one to cut, with the paint allowance in it.
pub data Hole { name: Text, part_type: Text, diameter: Size, spot: Spot }
data BoardPart { name: Text, part_type: Text, is_on_back: Bool, degrees: Int, spot: Spot }

fn on_panel(panel: Panel, x: Int, y: Int) -> Spot {
  Spot { front_x: x, rear_x: panel.x_from(:rear, x), y }
}

fn on_board(panel: Panel, x: Int, y: Int) -> Spot {
  Spot {
    front_x: x - panel.board_side_margin,
    rear_x: panel.x_from(:rear, x) - panel.board_side_margin,
    y: y - panel.board_end_margin,
  }
}

fn hole_for(layout: Design, item: Item) -> Hole? {
  :part(placed) = item.kind else return none
  part_type = layout.part_types[placed.part_type]
  if part_type.hole == 0 { return none }

  spot = on_panel(layout.panel, item.x, item.y)
  diameter = layout.panel.cut_diameter(part_type.hole)
  Hole { name: item.name, part_type: part_type.name, diameter, spot }
}

fn board_part_for(layout: Design, item: Item) -> BoardPart? {
  :part(placed) = item.kind else return none
  part_type = layout.part_types[placed.part_type]
  if not part_type.is_soldered { return none }

  BoardPart {
    name: item.name,
    part_type: part_type.name,
    is_on_back: part_type.body.near > layout.panel.board_depth,
    degrees: placed.turns * 90,
    spot: on_board(layout.panel, item.x, item.y),
  }
}

// Holes of one size are together, so that each drill bit is fitted once.
pub fn holes(layout: Design) -> List<Hole> {
  // Every part that needs a hole has one, and so does every screw.
  claim every item in layout.items {
    if is_drilled(layout, item) {
      any hole in result { hole.is_for_part(layout, item) }
    }
  }

  claim every screw in layout.panel.screws() {
    any hole in result { hole.is_for_screw(layout.panel, screw) }
  }

  // Nothing else is drilled, and nothing twice.
  claim every hole in result {
    (any item in layout.items { is_drilled(layout, item) and hole.is_for_part(layout, item) })
      or any screw in layout.panel.screws() { hole.is_for_screw(layout.panel, screw) }
  }

  claim result.size
    == layout.panel.screws().size + layout.items.count(item => is_drilled(layout, item))
  claim every at in 1..result.size { result[at - 1].diameter <= result[at].diameter }

  screws = layout.panel.screws().map(((x, y)) => Hole {
    name: "",
    part_type: "Mounting screw",
    diameter: layout.panel.cut_diameter(screw_hole),
    spot: on_panel(layout.panel, x, y),
  })

  all = screws + layout.items.filter_map(item => hole_for(layout, item))
  all.sorted_by(hole => (hole.diameter, hole.spot.y, hole.spot.front_x))
}

fn board_parts(layout: Design) -> List<BoardPart> {
  // Every part that's soldered has one row, and there are no others.
  claim every item in layout.items {
    if rules.is_soldered(layout, item) {
      any row in result { row.is_for(layout, item) }
    }
  }

  claim every row in result {
    any item in layout.items { rules.is_soldered(layout, item) and row.is_for(layout, item) }
  }

  claim result.size == layout.items.count(item => rules.is_soldered(layout, item))

  layout.items.filter_map(item => board_part_for(layout, item))
}

fn write_row(edit writer: csv.Writer, name: Str, part_type: Str, spot: Spot, rest: [Text]) {
  writer.write_cell(name)
  writer.write_cell(part_type)
  for tenths in [spot.front_x, spot.rear_x, spot.y] { writer.write_cell(mm.text(tenths)) }
  for cell in rest { writer.write_cell(cell) }
  writer.end_row()
}

pub fn drilling_list(layout: Design) -> Text {
  var writer = csv.Writer.for_people(',', line_ending: :lf)
  writer.write_row(["name", "type", "front_x_mm", "rear_x_mm", "y_mm", "diameter_mm"])
  for hole in holes(layout) {
    write_row(edit writer, hole.name, hole.part_type, hole.spot, [mm.text(hole.diameter)])
  }

  writer.take_text()
}

pub fn board_positions(layout: Design) -> Text {
  var writer = csv.Writer.for_people(',', line_ending: :lf)
  writer.write_row(["name", "type", "front_x_mm", "rear_x_mm", "y_mm", "board_side", "degrees"])
  for row in board_parts(layout) {
    side = if row.is_on_back { "back" } else { "front" }
    write_row(edit writer, row.name, row.part_type, row.spot, [side, "{row.degrees}"])
  }

  writer.take_text()
}
