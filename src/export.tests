import ./pieces { add_piece, design_with, led, out_label, power_header, small_knob, socket }
import ./mm { Position }
import ./part { PartType, Turns }

// The writer quotes the cells from a minus sign on, to be safe in a spreadsheet.
test "the two lists for a small panel" {
  var layout = design_with([
    (small_knob, 201, 300),
    (socket, 100, 900),
    (out_label, 100, 800),
    (power_header, 300, 600),
    (socket, -5, 700),
    (
      :part(PartType { ..part.starter_types[3], name: "Toggle, wired", is_soldered: false }),
      300,
      1000,
    ),
  ])
  layout.turn(1)
  expect drilling_list(layout) == """
    name,type,front_x_mm,rear_x_mm,y_mm,diameter_mm
    ,Mounting screw,7.5,32.8,3.0,3.2
    ,Mounting screw,7.5,32.8,125.5,3.2
    SW1,"Toggle, wired",30.0,10.3,100.0,5.0
    J2,Socket,"-0.5","40.8","70.0","6.0"
    J1,Socket,10.0,30.3,90.0,6.0
    RV1,Small knob,20.1,20.2,30.0,7.0

    """
  expect board_positions(layout) == """
    name,type,front_x_mm,rear_x_mm,y_mm,board_side,degrees
    RV1,Small knob,19.1,19.2,20.0,front,0
    J1,Socket,9.0,29.3,80.0,front,90
    P1,Power header,29.0,9.3,50.0,back,0
    J2,Socket,"-1.5","39.8","60.0","front","0"

    """
}

test "a name that looks like a formula gets a quote, and there's no byte-order mark" {
  var layout = design_with([(socket, 100, 900)])
  layout.replace_item(0, design.Item { ..layout.items[0], name: "-IN" })
  list = each(drilling_list(layout), board_positions(layout))
  expect list.starts_with("name,") and csv.rows(list, ',').any(cells => cells[0] == "'-IN")
}

test "the largest hole that can be typed gets its whole paint allowance" {
  widest = PartType { ..part.starter_types[4], hole: mm.limit }
  layout = design_with([(:part(widest), 200, 500)], Panel { paint_allowance: 10 })
  expect drilling_list(layout).ends_with("D1,LED,20.0,20.3,50.0,10001.0\n")
}

fn spot_in(list: Str, name: Str) -> List<Int> {
  [row] = csv.rows(list, ',').filter(cells => cells[0] == name) else panic("{name} needs one row")
  row[2..5].map(cell => mm.read(cell) else panic("{cell} isn't a length"))
}

test "a board that's made from one list fits a panel that's drilled from the other" (
  panel: Panel,
  places: List<(Position, Position)>,
) {
  var layout = design_with(places.first_items(20).map(((x, y)) => (led, x, y)), panel)
  (drilling, board) = (drilling_list(layout), board_positions(layout))
  (side, end) = (panel.board_side_margin, panel.board_end_margin)
  for item in layout.items {
    expect spot_in(drilling, item.name) == [item.x, panel.width - item.x, item.y]
    expect spot_in(board, item.name) == [item.x - side, panel.width - item.x - side, item.y - end]
  }
}

// A part of a type of its own, or a label if it has no type.
data Placed { part_type: PartType?, x: Position, y: Position, turns: Turns }

// The rows under the heading, as a program that imports the list would read them.
fn rows_of(list: Str) -> List<List<Text>> {
  csv.rows(list, ',')[1..].map(cells => cells.map(cell => csv.unescape_formula(cell)))
}

test "each list has just its own parts, whatever they're called" (
  panel: Panel,
  items: List<Placed>,
) {
  var layout = design_with([], Panel { ..panel, has_screws: false })
  var drilled = List<List<Text>>(), soldered = List<List<Text>>()
  for item in items.first_items(20) {
    part_type = item.part_type else {
      add_piece(edit layout, out_label, item.x, item.y)
      continue
    }

    add_piece(edit layout, :part(part_type), item.x, item.y, item.turns)
    names: List<Text> = [layout.items[layout.items.size - 1].name, part_type.name]
    if part_type.hole > 0 {
      diameter = part_type.hole + panel.paint_allowance
      lengths: List<Int> = [item.x, panel.width - item.x, item.y, diameter]
      drilled.push(names + lengths.map(tenths => mm.text(tenths)))
    }

    if part_type.is_soldered {
      (side, end) = (panel.board_side_margin, panel.board_end_margin)
      lengths: List<Int> = [item.x - side, panel.width - item.x - side, item.y - end]
      board_side = if part_type.body.near > panel.board_depth { "back" } else { "front" }
      soldered.push(
        names + lengths.map(tenths => mm.text(tenths)) + [board_side, "{90 * item.turns}"]
      )
    }
  }

  expect rows_of(drilling_list(layout)).sorted() == drilled.sorted()
  expect rows_of(board_positions(layout)) == soldered
}
