// The form for each thing that the maker edits, and how that thing is read back from it.
import ./design { Item, Kind, Label }
import ./form { Entry, Form, Invalid, checkbox, number, words }
import ./mm
import ./panel { Panel, Side }
import ./part { Body, PartType }

pub fn for_panel(panel: Panel) -> Form {
  Form {
    entries: [
      number(:width, panel.width),
      number(:height, panel.height),
      number(:rail_height, panel.rail_height),
      number(:rail_depth, panel.rail_depth),
      number(:board_side_margin, panel.board_side_margin),
      number(:board_end_margin, panel.board_end_margin),
      number(:board_depth, panel.board_depth),
      number(:board_thickness, panel.board_thickness),
      number(:least_metal, panel.least_metal),
      number(:paint_allowance, panel.paint_allowance),
      checkbox(:has_screws, panel.has_screws),
    ],
  }
}

pub fn read_panel(filled: Form) -> Panel {
  Panel {
    width: filled.extent(:width),
    height: filled.extent(:height),
    rail_height: filled.length(:rail_height),
    rail_depth: filled.extent(:rail_depth),
    board_side_margin: filled.length(:board_side_margin),
    board_end_margin: filled.length(:board_end_margin),
    board_depth: filled.length(:board_depth),
    board_thickness: filled.extent(:board_thickness),
    least_metal: filled.length(:least_metal),
    paint_allowance: filled.paint_allowance(:paint_allowance),
    has_screws: filled.is_checked(:has_screws),
  }
}

pub fn for_part_type(part_type: PartType) -> Form {
  body = part_type.body
  Form {
    entries: [
      words(:name, part_type.name),
      words(:prefix, part_type.prefix),
      number(:hole, part_type.hole),
      number(:knob, part_type.knob),
      number(:plug, part_type.plug),
      number(:finger_room, part_type.finger_room),
      number(:body_width, body.width),
      number(:body_height, body.height),
      checkbox(:is_round, body.is_round),
      number(:offset_x, body.offset_x),
      number(:offset_y, body.offset_y),
      number(:near, body.near),
      number(:far, body.far),
      checkbox(:is_soldered, part_type.is_soldered),
    ],
  }
}

fn read_body(filled: Form) -> Body {
  near = filled.length(:near)
  far = filled.length(:far)
  if far <= near {
    fail Invalid { field: :far, reason: "has to be more than {mm.text(near)}" }
  }

  Body {
    width: filled.extent(:body_width),
    height: filled.extent(:body_height),
    is_round: filled.is_checked(:is_round),
    offset_x: filled.position(:offset_x),
    offset_y: filled.position(:offset_y),
    near,
    far,
  }
}

pub fn read_part_type(filled: Form) -> PartType {
  PartType {
    name: filled.name(:name),
    prefix: filled.name(:prefix),
    hole: filled.length(:hole),
    knob: filled.length(:knob),
    plug: filled.length(:plug),
    finger_room: filled.length(:finger_room),
    body: read_body(filled),
    is_soldered: filled.is_checked(:is_soldered),
  }
}

pub fn for_label(text: Str, height: Int) -> Form {
  Form { entries: [words(:text, text), number(:text_height, height)] }
}

pub fn read_label(filled: Form) -> Label {
  Label { text: filled.name(:text), height: filled.extent(:text_height) }
}

// The x in an item's form is measured from the side that's in view.
pub fn for_item(item: Item, panel: Panel, side: Side) -> Form {
  var entries = List<Entry>()
  if item.kind is :label(label) { entries = for_label(label.text, label.height).entries }
  entries.extend([
    number(:x, panel.x_from(side, item.x)),
    number(:y, item.y),
    words(:name, item.name),
  ])
  Form { entries }
}

pub fn read_item(filled: Form, original: Item, panel: Panel, side: Side) -> Item {
  kind: Kind = if original.kind is :label(_) { :label(read_label(filled)) } else { original.kind }
  x = filled.front_x(:x, panel, side)
  Item { name: filled.name(:name), x, y: filled.position(:y), kind }
}
