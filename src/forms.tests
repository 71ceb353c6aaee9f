import ./design { Part }
import ./form { Field }
import ./mm { Position }

fn with_typed(take filled: Form, field: Field, text: Str) -> Form {
  for edit entry in filled.entries {
    if entry.field == field { entry = words(field, text) }
  }

  filled
}

test "a panel's form changes nothing if it's left alone" (panel: Panel) {
  expect read_panel(for_panel(panel)) == panel
}

test "a part type's form changes nothing if it's left alone" (drawn: PartType) {
  part_type = PartType { ..drawn, name: "Fader", prefix: "F" }
  expect read_part_type(for_part_type(part_type)) == part_type
}

test "an item's form changes nothing if it's left alone" (
  x: Position,
  y: Position,
  panel: Panel,
  side: Side,
  is_label: Bool,
) {
  kind: Kind = if is_label {
    :label(Label { text: "IN", height: 31 })
  } else {
    :part(Part { part_type: 1, turns: 3 })
  }

  item = Item { name: "A1", x, y, kind }
  expect read_item(for_item(item, panel, side), item, panel, side) == item
}

test "an x that's typed from the rear is mirrored, or refused if it's out of range" {
  item = Item { name: "A1", x: 0, y: 0, kind: :part(Part { part_type: 0 }) }
  shown = for_item(item, Panel {}, :rear)
  expect read_item(with_typed(shown, :x, "10"), item, Panel {}, :rear).x == 303
  far = with_typed(shown, :x, each("-9999", "-922337203685477580.7"))
  expect read_item(far, item, Panel {}, :rear) fails Invalid { field: :x, .. }
}

fn typed_x(text: Str, side: Side) -> Int? {
  Form { entries: [words(:x, text)] }.front_x(:x, Panel {}, side) catch _ { return none }
}

// An x may be up to 10 m from the front's left edge, and this panel is 40.3 mm wide.
test typed_x {
  "10000", :front    => 100_000
  "10000.1", :front  => none
  "-10000", :front   => -100_000
  "-10000.1", :front => none
  "10040.3", :rear   => -100_000
  "10040.4", :rear   => none
  "-9959.7", :rear   => 100_000
  "-9959.8", :rear   => none
}

// Types each text into the field that has this title on the screen.
fn filled_in(take filled: Form, answers: [(Str, Str)]) -> Form {
  for (title, text) in answers {
    [field] = Field.all.filter(field => field.title == title) else panic("{title} needs one field")
    filled = with_typed(filled, field, text)
  }

  filled
}

// A round trip wouldn't notice two fields that were swapped in both directions.
test "each size that's typed for a part goes where its title says" {
  filled = filled_in(for_part_type(part.starter_types[0]), [
    ("Hole diameter", "0.1"),
    ("Knob or nut diameter", "0.2"),
    ("Plug diameter", "0.3"),
    ("Finger room", "0.4"),
    ("Body width", "0.5"),
    ("Body height", "0.6"),
    ("Body offset right", "0.7"),
    ("Body offset down", "0.8"),
    ("Body starts at depth", "0.9"),
    ("Body ends at depth", "1"),
  ])
  body = Body { width: 5, height: 6, offset_x: 7, offset_y: 8, near: 9, far: 10 }
  expect read_part_type(filled) == PartType {
    name: "Small knob",
    prefix: "RV",
    hole: 1,
    knob: 2,
    plug: 3,
    finger_room: 4,
    body,
  }

  expect filled.is_checked(:is_soldered) and not filled.is_checked(:is_round)
}

test "each size that's typed for the panel goes where its title says" {
  filled = filled_in(for_panel(Panel {}), [
    ("Panel width", "0.1"),
    ("Panel height", "0.2"),
    ("Rail height", "0.3"),
    ("Rail depth", "0.4"),
    ("Board side margin", "0.5"),
    ("Board end margin", "0.6"),
    ("Board starts at depth", "0.7"),
    ("Board thickness", "0.8"),
    ("Least metal", "0.9"),
    ("Paint allowance", "1"),
  ])
  expect read_panel(filled) == Panel {
    width: 1,
    height: 2,
    rail_height: 3,
    rail_depth: 4,
    board_side_margin: 5,
    board_end_margin: 6,
    board_depth: 7,
    board_thickness: 8,
    least_metal: 9,
    paint_allowance: 10,
  }
}

fn complaint(field: Field, text: Str) -> Text {
  _ = read_part_type(with_typed(for_part_type(part.starter_types[1]), field, text)) catch e {
    return e.describe()
  }

  ""
}

expect complaint(:name, " ") == "Name can't be blank."
expect complaint(:hole, "6.35") == "Hole diameter needs millimeters, with one decimal at most."
expect complaint(:hole, "-1") == "Hole diameter has to be from 0.0 to 10000.0."
expect complaint(:body_width, "0") == "Body width has to be from 0.1 to 10000.0."
expect complaint(:far, "2") == "Body ends at depth has to be more than 2.0."
expect complaint(:offset_x, "-1") == ""
expect complaint(:offset_y, "10000.1") == "Body offset down has to be from -10000.0 to 10000.0."
