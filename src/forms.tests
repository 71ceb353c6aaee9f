import ./design { Part }
import ./form { Field }
import ./mm { Position }

fn with_typed(take filled: Form, field: Field, text: Str) -> Form {
  for edit entry in filled.entries {
    if entry.field == field { entry = words(field, text) }
  }

  filled
}

test "a panel's form changes nothing if it's left alone" (blank: Panel) {
  expect read_panel(for_panel(blank)) == blank
}

test "a part type's form changes nothing if it's left alone" (drawn: PartType) {
  part_type = PartType { ..drawn, name: "Fader", prefix: "F" }
  expect read_part_type(for_part_type(part_type)) == part_type
}

test "an item's form changes nothing if it's left alone" (
  x: Position,
  y: Position,
  blank: Panel,
  side: Side,
  is_label: Bool,
) {
  kind: Kind = if is_label {
    :label(Label { text: "IN", height: 31 })
  } else {
    :part(Part { part_type: 1, turns: 3 })
  }

  item = Item { name: "A1", x, y, kind }
  expect read_item(for_item(item, blank, side), item, blank, side) == item
}

test "an x that's typed from the rear is mirrored, or refused if it's out of range" {
  item = Item { name: "A1", x: 0, y: 0, kind: :part(Part { part_type: 0 }) }
  shown = for_item(item, Panel {}, :rear)
  expect read_item(with_typed(shown, :x, "10"), item, Panel {}, :rear).x == 303
  far = with_typed(shown, :x, each("-9999", "-922337203685477580.7"))
  expect read_item(far, item, Panel {}, :rear) fails Invalid { field: :x, .. }
}

fn complaint(field: Field, text: Str) -> Text {
  _ = read_part_type(with_typed(for_part_type(part.starter_types[1]), field, text)) catch e {
    return e.describe()
  }

  ""
}

expect complaint(:name, " ") == "Name can't be blank."
expect complaint(:hole, "6.35") == "Hole diameter needs millimeters, with one decimal at most."
expect complaint(:hole, "-1") == "Hole diameter has to be from 0.0 to 10000.0."
expect complaint(:body_width, "0") == "Body width has to be from 0.1 to 10000.0."
expect complaint(:far, "2") == "Body ends at depth has to be more than 2.0."
expect complaint(:offset_x, "-1") == ""
