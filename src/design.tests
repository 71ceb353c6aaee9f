import ./pieces { add_piece, design_with, large_knob, led, out_label, small_knob, socket }

test "items are numbered within their prefix, and a freed name is used again" {
  var built =
    design_with([(small_knob, 0, 0), (socket, 0, 0), (large_knob, 0, 0), (out_label, 0, 0)])
  expect built.items.map(item => item.name) == ["RV1", "J1", "RV2", "T1"]
  built.remove(0)
  add_piece(edit built, large_knob, 0, 0)
  expect built.items.map(item => item.name) == ["J1", "RV2", "T1", "RV1"]
}

test "an item can keep its name, but can't take another's" {
  var built = design_with([(socket, 0, 0), (socket, 0, 0)])
  built.replace_item(1, Item { ..built.items[1], x: 5 })
  expect built.replace_item(1, Item { ..built.items[1], name: "J1" }) fails NameTaken { name: "J1" }
  expect built.items[1] == Item { name: "J2", x: 5, y: 0, kind: :part(Part { part_type: 2 }) }
}

test "a type that's in use stays, and removing another changes no part's type" {
  var built = design_with([(small_knob, 0, 0), (socket, 0, 0), (led, 0, 0), (out_label, 0, 0)])
  expect built.remove_type(2) fails TypeInUse { by: "J1" }
  built.remove_type(1)
  expect built.items.map(item => built.describe(item)) == ["Small knob", "Socket", "LED", `"OUT"`]
  expect built.part_types.size == 5
}

test "four turns bring a part back" {
  var built = design_with([(socket, 0, 0)])
  built.turn(0)
  expect built.items[0].kind == :part(Part { part_type: 2, turns: 1 })
  for _ in 0..3 { built.turn(0) }
  expect built.items[0].kind == :part(Part { part_type: 2, turns: 0 })
}
