// What the tests of several modules share.
import ./design { Design, Kind, Label, Part }
import ./mm { Position }
import ./panel { Panel }
import ./part { Body, PartType }

// The starter types.
pub const small_knob: Kind = :part(Part { part_type: 0 })
pub const large_knob: Kind = :part(Part { part_type: 1 })
pub const socket: Kind = :part(Part { part_type: 2 })
pub const toggle: Kind = :part(Part { part_type: 3 })
pub const led: Kind = :part(Part { part_type: 4 })
pub const power_header: Kind = :part(Part { part_type: 5 })

// This is 6 mm wide and 2.5 mm tall.
pub const out_label: Kind = :label(Label { text: "OUT" })

// Every character that the lettering has to cover.
pub const alphabet = " !\"#$%&'()*+,-./0123456789:;<=>?@ABCDEFGHIJKLMNOPQRSTUVWXYZ[\\]^_`"
  + "abcdefghijklmnopqrstuvwxyz\{|}~±°\u{b5}\u{3bc}\u{3a9}\u{2126}"

// A touch pad, which has no hole, knob or plug.
pub const pad = PartType {
  name: "Pad",
  prefix: "TP",
  finger_room: 100,
  body: Body { width: 30, height: 30, far: 100 },
}

// A socket whose plug is much wider than its nut.
pub const big_socket = PartType {
  name: "Big socket",
  prefix: "J",
  hole: 60,
  knob: 80,
  plug: 200,
  body: Body { width: 50, height: 50, far: 100 },
}

// A bare 3 mm hole, whose body is no wider.
pub const light_pipe = PartType {
  name: "Light pipe",
  prefix: "LP",
  hole: 30,
  body: Body { width: 30, height: 30, is_round: true, far: 50 },
  is_on_board: false,
}

// A new design that has a light pipe at each (x, y).
pub fn light_pipes(places: [(Position, Position)], blank: Panel = Panel {}) -> Design {
  var built = Design.new()
  built.set_panel(blank)
  for (x, y) in places { add_custom(edit built, light_pipe, x, y) }
  built
}

// A new design with these items, each a kind, an x and a y.
pub fn design_with(items: [(Kind, Position, Position)]) -> Design {
  var built = Design.new()
  for (kind, x, y) in items { built.add(kind, x, y) }
  built
}

// Adds a part of a new type, with its center at (x, y).
pub fn add_custom(edit layout: Design, part_type: PartType, x: Position, y: Position) {
  layout.add_type(part_type)
  layout.add(:part(Part { part_type: layout.part_types.size - 1 }), x, y)
}

pub fn positions(placed: Design) -> List<(Int, Int)> { placed.items.map(item => (item.x, item.y)) }
