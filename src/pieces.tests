// The designs that tests work on, and the pieces that they're built from.
import ./design { Design, Label, Part }
import ./mm { Position }
import ./panel { Panel }
import ./part { Body, PartType, Turns, starter_types }

// Unlike an item, a piece has its whole type, so it can go in any design.
pub type Piece = part(PartType) | label(Label)

pub const small_knob: Piece = :part(starter_types[0])
pub const large_knob: Piece = :part(starter_types[1])
pub const socket: Piece = :part(starter_types[2])
pub const led: Piece = :part(starter_types[4])
pub const power_header: Piece = :part(starter_types[5])

// This is 6 mm wide and 2.5 mm tall.
pub const out_label: Piece = :label(Label { text: "OUT" })

// Every character that the lettering has to cover.
pub const alphabet = " !\"#$%&'()*+,-./0123456789:;<=>?@ABCDEFGHIJKLMNOPQRSTUVWXYZ[\\]^_`"
  + "abcdefghijklmnopqrstuvwxyz\{|}~±°\u{b5}\u{3bc}\u{3a9}\u{2126}"

// A touch pad, which has no hole, knob or plug.
pub const pad = PartType {
  name: "Pad",
  prefix: "TP",
  finger_room: 100,
  body: Body { width: 30, height: 30, far: 100 },
}

// A socket whose plug is much wider than its nut.
pub const big_socket = PartType {
  name: "Big socket",
  prefix: "J",
  hole: 60,
  knob: 80,
  plug: 200,
  body: Body { width: 50, height: 50, far: 100 },
}

// A bare 3 mm hole, whose body is no wider.
pub const light_pipe = PartType {
  name: "Light pipe",
  prefix: "LP",
  hole: 30,
  body: Body { width: 30, height: 30, is_round: true, far: 50 },
  is_soldered: false,
}

// Adds a piece with its center at (x, y). A part's type is added too, if the design lacks it.
pub fn add_piece(edit layout: Design, piece: Piece, x: Position, y: Position, turns: Turns = 0) {
  match piece {
    :label(label) => layout.add(:label(label), x, y)
    :part(part_type) => {
      at = layout.part_types.find(part_type) else layout.part_types.size
      if at == layout.part_types.size { layout.add_type(part_type) }
      layout.add(:part(Part { part_type: at, turns }), x, y)
    }
  }
}

// A new design with these pieces, each at an x and a y.
pub fn design_with(pieces: [(Piece, Position, Position)], panel: Panel = Panel {}) -> Design {
  var layout = Design.new()
  layout.set_panel(panel)
  for (piece, x, y) in pieces { add_piece(edit layout, piece, x, y) }
  layout
}

pub fn positions(layout: Design) -> List<(Int, Int)> { layout.items.map(item => (item.x, item.y)) }
