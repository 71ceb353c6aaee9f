// What the tests of several modules share.
import ./design { Design, Kind, Label, Part }
import ./mm { Position }

// The starter types.
pub const small_knob: Kind = :part(Part { part_type: 0 })
pub const large_knob: Kind = :part(Part { part_type: 1 })
pub const socket: Kind = :part(Part { part_type: 2 })
pub const toggle: Kind = :part(Part { part_type: 3 })
pub const led: Kind = :part(Part { part_type: 4 })
pub const power_header: Kind = :part(Part { part_type: 5 })

// This is 6 mm wide and 2.5 mm tall.
pub const out_label: Kind = :label(Label { text: "OUT" })

// A new design with these items, each a kind, an x and a y.
pub fn design_with(items: [(Kind, Position, Position)]) -> Design {
  var built = Design.new()
  for (kind, x, y) in items { built.add(kind, x, y) }
  built
}

pub fn positions(placed: Design) -> List<(Int, Int)> { placed.items.map(item => (item.x, item.y)) }
