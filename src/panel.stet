// The blank panel, and the rails and circuit board behind it.
//
// Positions are kept as seen from the front: x runs right from the left edge, y runs down from the
// top edge, and depth runs back from the panel's rear face.
import ./mm { Extent, Length }

// The defaults are those of an 8 HP Eurorack module.
pub data Panel {
  width: Extent = 403,
  height: Extent = 1285,
  rail_height: Length = 90,
  rail_depth: Extent = 200,
  // The board is centered, and follows the panel's size.
  board_side_margin: Length = 10,
  board_end_margin: Length = 100,
  board_depth: Length = 100,
  board_thickness: Extent = 16,
  has_screws: Bool = true,
}

pub type Side = front | rear

pub fn Side.flipped(self) -> Side {
  if self is :front { :rear } else { :front }
}

// Turns a distance from the front's left edge into one from the left edge of `side`, or back.
pub fn Panel.x_from(self, side: Side, x: Int) -> Int {
  claim if side is :front { result == x } else { result + x == @width }

  if side is :front { x } else { @width - x }
}

// Eurorack widths go up by one HP, which is 5.08 mm. A panel is cut 0.3 mm under, so that it fits
// between its neighbors.
fn width_of_hp(hp: Int) -> Int { hp * 508 / 10 - 3 }

// How many HP of a rack the panel takes up.
pub fn Panel.hp(self) -> Int { ((@width + 3) * 10).ceil_div(508) }

// The next standard width down, if there is one.
pub fn Panel.narrower_width(self) -> Extent? { Extent.of(width_of_hp(@hp() - 1)) }

// The next standard width up, if there is one.
pub fn Panel.wider_width(self) -> Extent? {
  filled = width_of_hp(@hp())
  Extent.of(if filled > @width { filled } else { width_of_hp(@hp() + 1) })
}
