// The panel itself, and the rails and circuit board behind it.
//
// Positions are kept as seen from the front: x runs right from the left edge, y runs down from the
// top edge, and depth runs back from the panel's rear face.
import ./geometry { Outline, Solid, covers, has_area }
import ./mm { Extent, Length }
import ./points { Place, Point }
import ./rules

pub const most_paint_allowance = 10
pub type PaintAllowance = Int where 0 <= it <= most_paint_allowance

// The defaults are those of an 8 HP Eurorack module.
pub data Panel {
  width: Extent = 403,
  height: Extent = 1285,
  rail_height: Length = 90,
  rail_depth: Extent = 200,
  // The board is centered, and follows the panel's size.
  board_side_margin: Length = 10,
  board_end_margin: Length = 100,
  board_depth: Length = 100,
  board_thickness: Extent = 16,
  // What has to be left around a part's hole, for the panel to be cut.
  least_metal: Length = 10,
  // How much wider every hole is cut, for paint to bring it back to its own diameter.
  paint_allowance: PaintAllowance = 0,
  has_screws: Bool = true,
}

pub type Side = front | rear

pub fn Side.flipped(self) -> Side {
  if self is :front { :rear } else { :front }
}

// Turns a distance from the front's left edge into one from the left edge of `side`, or back.
pub fn Panel.x_from(self, side: Side, x: Int) -> Int {
  claim if side is :front { result == x } else { result + x == @width }

  if side is :front { x } else { @width - x }
}

// How wide the shop cuts a hole that has this diameter once it's painted.
pub fn Panel.cut_diameter(self, hole: Length) -> Size {
  if hole == 0 { 0 } else { hole + @paint_allowance }
}

// Eurorack widths go up by one HP, which is 5.08 mm. A panel is cut 0.3 mm under, so that it fits
// between its neighbors.
fn width_of_hp(hp: Int) -> Int { hp * 508 / 10 - 3 }

// How many HP of a rack the panel takes up.
pub fn Panel.hp(self) -> Int {
  // It fits in that many, and not in one fewer.
  claim (result - 1) * 508 < @width * 10 <= result * 508

  (@width * 10).ceil_div(508)
}

// The standard width of one HP fewer, if there is one.
pub fn Panel.narrower_width(self) -> Extent? { Extent.of(width_of_hp(@hp() - 1)) }

// The next standard width up, if there is one.
pub fn Panel.wider_width(self) -> Extent? {
  filled = width_of_hp(@hp())
  Extent.of(if filled > @width { filled } else { width_of_hp(@hp() + 1) })
}

pub fn Panel.outline(self) -> Outline {
  claim result.radius == 0
  claim every point: Point { covers(result, point) == rules.is_on_panel(self, point) }

  geometry.between(0, 0, @width, @height)
}

// The rails run on past both sides of the panel, behind its neighbors. So they reach beyond
// anywhere that a part can be.
const rail_reach = 4 * mm.limit

pub spec fn is_within_rail_reach(point: Point) -> Bool {
  point.x.abs() < 2 * rail_reach * point.scale
}

pub fn Panel.rails(self) -> List<Solid> {
  claim every rail in result { has_area(rail.outline) }
  claim every place: Place {
    (any rail in result { rail.fills(place) })
      == (rules.rail_fills(self, place) and is_within_rail_reach(place.point))
  }

  if @rail_height == 0 { return [] }
  [0, @height - @rail_height].map(top => Solid {
    outline: geometry.between(-rail_reach, top, rail_reach, top + @rail_height),
    near: 0,
    far: @rail_depth,
  })
}

// There's no board if its margins take up the whole panel.
pub fn Panel.board(self) -> Solid? {
  claim (result is not none) == rules.has_board(self)
  claim if result is some(board) {
    has_area(board.outline)
      and board.outline.radius == 0
      and board.near == @board_depth
      and board.far == rules.board_back(self)
      and every point: Point {
        covers(board.outline, point) == rules.board_covers(self, point)
      }
  }

  right = @width - @board_side_margin
  bottom = @height - @board_end_margin
  if right <= @board_side_margin or bottom <= @board_end_margin { return none }
  Solid {
    outline: geometry.between(@board_side_margin, @board_end_margin, right, bottom),
    near: @board_depth,
    far: @board_depth + @board_thickness,
  }
}

// These are Eurorack's M3 mounting screws.
pub const screw_hole = 32
pub const screw_head = 56
const screw_from_side = 75
const screw_from_end = 30
const least_width_for_four_screws = 500

// On a shorter panel, the top and bottom holes would meet, or be off the edge.
pub fn Panel.least_height_for_screws(self) -> Int { 2 * screw_from_end + @cut_diameter(screw_hole) }

// Whether x is on a rail's thread, to the nearest tenth. They're an HP apart, from 7.5 mm.
spec fn is_on_thread(x: Int) -> Bool {
  opaque

  ((x - 75) * 10 + 5).floor_mod(508) <= 10
}

// The center of each mounting screw, as (x, y).
pub fn Panel.screws(self) -> List<(Int, Int)> {
  // These claims spell out their numbers, so that a slip in a constant above fails a proof.
  // There are two screws, or four from 50 mm wide.
  claim result.size == if not @has_screws { 0 } else if @width < 500 { 2 } else { 4 }

  // Each is 3 mm from an end. It's also on a rail's thread if the panel is 9.1 mm wide or more,
  // which is the first thread's 7.5 mm and a hole's 1.6 mm radius.
  claim every screw in result {
    (screw.1 == 30 or screw.1 == @height - 30) and if @width >= 91 { is_on_thread(screw.0) }
  }

  // No 3.2 mm hole breaks the edge of a panel that's 3.2 by 4.6 mm or more. That height is the 3 mm
  // from an end and the radius.
  claim every screw in result {
    if @width >= 32 and @height >= 46 {
      16 <= screw.0 <= @width - 16 and 16 <= screw.1 <= @height - 16
    }
  }

  if not @has_screws { return [] }

  is_too_narrow = @width < screw_from_side + screw_hole / 2
  var columns: List<Int> = [if is_too_narrow { @width / 2 } else { screw_from_side }]
  if @width >= least_width_for_four_screws {
    // A rail has a thread at every HP. This takes the last that's 7 mm or more from the edge.
    threads = (@width - screw_from_side - 70) * 10 / 508
    span = (threads * 508 + 5) / 10
    prove (span * 10 + 5).floor_mod(508) == span * 10 + 5 - threads * 508
    columns.push(screw_from_side + span)
  }

  columns.flat_map(x => [(x, screw_from_end), (x, @height - screw_from_end)])
}
