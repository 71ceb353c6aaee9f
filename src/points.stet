// Points on the panel, for claims. Shapes are described here by the points that they cover, which
// shares nothing with the way that the checks work.

// The point that's (x / scale, y / scale) twentieths of a millimeter from the origin. The scale can
// be as fine as it needs to be, since two circles may share a sliver that no fixed grid would meet.
// With a scale that isn't positive, it's in no shape.
pub spec data Point { x: Int, y: Int, scale: Int }

// Whether a step that goes this far across and down is shorter than `length`.
pub spec fn is_shorter(across: Int, down: Int, length: Int) -> Bool {
  across * across + down * down < length * length
}

pub proof fn a_short_step_has_short_sides(across: Int, down: Int, length: Int) {
  require length >= 0, is_shorter(across, down, length)

  claim across.abs() < length and down.abs() < length
}

pub proof fn a_short_step_fits_a_longer_length(across: Int, down: Int, length: Int, longer: Int) {
  require 0 <= length <= longer, is_shorter(across, down, length)

  claim is_shorter(across, down, longer)
}

// The same point, measured from a center that's at (x, y) tenths.
pub spec fn Point.from(self, x: Int, y: Int) -> Point {
  Point { x: @x - 2 * x * @scale, y: @y - 2 * y * @scale, scale: @scale }
}

// Where the point was before this many quarter turns clockwise. Since y runs down, a turn takes
// what was on the right to the bottom.
pub spec fn Point.before_turns(self, turns: Int) -> Point {
  if turns <= 0 {
    self
  } else {
    Point { x: @y, y: -@x, scale: @scale }.before_turns(turns - 1)
  }
}

// The shapes below are centered on the origin, and leave out their edges. Their sizes are in
// tenths, so half of one is that many twentieths.

pub spec fn Point.is_in_disc(self, diameter: Int) -> Bool {
  @scale > 0 and is_shorter(@x, @y, diameter * @scale)
}

pub spec fn Point.is_in_box(self, width: Int, height: Int) -> Bool {
  @scale > 0 and @x.abs() < width * @scale and @y.abs() < height * @scale
}

// A box whose short sides are half circles, which is a disc that's slid along the longer side.
pub spec fn Point.is_in_slot(self, width: Int, height: Int) -> Bool {
  diameter = min(width, height)
  past_x = max(@x.abs() - (width - diameter) * @scale, 0)
  past_y = max(@y.abs() - (height - diameter) * @scale, 0)
  Point { x: past_x, y: past_y, scale: @scale }.is_in_disc(diameter)
}

// Whether it's inside the rectangle that has these edges, in tenths.
pub spec fn Point.is_between(self, left: Int, top: Int, right: Int, bottom: Int) -> Bool {
  @scale > 0
    and 2 * left * @scale < @x < 2 * right * @scale
    and 2 * top * @scale < @y < 2 * bottom * @scale
}

// The tenth of a millimeter that starts at `depth`, behind a point of the panel.
pub spec data Place { point: Point, depth: Int }
