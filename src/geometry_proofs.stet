// What `overlaps` and `mirrored` mean, in terms of the points that an outline covers.
part of geometry

// How far a coordinate is outside a range.
spec fn outside(coordinate: Int, low: Int, high: Int) -> Int {
  if coordinate < low {
    low - coordinate
  } else if coordinate > high {
    coordinate - high
  } else {
    0
  }
}

spec fn is_within_radius(outline: Outline, x: Int, y: Int) -> Bool {
  across = outside(x, outline.left, outline.right)
  down = outside(y, outline.top, outline.bottom)
  across * across + down * down < outline.radius * outline.radius
}

// Whether the point (x, y), in twentieths, is inside the outline and not on its edge.
spec fn covers(outline: Outline, x: Int, y: Int) -> Bool {
  (outline.left < x < outline.right and outline.top < y < outline.bottom)
    or is_within_radius(outline, x, y)
}

proof fn squares_keep_order(small: Int, large: Int) {
  require 0 <= small <= large

  claim small * small <= large * large
}

proof fn roots_keep_order(small: Int, large: Int) {
  require large >= 0, small * small <= large * large

  claim small <= large
}

proof fn products_keep_order(a: Int, b: Int, c: Int, d: Int) {
  require 0 <= a <= c, 0 <= b <= d

  claim a * b <= c * d
}

// The triangle inequality, for a step (x1, y1) that's shorter than r1 and a step (x2, y2) that's no
// longer than r2.
proof fn triangle(x1: Int, y1: Int, r1: Int, x2: Int, y2: Int, r2: Int) {
  require r1 >= 0, r2 >= 0, x1 * x1 + y1 * y1 < r1 * r1, x2 * x2 + y2 * y2 <= r2 * r2

  claim (x1 + x2) * (x1 + x2) + (y1 + y2) * (y1 + y2) < (r1 + r2) * (r1 + r2)

  dot = x1 * x2 + y1 * y2
  cross = x1 * y2 - y1 * x2

  // Lagrange's identity, which bounds the dot product by the two lengths.
  prove dot * dot + cross * cross == (x1 * x1 + y1 * y1) * (x2 * x2 + y2 * y2)
  products_keep_order(x1 * x1 + y1 * y1, x2 * x2 + y2 * y2, r1 * r1, r2 * r2)
  prove dot * dot <= (r1 * r2) * (r1 * r2)
  roots_keep_order(dot, r1 * r2)
}

// The case in which the point is within `a`'s radius.
proof fn gap_is_within_reach(a: Outline, b: Outline, x: Int, y: Int, across: Int, down: Int) {
  require is_within_radius(a, x, y), covers(b, x, y)
  require across == max(max(a.left - b.right, b.left - a.right), 0)
  require down == max(max(a.top - b.bottom, b.top - a.bottom), 0)

  claim across * across + down * down < (a.radius + b.radius) * (a.radius + b.radius)

  (x1, y1) = (outside(x, a.left, a.right), outside(y, a.top, a.bottom))
  (x2, y2) = (outside(x, b.left, b.right), outside(y, b.top, b.bottom))
  triangle(x1, y1, a.radius, x2, y2, b.radius)
  squares_keep_order(across, x1 + x2)
  squares_keep_order(down, y1 + y2)
}

// No overlap is missed.
pub proof fn a_shared_point_is_an_overlap(a: Outline, b: Outline, x: Int, y: Int) {
  require covers(a, x, y), covers(b, x, y)

  claim a.overlaps(b)

  across = max(max(a.left - b.right, b.left - a.right), 0)
  down = max(max(a.top - b.bottom, b.top - a.bottom), 0)
  if is_within_radius(a, x, y) { gap_is_within_reach(a, b, x, y, across, down) }
  if is_within_radius(b, x, y) { gap_is_within_reach(b, a, x, y, across, down) }
}

pub proof fn order_makes_no_difference(a: Outline, b: Outline) {
  claim a.overlaps(b) == b.overlaps(a)
}

pub proof fn mirroring_is_exact(outline: Outline, width: Int, x: Int, y: Int) {
  claim covers(outline.mirrored(width), 2 * width - x, y) == covers(outline, x, y)
  claim outline.mirrored(width).mirrored(width) == outline
}

pub proof fn both_sides_show_the_same_overlaps(a: Outline, b: Outline, width: Int) {
  claim a.mirrored(width).overlaps(b.mirrored(width)) == a.overlaps(b)
}

pub proof fn what_is_within_covers_nothing_outside(
  outline: Outline,
  area: Outline,
  x: Int,
  y: Int,
) {
  require outline.is_within(area), covers(outline, x, y)

  claim area.left < x < area.right and area.top < y < area.bottom
}

// Whether a step that goes this far across and down is shorter than `length`.
pub spec fn is_shorter(across: Int, down: Int, length: Int) -> Bool {
  across * across + down * down < length * length
}

pub proof fn near_circles_overlap(a: Outline, b: Outline, reach: Int) {
  require a.left == a.right, a.top == a.bottom, b.left == b.right, b.top == b.bottom
  require 0 <= reach <= a.radius + b.radius, is_shorter(a.left - b.left, a.top - b.top, reach)

  claim a.overlaps(b)

  squares_keep_order(reach, a.radius + b.radius)
}
