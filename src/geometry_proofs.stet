// What `overlaps` and `mirrored` mean, in terms of the points that an outline covers.
part of geometry

proof fn roots_keep_order(small: Int, large: Int) {
  require large >= 0, small * small <= large * large

  claim small <= large
}

proof fn products_keep_order(a: Int, b: Int, c: Int, d: Int) {
  require 0 <= a <= c, 0 <= b <= d

  claim a * b <= c * d
}

// The triangle inequality, for a step (x1, y1) that's shorter than r1 and a step (x2, y2) that's no
// longer than r2.
proof fn triangle(x1: Int, y1: Int, r1: Int, x2: Int, y2: Int, r2: Int) {
  require r1 >= 0, r2 >= 0, x1 * x1 + y1 * y1 < r1 * r1, x2 * x2 + y2 * y2 <= r2 * r2

  claim (x1 + x2) * (x1 + x2) + (y1 + y2) * (y1 + y2) < (r1 + r2) * (r1 + r2)

  dot = x1 * x2 + y1 * y2
  cross = x1 * y2 - y1 * x2

  // Lagrange's identity, which bounds the dot product by the two lengths.
  prove dot * dot + cross * cross == (x1 * x1 + y1 * y1) * (x2 * x2 + y2 * y2)
  products_keep_order(x1 * x1 + y1 * y1, x2 * x2 + y2 * y2, r1 * r1, r2 * r2)
  prove dot * dot <= (r1 * r2) * (r1 * r2)
  roots_keep_order(dot, r1 * r2)
}

// Two discs that share a point have centers that are nearer than their radii add up to.
pub proof fn discs_that_meet_are_near(
  point: Point,
  x: Int,
  y: Int,
  diameter: Int,
  other_x: Int,
  other_y: Int,
  other_diameter: Int,
) {
  require diameter >= 0, other_diameter >= 0

  claim if point.from(x, y).is_in_disc(diameter)
      and point.from(other_x, other_y).is_in_disc(other_diameter) {
    is_shorter(2 * (x - other_x), 2 * (y - other_y), diameter + other_diameter)
  }

  (one, two) = (point.from(x, y), point.from(other_x, other_y))
  if not (one.is_in_disc(diameter) and two.is_in_disc(other_diameter)) { return }

  scale = point.scale
  triangle(-one.x, -one.y, diameter * scale, two.x, two.y, other_diameter * scale)
}

proof fn smaller_steps_are_shorter(x1: Int, y1: Int, x2: Int, y2: Int, length: Int) {
  require 0 <= x1 <= x2, 0 <= y1 <= y2, is_shorter(x2, y2, length)

  claim is_shorter(x1, y1, length)
}

// The distance between two ranges, which is 0 if they meet.
spec fn gap(low: Int, high: Int, other_low: Int, other_high: Int) -> Int {
  max(max(low - other_high, other_low - high), 0)
}

spec fn gap_across(a: Outline, b: Outline) -> Int { gap(a.left, a.right, b.left, b.right) }
spec fn gap_down(a: Outline, b: Outline) -> Int { gap(a.top, a.bottom, b.top, b.bottom) }

spec fn are_in_reach(a: Outline, b: Outline) -> Bool {
  is_shorter(gap_across(a, b), gap_down(a, b), a.radius + b.radius)
}

spec fn rectangles_cross(a: Outline, b: Outline) -> Bool {
  a.left < b.right and b.left < a.right and a.top < b.bottom and b.top < a.bottom
}

// The case in which a shared point is within `a`'s radius.
proof fn gap_is_within_reach(a: Outline, b: Outline, point: Point) {
  require point.scale > 0, is_within_radius(a, point)
  require is_within_radius(b, point) or is_within_rectangle(b, point)

  claim are_in_reach(a, b)

  scale = point.scale
  x1 = outside(point.x, a.left * scale, a.right * scale)
  y1 = outside(point.y, a.top * scale, a.bottom * scale)
  x2 = outside(point.x, b.left * scale, b.right * scale)
  y2 = outside(point.y, b.top * scale, b.bottom * scale)
  reach = a.radius + b.radius
  triangle(x1, y1, a.radius * scale, x2, y2, b.radius * scale)
  smaller_steps_are_shorter(
    gap_across(a, b) * scale,
    gap_down(a, b) * scale,
    x1 + x2,
    y1 + y2,
    reach * scale,
  )
}

proof fn no_overlap_is_missed(a: Outline, b: Outline) {
  claim if share_a_point(a, b) { rectangles_cross(a, b) or are_in_reach(a, b) }

  prove every point: Point {
    if covers(a, point) and covers(b, point) { rectangles_cross(a, b) or are_in_reach(a, b) }
  } by {
    // If the point is within neither radius, it's inside both rectangles, which then cross.
    if is_within_radius(a, point) { gap_is_within_reach(a, b, point) }

    // The other radius is the same case, with the two swapped.
    if is_within_radius(b, point) { gap_is_within_reach(b, a, point) }
  }
}

// The place in the range from `low` to `high` that's nearest to another range.
spec fn nearest(low: Int, high: Int, other_low: Int) -> Int { min(max(low, other_low), high) }

// A coordinate that divides the gap between two ranges as `share` is to `other_share`. Its scale is
// their sum.
spec fn dividing(
  low: Int,
  high: Int,
  share: Int,
  other_low: Int,
  other_high: Int,
  other_share: Int,
) -> Int {
  nearest(low, high, other_low) * other_share + nearest(other_low, other_high, low) * share
}

proof fn dividing_is_near(
  low: Int,
  high: Int,
  share: Int,
  other_low: Int,
  other_high: Int,
  other_share: Int,
) {
  require low <= high, other_low <= other_high, share > 0, other_share > 0

  claim 0
    <= outside(
      dividing(low, high, share, other_low, other_high, other_share),
      low * (share + other_share),
      high * (share + other_share),
    )
    <= gap(low, high, other_low, other_high) * share
}

// The point that divides the gap between two round outlines as their radii do.
spec fn point_between(a: Outline, b: Outline) -> Point {
  Point {
    x: dividing(a.left, a.right, a.radius, b.left, b.right, b.radius),
    y: dividing(a.top, a.bottom, a.radius, b.top, b.bottom, b.radius),
    scale: a.radius + b.radius,
  }
}

proof fn point_between_is_covered(a: Outline, b: Outline) {
  require a.radius > 0, b.radius > 0, are_in_reach(a, b)

  claim covers(a, point_between(a, b))

  point = point_between(a, b)
  dividing_is_near(a.left, a.right, a.radius, b.left, b.right, b.radius)
  dividing_is_near(a.top, a.bottom, a.radius, b.top, b.bottom, b.radius)
  smaller_steps_are_shorter(
    outside(point.x, a.left * point.scale, a.right * point.scale),
    outside(point.y, a.top * point.scale, a.bottom * point.scale),
    gap_across(a, b) * a.radius,
    gap_down(a, b) * a.radius,
    a.radius * point.scale,
  )
}

// A coordinate that's one step of the scale inside a range, from its place nearest to another.
spec fn just_inside(low: Int, high: Int, other_low: Int, scale: Int) -> Int {
  near = nearest(low, high, other_low)
  if near == high { near * scale - 1 } else { near * scale + 1 }
}

proof fn just_inside_is_near(low: Int, high: Int, other_low: Int, other_high: Int, scale: Int) {
  require low < high, other_low <= other_high, scale >= 2

  claim low * scale < just_inside(low, high, other_low, scale) < high * scale
  claim 0
    <= outside(just_inside(low, high, other_low, scale), other_low * scale, other_high * scale)
    <= gap(low, high, other_low, other_high) * scale + 1
}

// Whole numbers differ by 1 or more, which leaves room for a small enough step each way.
proof fn a_fine_step_fits(across: Int, down: Int, length: Int, scale: Int) {
  require across >= 0, down >= 0, is_shorter(across, down, length), scale == 2 * (across + down) + 2

  claim is_shorter(across * scale + 1, down * scale + 1, length * scale)
}

// The case of a rectangle and a round outline.
proof fn round_edge_cuts_in(square: Outline, round: Outline) {
  require square.radius == 0, has_area(square), round.radius > 0, are_in_reach(square, round)

  claim share_a_point(square, round)

  (across, down) = (gap_across(square, round), gap_down(square, round))
  scale = 2 * (across + down) + 2
  point = Point {
    x: just_inside(square.left, square.right, round.left, scale),
    y: just_inside(square.top, square.bottom, round.top, scale),
    scale,
  }

  just_inside_is_near(square.left, square.right, round.left, round.right, scale)
  just_inside_is_near(square.top, square.bottom, round.top, round.bottom, scale)
  a_fine_step_fits(across, down, round.radius, scale)
  smaller_steps_are_shorter(
    outside(point.x, round.left * scale, round.right * scale),
    outside(point.y, round.top * scale, round.bottom * scale),
    across * scale + 1,
    down * scale + 1,
    round.radius * scale,
  )

  // This is the point that they share.
  prove covers(square, point) and covers(round, point)
}

// For each kind of pair, this names a point that's in both.
proof fn no_overlap_is_made_up(a: Outline, b: Outline) {
  claim if has_area(a) and has_area(b) and (rectangles_cross(a, b) or are_in_reach(a, b)) {
    share_a_point(a, b)
  }

  if not (has_area(a) and has_area(b) and (rectangles_cross(a, b) or are_in_reach(a, b))) { return }

  if a.radius == 0 and b.radius == 0 {
    middle = Point {
      x: max(a.left, b.left) + min(a.right, b.right),
      y: max(a.top, b.top) + min(a.bottom, b.bottom),
      scale: 2,
    }

    prove covers(a, middle) and covers(b, middle)
  } else if a.radius == 0 {
    round_edge_cuts_in(a, b)
  } else if b.radius == 0 {
    round_edge_cuts_in(b, a)
  } else {
    point_between_is_covered(a, b)
    point_between_is_covered(b, a)
    prove point_between(a, b) == point_between(b, a)
  }
}

proof fn sharing_a_place(a: Solid, b: Solid) {
  claim share_a_place(a, b)
    == (max(a.near, b.near) < min(a.far, b.far) and share_a_point(a.outline, b.outline))

  depth = max(a.near, b.near)
  prove every point: Point {
    if depth < min(a.far, b.far) and covers(a.outline, point) and covers(b.outline, point) {
      share_a_place(a, b)
    }
  } by {
    prove a.fills(Place { point, depth }) and b.fills(Place { point, depth })
  }
}

pub proof fn order_makes_no_difference(a: Outline, b: Outline) {
  claim a.overlaps(b) == b.overlaps(a)
}

pub proof fn mirroring_is_exact(outline: Outline, width: Int, point: Point) {
  claim covers(outline.mirrored(width), Point { ..point, x: 2 * width * point.scale - point.x })
    == covers(outline, point)
  claim outline.mirrored(width).mirrored(width) == outline
}

pub proof fn both_sides_show_the_same_overlaps(a: Outline, b: Outline, width: Int) {
  claim a.mirrored(width).overlaps(b.mirrored(width)) == a.overlaps(b)
}

spec fn fits(outline: Outline, area: Outline) -> Bool {
  area.left <= outline.left - outline.radius
    and area.top <= outline.top - outline.radius
    and outline.right + outline.radius <= area.right
    and outline.bottom + outline.radius <= area.bottom
}

proof fn a_covered_point_fits(outline: Outline, area: Outline, point: Point) {
  require fits(outline, area), covers(outline, point)

  claim is_within_rectangle(area, point)

  scale = point.scale
  if is_within_radius(outline, point) {
    points.a_short_step_has_short_sides(
      outside(point.x, outline.left * scale, outline.right * scale),
      outside(point.y, outline.top * scale, outline.bottom * scale),
      outline.radius * scale,
    )
  }
}

proof fn what_fits_covers_nothing_outside(outline: Outline, area: Outline) {
  claim if fits(outline, area) { not sticks_out(outline, area) }

  prove every point: Point {
    if fits(outline, area) and covers(outline, point) { covers(area, point) }
  } by {
    a_covered_point_fits(outline, area, point)
  }
}

// The point that sticks out is just inside the middle of one of the outline's four sides.
proof fn what_does_not_fit_sticks_out(outline: Outline, area: Outline) {
  claim if has_area(outline) and area.radius == 0 and not fits(outline, area) {
    sticks_out(outline, area)
  }

  if not has_area(outline) or area.radius > 0 or fits(outline, area) { return }

  middle = Point { x: outline.left + outline.right, y: outline.top + outline.bottom, scale: 2 }
  point = if outline.left - outline.radius < area.left {
    Point { ..middle, x: 2 * (outline.left - outline.radius) + 1 }
  } else if outline.right + outline.radius > area.right {
    Point { ..middle, x: 2 * (outline.right + outline.radius) - 1 }
  } else if outline.top - outline.radius < area.top {
    Point { ..middle, y: 2 * (outline.top - outline.radius) + 1 }
  } else {
    Point { ..middle, y: 2 * (outline.bottom + outline.radius) - 1 }
  }

  prove covers(outline, point)
  prove not covers(area, point)
}

pub proof fn sticking_out_at_some_depth(solid: Solid, area: Outline) {
  about sticks_out(solid.outline, area)
  claim sticks_out(solid.outline, area)
    == any place: Place { solid.fills(place) and not covers(area, place.point) }

  prove every point: Point {
    if covers(solid.outline, point) { solid.fills(Place { point, depth: solid.near }) }
  }
}
