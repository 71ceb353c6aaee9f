// Outlines, and the solids that they make behind the panel. All of the arithmetic is exact.
//
// Callers give tenths of a millimeter. An outline stores twentieths, so that half of an odd width
// or diameter is still a whole number.

part geometry_proofs

import ./points { Place, Point, is_shorter }

pub const twentieths_per_tenth = 2

// Everything within `radius` of a rectangle. With no radius it's that rectangle, and if the
// rectangle is a point it's a circle.
pub data Outline { left: Int, top: Int, right: Int, bottom: Int, radius: Int }
  where left <= right, top <= bottom, radius >= 0

// How far a coordinate is outside a range.
spec fn outside(coordinate: Int, low: Int, high: Int) -> Int {
  if coordinate < low {
    low - coordinate
  } else if coordinate > high {
    coordinate - high
  } else {
    0
  }
}

spec fn is_within_radius(outline: Outline, point: Point) -> Bool {
  is_shorter(
    outside(point.x, outline.left * point.scale, outline.right * point.scale),
    outside(point.y, outline.top * point.scale, outline.bottom * point.scale),
    outline.radius * point.scale,
  )
}

spec fn is_within_rectangle(outline: Outline, point: Point) -> Bool {
  outline.left * point.scale < point.x < outline.right * point.scale
    and outline.top * point.scale < point.y < outline.bottom * point.scale
}

// Whether the point is inside the outline and not on its edge.
pub spec fn covers(outline: Outline, point: Point) -> Bool {
  opaque

  point.scale > 0 and (is_within_rectangle(outline, point) or is_within_radius(outline, point))
}

pub spec fn share_a_point(a: Outline, b: Outline) -> Bool {
  any point: Point { covers(a, point) and covers(b, point) }
}

// This is false of a bare point or line.
pub spec fn has_area(outline: Outline) -> Bool {
  outline.radius > 0 or (outline.left < outline.right and outline.top < outline.bottom)
}

pub spec fn is_circle(outline: Outline) -> Bool {
  outline.left == outline.right and outline.top == outline.bottom
}

pub fn circle(x: Int, y: Int, diameter: Size) -> Outline {
  claim every point: Point {
    covers(result, point) == point.from(x, y).is_in_disc(diameter)
  }

  Outline { left: 2 * x, top: 2 * y, right: 2 * x, bottom: 2 * y, radius: diameter }
}

// A rectangle that's centered on (x, y).
pub fn rectangle(x: Int, y: Int, width: Size, height: Size) -> Outline {
  claim every point: Point {
    covers(result, point) == point.from(x, y).is_in_box(width, height)
  }

  Outline {
    left: 2 * x - width,
    top: 2 * y - height,
    right: 2 * x + width,
    bottom: 2 * y + height,
    radius: 0,
  }
}

// Like `rectangle`, but its short sides are half circles. If the sides are equal, it's a circle.
pub fn rounded(x: Int, y: Int, width: Size, height: Size) -> Outline {
  claim every point: Point {
    covers(result, point) == point.from(x, y).is_in_slot(width, height)
  }

  diameter = min(width, height)
  Outline { ..rectangle(x, y, width - diameter, height - diameter), radius: diameter }
}

// The rectangle that has these edges.
pub fn between(left: Int, top: Int, right: Int, bottom: Int) -> Outline {
  require left <= right, top <= bottom
  claim every point: Point {
    covers(result, point) == point.is_between(left, top, right, bottom)
  }

  Outline { left: 2 * left, top: 2 * top, right: 2 * right, bottom: 2 * bottom, radius: 0 }
}

// Whether the two share any area. Outlines that only touch don't.
pub fn Outline.overlaps(self, other: Outline) -> Bool {
  claim if share_a_point(self, other) { result } by { no_overlap_is_missed(self, other) }
  claim if result and has_area(self) and has_area(other) { share_a_point(self, other) } by {
    no_overlap_is_made_up(self, other)
  }

  claim if is_circle(self) and is_circle(other) {
    result == is_shorter(@left - other.left, @top - other.top, @radius + other.radius)
  }

  // A gap is negative if the rectangles overlap along that axis.
  gap_x = max(@left - other.right, other.left - @right)
  gap_y = max(@top - other.bottom, other.top - @bottom)
  if gap_x < 0 and gap_y < 0 { return true }

  across = max(gap_x, 0)
  down = max(gap_y, 0)
  reach = @radius + other.radius
  across * across + down * down < reach * reach
}

// The outline with a margin of this many tenths all around it.
pub fn Outline.grown(self, margin: Size) -> Outline {
  Outline { ..self, radius: @radius + 2 * margin }
}

// The smallest rectangle that holds the outline.
pub fn Outline.bounds(self) -> Outline {
  Outline {
    left: @left - @radius,
    top: @top - @radius,
    right: @right + @radius,
    bottom: @bottom + @radius,
    radius: 0,
  }
}

pub spec fn sticks_out(outline: Outline, area: Outline) -> Bool {
  any point: Point { covers(outline, point) and not covers(area, point) }
}

// Whether all of the outline is inside a rectangle, which it may touch.
pub fn Outline.is_within(self, area: Outline) -> Bool {
  claim if has_area(self) and area.radius == 0 { result == not sticks_out(self, area) } by {
    what_fits_covers_nothing_outside(self, area)
    what_does_not_fit_sticks_out(self, area)
  }

  edges = @bounds()
  area.left <= edges.left
    and edges.right <= area.right
    and area.top <= edges.top
    and edges.bottom <= area.bottom
}

// The outline as seen from the other side of a panel that's this many tenths wide.
pub fn Outline.mirrored(self, width: Int) -> Outline {
  Outline { ..self, left: 2 * width - @right, right: 2 * width - @left }
}

// An outline that fills the depths from `near` to `far`, in tenths behind the panel.
pub data Solid { outline: Outline, near: Int, far: Int } where near < far

pub spec fn Solid.fills(self, place: Place) -> Bool {
  @near <= place.depth < @far and covers(@outline, place.point)
}

pub spec fn share_a_place(a: Solid, b: Solid) -> Bool {
  any place: Place { a.fills(place) and b.fills(place) }
}

pub fn Solid.collides(self, other: Solid) -> Bool {
  claim result
    == (max(@near, other.near) < min(@far, other.far) and @outline.overlaps(other.outline))
  claim if has_area(@outline) and has_area(other.outline) {
    result == share_a_place(self, other)
  } by {
    sharing_a_place(self, other)
  }

  @near < other.far and other.near < @far and @outline.overlaps(other.outline)
}
