// That a label's ink is inside the box that the checks use.
part of lettering

// Whether the point is less than half a line's width from the place that's `along / point.scale` of
// the way from one vertex to the next. A twentieth is 500 units.
spec fn is_under_pen(point: Point, from: Vertex, to: Vertex, along: Int, line_width: Int) -> Bool {
  rest = point.scale - along
  point.scale > 0
    and 0 <= along <= point.scale
    and is_shorter(
      2 * (500 * point.x - (from.x * rest + to.x * along)),
      2 * (500 * point.y - (from.y * rest + to.y * along)),
      line_width * point.scale,
    )
}

// Whether the point is in the ink of any line, round ends included.
spec fn Lettering.inks(self, point: Point) -> Bool {
  any stroke in @strokes {
    any at in 1..stroke.size {
      any along: Int {
        is_under_pen(point, stroke[at - 1], stroke[at], along, @line_width)
      }
    }
  }
}

// Along one axis, a place between two others is no further from the center than both may be.
proof fn a_line_stays_in_reach(
  from: Int,
  to: Int,
  center: Int,
  reach: Int,
  along: Int,
  scale: Int,
) {
  require 0 <= along <= scale, (from - center).abs() <= reach, (to - center).abs() <= reach

  claim (from * (scale - along) + to * along - center * scale).abs() <= reach * scale
}

proof fn a_line_is_in_its_box(
  point: Point,
  from: Vertex,
  to: Vertex,
  along: Int,
  x: Int,
  y: Int,
  characters: Int,
  height: Int,
  width: Int,
) {
  require height > 0, 8 * characters * height <= 10 * width
  require leaves_room(from, x, y, characters, height), leaves_room(to, x, y, characters, height)

  claim if is_under_pen(point, from, to, along, 100 * height) {
    point.from(x, y).is_in_box(width, height)
  }

  if not is_under_pen(point, from, to, along, 100 * height) { return }

  (scale, rest) = (point.scale, point.scale - along)
  points.a_short_step_has_short_sides(
    2 * (500 * point.x - (from.x * rest + to.x * along)),
    2 * (500 * point.y - (from.y * rest + to.y * along)),
    100 * height * scale,
  )
  a_line_stays_in_reach(from.x, to.x, 1000 * x, 500 * width - 50 * height, along, scale)
  a_line_stays_in_reach(from.y, to.y, 1000 * y, 450 * height, along, scale)
}

// The box gives a label a character for each column that it takes in a terminal. The prover can't
// see that each lettered character takes one, so that's tested.
pub proof fn ink_is_inside_the_box(layout: Design, item: Item, label: Label, lines: Lettering) {
  require item.kind == :label(label), letter(label, item.x, item.y) == lines
  require label.text.char_list().size <= unicode.display_width(label.text)

  claim every point: Point {
    if lines.inks(point) { rules.covers(layout, item, :label, point) }
  }

  characters = label.text.char_list().size
  width = (max(unicode.display_width(label.text), 1) * label.height * 8 + 9) / 10
  prove every point: Point {
    every from: Vertex {
      every to: Vertex {
        every along: Int {
          if leaves_room(from, item.x, item.y, characters, label.height)
              and leaves_room(to, item.x, item.y, characters, label.height)
              and is_under_pen(point, from, to, along, lines.line_width) {
            point.from(item.x, item.y).is_in_box(width, label.height)
          }
        }
      }
    }
  } by {
    a_line_is_in_its_box(point, from, to, along, item.x, item.y, characters, label.height, width)
  }
}

// On a panel with no problems, every label is drawn in lines.
pub proof fn a_clear_panel_needs_no_font(layout: Design, at: Size, label: Label) {
  require at < layout.items.size, layout.items[at].kind == :label(label)

  claim if checks.find_problems(layout) returns problems {
    if letter(label, layout.items[at].x, layout.items[at].y) returns lines {
      not problems.is_empty() or lines is not none
    }
  }
}
