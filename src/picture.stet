// The picture of the panel. From the front it shows knobs, plugs and labels. From the rear it shows
// the bodies, rails and board, with a view from the side that shows their depths.
import extra/tui { Frame, Style }
import ./editor { Editor }
import ./footprint { Footprint, footprint_of }
import ./geometry { Outline, Solid, twentieths_per_tenth }
import ./panel { Panel, Side, screw_hole }
import ./sketch { Sketch, Viewport, dots_across, dots_down }

// At 0 the whole panel fits, and each step doubles its size.
pub const max_zoom = 4
pub type Zoom = Int where 0 <= it <= max_zoom

const faint = Style { dim: true }
const rail_style = Style { color: :blue }
const board_style = Style { color: :green }
const pointer_style = Style { color: :cyan, bold: true }

// An item as it's drawn.
type Figure { at: Size, footprint: Footprint, is_chosen: Bool, style: Style }

// Red means a problem on this side, and yellow one that's only on the other. The chosen items come
// last, so that they're drawn on top.
fn figures(editor: Editor, side: Side) -> List<Figure> {
  var colors = List<tui.Color>.filled(editor.layout.items.size, :usual)
  var is_chosen = List.filled(editor.layout.items.size, false)
  for at in editor.chosen() { (colors[at], is_chosen[at]) = (:cyan, true) }
  for problem in editor.problems.value {
    for at in problem.items() {
      colors[at] = if problem.side() == side or colors[at] is :red { :red } else { :yellow }
    }
  }

  order = List<Size>.filled_by(colors.size, at => at).sorted_by(at => is_chosen[at])
  order.map(at => Figure {
    at,
    footprint: footprint_of(editor.layout.value, editor.layout.items[at]),
    is_chosen: is_chosen[at],
    style: Style { color: colors[at], bold: is_chosen[at] },
  })
}

fn seen_from(side: Side, panel: Panel, outline: Outline) -> Outline {
  if side is :front { outline } else { outline.mirrored(panel.width) }
}

fn twentieths(tenths: Int) -> F64 { F64(tenths * twentieths_per_tenth) }

// Where the view starts along one axis. It shows as much of the panel as it can, but always has the
// focus at least `margin` inside it.
fn view_start(view_length: F64, panel_length: F64, focus: F64, margin: F64) -> F64 {
  spare = view_length - panel_length
  start = if spare >= 0.0 {
    -spare / 2.0
  } else {
    (focus - view_length / 2.0).clamp(-margin, margin - spare)
  }

  min(max(start, focus + margin - view_length), focus - margin)
}

// The size of a dot at which the panel fits, with a cell to spare for the pointers.
fn fitting_dot_size(panel: Panel, columns: Size, rows: Size) -> F64 {
  max(
    twentieths(panel.width) / F64(max(columns - 2, 1) * dots_across),
    twentieths(panel.height) / F64(max(rows - 1, 1) * dots_down),
  )
}

// The view follows the current item.
fn viewport_for(editor: Editor, side: Side, zoom: Zoom, columns: Size, rows: Size) -> Viewport {
  panel = editor.layout.panel
  (x, y) = if editor.current() is some(at) {
    (panel.x_from(side, editor.layout.items[at].x), Int(editor.layout.items[at].y))
  } else {
    (panel.width / 2, panel.height / 2)
  }

  dot_size = fitting_dot_size(panel, columns, rows) / F64(1 << zoom)
  width = F64(columns * dots_across) * dot_size
  height = F64(rows * dots_down) * dot_size
  margin = dot_size * 2.0
  Viewport {
    columns,
    rows,
    dot_size,
    left: view_start(width, twentieths(panel.width), twentieths(x), margin),
    top: view_start(height, twentieths(panel.height), twentieths(y), margin),
  }
}

fn draw_front(edit paper: Sketch, panel: Panel, shown: [Figure]) {
  for (x, y) in panel.screws() { paper.draw(geometry.circle(x, y, screw_hole), faint) }
  for figure in shown {
    footprint = figure.footprint
    if footprint.plug is some(plug) { paper.draw(plug, figure.style, :dotted) }
    if footprint.label is some(label) { paper.draw(label, figure.style, :dotted) }
    if footprint.face is some(face) { paper.draw(face, figure.style) }
    if figure.is_chosen
        and footprint.finger_room > 0
        and footprint.finger_outline() is some(outline) {
      paper.draw(outline.grown(footprint.finger_room), figure.style, :dotted)
    }
  }
}

fn draw_rear(edit paper: Sketch, panel: Panel, shown: [Figure]) {
  for rail in panel.rails() { paper.draw(rail.outline, rail_style) }
  if panel.board() is some(board) {
    paper.draw(board.outline.mirrored(panel.width), board_style, :dotted)
  }

  for figure in shown {
    figure.footprint.for_each_solid(solid => {
      paper.draw(solid.outline.mirrored(panel.width), figure.style)
    })
  }
}

// Text that's written over the picture, starting at this cell.
type Caption { column: Int, row: Int, text: Text, style: Style }

fn centered(cell: (Int, Int), text: Str, style: Style) -> Caption {
  Caption { column: cell.0 - (tui.display_width(text) - 1) / 2, row: cell.1, text, style }
}

fn Caption.cells(self) -> List<(Int, Int)> {
  List<(Int, Int)>.filled_by(tui.display_width(@text), at => (@column + at, @row))
}

fn put_all(edit frame: Frame, captions: [Caption]) {
  for caption in captions {
    frame.put(caption.column, caption.row, caption.text, caption.style)
  }
}

// A label's text, or the name of a part that's large enough to hold it.
fn caption_for(view: Viewport, editor: Editor, side: Side, figure: Figure) -> Caption? {
  item = editor.layout.items[figure.at]
  if item.kind is :label(label) {
    if side is :rear { return none }
    return centered(try view.cell_of(figure.footprint.center), label.text, figure.style)
  }

  outline = if side is :front {
    try figure.footprint.face
  } else {
    (try figure.footprint.body).outline
  }

  if not view.spans(outline, tui.display_width(item.name) + 2, 2) { return none }
  centered(try view.cell_of(seen_from(side, editor.layout.panel, outline)), item.name, figure.style)
}

// The name, on whichever side of its mark hides least.
fn name_beside(mark: Caption, name: Str, view: Viewport, taken: Set<(Int, Int)>) -> Caption {
  below = centered((mark.column, mark.row + 1), name, mark.style)
  places: List<Caption> = [
    below,
    Caption { ..below, column: mark.column + 1, row: mark.row },
    Caption { ..below, column: mark.column - tui.display_width(name), row: mark.row },
    Caption { ..below, row: mark.row - 1 },
  ]

  // The first row and column are the pointers'.
  places.min_by(place => place.cells().count(((column, row)) => {
    taken.has((column, row)) or not (0 < column < view.columns and 0 < row < view.rows)
  })) else panic("there are four places")
}

// A part that counts as a point has no outline in front, so its center is marked and named. The
// marks come after the names, so that no name hides one.
fn center_marks(
  view: Viewport,
  editor: Editor,
  shown: [Figure],
  captions: [Caption],
) -> List<Caption> {
  points = shown.filter_map(figure => {
    if figure.footprint.is_point() and view.cell_of(figure.footprint.center) is some(cell) {
      (editor.layout.items[figure.at].name, centered(cell, "+", figure.style))
    } else {
      none
    }
  })

  if points.is_empty() { return [] }

  marks = points.map(((_, mark)) => mark)
  var taken = Set.of((marks + captions).flat_map(caption => caption.cells()))
  var names = List<Caption>()
  for (name, mark) in points {
    caption = name_beside(mark, name, view, taken)
    taken.extend(caption.cells())
    names.push(caption)
  }

  names + marks
}

// These point at the current item, even if it has nothing on this side or there are no colors.
fn pointers(view: Viewport, editor: Editor, side: Side) -> List<Caption> {
  item = editor.layout.items[editor.current() else return []]
  center = geometry.circle(editor.layout.panel.x_from(side, item.x), item.y, 0)
  (column, row) = view.cell_of(center) else return []
  [
    Caption { column, row: 0, text: "▼", style: pointer_style },
    Caption { column: 0, row, text: "▶", style: pointer_style },
  ]
}

fn face_view(editor: Editor, side: Side, view: Viewport, shown: [Figure]) -> Frame {
  panel = editor.layout.panel
  captions = shown.filter_map(figure => caption_for(view, editor, side, figure))
  var paper = Sketch.new(view), marks = List<Caption>()
  paper.draw(panel.outline(), Style {})
  match side {
    :front => {
      draw_front(edit paper, panel, shown)
      marks = center_marks(view, editor, shown, captions)
    }
    :rear => draw_rear(edit paper, panel, shown)
  }

  // A mark may be all that shows of its part, so the marks go on top of everything.
  var frame = paper.frame()
  put_all(edit frame, captions)
  put_all(edit frame, pointers(view, editor, side))
  put_all(edit frame, marks)
  frame
}

fn scaled(depth: Int, scale: F64) -> Int {
  (F64(depth) * scale).round().to_int() else panic("a depth and its scale are both small")
}

// A solid as seen from the side, with depth running to the right. Each tenth of depth is drawn
// `scale` twentieths long.
fn profile(solid: Solid, scale: F64) -> Outline {
  Outline {
    ..solid.outline.bounds(),
    left: scaled(solid.near, scale),
    right: scaled(solid.far, scale),
  }
}

// This is level with the face that's drawn in `beside`. Depths are squeezed if they wouldn't fit.
fn side_view(panel: Panel, beside: Viewport, columns: Size, shown: [Figure]) -> Frame {
  var solids = panel.rails().map(rail => (rail, rail_style))
  if panel.board() is some(board) { solids.push((board, board_style)) }
  for figure in shown {
    figure.footprint.for_each_solid(solid => solids.push((solid, figure.style)))
  }

  deepest = solids.map(((solid, _)) => solid.far).max() else 1
  room = F64((columns - 2) * dots_across) * beside.dot_size
  scale = min(twentieths(1), room / F64(deepest))
  var paper = Sketch.new(Viewport { ..beside, columns, left: -2.0 * beside.dot_size })
  paper.draw(geometry.between(0, 0, 0, panel.height), Style {})
  for (solid, style) in solids { paper.draw(profile(solid, scale), style) }

  var frame = paper.frame()
  frame.put(2, 0, "side", faint)
  frame
}

const least_columns_for_side_view = 32

pub fn draw(edit frame: Frame, editor: Editor, side: Side, zoom: Zoom) {
  has_side_view = side is :rear and frame.columns >= least_columns_for_side_view
  side_columns = if has_side_view { frame.columns / 4 } else { 0 }
  view = viewport_for(editor, side, zoom, frame.columns - side_columns, frame.rows)
  shown = figures(editor, side)
  frame.put_frame(0, 0, face_view(editor, side, view, shown))
  if has_side_view {
    frame.put_frame(view.columns, 0, side_view(editor.layout.panel, view, side_columns, shown))
  }
}
