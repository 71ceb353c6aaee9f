import ./design { Design, Label }
import ./pieces { add_piece, design_with, pad, socket }
import ./mm { Position }
import ./part { PartType }
import ./sample

fn picture(editor: Editor, side: Side, zoom: Zoom = 0, size: (Int, Int) = (80, 45)) -> Text {
  var frame = Frame.new(size)
  draw(edit frame, editor, side, zoom)
  frame.text()
}

// Whether a row has both words, in this order.
fn reads(shown: Str, first: Str, second: Str) -> Bool {
  shown.lines().any(row => row.cut_text(first).1 is some(rest) and rest.contains(second))
}

test "flipping swaps left and right, and shows only that side's things" {
  editor = Editor.new(sample.oscillator())
  front = picture(editor, :front)
  rear = picture(editor, :rear)
  expect reads(front, "RV2", "RV3") and reads(rear, "RV3", "RV2")
  expect front.contains("TUNE") and not rear.contains("TUNE")
  expect rear.contains("P1") and not front.contains("P1")
  expect rear.contains("side") and not front.contains("side")
}

// The columns that have some of a socket at this x, and nothing of the bare panel.
fn columns_of_socket(x: Position, side: Side) -> List<Int> {
  editor = Editor.new(design_with([(socket, x, 600)]))
  view = viewport_for(editor, side, 0, 60, 60)
  bare = face_view(editor, side, view, []).text().lines()
  var columns = List<Int>()
  for row, line in face_view(editor, side, view, figures(editor, side)).text().lines() {
    before = bare[row].char_list()
    for column, drawn in line.char_list() {
      if before.get(column) != drawn { columns.push(column) }
    }
  }

  columns
}

test "a part at the front's left is drawn at the rear's right" {
  (front, rear) = (columns_of_socket(80, :front), columns_of_socket(80, :rear))
  expect not front.is_empty() and front.all(column => column < 30)
  expect not rear.is_empty() and rear.all(column => column > 30)
}

fn front_with(part_type: PartType) -> Text {
  picture(Editor.new(design_with([(:part(part_type), 200, 500)])), :front)
}

test "a pad's finger room is a dotted ring around its center" {
  // A plug is a dotted ring too, and this one's radius is the pad's finger room.
  unmarked = front_with(pad).replace("+", " ").replace("TP1", "   ")
  expect unmarked == front_with(PartType { ..pad, finger_room: 0, plug: 200 })
  expect unmarked != front_with(PartType { ..pad, finger_room: 0 })
}

// A socket that's the current item, and then a pad at each (x, y).
fn with_pads(places: [(Position, Position)]) -> Design {
  var layout = design_with([(socket, 200, 1000)])
  for (x, y) in places { add_piece(edit layout, :part(pad), x, y) }
  layout
}

// The color of this text, where it's first written in the front view.
fn color_of(text: Str, layout: Design) -> tui.Color? {
  var frame = Frame.new((44, 21))
  draw(edit frame, Editor.new(layout), :front, 0)
  frame.runs().flat_map(row => row).first_where(run => run.text.contains(text))?.style.color
}

test "a pad that isn't chosen has a mark and its name, in its problem's color" {
  text = each("+", "TP1")
  expect color_of(text, with_pads([(200, 500)])) == :usual
  expect color_of(text, with_pads([(200, 860)])) == :red
  expect color_of(text, with_pads([(200, each(0, 1285))])) == :yellow
}

test "the mark is at the pad's center, where the pointers meet" {
  rows = front_with(pad).lines().map(row => row.char_list())
  column = rows[0].find('▼') else panic("the pad is in view")
  expect rows.first_where(row => row.has('▶'))?.get(column) == '+'
}

test "only a part with finger room and nothing else is marked, and only in front" {
  other = each(
    PartType { ..pad, finger_room: 0 },
    PartType { ..pad, hole: 10 },
    PartType { ..pad, knob: 10 },
    PartType { ..pad, plug: 10 },
  )
  expect not front_with(other).contains("+")
  expect not picture(Editor.new(with_pads([(200, 500)])), :rear).contains("+")
}

test "a label doesn't hide a pad's mark, and its name hides no label or other pad" {
  var layout = with_pads([(200, 300), (200, 370), (200, 440), (200, 700)])
  layout.add(:label(Label { text: "TOUCH" }), 200, 700)
  layout.add(:label(Label { text: "HERE" }), 200, 765)
  shown = picture(Editor.new(layout), :front, 0, (44, 21))
  expect shown.count("+") == 4 and shown.contains("HERE")
  expect ["TP1", "TP2", "TP3", "TP4"].all(name => shown.contains(name))
}

test "a problem is red on its own side, and yellow from the other" {
  editor = Editor.new(sample.oscillator())
  for (side, cramped, colliding) in [
    (Side.front, tui.Color.red, tui.Color.yellow),
    (Side.rear, tui.Color.yellow, tui.Color.red),
  ] {
    colors = figures(editor, side).sorted_by(figure => figure.at).map(figure => figure.style.color)
    expect colors[..8] == [:cyan, cramped, cramped, :usual, :usual, :usual, :red, colliding]
  }
}

test "the current item is in view, wherever it is" (
  x: Position,
  y: Position,
  side: Side,
  zoom: Zoom,
) {
  shown = picture(Editor.new(design_with([(socket, x, y)])), side, zoom, (44, 21))
  expect shown.contains("▶")
}

test "any panel can be drawn in any room" (
  panel: Panel,
  side: Side,
  zoom: Zoom,
  columns: u8,
  rows: u8,
) {
  var layout = sample.oscillator()
  layout.set_panel(panel)
  expect picture(Editor.new(layout), side, zoom, (columns, rows)).lines().size <= rows
}

test "the side view shows how deep a body goes, at any zoom" {
  editor = Editor.new(design_with([(socket, 200, 600)]))
  view = viewport_for(editor, :rear, each(0, 2, 4), 33, 21)
  rows = side_view(editor.layout.panel, view, 11, figures(editor, :rear)).text()

  // The middle row crosses the panel, the back of the body and the board, with a gap between.
  middle = rows.lines()[10].trim()
  expect middle.contains(" ") and middle.char_count() <= 7
}
