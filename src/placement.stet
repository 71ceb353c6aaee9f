// Where a new item starts out. It goes beside the current item, or in the middle of the panel if
// there's none or that would be off the panel.
import ./design { Label }
import ./editor { Editor }
import ./mm { Position }

const part_spacing = 200
const label_gap = 5

fn spot(editor: Editor, distance_down: Int) -> (Position, Position) {
  panel = editor.layout.panel
  if editor.current() is some(at) {
    item = editor.layout.items[at]
    y = item.y + distance_down
    if 0 <= item.x <= panel.width and 0 <= y <= panel.height { return (item.x, y) }
  }

  (panel.width / 2, panel.height / 2)
}

pub fn for_part(editor: Editor) -> (Position, Position) { spot(editor, part_spacing) }

// A label goes just above the current item, clear of its knob and its plug.
pub fn for_label(editor: Editor, label: Label) -> (Position, Position) {
  at = editor.current() else return spot(editor, 0)
  current_height = match editor.layout.items[at].kind {
    :label(other) => Int(other.height)
    :part(placed) => editor.layout.part_types[placed.part_type].patched_face()
  }

  spot(editor, -((current_height + label.height).ceil_div(2) + label_gap))
}
