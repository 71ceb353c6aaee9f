// The room that a placed item takes up, on both sides of the panel. The checks and the picture both
// work from this, so they can't disagree.
part footprint_proofs

import unicode
import ./design { Design, Item, Label }
import ./geometry { Outline, Solid, covers, has_area }
import ./glyphs
import ./mm { Length }
import ./points { Place, Point }
import ./rules { Layer }

// An outline is none if the item has no such thing.
pub data Footprint {
  center: Outline,
  label: Outline? = none,
  needs_font: Bool = false,
  // The hole as the shop cuts it. The face and the shaft go by its own size, after paint.
  cut_hole: Outline? = none,
  // The cut hole, with the least metal all around it.
  metal: Outline? = none,
  // The knob, nut or hole, whichever is largest.
  face: Outline? = none,
  plug: Outline? = none,
  // The face or the plug, whichever is larger.
  patched_face: Outline? = none,
  finger_room: Length = 0,
  // A part's body comes first.
  solids: List<Solid> = [],
  is_soldered: Bool = false,
}

// What finger room is measured from. A part that needs some, and has no hole, knob or plug, counts
// as a point at its center.
pub fn Footprint.finger_outline(self) -> Outline? {
  if @finger_room > 0 { @patched_face else @center } else { @patched_face }
}

// With no font to measure, this takes a character to be 0.8 of the label's height, which suits
// capitals. A lone accent has no width in a terminal, but it's still printed.
fn label_width(label: Label) -> Size {
  (max(unicode.display_width(label.text), 1) * label.height * 8).ceil_div(10)
}

fn circle_around(item: Item, diameter: Size) -> Outline? {
  if diameter == 0 { none } else { geometry.circle(item.x, item.y, diameter) }
}

pub fn footprint_of(layout: Design, item: Item) -> Footprint {
  claim result.matches(layout, item)

  center = geometry.circle(item.x, item.y, 0)
  match item.kind {
    :label(label) => Footprint {
      center,
      label: geometry.rectangle(item.x, item.y, label_width(label), label.height),
      needs_font: not glyphs.has_glyphs(label.text),
    }
    :part(placed) => {
      part_type = layout.part_types[placed.part_type]
      cut_hole = circle_around(item, layout.panel.cut_diameter(part_type.hole))
      Footprint {
        center,
        cut_hole,
        metal: cut_hole.map(rim => rim.grown(layout.panel.least_metal)),
        face: circle_around(item, part_type.face()),
        plug: circle_around(item, part_type.plug),
        patched_face: circle_around(item, part_type.patched_face()),
        finger_room: part_type.finger_room,
        solids: part_type.solids(item.x, item.y, placed.turns),
        is_soldered: part_type.is_soldered,
      }
    }
  }
}
