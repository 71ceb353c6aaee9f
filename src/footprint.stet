// The room that a placed item takes up, on both sides of the panel. The checks and the picture both
// work from this, so they can't disagree.
part footprint_proofs

import unicode
import ./design { Design, Item, Label }
import ./geometry { Outline, Solid, covers, has_area }
import ./glyphs
import ./mm { Length }
import ./points { Place, Point }
import ./rules { Layer }

// An outline or a solid is none if the item has no such thing.
pub data Footprint {
  center: Outline,
  label: Outline? = none,
  needs_font: Bool = false,
  // The hole as the shop cuts it. The face and the shaft go by its own size, after paint.
  cut_hole: Outline? = none,
  // The cut hole, with the least metal all around it.
  metal: Outline? = none,
  // The knob, nut or hole, whichever is largest.
  face: Outline? = none,
  plug: Outline? = none,
  // The face or the plug, whichever is larger.
  patched_face: Outline? = none,
  finger_room: Length = 0,
  body: Solid? = none,
  shaft: Solid? = none,
  is_soldered: Bool = false,
}

// These two go over all that the item has behind the panel. They make no list, since they're called
// for every item on every key.
pub fn Footprint.for_each_solid(self, visit: fn(Solid)) {
  if @body is some(body) { visit(body) }
  if @shaft is some(shaft) { visit(shaft) }
}

pub fn Footprint.any_solid(self, holds: fn(Solid) -> Bool) -> Bool {
  (@body is some(body) and holds(body)) or (@shaft is some(shaft) and holds(shaft))
}

// A part that needs finger room, and has no hole, knob or plug, counts as a point at its center.
pub fn Footprint.is_point(self) -> Bool { @finger_room > 0 and @patched_face is none }

// What finger room is measured from.
pub fn Footprint.finger_outline(self) -> Outline? {
  if @is_point() { @center } else { @patched_face }
}

// With no font to measure, this takes a character to be 0.8 of the label's height, which suits
// capitals. A lone accent has no width in a terminal, but it's still printed.
fn label_width(label: Label) -> Size {
  (max(unicode.display_width(label.text), 1) * label.height * 8).ceil_div(10)
}

fn circle_around(item: Item, diameter: Size) -> Outline? {
  if diameter == 0 { none } else { geometry.circle(item.x, item.y, diameter) }
}

pub fn footprint_of(layout: Design, item: Item) -> Footprint {
  claim result.matches(layout, item)

  center = geometry.circle(item.x, item.y, 0)
  match item.kind {
    :label(label) => Footprint {
      center,
      label: geometry.rectangle(item.x, item.y, label_width(label), label.height),
      needs_font: not glyphs.has_glyphs(label.text),
    }
    :part(placed) => {
      part_type = layout.part_types[placed.part_type]
      cut_hole = circle_around(item, layout.panel.cut_diameter(part_type.hole))
      Footprint {
        center,
        cut_hole,
        metal: cut_hole.map(rim => rim.grown(layout.panel.least_metal)),
        face: circle_around(item, part_type.face()),
        plug: circle_around(item, part_type.plug),
        patched_face: circle_around(item, part_type.patched_face()),
        finger_room: part_type.finger_room,
        body: part_type.body_at(item.x, item.y, placed.turns),
        shaft: part_type.shaft_at(item.x, item.y),
        is_soldered: part_type.is_soldered,
      }
    }
  }
}
