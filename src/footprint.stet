// The room that a placed item takes up, on both sides of the panel. The checks and the picture both
// work from this, so they can't disagree.
import unicode
import ./design { Design, Item, Label }
import ./geometry { Outline, Solid, covers, has_area }
import ./glyphs
import ./mm { Length }
import ./points { Place, Point }
import ./rules { Layer }

// An outline is none if the item has no such thing.
pub data Footprint {
  center: Outline,
  label: Outline? = none,
  needs_font: Bool = false,
  // The hole as the shop cuts it. The face and the shaft go by its own size, after paint.
  cut_hole: Outline? = none,
  // The cut hole, with the least metal all around it.
  metal: Outline? = none,
  // The knob, nut or hole, whichever is largest.
  face: Outline? = none,
  plug: Outline? = none,
  // The face or the plug, whichever is larger.
  patched_face: Outline? = none,
  finger_room: Length = 0,
  // A part's body comes first.
  solids: List<Solid> = [],
  is_soldered: Bool = false,
}

// What finger room is measured from. A part that needs some, and has no hole, knob or plug, counts
// as a point at its center.
pub fn Footprint.finger_outline(self) -> Outline? {
  if @finger_room > 0 { @patched_face else @center } else { @patched_face }
}

// With no font to measure, this takes a character to be 0.8 of the label's height, which suits
// capitals. A lone accent has no width in a terminal, but it's still printed.
fn label_width(label: Label) -> Size {
  (max(unicode.display_width(label.text), 1) * label.height * 8).ceil_div(10)
}

fn circle_around(item: Item, diameter: Size) -> Outline? {
  if diameter == 0 { none } else { geometry.circle(item.x, item.y, diameter) }
}

// Whether the solids take up just the places that the item does behind the panel.
pub spec fn Footprint.matches_behind(self, layout: Design, item: Item) -> Bool {
  opaque

  (every solid in @solids { has_area(solid.outline) }) and every place: Place {
    rules.fills(layout, item, place) == any solid in @solids { solid.fills(place) }
  }
}

// Whether the first solid is the body, and any other is a shaft in front of it.
pub spec fn Footprint.matches_body(self, layout: Design, item: Item) -> Bool {
  opaque

  part_type = rules.type_of(layout, item) else return @solids.is_empty()
  body = @solids.first() else return false
  @solids.size == (if part_type.hole > 0 and body.near > 0 { 2 } else { 1 })
    and body.near == part_type.body.near
    and body.far == part_type.body.far
    and has_area(body.outline)
    and (every point: Point {
      covers(body.outline, point) == rules.body_covers(layout, item, point)
    })
    and every shaft in @solids[1..] { shaft.near == 0 and shaft.far == body.near }
}

pub spec fn Footprint.outline_of(self, layer: Layer) -> Outline? {
  match layer {
    :face => @face
    :plug => @plug
    :patched_face => @patched_face
    :label => @label
  }
}

// Whether the layer's outline covers just the points that the item's does.
pub spec fn Footprint.matches_layer(self, layout: Design, item: Item, layer: Layer) -> Bool {
  opaque

  if @outline_of(layer) is some(outline) {
    has_area(outline) and every point: Point {
      covers(outline, point) == rules.covers(layout, item, layer, point)
    }
  } else {
    every point: Point { not rules.covers(layout, item, layer, point) }
  }
}

spec fn is_circle_around(outline: Outline, item: Item, diameter: Int) -> Bool {
  outline.left == outline.right == 2 * item.x
    and outline.top == outline.bottom == 2 * item.y
    and outline.radius == diameter
}

// Whether the cut hole and the metal around it are circles of the right sizes, or are both missing.
pub spec fn Footprint.matches_hole(self, layout: Design, item: Item) -> Bool {
  opaque

  diameter = rules.cut_diameter(layout, item)
  if diameter == 0 { return @cut_hole is none and @metal is none }

  @cut_hole is some(hole)
    and is_circle_around(hole, item, diameter)
    and @metal is some(metal)
    and is_circle_around(metal, item, diameter + 2 * layout.panel.least_metal)
}

pub spec fn Footprint.matches(self, layout: Design, item: Item) -> Bool {
  opaque

  patched = rules.patched_diameter(layout, item)
  is_circle_around(@center, item, 0)
    and (@label is none) == (item.kind is :part(_))
    and (@face is none) == (rules.face_diameter(layout, item) == 0)
    and @is_soldered == rules.is_soldered(layout, item)
    and @needs_font == rules.needs_font(item)
    and @matches_hole(layout, item)
    and @matches_behind(layout, item)
    and @matches_body(layout, item)
    and @matches_layer(layout, item, :face)
    and @matches_layer(layout, item, :plug)
    and @matches_layer(layout, item, :patched_face)
    and @matches_layer(layout, item, :label)
    and @finger_room == rules.finger_room(layout, item)
    and if @patched_face is some(face) {
      patched > 0 and is_circle_around(face, item, patched)
    } else {
      patched == 0
    }
}

pub fn footprint_of(layout: Design, item: Item) -> Footprint {
  claim result.matches(layout, item)

  center = geometry.circle(item.x, item.y, 0)
  match item.kind {
    :label(label) => Footprint {
      center,
      label: geometry.rectangle(item.x, item.y, label_width(label), label.height),
      needs_font: not glyphs.has_glyphs(label.text),
    }
    :part(placed) => {
      part_type = layout.part_types[placed.part_type]
      cut_hole = circle_around(item, layout.panel.cut_diameter(part_type.hole))
      Footprint {
        center,
        cut_hole,
        metal: cut_hole.map(rim => rim.grown(layout.panel.least_metal)),
        face: circle_around(item, part_type.face()),
        plug: circle_around(item, part_type.plug),
        patched_face: circle_around(item, part_type.patched_face()),
        finger_room: part_type.finger_room,
        solids: part_type.solids(item.x, item.y, placed.turns),
        is_soldered: part_type.is_soldered,
      }
    }
  }
}
