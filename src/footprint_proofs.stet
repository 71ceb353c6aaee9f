// What it means for a footprint to match its item, as rules.stet describes that.
part of footprint

pub spec fn Footprint.solids(self) -> [Solid] { [@body, @shaft].filter_map(solid => solid) }

// Whether the solids take up just the places that the item does behind the panel.
pub spec fn Footprint.matches_behind(self, layout: Design, item: Item) -> Bool {
  opaque

  (every solid in @solids() { has_area(solid.outline) }) and every place: Place {
    rules.fills(layout, item, place) == any solid in @solids() { solid.fills(place) }
  }
}

// Whether the body is the part's, and any shaft is in front of it.
pub spec fn Footprint.matches_body(self, layout: Design, item: Item) -> Bool {
  opaque

  part_type = rules.type_of(layout, item) else return @body is none and @shaft is none
  body = @body else return false
  (@shaft is not none) == (part_type.hole > 0 and body.near > 0)
    and body.near == part_type.body.near
    and body.far == part_type.body.far
    and has_area(body.outline)
    and (every point: Point {
      covers(body.outline, point) == rules.body_covers(layout, item, point)
    })
    and if @shaft is some(shaft) { shaft.near == 0 and shaft.far == body.near }
}

pub spec fn Footprint.outline_of(self, layer: Layer) -> Outline? {
  match layer {
    :face => @face
    :plug => @plug
    :patched_face => @patched_face
    :label => @label
  }
}

// Whether the layer's outline covers just the points that the item's does.
pub spec fn Footprint.matches_layer(self, layout: Design, item: Item, layer: Layer) -> Bool {
  opaque

  if @outline_of(layer) is some(outline) {
    has_area(outline) and every point: Point {
      covers(outline, point) == rules.covers(layout, item, layer, point)
    }
  } else {
    every point: Point { not rules.covers(layout, item, layer, point) }
  }
}

spec fn is_circle_around(outline: Outline, item: Item, diameter: Int) -> Bool {
  outline.left == outline.right == 2 * item.x
    and outline.top == outline.bottom == 2 * item.y
    and outline.radius == diameter
}

// Whether the cut hole and the metal around it are circles of the right sizes, or are both missing.
pub spec fn Footprint.matches_hole(self, layout: Design, item: Item) -> Bool {
  opaque

  diameter = rules.cut_diameter(layout, item)
  if diameter == 0 { return @cut_hole is none and @metal is none }

  @cut_hole is some(hole)
    and is_circle_around(hole, item, diameter)
    and @metal is some(metal)
    and is_circle_around(metal, item, diameter + 2 * layout.panel.least_metal)
}

pub spec fn Footprint.matches(self, layout: Design, item: Item) -> Bool {
  opaque

  patched = rules.patched_diameter(layout, item)
  is_circle_around(@center, item, 0)
    and (@label is none) == (item.kind is :part(_))
    and (@face is none) == (rules.face_diameter(layout, item) == 0)
    and @is_soldered == rules.is_soldered(layout, item)
    and @needs_font == rules.needs_font(item)
    and @matches_hole(layout, item)
    and @matches_behind(layout, item)
    and @matches_body(layout, item)
    and @matches_layer(layout, item, :face)
    and @matches_layer(layout, item, :plug)
    and @matches_layer(layout, item, :patched_face)
    and @matches_layer(layout, item, :label)
    and @finger_room == rules.finger_room(layout, item)
    and if @patched_face is some(face) {
      patched > 0 and is_circle_around(face, item, patched)
    } else {
      patched == 0
    }
}
