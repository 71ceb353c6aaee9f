// What each problem means, in the sizes and positions that the maker typed. `find_problems` is
// proved against this, so keep it apart from the footprints and outlines that the checks use.
import ./design { Design, Item }
import ./part { PartType }
import ./points { Place, Point }

// This is none for a label.
pub spec fn type_of(layout: Design, item: Item) -> PartType? {
  if item.kind is :part(placed) { layout.part_types.get(placed.part_type) } else { none }
}

// Whether a part's body is behind this point, at some depth.
pub spec fn body_covers(layout: Design, item: Item, point: Point) -> Bool {
  :part(placed) = item.kind else return false
  body = type_of(layout, item)?.body else return false
  body.covers(point.from(item.x, item.y), placed.turns)
}

// Whether a part's body, or the shaft from its hole to its body, takes up this place.
pub spec fn fills(layout: Design, item: Item, place: Place) -> Bool {
  part_type = type_of(layout, item) else return false
  if 0 <= place.depth < part_type.body.near {
    place.point.from(item.x, item.y).is_in_disc(part_type.hole)
  } else {
    part_type.body.near <= place.depth < part_type.body.far
      and body_covers(layout, item, place.point)
  }
}

pub spec fn bodies_collide(layout: Design, first: Item, second: Item) -> Bool {
  any place: Place { fills(layout, first, place) and fills(layout, second, place) }
}
