// What each problem means, in the sizes and positions that the maker typed. `find_problems` is
// proved against this, so keep it apart from the footprints and outlines that the checks use.
part rules_proofs

import unicode
import ./checks { Clash, Fault, Problem }
import ./design { Design, Item }
import ./geometry
import ./mm
import ./panel { Panel, is_within_rail_reach, screw_head, screw_hole }
import ./part { PartType }
import ./points { Place, Point, is_shorter }

// This is none for a label.
pub spec fn type_of(layout: Design, item: Item) -> PartType? {
  if item.kind is :part(placed) { layout.part_types.get(placed.part_type) } else { none }
}

// Whether a part's body is behind this point, at some depth.
pub spec fn body_covers(layout: Design, item: Item, point: Point) -> Bool {
  :part(placed) = item.kind else return false
  body = type_of(layout, item)?.body else return false
  body.covers(point.from(item.x, item.y), placed.turns)
}

// Whether a part's body, or the shaft from its hole to its body, takes up this place.
pub spec fn fills(layout: Design, item: Item, place: Place) -> Bool {
  part_type = type_of(layout, item) else return false
  if 0 <= place.depth < part_type.body.near {
    place.point.from(item.x, item.y).is_in_disc(part_type.hole)
  } else {
    part_type.body.near <= place.depth < part_type.body.far
      and body_covers(layout, item, place.point)
  }
}

// This and the next five are 0 if there's none.
pub spec fn hole_diameter(layout: Design, item: Item) -> Int { type_of(layout, item)?.hole else 0 }

// The diameter of a part's hole as the shop cuts it, before paint.
pub spec fn cut_diameter(layout: Design, item: Item) -> Int {
  hole = hole_diameter(layout, item)
  if hole > 0 { hole + layout.panel.paint_allowance } else { 0 }
}

// The diameter of a part's knob, nut or hole.
pub spec fn face_diameter(layout: Design, item: Item) -> Int {
  part_type = type_of(layout, item) else return 0
  max(part_type.hole, part_type.knob)
}

pub spec fn plug_diameter(layout: Design, item: Item) -> Int { type_of(layout, item)?.plug else 0 }

// Every socket is taken to have its plug in.
pub spec fn patched_diameter(layout: Design, item: Item) -> Int {
  max(face_diameter(layout, item), plug_diameter(layout, item))
}

pub spec fn finger_room(layout: Design, item: Item) -> Int {
  type_of(layout, item)?.finger_room else 0
}

pub spec fn screw_cut_diameter(panel: Panel) -> Int { screw_hole + panel.paint_allowance }

// What an item can have in front of the panel.
pub type Layer = face | plug | patched_face | label

pub spec fn covers(layout: Design, item: Item, layer: Layer, point: Point) -> Bool {
  opaque

  from_center = point.from(item.x, item.y)
  match layer {
    :face => from_center.is_in_disc(face_diameter(layout, item))
    :plug => from_center.is_in_disc(plug_diameter(layout, item))
    :patched_face => from_center.is_in_disc(patched_diameter(layout, item))
    :label => {
      :label(label) = item.kind else return false
      characters = max(unicode.display_width(label.text), 1)
      from_center.is_in_box((characters * label.height * 8 + 9) / 10, label.height)
    }
  }
}

// Whether this layer of the first item and that layer of the second have a point in common.
pub spec fn meet(layout: Design, first: Item, this: Layer, second: Item, that: Layer) -> Bool {
  any point: Point {
    covers(layout, first, this, point) and covers(layout, second, that, point)
  }
}

pub spec fn is_over_label(layout: Design, layer: Layer, first: Item, second: Item) -> Bool {
  meet(layout, first, layer, second, :label) or meet(layout, first, :label, second, layer)
}

// Whether the gap between two parts' knobs, nuts or plugs is less than either wants for fingers.
// A part that has none of those is measured from its center, if it wants any room itself.
pub spec fn is_tight(layout: Design, first: Item, second: Item) -> Bool {
  opaque

  (one, two) = (patched_diameter(layout, first), patched_diameter(layout, second))
  room = max(finger_room(layout, first), finger_room(layout, second))
  (one > 0 or finger_room(layout, first) > 0)
    and (two > 0 or finger_room(layout, second) > 0)
    and is_shorter(2 * (first.x - second.x), 2 * (first.y - second.y), one + two + 2 * room)
}

// Whether less than the least metal lies between a part's cut hole and another that's at (x, y).
pub spec fn is_near_hole(layout: Design, item: Item, x: Int, y: Int, diameter: Int) -> Bool {
  own = cut_diameter(layout, item)
  own > 0
    and diameter > 0
    and is_shorter(
      2 * (item.x - x),
      2 * (item.y - y),
      own + diameter + 2 * layout.panel.least_metal,
    )
}

pub spec fn has_clash(clash: Clash, layout: Design, first: Item, second: Item) -> Bool {
  opaque

  fronts_collide = meet(layout, first, :patched_face, second, :patched_face)
  is_hidden = is_over_label(layout, :plug, first, second)
  match clash {
    :bodies_collide => any place: Place {
      fills(layout, first, place) and fills(layout, second, place)
    }
    :fronts_collide => fronts_collide
    :holes_close => is_near_hole(layout, first, second.x, second.y, cut_diameter(layout, second))
      and not fronts_collide
    :cramped => is_tight(layout, first, second) and not fronts_collide
    :label_hidden => is_hidden
    :label_covered => is_over_label(layout, :face, first, second) and not is_hidden
    :labels_overlap => meet(layout, first, :label, second, :label)
  }
}

pub spec fn is_on_panel(panel: Panel, point: Point) -> Bool {
  point.is_between(0, 0, panel.width, panel.height)
}

// Whether any of an item's knob, nut, hole or label is off the panel, or its center if it has none.
pub spec fn is_stranded(layout: Design, item: Item) -> Bool {
  opaque

  panel = layout.panel
  if item.kind is :part(_) and face_diameter(layout, item) == 0 {
    return not (0 <= item.x <= panel.width and 0 <= item.y <= panel.height)
  }

  any point: Point {
    (covers(layout, item, :face, point) or covers(layout, item, :label, point))
      and not is_on_panel(panel, point)
  }
}

// Whether less than the least metal lies between a part's cut hole and an edge.
pub spec fn is_near_edge(layout: Design, item: Item) -> Bool {
  (panel, hole) = (layout.panel, cut_diameter(layout, item))
  nearest = min(min(item.x, panel.width - item.x), min(item.y, panel.height - item.y))
  hole > 0 and 2 * nearest - hole < 2 * panel.least_metal
}

// A rail has no ends, since it runs on behind the panel's neighbors.
pub spec fn rail_fills(panel: Panel, place: Place) -> Bool {
  point = place.point
  (thickness, bottom) = (2 * panel.rail_height * point.scale, 2 * panel.height * point.scale)
  point.scale > 0
    and 0 <= place.depth < panel.rail_depth
    and (0 < point.y < thickness or bottom - thickness < point.y < bottom)
}

pub spec fn has_board(panel: Panel) -> Bool {
  2 * panel.board_side_margin < panel.width and 2 * panel.board_end_margin < panel.height
}

pub spec fn board_covers(panel: Panel, point: Point) -> Bool {
  (side, end) = (panel.board_side_margin, panel.board_end_margin)
  has_board(panel) and point.is_between(side, end, panel.width - side, panel.height - end)
}

pub spec fn board_back(panel: Panel) -> Int { panel.board_depth + panel.board_thickness }

pub spec fn board_fills(panel: Panel, place: Place) -> Bool {
  panel.board_depth <= place.depth < board_back(panel) and board_covers(panel, place.point)
}

pub spec fn board_hits_rail(panel: Panel) -> Bool {
  opaque

  any place: Place { board_fills(panel, place) and rail_fills(panel, place) }
}

// Whether each screw's cut hole is wholly on the panel, and clear of the others.
pub spec fn screws_fit(panel: Panel) -> Bool {
  opaque

  screws = panel.screws()
  every at in 0..screws.size {
    (x, y) = screws[at]
    2 * min(min(x, panel.width - x), min(y, panel.height - y)) >= screw_cut_diameter(panel)
      and every earlier in 0..at {
        not is_shorter(x - screws[earlier].0, y - screws[earlier].1, screw_cut_diameter(panel))
      }
  }
}

// Whether a part's center is over the board, and so is some of its body.
pub spec fn has_board_under(layout: Design, item: Item) -> Bool {
  panel = layout.panel
  panel.board_side_margin <= item.x <= panel.width - panel.board_side_margin
    and panel.board_end_margin <= item.y <= panel.height - panel.board_end_margin
    and any point: Point {
      body_covers(layout, item, point) and board_covers(panel, point)
    }
}

// Whether a part ends in front of the board, or starts behind it with no shaft to cross it.
pub spec fn is_short_of_board(layout: Design, item: Item) -> Bool {
  part_type = type_of(layout, item) else return true
  part_type.body.far < layout.panel.board_depth
    or (part_type.hole == 0 and board_back(layout.panel) < part_type.body.near)
}

pub spec fn is_soldered(layout: Design, item: Item) -> Bool {
  type_of(layout, item)?.is_soldered else false
}

// Whether an item is in the way of the head of a screw that's at (x, y).
pub spec fn is_under_screw(layout: Design, item: Item, x: Int, y: Int) -> Bool {
  any point: Point {
    (covers(layout, item, :patched_face, point) or covers(layout, item, :label, point))
      and point.from(x, y).is_in_disc(screw_head)
  }
}

// Whether the text is all printable ASCII, ±, °, and either form of µ or Ω.
pub spec fn is_lettered(text: Str) -> Bool {
  every code in utf8_chars(text) {
    0x20 <= code <= 0x7e or code is 0xb1 | 0xb0 | 0xb5 | 0x3bc | 0x3a9 | 0x2126
  }
}

pub spec fn needs_font(item: Item) -> Bool {
  opaque

  item.kind is :label(label) and not is_lettered(label.text)
}

pub spec fn has_fault(fault: Fault, layout: Design, item: Item) -> Bool {
  opaque

  panel = layout.panel
  blocks_a_screw = any screw in panel.screws() { is_under_screw(layout, item, screw.0, screw.1) }
  overhangs = any place: Place {
    fills(layout, item, place) and not is_on_panel(panel, place.point)
  }

  match fault {
    :stranded => is_stranded(layout, item)
    :under_screw => blocks_a_screw
    :near_edge => is_near_edge(layout, item) and not is_stranded(layout, item)
    :near_screw => not blocks_a_screw and any screw in panel.screws() {
      is_near_hole(layout, item, screw.0, screw.1, screw_cut_diameter(panel))
    }
    :needs_font => needs_font(item)
    :overhangs => not is_stranded(layout, item) and overhangs
    :hits_rail => any place: Place { fills(layout, item, place) and rail_fills(panel, place) }
    :hits_board => any place: Place { fills(layout, item, place) and board_fills(panel, place) }
    :no_board_under => is_soldered(layout, item)
      and not is_stranded(layout, item)
      and not has_board_under(layout, item)
    :hangs_off_board => is_soldered(layout, item)
      and not is_stranded(layout, item)
      and not overhangs
      and has_board_under(layout, item)
      and any point: Point {
        body_covers(layout, item, point) and not board_covers(panel, point)
      }
    :short_of_board =>
      is_soldered(layout, item) and has_board(panel) and is_short_of_board(layout, item)
  }
}

pub spec fn is_real(problem: Problem, layout: Design) -> Bool {
  items = layout.items
  match problem {
    :no_room_for_screws => not screws_fit(layout.panel)
    :board_hits_rail => board_hits_rail(layout.panel)
    :fault(fault, at) => at < items.size and has_fault(fault, layout, items[at])
    :clash(clash, first, second) =>
      first < second < items.size and has_clash(clash, layout, items[first], items[second])
  }
}

// The rest is what the maker needs of a panel that looks fine. It names no problem, so it doesn't
// depend on which one is reported in place of which.

// Whether a part's whole body lies flat against the board's front or back.
spec fn rests_on_board(layout: Design, item: Item) -> Bool {
  body = type_of(layout, item)?.body else return false
  (body.far == layout.panel.board_depth or body.near == board_back(layout.panel))
    and has_board_under(layout, item)
    and every point: Point {
      if body_covers(layout, item, point) { board_covers(layout.panel, point) }
    }
}

spec fn shows_at(layout: Design, item: Item, point: Point) -> Bool {
  covers(layout, item, :face, point)
    or covers(layout, item, :plug, point)
    or covers(layout, item, :label, point)
}

// Whether nothing that an item shows in front is over the head of any screw.
spec fn clears_screws(layout: Design, item: Item) -> Bool {
  every screw in layout.panel.screws() {
    every point: Point {
      not (shows_at(layout, item, point) and point.from(screw.0, screw.1).is_in_disc(screw_head))
    }
  }
}

// Whether the point is in a part's cut hole, or less than the least metal from its rim.
spec fn is_around_hole(layout: Design, item: Item, point: Point) -> Bool {
  hole = cut_diameter(layout, item)
  hole > 0 and point.from(item.x, item.y).is_in_disc(hole + 2 * layout.panel.least_metal)
}

// Whether the metal around a part's hole is all on the panel, and no screw's hole cuts into it.
pub spec fn has_metal(layout: Design, item: Item) -> Bool {
  opaque

  every point: Point {
    if is_around_hole(layout, item, point) {
      is_on_panel(layout.panel, point) and every screw in layout.panel.screws() {
        not point.from(screw.0, screw.1).is_in_disc(screw_cut_diameter(layout.panel))
      }
    }
  }
}

// Whether the other part's hole stays out of the metal around this one's.
pub spec fn keeps_metal(layout: Design, item: Item, other: Item) -> Bool {
  opaque

  every point: Point {
    not (is_around_hole(layout, item, point)
      and point.from(other.x, other.y).is_in_disc(cut_diameter(layout, other)))
  }
}

pub spec fn fits_panel(layout: Design, item: Item) -> Bool {
  opaque

  panel = layout.panel
  not is_stranded(layout, item)
    and clears_screws(layout, item)
    and has_metal(layout, item)
    and not needs_font(item)
    and (not is_soldered(layout, item) or rests_on_board(layout, item))
    and every place: Place {
      if fills(layout, item, place) {
        is_on_panel(panel, place.point)
          and not rail_fills(panel, place)
          and not board_fills(panel, place)
      }
    }
}

pub spec fn fit_together(layout: Design, first: Item, second: Item) -> Bool {
  opaque

  not is_tight(layout, first, second)
    and keeps_metal(layout, first, second)
    and keeps_metal(layout, second, first)
    and (every place: Place {
      not (fills(layout, first, place) and fills(layout, second, place))
    })
    and every point: Point {
      not (shows_at(layout, first, point) and shows_at(layout, second, point))
    }
}

pub spec fn can_be_built(layout: Design) -> Bool {
  screws_fit(layout.panel)
    and not board_hits_rail(layout.panel)
    and every at in 0..layout.items.size {
      fits_panel(layout, layout.items[at]) and every earlier in 0..at {
        fit_together(layout, layout.items[earlier], layout.items[at])
      }
    }
}
