// Finds what would make a panel impossible to assemble or awkward to play. Both sides are always
// checked together.
part checks_proofs

import ./design { Design, Item }
import ./footprint { Footprint, footprint_of }
import ./geometry { Outline }
import ./panel { Panel, Side, screw_head, screw_hole }
import ./part { PartType }
import ./points
import ./rules

// What can be wrong with one item, and the side on which it shows.
pub table Fault   | side: Side | message: Str {
  stranded        | :front     | "stranded off the panel"
  under_screw     | :front     | "in the way of a screw"
  near_edge       | :front     | "hole too near the edge"
  near_screw      | :front     | "hole too near a screw"
  needs_font      | :front     | "needs a font"
  overhangs       | :rear      | "body overhangs the edge"
  hits_rail       | :rear      | "body hits a rail"
  hits_board      | :rear      | "body runs into the board"
  no_board_under  | :rear      | "has no board under it"
  hangs_off_board | :rear      | "hangs off the board"
  short_of_board  | :rear      | "doesn't reach the board"
}

// What can be wrong between two items.
pub table Clash  | side: Side | message: Str {
  bodies_collide | :rear      | "bodies collide"
  fronts_collide | :front     | "collide in front"
  holes_close    | :front     | "holes too close"
  cramped        | :front     | "cramped for fingers"
  label_hidden   | :front     | "plug hides label"
  label_covered  | :front     | "part covers label"
  labels_overlap | :front     | "labels overlap"
}

// The numbers are positions in the design's `items`, with the lower one first.
pub type Problem =
  | no_room_for_screws
  | board_hits_rail
  | fault(Fault, Size)
  | clash(Clash, Size, Size)

fn overlap(first: Outline?, second: Outline?) -> Bool {
  first is some(a) and second is some(b) and a.overlaps(b)
}

fn is_stranded(footprint: Footprint, panel: Panel) -> Bool {
  claim every layout: Design {
    every item: Item {
      if layout.panel == panel and footprint.matches(layout, item) {
        result == rules.is_stranded(layout, item)
      }
    }
  }

  not (footprint.label else footprint.face else footprint.center).is_within(panel.outline())
}

fn meets_a_screw(outline: Outline?, panel: Panel, diameter: Size) -> Bool {
  panel.screws().any(((x, y)) => overlap(outline, geometry.circle(x, y, diameter)))
}

fn is_under_screw(footprint: Footprint, panel: Panel) -> Bool {
  meets_a_screw(footprint.label else footprint.patched_face, panel, screw_head)
}

fn overhangs(footprint: Footprint, panel: Panel) -> Bool {
  footprint.any_solid(solid => not solid.outline.is_within(panel.outline()))
}

// A body that's offset can be beside the board, even though the part's center is over it.
fn has_board_under(footprint: Footprint, panel: Panel) -> Bool {
  panel.board() is some(board)
    and footprint.center.is_within(board.outline)
    and footprint.body is some(body)
    and body.outline.overlaps(board.outline)
}

// Nothing says where the pins are, so all of the body counts. A shaft doesn't.
fn is_within_board_edges(footprint: Footprint, panel: Panel) -> Bool {
  panel.board() is some(board)
    and footprint.body is some(body)
    and body.outline.is_within(board.outline)
}

// A stranded item isn't also reported for being near the edge, overhanging it or missing the board.
// One that's in a screw's way isn't also near a screw. Hanging off the board is left out for one
// that's stranded, overhangs or has no board under it.
pub fn has_fault(fault: Fault, footprint: Footprint, panel: Panel) -> Bool {
  claim every layout: Design {
    every item: Item {
      if layout.panel == panel and footprint.matches(layout, item) {
        result == rules.has_fault(fault, layout, item)
      }
    }
  } by {
    cases fault
    rules.parts_are_within_rail_reach(layout, item)
  }

  match fault {
    :stranded => is_stranded(footprint, panel)
    :under_screw => is_under_screw(footprint, panel)
    :near_edge => footprint.metal is some(metal)
      and not metal.is_within(panel.outline())
      and not is_stranded(footprint, panel)
    :near_screw => meets_a_screw(footprint.metal, panel, panel.cut_diameter(screw_hole))
      and not is_under_screw(footprint, panel)
    :needs_font => footprint.needs_font
    :overhangs => not is_stranded(footprint, panel) and overhangs(footprint, panel)
    :hits_rail => panel.rails().any(rail => footprint.any_solid(solid => solid.collides(rail)))
    :hits_board =>
      panel.board() is some(board) and footprint.any_solid(solid => solid.collides(board))
    :no_board_under => footprint.is_soldered
      and not is_stranded(footprint, panel)
      and not has_board_under(footprint, panel)
    :hangs_off_board => footprint.is_soldered
      and not is_stranded(footprint, panel)
      and not overhangs(footprint, panel)
      and has_board_under(footprint, panel)
      and not is_within_board_edges(footprint, panel)
    :short_of_board => footprint.is_soldered
      and panel.board() is some(board)
      and not footprint.any_solid(solid => board.near <= solid.far and solid.near <= board.far)
  }
}

// Fingers need their room whether or not the neighbor has a plug in it.
fn is_cramped(first: Footprint, second: Footprint) -> Bool {
  claim every layout: Design {
    every one: Item {
      every two: Item {
        if first.matches(layout, one) and second.matches(layout, two) {
          result == rules.is_tight(layout, one, two)
        }
      }
    }
  }

  room = max(first.finger_room, second.finger_room)
  overlap(first.finger_outline().map(outline => outline.grown(room)), second.finger_outline())
}

fn plug_hides_label(first: Footprint, second: Footprint) -> Bool {
  overlap(first.plug, second.label) or overlap(first.label, second.plug)
}

// Parts that collide in front aren't also cramped or too close, and a hidden label isn't also
// covered.
pub fn has_clash(clash: Clash, first: Footprint, second: Footprint) -> Bool {
  claim every layout: Design {
    every one: Item {
      every two: Item {
        if first.matches(layout, one) and second.matches(layout, two) {
          result == rules.has_clash(clash, layout, one, two)
        }
      }
    }
  } by {
    cases clash
  }

  match clash {
    :bodies_collide => first.any_solid(a => second.any_solid(b => a.collides(b)))
    :fronts_collide => overlap(first.patched_face, second.patched_face)
    :holes_close =>
      overlap(first.metal, second.cut_hole) and not overlap(first.patched_face, second.patched_face)
    :cramped => is_cramped(first, second) and not overlap(first.patched_face, second.patched_face)
    :label_hidden => plug_hides_label(first, second)
    :label_covered => (overlap(first.face, second.label) or overlap(first.label, second.face))
      and not plug_hides_label(first, second)
    :labels_overlap => overlap(first.label, second.label)
  }
}

fn has_room_for_screws(panel: Panel) -> Bool {
  claim result == rules.screws_fit(panel)

  if not panel.has_screws { return true }

  diameter = panel.cut_diameter(screw_hole)
  panel.height >= panel.least_height_for_screws()
    and panel.screws().all(((x, _)) => 2 * min(x, panel.width - x) >= diameter)
}

fn board_hits_rail(panel: Panel) -> Bool {
  claim result == rules.board_hits_rail(panel) by {
    // The rule's rails have no ends, and these do.
    rules.board_is_within_rail_reach(panel)
  }

  panel.board() is some(board) and panel.rails().any(rail => rail.collides(board))
}

// The problems are in the order of their first items.
pub fn find_problems(layout: Design) -> List<Problem> {
  // Every real problem is reported, and nothing else is.
  claim every problem: Problem { result.has(problem) == rules.is_real(problem, layout) }

  // A panel that can't be assembled or played never looks fine.
  claim if result.is_empty() { rules.can_be_built(layout) } by {
    rules.a_panel_with_no_problems_can_be_built(layout)
  }

  panel = layout.panel
  footprints = layout.items.map(item => footprint_of(layout, item))
  var problems = List<Problem>()
  if not has_room_for_screws(panel) { problems.push(:no_room_for_screws) }
  if board_hits_rail(panel) { problems.push(:board_hits_rail) }
  for at in 0..footprints.size {
    invariant every problem: Problem {
      problems.has(problem) == (is_passed(problem, at, at) and rules.is_real(problem, layout))
    }

    faults = Fault.all.filter(fault => has_fault(fault, footprints[at], panel))
    found = faults.map(fault => Problem.fault(fault, at))
    prove every fault: Fault {
      faults.has(fault) == rules.has_fault(fault, layout, layout.items[at])
    }

    prove every problem: Problem {
      found.has(problem) == (problem is :fault(fault, owner) and owner == at and faults.has(fault))
    }

    problems.append(found)
    for later in at + 1..footprints.size {
      invariant every problem: Problem {
        problems.has(problem) == (is_passed(problem, at, later) and rules.is_real(problem, layout))
      }

      clashes = Clash.all.filter(clash => has_clash(clash, footprints[at], footprints[later]))
      if clashes.is_empty() { continue }

      more = clashes.map(clash => Problem.clash(clash, at, later))
      prove every clash: Clash {
        clashes.has(clash) == rules.has_clash(clash, layout, layout.items[at], layout.items[later])
      }

      prove every problem: Problem {
        more.has(problem)
          == (problem is :clash(clash, first, second)
            and first == at
            and second == later
            and clashes.has(clash))
      }

      problems.append(more)
    }
  }

  problems
}

pub fn Problem.side(self) -> Side {
  match self {
    :no_room_for_screws => :front
    :board_hits_rail => :rear
    :fault(fault, _) => fault.side
    :clash(clash, _, _) => clash.side
  }
}

pub fn Problem.items(self) -> List<Size> {
  match self {
    :no_room_for_screws | :board_hits_rail => []
    :fault(_, at) => [at]
    :clash(_, first, second) => [first, second]
  }
}

pub fn Problem.describe(self, layout: Design) -> Text {
  match self {
    :no_room_for_screws => "The screw holes don't fit"
    :board_hits_rail => "The board hits a rail"
    :fault(fault, at) => "{layout.items[at].name}: {fault.message}"
    :clash(clash, first, second) => {
      "{layout.items[first].name}, {layout.items[second].name}: {clash.message}"
    }
  }
}
