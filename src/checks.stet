// Finds what would make a panel impossible to assemble or awkward to play. Both sides are always
// checked together.
import ./design { Design }
import ./footprint { Footprint, footprint_of }
import ./geometry { Outline }
import ./panel { Panel, Side }

// What can be wrong with one item, and the side on which it shows.
pub table Fault  | side: Side | message: Str {
  stranded       | :front     | "stranded off the panel"
  under_screw    | :front     | "in the way of a screw"
  overhangs      | :rear      | "body overhangs the edge"
  hits_rail      | :rear      | "body hits a rail"
  hits_board     | :rear      | "body runs into the board"
  off_board      | :rear      | "has no board under it"
  short_of_board | :rear      | "doesn't reach the board"
}

// What can be wrong between two items.
pub table Clash  | side: Side | message: Str {
  bodies_collide | :rear      | "bodies collide"
  fronts_collide | :front     | "collide in front"
  cramped        | :front     | "cramped for fingers"
  label_hidden   | :front     | "plug hides label"
  label_covered  | :front     | "part covers label"
  labels_overlap | :front     | "labels overlap"
}

// The numbers are positions in the design's `items`, with the lower one first.
pub type Problem = board_hits_rail | fault(Fault, Size) | clash(Clash, Size, Size)

fn overlap(first: Outline?, second: Outline?) -> Bool {
  first is some(a) and second is some(b) and a.overlaps(b)
}

fn is_stranded(item: Footprint, blank: Panel) -> Bool {
  not (item.label else item.face else item.center).is_within(blank.outline())
}

// A stranded item isn't also reported for overhanging the edge or missing the board.
pub fn has_fault(fault: Fault, item: Footprint, blank: Panel) -> Bool {
  match fault {
    :stranded => is_stranded(item, blank)
    :under_screw => blank.screws().any(((x, y)) => {
      overlap(item.label else item.face, geometry.circle(x, y, panel.screw_head))
    })
    :overhangs => not is_stranded(item, blank)
      and item.solids.any(solid => not solid.outline.is_within(blank.outline()))
    :hits_rail => blank.rails().any(rail => item.solids.any(solid => solid.collides(rail)))
    :hits_board => blank.board() is some(board) and item.solids.any(solid => solid.collides(board))
    :off_board => item.is_on_board
      and not is_stranded(item, blank)
      and not (blank.board() is some(board) and item.center.is_within(board.outline))
    :short_of_board => item.is_on_board
      and blank.board() is some(board)
      and item.solids.all(solid => solid.far < board.near or board.far < solid.near)
  }
}

// Fingers need their room whether or not the neighbor has a plug in it.
fn is_cramped(first: Footprint, second: Footprint) -> Bool {
  room = max(first.finger_room, second.finger_room)
  overlap(first.patched_face.map(face => face.grown(room)), second.patched_face)
}

fn plug_hides_label(first: Footprint, second: Footprint) -> Bool {
  overlap(first.plug, second.label) or overlap(first.label, second.plug)
}

// Parts that collide in front aren't also cramped, and a hidden label isn't also covered.
pub fn has_clash(clash: Clash, first: Footprint, second: Footprint) -> Bool {
  match clash {
    :bodies_collide => first.solids.any(a => second.solids.any(b => a.collides(b)))
    :fronts_collide => overlap(first.patched_face, second.patched_face)
    :cramped => is_cramped(first, second) and not overlap(first.patched_face, second.patched_face)
    :label_hidden => plug_hides_label(first, second)
    :label_covered => (overlap(first.face, second.label) or overlap(first.label, second.face))
      and not plug_hides_label(first, second)
    :labels_overlap => overlap(first.label, second.label)
  }
}

fn board_hits_rail(blank: Panel) -> Bool {
  blank.board() is some(board) and blank.rails().any(rail => rail.collides(board))
}

// The problems are in the order of their first items.
pub fn find_problems(layout: Design) -> List<Problem> {
  footprints = layout.items.map(item => footprint_of(layout, item))
  var problems = List<Problem>()
  if board_hits_rail(layout.panel) { problems.push(:board_hits_rail) }
  for at, item in footprints {
    for fault in Fault.all {
      if has_fault(fault, item, layout.panel) { problems.push(:fault(fault, at)) }
    }

    for later in at + 1..footprints.size {
      for clash in Clash.all {
        if has_clash(clash, item, footprints[later]) { problems.push(:clash(clash, at, later)) }
      }
    }
  }

  problems
}

pub fn Problem.side(self) -> Side {
  match self {
    :board_hits_rail => :rear
    :fault(fault, _) => fault.side
    :clash(clash, _, _) => clash.side
  }
}

pub fn Problem.items(self) -> List<Size> {
  match self {
    :board_hits_rail => []
    :fault(_, at) => [at]
    :clash(_, first, second) => [first, second]
  }
}

pub fn Problem.describe(self, layout: Design) -> Text {
  match self {
    :board_hits_rail => "The board hits a rail"
    :fault(fault, at) => "{layout.items[at].name}: {fault.message}"
    :clash(clash, first, second) => {
      "{layout.items[first].name}, {layout.items[second].name}: {clash.message}"
    }
  }
}
