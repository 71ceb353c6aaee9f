import ./design { Label }
import ./pieces {
  Piece, add_piece, alphabet, big_socket, design_with, large_knob, led, light_pipe, out_label, pad,
  positions, power_header, small_knob, socket,
}
import ./mm { Length, Position }
import ./part { Body, Turns }

fn report(layout: Design) -> List<Text> {
  find_problems(layout).map(problem => problem.describe(layout))
}

fn report_for(pieces: [(Piece, Position, Position)], panel: Panel = Panel {}) -> List<Text> {
  report(design_with(pieces, panel))
}

test "sockets that look fine in front collide behind" {
  expect report_for([(socket, 200, 500), (socket, 200, 624)]) == ["J1, J2: bodies collide"]
  expect report_for([(socket, 200, 500), (socket, 200, 625)]).is_empty()
}

test "turning a body clears a collision" {
  var layout = design_with([(socket, 200, 500), (socket, 200, 610)])
  layout.turn(0)
  layout.turn(0)
  expect report(layout).is_empty()
}

test "bodies at different depths can share an outline" {
  expect report_for([(socket, 200, 500), (power_header, 200, 500)]).is_empty()
  expect report_for([(power_header, 200, 500), (power_header, 289, 500)])
    == ["P1, P2: bodies collide"]
}

// Two parts that are wired by hand. The deep one's body starts where the shallow one's ends.
const shallow = PartType {
  name: "Shallow",
  prefix: "W",
  body: Body { width: 300, height: 300, far: 40 },
  is_soldered: false,
}

const deep = PartType {
  ..shallow,
  name: "Deep",
  hole: 60,
  body: Body { ..shallow.body, near: 40, far: 80 },
}

test "a deep body clears a shallow one, but its shaft may not" {
  var layout = design_with([(:part(shallow), 200, 500), (:part(deep), 200, 680)])
  expect report(layout).is_empty()
  layout.move_to(1, 200, 679)
  expect report(layout) == ["W1, W2: bodies collide"]
}

test "a knob needs the larger of two finger rooms" {
  // The radii are 6 and 11 mm, and the large knob asks for 6 mm.
  expect report_for([(small_knob, 200, 300), (large_knob, 200, 530)]).is_empty()
  expect report_for([(small_knob, 200, 300), (large_knob, 200, 529)])
    == ["RV1, RV2: cramped for fingers"]
  expect report_for([(small_knob, 200, 300), (large_knob, 200, 469)])
    == ["RV1, RV2: collide in front"]
}

test "a plug cramps a knob that its socket's nut wouldn't" {
  expect report_for([(socket, 100, 500), (small_knob, 260, 500)]).is_empty()
  expect report_for([(socket, 100, 500), (small_knob, 259, 500)])
    == ["J1, RV1: cramped for fingers"]
  expect report_for([(small_knob, 259, 500), (socket, 100, 500)])
    == ["RV1, J1: cramped for fingers"]
}

test "a pad's finger room is measured from its center, even under a knob" {
  layout = design_with([(:part(pad), 200, 500), (large_knob, 200, each(605, 610, 709))])
  expect report(layout) == ["TP1, RV1: cramped for fingers"]
  expect find_problems(layout)[0].side() == :front
  expect report_for([(:part(pad), 200, 500), (large_knob, 200, 710)]).is_empty()
}

test "a pad and a knob need the larger of their finger rooms" {
  small_pad = PartType { ..pad, finger_room: 10 }
  expect report_for([(:part(small_pad), 200, 500), (large_knob, 200, 669)])
    == ["TP1, RV1: cramped for fingers"]
  expect report_for([(:part(small_pad), 200, 500), (large_knob, 200, 670)]).is_empty()
}

test "a plug or a bare hole cramps a pad that's placed after it" {
  (piece, name, radius) = each((socket, "J1", 50), (led, "D1", 15))
  var layout = design_with([(piece, 100, 500), (:part(pad), 200 + radius, 500)])
  expect report(layout).is_empty()
  layout.move_to(1, 199 + radius, 500)
  expect report(layout) == ["{name}, TP1: cramped for fingers"]
}

test "two pads are measured from center to center" {
  var layout = design_with([(:part(pad), 200, 500), (:part(pad), 200, 599)])
  expect report(layout) == ["TP1, TP2: cramped for fingers"]
  layout.move_to(1, 200, 600)
  expect report(layout).is_empty()
  layout.move_to(1, 200, 500)
  expect report(layout) == ["TP1, TP2: bodies collide", "TP1, TP2: cramped for fingers"]
}

test "a part with nothing in front and no finger room is never cramped" {
  expect report_for([(:part(pad), 200, 500), (power_header, 200, 500)]).is_empty()
  expect report_for([(power_header, 200, 500), (large_knob, 200, 500)]).is_empty()
}

test "a pad covers no label, and is in no screw's way" {
  touch: Piece = :label(Label { text: "TOUCH" })
  expect report_for([(:part(pad), 200, 500), (touch, 200, 500)]).is_empty()
  expect report_for([(:part(pad), 75, 30)])
    == ["TP1: body hits a rail", "TP1: has no board under it"]
}

test "sockets need room for both their plugs" {
  expect report_for([(socket, 100, 500), (socket, 200, 500)]).is_empty()
  expect report_for([(socket, 100, 500), (socket, 199, 500)]) == ["J1, J2: collide in front"]
}

test "a label that clears the nut is still hidden by the plug" {
  expect report_for([(socket, 200, 500), (out_label, 200, 437)]).is_empty()
  expect report_for([(socket, 200, 500), (out_label, 200, 438)]) == ["J1, T1: plug hides label"]
  expect report_for([(out_label, 200, 500), (socket, 200, 500)]) == ["T1, J1: plug hides label"]
}

test "a label can be where fingers go, but not under a knob or another label" {
  expect report_for([(small_knob, 200, 500), (out_label, 200, 573)]).is_empty()
  expect report_for([(small_knob, 200, 500), (out_label, 200, 572)])
    == ["RV1, T1: part covers label"]
  expect report_for([(out_label, 200, 500), (led, 200, 500)]) == ["T1, D1: part covers label"]
  expect report_for([(out_label, 200, 500), (out_label, 259, 500)]) == ["T1, T2: labels overlap"]
  expect report_for([(out_label, 200, 500), (out_label, 260, 500)]).is_empty()
}

test "the rails, the screws and the edges are in the way" {
  // The board ends 1 mm short of each rail.
  expect report_for([(socket, 200, 138)]) == ["J1: hangs off the board"]
  expect report_for([(socket, 200, each(137, 1118))])
    == ["J1: body hits a rail", "J1: hangs off the board"]
  expect report_for([(out_label, 132, 30)]) == ["T1: in the way of a screw"]
  expect report_for([(socket, 44, 500)]) == ["J1: body overhangs the edge"]
  expect report_for([(socket, 39, 500)]) == ["J1: stranded off the panel"]
}

test "a plug may touch a screw's head and overhang the edge, but not sit on the head" {
  layout = design_with([(:part(big_socket), 75, each(140, 157))])
  expect report(layout) == ["J1: in the way of a screw"]
  expect find_problems(layout)[0].side() == :front
  expect report_for([(:part(big_socket), 75, 158)]).is_empty()
}

test "a plug is clear if there are no screws, or it's too small to reach one" {
  expect report_for([(:part(big_socket), 75, 140)], Panel { has_screws: false }).is_empty()
  expect report_for([(socket, 75, 140)], Panel { board_end_margin: 90 }).is_empty()
}

test "a part is reported once, however much of it is on however many screws" {
  // This plug covers both screws, and the nut is on the top one.
  layout = design_with([(:part(PartType { ..big_socket, plug: 3000 }), 75, 30)])
  expect report(layout).count(line => line == "J1: in the way of a screw") == 1
}

test "a screw doesn't cramp fingers" {
  expect report_for([(:part(PartType { ..big_socket, finger_room: 100 }), 75, 158)]).is_empty()
  expect report_for([(:part(pad), 75, 140)]).is_empty()
}

test "a part on the board has to meet it" {
  var layout = design_with([(socket, 60, 500)])
  layout.set_panel(Panel { board_depth: 99 })
  expect report(layout) == ["J1: body runs into the board"]
  layout.set_panel(Panel { board_depth: 101 })
  expect report(layout) == ["J1: doesn't reach the board"]
  layout.set_panel(Panel { board_side_margin: each(61, 300) })
  expect report(layout) == ["J1: has no board under it"]
  layout.set_panel(Panel { board_end_margin: 89 })
  expect report(layout) == ["The board hits a rail"]
}

test "narrowing flags what it strands, and widening again clears it" {
  var layout = design_with([
    (socket, 100, 500),
    (socket, 300, 500),
    (out_label, 300, 400),
    (power_header, 310, 800),
  ])
  before = positions(layout)
  layout.set_panel(Panel { width: 301 })
  expect report(layout) == ["J2", "T1", "P1"].map(name => "{name}: stranded off the panel")
  expect positions(layout) == before
  layout.set_panel(Panel {})
  expect report(layout).is_empty()
}

test "a socket that's turned sideways collides with the one beside it" {
  // A quarter turn swings the body out to 7.75 mm left of the hole, and three swing it right.
  (turned, turns) = each((1, 1), (0, 3))
  var layout = design_with([(socket, 100, 500), (socket, 222, 500)])
  expect report(layout).is_empty()
  for _ in 0..turns { layout.turn(turned) }
  expect report(layout) == ["J1, J2: bodies collide"]
  layout.move_to(1, 223, 500)
  expect report(layout).is_empty()
}

test "square bodies collide at their corners, where round ones don't" {
  is_round = each(false, true)
  body = Body { width: 100, height: 100, is_round, far: 100 }
  trimmer = PartType { name: "Trimmer", prefix: "R", body }
  expect report_for([(:part(trimmer), 100, 500), (:part(trimmer), 199, 599)]).is_empty() == is_round
}

test "a shaft can't pass through the board or a rail to reach a body behind it" {
  body = Body { width: 100, height: 100, near: 200, far: 300 }
  long_pot = PartType { name: "Long pot", prefix: "RV", hole: 60, body, is_soldered: false }
  var layout = design_with([(:part(long_pot), 200, 500)])
  expect report(layout) == ["RV1: body runs into the board"]
  layout.move_to(0, 200, 70)
  expect report(layout) == ["RV1: body hits a rail"]
}

test "a part on the back of the board has to meet it too" {
  var layout = design_with([(power_header, 200, 500)])
  expect report(layout).is_empty()
  layout.set_panel(Panel { board_thickness: 15 })
  expect report(layout) == ["P1: doesn't reach the board"]
  layout.set_panel(Panel { board_thickness: 17 })
  expect report(layout) == ["P1: body runs into the board"]
}

test "narrowing flags a knob, a bare hole or a label as soon as its edge is off the panel" {
  (piece, right_edge, name) =
    each((small_knob, 260, "RV1"), (led, 215, "D1"), (out_label, 230, "T1"))
  var layout = design_with([(piece, 200, 500)])
  layout.set_panel(Panel { width: right_edge })
  expect not report(layout).has("{name}: stranded off the panel")
  layout.set_panel(Panel { width: right_edge - 1 })
  expect report(layout) == ["{name}: stranded off the panel"]
}

test "a soldered body can't lie beside the board, even if its hole is over it" {
  // The board starts 15 mm from the left, and the body ends 7.5 mm left of its hole.
  body = Body { width: 50, height: 50, offset_x: -100, far: 100 }
  lever = PartType { name: "Lever", prefix: "SW", hole: 30, body }
  var layout = design_with([(:part(lever), 226, 500)], Panel { board_side_margin: 150 })
  expect report(layout) == ["SW1: hangs off the board"]
  layout.move_to(0, 225, 500)
  expect report(layout) == ["SW1: has no board under it"]
}

fn header_near_the_board_edge(x: Position) -> Design {
  design_with([(power_header, x, 600)], Panel { board_side_margin: 50 })
}

test "a soldered body may reach the board's edge, but not hang off it" {
  layout = header_near_the_board_edge(each(50, 94, 309, 353))
  expect report(layout) == ["P1: hangs off the board"] and find_problems(layout)[0].side() == :rear
  expect report(header_near_the_board_edge(each(95, 308))).is_empty()
  expect report(header_near_the_board_edge(49)) == ["P1: has no board under it"]
}

test "a body hangs off the board as it's turned" {
  var layout = header_near_the_board_edge(151)
  layout.turn(0)
  expect report(layout) == ["P1: hangs off the board"]
  layout.move_to(0, 152, 600)
  expect report(layout).is_empty()
}

test "a socket hangs off the usual board, unless it overhangs the panel or isn't soldered" {
  expect report_for([(socket, 55, 600), (socket, 200, 1107)]).is_empty()
  (x, y) = each((54, 600), (45, 600), (200, 1108))
  expect report_for([(socket, x, y)]) == ["J1: hangs off the board"]
  expect report_for([(socket, 44, 600)]) == ["J1: body overhangs the edge"]
  wired = PartType { ..part.starter_types[2], is_soldered: false }
  expect report_for([(:part(wired), x, y)]).is_empty()
}

test "a shaft may be beside the board, but no part of a round body may" {
  // The hole reaches 1 mm past the board's edge at 5 mm, and the body just reaches it.
  body = Body { width: 40, height: 40, is_round: true, near: 20, far: 100 }
  pot = PartType { name: "Pot", prefix: "RV", hole: 60, body }
  var layout = design_with([(:part(pot), 70, 600)], Panel { board_side_margin: 50 })
  expect report(layout).is_empty()
  layout.move_to(0, 69, 600)
  expect report(layout) == ["RV1: hangs off the board"]
}

test "hanging off the board is listed where having no board would be" {
  var layout = design_with([(socket, 200, 137)], Panel { board_depth: 101 })
  expect report(layout)
    == ["J1: body hits a rail", "J1: hangs off the board", "J1: doesn't reach the board"]
}

test "a label that's only an accent is as wide as a letter" {
  letter: Piece = :label(Label { text: "I" })
  expect report_for([(letter, 200, 500), (letter, 219, 500)]) == ["T1, T2: labels overlap"]
  expect report_for([(letter, 200, 500), (letter, 220, 500)]).is_empty()

  mark: Piece = :label(Label { text: "\u{301}" })
  expect report_for([(mark, 200, 500), (mark, 219, 500)])
    == ["T1: needs a font", "T1, T2: labels overlap", "T2: needs a font"]
  expect report_for([(mark, 200, 500), (mark, 220, 500)])
    == ["T1: needs a font", "T2: needs a font"]
}

test "a label needs a font if any of its characters has no lettering" {
  layout = design_with([
    (:label(Label { text: each("音量 <&>", "Café", "A\tB", "A\x7f", "A\u{a0}B") }), 200, 500),
  ])
  expect report(layout) == ["T1: needs a font"] and find_problems(layout)[0].side() == :front
  expect report_for([(:label(Label { text: "Hz ±5 <g&y>" }), 200, 500)]).is_empty()
  expect report_for([(:label(Label { text: alphabet, height: 4 }), 200, 500)]).is_empty()
}

test "screw holes can't break the panel's edge, or run into each other" {
  panel =
    each(Panel { width: 31 }, Panel { height: 45 }, Panel { height: 60 }, Panel { height: 91 })
  expect report_for([], panel) == ["The screw holes don't fit"]
  expect report_for([], Panel { ..panel, has_screws: false }).is_empty()
  expect report_for([], Panel { width: 32, height: 92 }).is_empty()
}

fn beside_a_light_pipe(x: Position, y: Position, panel: Panel = Panel {}) -> List<Text> {
  report_for([(:part(light_pipe), 200, 500), (:part(light_pipe), x, y)], panel)
}

test "two holes need the least metal between them" {
  (x, y) = each((230, 500), (239, 500), (224, 531))
  expect beside_a_light_pipe(x, y) == ["LP1, LP2: holes too close"]
  expect beside_a_light_pipe(240, 500).is_empty() and beside_a_light_pipe(224, 532).is_empty()
  expect beside_a_light_pipe(230, 500, Panel { least_metal: 0 }).is_empty()
}

test "parts that collide in front aren't also too close" {
  expect beside_a_light_pipe(229, 500) == ["LP1, LP2: bodies collide", "LP1, LP2: collide in front"]
}

test "a hole needs the least metal at every edge, unless it's stranded" {
  panel = Panel { rail_height: 0 }
  (x, y) = each((15, 500), (24, 500), (379, 500), (200, 24), (200, 1261), (379, 24))
  expect report_for([(:part(light_pipe), x, y)], panel) == ["LP1: hole too near the edge"]
  expect report_for(
    [
      (:part(light_pipe), 25, 500),
      (:part(light_pipe), 378, 500),
      (:part(light_pipe), 200, 25),
      (:part(light_pipe), 200, 1260),
    ],
    panel,
  ).is_empty()
  expect report_for([(:part(light_pipe), 14, 500)]) == ["LP1: stranded off the panel"]
}

test "screw holes aren't measured against the edge or each other" {
  expect report_for([], Panel { width: 98 }).is_empty()
  expect report_for([], Panel { width: 32, height: 92, least_metal: 50 }).is_empty()
}

test "a hole needs the least metal beside a screw's, unless it's in the screw's way" {
  panel = Panel { rail_height: 0, least_metal: 20 }
  expect report_for([(:part(light_pipe), 75, each(73, 80))], panel)
    == ["LP1: hole too near a screw"]
  expect report_for([(:part(light_pipe), 75, 81)], panel).is_empty()
  expect report_for([(:part(light_pipe), 75, 72)], panel) == ["LP1: in the way of a screw"]
  expect report_for([(:part(light_pipe), 75, 73)], Panel { ..panel, has_screws: false }).is_empty()
}

test "a hole between two screws is reported once" {
  panel = Panel { height: 150, rail_height: 0, least_metal: 20 }
  expect report_for([(:part(light_pipe), 75, 75)], panel) == ["LP1: hole too near a screw"]
}

test "metal is measured from a hole's rim, and not from a knob or a part with no hole" {
  // These knobs touch each other and the edge.
  part_type = PartType { ..light_pipe, hole: each(0, 30), knob: 50 }
  var layout = design_with([(:part(part_type), 25, 500), (:part(part_type), 75, 500)])
  expect report(layout).is_empty()
  layout.set_panel(Panel { least_metal: 21 })
  expect report(layout)
    == if part_type.hole == 0 {
      []
    } else {
      ["LP1: hole too near the edge", "LP1, LP2: holes too close"]
    }
}

test "the metal between two holes is measured as both are cut" {
  panel = Panel { paint_allowance: 2 }
  expect beside_a_light_pipe(each(240, 241), 500, panel) == ["LP1, LP2: holes too close"]
  expect beside_a_light_pipe(242, 500, panel).is_empty()
}

test "the metal at an edge is measured as the hole is cut, to half a tenth" {
  panel = Panel { rail_height: 0, paint_allowance: each(1, 2) }
  (x, y) = each((25, 500), (378, 500), (200, 25), (200, 1260))
  expect report_for([(:part(light_pipe), x, y)], panel) == ["LP1: hole too near the edge"]
  expect report_for(
    [
      (:part(light_pipe), 26, 500),
      (:part(light_pipe), 377, 500),
      (:part(light_pipe), 200, 26),
      (:part(light_pipe), 200, 1259),
    ],
    panel,
  ).is_empty()
}

test "the metal beside a screw is measured as both holes are cut" {
  panel = Panel { rail_height: 0, least_metal: 20, paint_allowance: 4 }
  expect report_for([(:part(light_pipe), 75, each(73, 81, 84))], panel)
    == ["LP1: hole too near a screw"]
  expect report_for([(:part(light_pipe), 75, 85)], panel).is_empty()
}

test "a hole that breaks into another or the edge only as it's cut is short of metal" {
  panel = Panel { least_metal: 0, paint_allowance: 1 }
  expect beside_a_light_pipe(230, 500, panel) == ["LP1, LP2: holes too close"]
  expect report_for([(:part(light_pipe), 15, 500)], panel) == ["LP1: hole too near the edge"]
}

test "screw holes have to fit as they're cut" {
  // At 9.1 mm wide, the screws move from the middle to 1.6 mm from the right edge.
  panel = Panel { paint_allowance: 2 }
  (tight, roomy) = each(
    (Panel { ..panel, width: 33 }, Panel { ..panel, width: 34 }),
    (Panel { ..panel, width: 91 }, Panel { ..panel, width: 92 }),
    (Panel { ..panel, height: 93 }, Panel { ..panel, height: 94 }),
  )
  expect report_for([], tight) == ["The screw holes don't fit"]
  expect report_for([], Panel { ..tight, paint_allowance: 0 }).is_empty()
  expect report_for([], roomy).is_empty()
}

test "the screws of a 1 or 2 HP panel fit with the most paint allowance" {
  expect report_for([], Panel { width: each(47, 98), paint_allowance: 10 }).is_empty()
}

test "fingers need no more room for paint" {
  var layout =
    design_with([(small_knob, 120, 500), (led, 245, 500)], Panel { paint_allowance: each(0, 4) })
  expect report(layout).is_empty()
  layout.move_to(1, 244, 500)
  expect report(layout) == ["RV1, D1: cramped for fingers"]
}

test "paint widens no shaft, covers no label, and gives no hole to a part that has none" {
  // The label and the shaft just touch their neighbors, and the pad's body touches the edge.
  label: Piece = :label(Label { text: "ON", height: 20 })
  var layout = design_with(
    [
      (:part(pad), 15, 1000),
      (led, 200, 200),
      (label, 200, 225),
      (:part(shallow), 200, 500),
      (:part(deep), 200, 680),
    ],
    Panel { board_side_margin: 0, least_metal: 20, paint_allowance: 10 },
  )
  expect report(layout).is_empty()
}

// The proofs are about checks that return, so these two tests look for one that overflows.
test "any design can be checked" (
  panel: Panel,
  parts: List<(PartType, Position, Position, Turns)>,
  labels: List<(Label, Position, Position)>,
) {
  var layout =
    design_with(labels.first_items(5).map(((label, x, y)) => (Piece.label(label), x, y)), panel)
  for (part_type, x, y, turns) in parts.first_items(5) {
    add_piece(edit layout, :part(part_type), x, y, turns)
  }

  problems = find_problems(layout)
  expect Set.of(problems).size == problems.size
}

test "the largest parts and labels can be checked at the furthest corners" {
  (most, size) = (mm.limit, each(1, mm.limit))
  body = Body {
    width: size,
    height: size,
    is_round: true,
    offset_x: most,
    offset_y: most,
    near: most - 1,
    far: most,
  }

  giant = PartType {
    name: "Giant",
    prefix: "G",
    hole: size,
    knob: size,
    plug: size,
    finger_room: most,
    body,
  }

  var layout = design_with([
    (:label(Label { text: "W".repeat(100_000), height: most }), -most, most),
    (:part(giant), most, most),
    (:part(giant), -most, -most),
  ])
  layout.turn(2)
  layout.turn(2)
  expect report(layout).has("T1, G1: plug hides label")
  expect report(layout).has("G2: stranded off the panel")
}
