import ./design { Kind, Part }
import ./helpers {
  design_with, large_knob, led, out_label, positions, power_header, small_knob, socket,
}
import ./mm { Length, Position }
import ./part { Body }

fn report(layout: Design) -> List<Text> {
  find_problems(layout).map(problem => problem.describe(layout))
}

fn report_for(items: [(Kind, Position, Position)]) -> List<Text> { report(design_with(items)) }

test "sockets that look fine in front collide behind" {
  expect report_for([(socket, 200, 500), (socket, 200, 624)]) == ["J1, J2: bodies collide"]
  expect report_for([(socket, 200, 500), (socket, 200, 625)]).is_empty()
}

test "turning a body clears a collision" {
  var layout = design_with([(socket, 200, 500), (socket, 200, 610)])
  layout.turn(0)
  layout.turn(0)
  expect report(layout).is_empty()
}

test "bodies at different depths can share an outline" {
  expect report_for([(socket, 200, 500), (power_header, 200, 500)]).is_empty()
  expect report_for([(power_header, 200, 500), (power_header, 289, 500)])
    == ["P1, P2: bodies collide"]
}

// Adds a part that's wired by hand, with a body that's 30 mm square.
fn add_wired(edit layout: Design, hole: Length, near: Length, far: Length, y: Position) {
  body = Body { width: 300, height: 300, near, far }
  layout.add_type(PartType { name: "Wired", prefix: "W", hole, body, is_on_board: false })
  layout.add(:part(Part { part_type: layout.part_types.size - 1 }), 200, y)
}

test "a deep body clears a shallow one, but its shaft may not" {
  var layout = Design.new()
  add_wired(edit layout, 0, 0, 40, 500)
  add_wired(edit layout, 60, 40, 80, 680)
  expect report(layout).is_empty()
  layout.move_to(1, 200, 679)
  expect report(layout) == ["W1, W2: bodies collide"]
}

test "a knob needs the larger of two finger rooms" {
  // The radii are 6 and 11 mm, and the large knob asks for 6 mm.
  expect report_for([(small_knob, 200, 300), (large_knob, 200, 530)]).is_empty()
  expect report_for([(small_knob, 200, 300), (large_knob, 200, 529)])
    == ["RV1, RV2: cramped for fingers"]
  expect report_for([(small_knob, 200, 300), (large_knob, 200, 469)])
    == ["RV1, RV2: collide in front"]
}

test "a plug cramps a knob that its socket's nut wouldn't" {
  expect report_for([(socket, 100, 500), (small_knob, 260, 500)]).is_empty()
  expect report_for([(socket, 100, 500), (small_knob, 259, 500)])
    == ["J1, RV1: cramped for fingers"]
}

test "sockets need room for both their plugs" {
  expect report_for([(socket, 100, 500), (socket, 200, 500)]).is_empty()
  expect report_for([(socket, 100, 500), (socket, 199, 500)]) == ["J1, J2: collide in front"]
}

test "a label that clears the nut is still hidden by the plug" {
  expect report_for([(socket, 200, 500), (out_label, 200, 437)]).is_empty()
  expect report_for([(socket, 200, 500), (out_label, 200, 438)]) == ["J1, T1: plug hides label"]
  expect report_for([(out_label, 200, 500), (socket, 200, 500)]) == ["T1, J1: plug hides label"]
}

test "a label can be where fingers go, but not under a knob or another label" {
  expect report_for([(small_knob, 200, 500), (out_label, 200, 573)]).is_empty()
  expect report_for([(small_knob, 200, 500), (out_label, 200, 572)])
    == ["RV1, T1: part covers label"]
  expect report_for([(out_label, 200, 500), (led, 200, 500)]) == ["T1, D1: part covers label"]
  expect report_for([(out_label, 200, 500), (out_label, 259, 500)]) == ["T1, T2: labels overlap"]
  expect report_for([(out_label, 200, 500), (out_label, 260, 500)]).is_empty()
}

test "the rails, the screws and the edges are in the way" {
  expect report_for([(socket, 200, 138)]).is_empty()
  expect report_for([(socket, 200, 137)]) == ["J1: body hits a rail"]
  expect report_for([(socket, 200, 1118)]) == ["J1: body hits a rail"]
  expect report_for([(out_label, 132, 30)]) == ["T1: in the way of a screw"]
  expect report_for([(socket, 44, 500)]) == ["J1: body overhangs the edge"]
  expect report_for([(socket, 39, 500)]) == ["J1: stranded off the panel"]
}

test "a part on the board has to meet it" {
  var layout = design_with([(socket, 60, 500)])
  layout.set_panel(Panel { board_depth: 99 })
  expect report(layout) == ["J1: body runs into the board"]
  layout.set_panel(Panel { board_depth: 101 })
  expect report(layout) == ["J1: doesn't reach the board"]
  layout.set_panel(Panel { board_side_margin: each(61, 300) })
  expect report(layout) == ["J1: has no board under it"]
  layout.set_panel(Panel { board_end_margin: 89 })
  expect report(layout) == ["The board hits a rail"]
}

test "narrowing flags what it strands, and widening again clears it" {
  var layout = design_with([
    (socket, 100, 500),
    (socket, 300, 500),
    (out_label, 300, 400),
    (power_header, 310, 800),
  ])
  placed = positions(layout)
  layout.set_panel(Panel { width: 301 })
  expect report(layout) == ["J2", "T1", "P1"].map(name => "{name}: stranded off the panel")
  expect positions(layout) == placed
  layout.set_panel(Panel {})
  expect report(layout).is_empty()
}
