import ./design { Kind, Part }
import ./pieces { big_socket, design_with, light_pipe, positions, socket }
import ./panel { Panel }
import ./sample
import ./sessions { after, empty_after, render, sample_after }
import ./typing { back_tab, edit_panel, escape, least_metal, mend_sample, paint_allowance, right }

test "the width steps by HP" {
  expect empty_after("").screen.contains("40.3 × 128.5 mm, 8 HP")
  expect empty_after("[[[]").screen.contains("30.1 × 128.5 mm, 6 HP")
}

test "there's no width under 1 HP" {
  narrowest = empty_after("[".repeat(7)).screen
  expect narrowest.contains("4.7 × 128.5 mm, 1 HP") and not narrowest.contains("no standard width")
  refused = empty_after("[".repeat(8)).screen
  expect refused.contains("4.7 × 128.5 mm, 1 HP")
  expect refused.contains("There's no standard width beyond this one.")
}

test "the zoom goes from 1 to 16 times, and = is the same as +" {
  expect sample_after("+++++").screen.lines()[0].contains("zoom 16×")
  expect sample_after("+++++-----").screen.lines()[0].contains("zoom 1×")
  expect sample_after("=").screen == sample_after("+").screen
    and sample_after("=").screen.contains("zoom 2×")
}

test "the view from the side needs 70 columns" {
  columns = each(69, 70)
  expect after(sample.oscillator(), "f", columns).screen.contains("side") == (columns == 70)
}

test "a width that's typed is given the HP that it fits in" {
  setting = edit_panel([(:width, "30.2")])
  expect empty_after(setting).screen.contains("30.2 × 128.5 mm, 6 HP")
  expect empty_after("{setting}[").screen.contains("25.1 × 128.5 mm, 5 HP")
  expect empty_after("{setting}]").screen.contains("35.2 × 128.5 mm, 7 HP")
}

test "the problems of both sides are listed, whichever is in view" {
  shown = sample_after(each("", "f")).screen
  expect shown.contains("front RV2, RV3: cramped for fingers")
  expect shown.contains("rear  J3, J4: bodies collide")
  expect shown.contains("front J3, T6: plug hides label")
}

test "the list gives positions from the side that's in view" {
  expect sample_after("").screen.contains("RV2   Small knob       13.0   58.0")
  expect sample_after("f").screen.contains("RV2   Small knob       37.5   58.0")
  expect sample_after("f\t{right}o").screen
    .contains("RV2  front x 12.0  rear x 38.5  y 58.0  turned 90°")
}

test "the sample can be mended" {
  expect sample_after(mend_sample).screen.contains("0 problems")
}

// The last line of the sample's screen.
fn notice_after(typed: Str) -> Text { sample_after(typed).screen.lines()[23] }

test "n and N go on from a problem that has been mended" {
  expect notice_after("nn") == "J3, J4: bodies collide"
  expect not sample_after("nnjj").screen.contains("bodies collide")
  expect notice_after("nnjjN") == "RV2, RV3: cramped for fingers"
  expect sample_after("nnjj").screen.contains(" REAR ")
    and sample_after("nnjjN").screen.contains(" FRONT ")
  expect notice_after("nnjjn") == "J3, T6: plug hides label"
  expect notice_after("nnjjnn") == "RV2, RV3: cramped for fingers"
  expect notice_after("{mend_sample}n") == "There are no problems."
}

test "a tool that has too few items says so, and leaves nothing to undo or redo" {
  (typed, notice) = each(
    ("c", "Mark items with Space, then Tab to the one to line them up with."),
    ("c \tC", "Mark three or more items with Space to space them evenly."),
    ("c \tCu", "There's nothing to undo."),
    ("c \tCuU", "There's nothing to redo."),
  )
  expect notice_after(typed) == notice
  expect sample_after(typed).layout == sample.oscillator()
}

test "the Delete key is the same as x" {
  expect sample_after(each("x", "\x1b[3~")).layout.items == sample.oscillator().items[1..]
}

test "turning a label changes nothing" {
  expect sample_after("{back_tab}o").layout == sample.oscillator()
  expect notice_after("{back_tab}ou") == "There's nothing to undo."
}

test "the list scrolls to the current item" {
  expect not sample_after("").screen.contains(`T6    "OUT"`)
  expect sample_after(back_tab).screen.contains(`T6    "OUT"`)
}

test "narrowing flags a part, and leaves it where it was" {
  shown = sample_after("[[\t\t\t").screen
  expect shown.contains("D1: stranded off the panel")
    and shown.contains("D1  front x 42.0  rear x -1.7")
}

// Where three sockets are after these keys.
fn sockets_after(typed: Str) -> List<(Int, Int)> {
  layout = design_with([(socket, 100, 200), (socket, 150, 300), (socket, 320, 900)])
  positions(after(layout, typed).layout)
}

test sockets_after {
  "h"                          => [(90, 200), (150, 300), (320, 900)]
  "k"                          => [(100, 190), (150, 300), (320, 900)]
  "fh"                         => [(110, 200), (150, 300), (320, 900)]
  "huU"                        => [(90, 200), (150, 300), (320, 900)]
  " \tc"                       => [(150, 200), (150, 300), (320, 900)]
  " \tr"                       => [(100, 300), (150, 300), (320, 900)]
  " \t \tC"                    => [(100, 200), (150, 550), (320, 900)]
  " \t \tR"                    => [(100, 200), (210, 300), (320, 900)]
  " \tm"                       => [(176, 200), (226, 300), (320, 900)]
  " \t{escape}m"               => [(100, 200), (201, 300), (320, 900)]
  edit_panel([(:width, "20")]) => [(100, 200), (150, 300), (320, 900)]
}

test "the panel's own problem is listed, and isn't called clear" {
  shown = after(design_with([], Panel { board_end_margin: 89 }), "").screen
  expect shown.contains("rear  The board hits a rail") and not shown.contains("clear")
}

test "holes that are too close are a problem in front, until the least metal allows them" {
  layout = design_with([(:part(light_pipe), 200, 500), (:part(light_pipe), 230, 500)])
  expect after(layout, "").screen.contains("front LP1, LP2: holes too close")
  expect after(layout, "fn").screen.contains(" FRONT ")
  expect after(layout, "e").screen.contains("Export anyway?")
  expect after(layout, least_metal("0")).screen.contains("0 problems")
  expect after(layout, "{least_metal("0")}u").screen.contains("LP1, LP2: holes too close")
}

test "narrowing flags a hole that's left too near the edge, and doesn't move it" {
  layout = design_with([(:part(light_pipe), 280, 500)])
  expect after(layout, each("", "[")).screen.contains("0 problems")
  shown = after(layout, "[[").screen
  expect shown.contains("30.1 × 128.5 mm") and shown.contains("LP1  front x 28.0")
  expect shown.contains("1 problem") and shown.contains("front LP1: hole too near the edge")
}

test "a hole that's too near a screw is listed in front" {
  layout = design_with([(:part(light_pipe), 75, 73)], Panel { rail_height: 0, least_metal: 20 })
  expect after(layout, "").screen.contains("front LP1: hole too near a screw")
}

test "a paint allowance that leaves too little metal is a problem, and exporting asks first" {
  layout = design_with([(:part(light_pipe), 200, 500), (:part(light_pipe), 240, 500)])
  expect after(layout, paint_allowance("0.2")).screen.contains("front LP1, LP2: holes too close")
  expect after(layout, "{paint_allowance("0.2")}e").screen.contains("Export anyway?")
  expect after(layout, "{paint_allowance("0.2")}u").screen.contains("0 problems")
}

test "every chosen part is turned, and a copy keeps its turn" {
  layout = after(design_with([(socket, 100, 200), (socket, 150, 300)]), "o \tod").layout
  expect layout.items.map(item => item.kind)
    == [2, 1, 2, 1].map(turns => Kind.part(Part { part_type: 2, turns }))
}

test "screws that don't fit are listed as a problem in front" {
  expect empty_after(edit_panel([(:width, "3")])).screen.contains("front The screw holes don't fit")
}

test "a plug on a screw is listed in front, and exporting asks first" {
  layout = design_with([(:part(big_socket), 75, each(140, 157))])
  expect after(layout, "").screen.contains("front J1: in the way of a screw")
  expect after(layout, "e").screen.contains("Export anyway?")
}

table Press   | keys: Str {
  add         | "a\r"
  library     | "a"
  label       | "tA\r"
  enter       | "\r"
  cancel      | "\x1b"
  tab         | "\t"
  mark        | " "
  down        | "\x1b[B"
  far         | "\x1510000"
  digit       | "1"
  delete      | "x"
  duplicate   | "d"
  new_or_next | "n"
  edit_type   | "e"
  panel       | "p"
  tools       | "cRmo"
  move        | "lj"
  narrow      | "[[[["
  flip        | "f+"
  undo        | "u"
  redo        | "U"
}

test "whatever is typed, undo leads back to the start" (
  presses: List<Press>,
  columns: u8,
  rows: u8,
) {
  set_time_limit(480s)
  var app = App.new(sample.oscillator()), session = ui.Session.new((columns / 2, rows / 4))
  for press in presses {
    session.send_keys(press.keys)
    _ = render(edit session, edit app)
  }

  while app.editor.undo() {}
  expect app.editor.layout.value == sample.oscillator()
}
