import ./design { Design, Kind, Part }
import ./footprint { footprint_of }
import ./pieces { big_socket, design_with, light_pipe, positions, small_knob, socket }
import ./panel { Panel }
import ./part { starter_types }
import ./sample
import ./sessions { after, empty_after, render, sample_after }
import ./typing {
  back_tab, clear, down, edit_panel, edit_part, edit_type, escape, fill, least_metal, mend_sample,
  paint_allowance, panel_form, right, tab_to, type_form,
}

test "the width steps by HP" {
  expect empty_after("").screen.contains("40.3 × 128.5 mm, 8 HP")
  expect empty_after("[[[]").screen.contains("30.1 × 128.5 mm, 6 HP")
}

test "there's no width under 1 HP" {
  narrowest = empty_after("[".repeat(7)).screen
  expect narrowest.contains("4.7 × 128.5 mm, 1 HP") and not narrowest.contains("no standard width")
  refused = empty_after("[".repeat(8)).screen
  expect refused.contains("4.7 × 128.5 mm, 1 HP")
  expect refused.contains("There's no standard width beyond this one.")
}

test "the zoom goes from 1 to 16 times, and = is the same as +" {
  expect sample_after("+++++").screen.lines()[0].contains("zoom 16×")
  expect sample_after("+++++-----").screen.lines()[0].contains("zoom 1×")
  expect sample_after("=").screen == sample_after("+").screen
    and sample_after("=").screen.contains("zoom 2×")
}

test "the view from the side needs 70 columns" {
  columns = each(69, 70)
  expect after(sample.oscillator(), "f", columns).screen.contains("side") == (columns == 70)
}

test "a width that's typed is given the HP that it fits in" {
  setting = edit_panel([(:width, "30.2")])
  expect empty_after(setting).screen.contains("30.2 × 128.5 mm, 6 HP")
  expect empty_after("{setting}[").screen.contains("25.1 × 128.5 mm, 5 HP")
  expect empty_after("{setting}]").screen.contains("35.2 × 128.5 mm, 7 HP")
}

test "the problems of both sides are listed, whichever is in view" {
  shown = sample_after(each("", "f")).screen
  expect shown.contains("front RV2, RV3: cramped for fingers")
  expect shown.contains("rear  J3, J4: bodies collide")
  expect shown.contains("front J3, T6: plug hides label")
}

test "the list gives positions from the side that's in view" {
  expect sample_after("").screen.contains("RV2   Small knob       13.0   58.0")
  expect sample_after("f").screen.contains("RV2   Small knob       37.5   58.0")
  expect sample_after("f\t{right}o").screen
    .contains("RV2  front x 12.0  rear x 38.5  y 58.0  turned 90°")
}

test "the sample can be mended" {
  expect sample_after(mend_sample).screen.contains("0 problems")
}

// The last line of the sample's screen.
fn notice_after(typed: Str) -> Text { sample_after(typed).screen.lines()[23] }

test "n and N go on from a problem that has been mended" {
  expect notice_after("nn") == "J3, J4: bodies collide"
  expect not sample_after("nnjj").screen.contains("bodies collide")
  expect notice_after("nnjjN") == "RV2, RV3: cramped for fingers"
  expect sample_after("nnjj").screen.contains(" REAR ")
    and sample_after("nnjjN").screen.contains(" FRONT ")
  expect notice_after("nnjjn") == "J3, T6: plug hides label"
  expect notice_after("nnjjnn") == "RV2, RV3: cramped for fingers"
  expect notice_after("{mend_sample}n") == "There are no problems."
}

test "a tool that has too few items says so, and leaves nothing to undo or redo" {
  (typed, notice) = each(
    ("c", "Mark items with Space, then Tab to the one to line them up with."),
    ("c \tC", "Mark three or more items with Space to space them evenly."),
    ("c \tCu", "There's nothing to undo."),
    ("c \tCuU", "There's nothing to redo."),
  )
  expect notice_after(typed) == notice
  expect sample_after(typed).layout == sample.oscillator()
}

test "the Delete key is the same as x" {
  expect sample_after(each("x", "\x1b[3~")).layout.items == sample.oscillator().items[1..]
}

test "turning a label changes nothing" {
  expect sample_after("{back_tab}o").layout == sample.oscillator()
  expect notice_after("{back_tab}ou") == "There's nothing to undo."
}

test "the list scrolls to the current item" {
  expect not sample_after("").screen.contains(`T6    "OUT"`)
  expect sample_after(back_tab).screen.contains(`T6    "OUT"`)
}

test "narrowing flags a part, and leaves it where it was" {
  shown = sample_after("[[\t\t\t").screen
  expect shown.contains("D1: stranded off the panel")
    and shown.contains("D1  front x 42.0  rear x -1.7")
}

// Where three sockets are after these keys.
fn sockets_after(typed: Str) -> List<(Int, Int)> {
  layout = design_with([(socket, 100, 200), (socket, 150, 300), (socket, 320, 900)])
  positions(after(layout, typed).layout)
}

test sockets_after {
  "h"                          => [(90, 200), (150, 300), (320, 900)]
  "k"                          => [(100, 190), (150, 300), (320, 900)]
  "fh"                         => [(110, 200), (150, 300), (320, 900)]
  "huU"                        => [(90, 200), (150, 300), (320, 900)]
  " \tc"                       => [(150, 200), (150, 300), (320, 900)]
  " \tr"                       => [(100, 300), (150, 300), (320, 900)]
  " \t \tC"                    => [(100, 200), (150, 550), (320, 900)]
  " \t \tR"                    => [(100, 200), (210, 300), (320, 900)]
  " \tm"                       => [(176, 200), (226, 300), (320, 900)]
  " \t{escape}m"               => [(100, 200), (201, 300), (320, 900)]
  edit_panel([(:width, "20")]) => [(100, 200), (150, 300), (320, 900)]
}

test "the panel's own problem is listed, and isn't called clear" {
  shown = after(design_with([], Panel { board_end_margin: 89 }), "").screen
  expect shown.contains("rear  The board hits a rail") and not shown.contains("clear")
}

test "the help takes the keys until it's closed" {
  expect sample_after("?x").screen.contains("undo, redo")
  expect sample_after("?x{escape}").screen == sample_after("").screen
}

test "the help names what's exported" {
  expect sample_after("?").screen.contains("export drill.csv, board.csv and shop.svg")
}

test "a new part goes below the last, and a new label above its part" {
  shown = empty_after("a\ra{down}{down}\rtOUT\r").screen
  expect shown.contains("RV1   Small knob       20.1   64.2")
  expect shown.contains("J1    Socket           20.1   84.2")
  expect shown.contains(`T1    "OUT"            20.1   77.4`) and shown.contains("0 problems")
}

test "a new part goes in the middle if below the last is off the panel" {
  layout = after(design_with([(small_knob, 100, 1085)]), "a\ra\r").layout
  expect layout.items.map(item => item.name) == ["RV1", "RV2", "RV3"]
  expect positions(layout) == [(100, 1085), (100, 1285), (201, 642)]
}

test "a first label goes in the middle, and the next goes above it and turns to the front" {
  shown = empty_after("tA\rftB\r").screen
  expect shown.contains(`T1    "A"              20.1   64.2`)
  expect shown.contains(`T2    "B"              20.1   61.2`) and shown.contains(" FRONT ")
}

test "a position is typed from the side that's in view" {
  expect empty_after("a\rf{edit_part([(:x, "10"), (:y, "30.5")])}").screen
    .contains("front x 30.3  rear x 10.0  y 30.5")
}

test "the down arrow goes to the next field, and Shift-Tab goes back around" {
  row = panel_form.row_of(:least_metal)
  going = each(down.repeat(row), back_tab.repeat(panel_form.entries.size - row))
  expect empty_after("p{going}{clear}2\r").layout.panel == Panel { least_metal: 20 }
}

test "a wrong field gets the cursor, and Esc changes nothing" {
  // The Tab leaves the wrong field before the form is accepted.
  mistake = "p{fill(panel_form, [(:height, "tall")])}\t\r"
  expect empty_after(mistake).screen.contains("Panel height needs millimeters")
  expect empty_after("{mistake}{clear}100\r").screen.contains("40.3 × 100.0 mm")
  expect empty_after("{edit_panel([(:width, "20"), (:height, "tall")])}{escape}").screen
    == empty_after("").screen
  expect sample_after(edit_part([(:name, "J1")])).screen.contains("Name belongs to another item.")
}

test "Enter accepts a form from its checkbox too" {
  on_a_screw = "a\r{edit_part([(:x, "7.5"), (:y, "3")])}"
  expect empty_after(on_a_screw).screen.contains("in the way of a screw")
  shown = empty_after("{on_a_screw}p{tab_to(panel_form, :has_screws)} \r").screen
  expect not shown.contains("screw") and shown.contains("body hits a rail")
}

test "the least metal starts at 1 mm, may be 0, and is undone like any size" {
  expect empty_after("p").screen
    .lines()
    .any(row => row.contains("Least metal") and row.contains("1.0"))
  expect empty_after(least_metal("0")).layout.panel == Panel { least_metal: 0 }
  expect empty_after("{least_metal("0")}u").layout.panel.least_metal == 10
  expect empty_after(least_metal("-0.1")).screen.contains("Least metal has to be from 0.0")
}

test "holes that are too close are a problem in front, until the least metal allows them" {
  layout = design_with([(:part(light_pipe), 200, 500), (:part(light_pipe), 230, 500)])
  expect after(layout, "").screen.contains("front LP1, LP2: holes too close")
  expect after(layout, "fn").screen.contains(" FRONT ")
  expect after(layout, "e").screen.contains("Export anyway?")
  expect after(layout, least_metal("0")).screen.contains("0 problems")
  expect after(layout, "{least_metal("0")}u").screen.contains("LP1, LP2: holes too close")
}

test "narrowing flags a hole that's left too near the edge, and doesn't move it" {
  layout = design_with([(:part(light_pipe), 280, 500)])
  expect after(layout, each("", "[")).screen.contains("0 problems")
  shown = after(layout, "[[").screen
  expect shown.contains("30.1 × 128.5 mm") and shown.contains("LP1  front x 28.0")
  expect shown.contains("1 problem") and shown.contains("front LP1: hole too near the edge")
}

test "a hole that's too near a screw is listed in front" {
  layout = design_with([(:part(light_pipe), 75, 73)], Panel { rail_height: 0, least_metal: 20 })
  expect after(layout, "").screen.contains("front LP1: hole too near a screw")
}

test "the paint allowance starts at 0, may be up to 1 mm, and is undone like any size" {
  expect empty_after("p").screen
    .lines()
    .any(row => row.contains("Paint allowance") and row.contains("0.0"))
  (typed, tenths) = each(("0.1", 1), ("1.0", 10))
  setting = paint_allowance(typed)
  expect empty_after(setting).layout.panel == Panel { paint_allowance: tenths }
  expect empty_after("{setting}u").layout == Design.new()
  expect empty_after("{setting}uU").layout.panel.paint_allowance == tenths
  expect empty_after("{setting}{paint_allowance("0")}").layout == Design.new()
}

test "a bad paint allowance is refused, and the whole setup fits on 80 by 24 with the reason" {
  (typed, reason) = each(
    ("1.1", "has to be from 0.0 to 1.0."),
    ("-0.1", "has to be from 0.0 to 1.0."),
    ("0.15", "needs millimeters, with one decimal at most."),
    ("", "needs millimeters, with one decimal at most."),
  )
  shown = sample_after(paint_allowance(typed)).screen
  expect shown.contains("Paint allowance {reason}")
  for words in ["Panel, rails and board", "Panel width", "Eurorack screw holes", "Esc cancel"] {
    expect shown.contains(words)
  }

  expect sample_after(paint_allowance(typed)).layout == sample.oscillator()
}

test "a paint allowance that leaves too little metal is a problem, and exporting asks first" {
  layout = design_with([(:part(light_pipe), 200, 500), (:part(light_pipe), 240, 500)])
  expect after(layout, paint_allowance("0.2")).screen.contains("front LP1, LP2: holes too close")
  expect after(layout, "{paint_allowance("0.2")}e").screen.contains("Export anyway?")
  expect after(layout, "{paint_allowance("0.2")}u").screen.contains("0 problems")
}

test "the maker defines a part, and places it" {
  fader = fill(type_form, [(:name, "Fader"), (:prefix, "F"), (:body_width, "45")])
  shown = empty_after("an{fader}\r\r").screen
  expect shown.contains("F1    Fader") and shown.contains("F1: body overhangs the edge")
}

test "editing a type checks its parts again, and can be undone" {
  smaller_knobs = "{edit_type([(:knob, "11")])}{escape}"
  expect sample_after(smaller_knobs).screen.contains("2 problems")
  expect sample_after("{smaller_knobs}u").screen.contains("3 problems")
}

test "a type's form says that offsets are from the front, and fits on 80 by 24 with a complaint" {
  opening = "a\rfa{each("e", "n")}"
  expect empty_after(opening).screen.contains("Offsets are as seen from the front")
  shown = empty_after("{opening}{fill(type_form, [(:body_width, "0")])}\r").screen
  expect shown.contains("Offsets are as seen from the front")
  expect shown.contains("Body width has to be from 0.1 to 10000.0.")
  expect shown.contains("↑↓ field  Ctrl-U clear  Space tick  Enter accept  Esc cancel")
  expect shown.lines()[0].contains(" REAR ")
  for entry in type_form.entries { expect shown.contains("│ {entry.field.title}  ") }
}

test "an offset that's typed in the rear view is saved as typed, and goes to the left there" {
  layout = empty_after("a\rf{edit_type([(:offset_x, "10.0")])}").layout
  expect layout.part_types[0].body.offset_x == 100

  // From the rear, it's where a body with no offset would be if it were moved 10 mm to the left.
  moved = empty_after("a\rf{"h".repeat(10)}").layout
  expect footprint_of(layout, layout.items[0]).solids == footprint_of(moved, moved.items[0]).solids
}

// Grows as the middle of the last item's body or label goes right, as seen from the front.
fn across_after(typed: Str) -> Int {
  layout = empty_after(typed).layout
  shape = footprint_of(layout, layout.items[layout.items.size - 1])
  outline = shape.solids.first()?.outline else shape.center
  outline.left + outline.right
}

test "if a number moves something sideways, its form names the side from which it goes right" {
  set_time_limit(120s)
  opening = "a\r{each("", "f")}{each("\r", "tA", "tA\r\r", "tA\rf\r", "p", "ae", "an")}"

  // The second Enter places a part, if the form was a type's.
  usual = across_after("{opening}\r\r")
  for row in 0..max(type_form.entries.size, panel_form.entries.size) {
    // This is more than any x or offset starts at.
    moved = across_after("{opening}{"\t".repeat(row)}{clear}30\r\r") - usual
    if moved == 0 { continue }

    (right_side, wrong_side) = if moved > 0 { ("front", "rear") } else { ("rear", "front") }
    shown = empty_after(opening).screen
    expect shown.contains("from the {right_side}") and not shown.contains("from the {wrong_side}")
  }
}

test "only a type that's unused can be deleted, and an empty library can be refilled" {
  expect sample_after("ax").screen.contains("RV2 has this type")
  expect empty_after("axxxxxxxe\rn\r\r").screen.contains("RV1   Small knob 2")
}

test "the library edits or deletes the type that's selected, and no other" {
  at = each(0..starter_types.size)
  selecting = "a{down.repeat(at)}"
  var expected = copy starter_types
  expected[at].name = "Mine"
  expect empty_after("{selecting}e{clear}Mine\r").layout.part_types == expected
  _ = expected.remove(at)
  expect empty_after("{selecting}x").layout.part_types == expected
}

test "accepting an item's form as it is moves nothing, from either side" {
  expect sample_after("{each("", "f")}\t\r\r").layout == sample.oscillator()
}

test "every chosen part is turned, and a copy keeps its turn" {
  layout = after(design_with([(socket, 100, 200), (socket, 150, 300)]), "o \tod").layout
  expect layout.items.map(item => item.kind)
    == [2, 1, 2, 1].map(turns => Kind.part(Part { part_type: 2, turns }))
}

test "screws that don't fit are listed as a problem in front" {
  expect empty_after(edit_panel([(:width, "3")])).screen.contains("front The screw holes don't fit")
}

test "a plug on a screw is listed in front, and exporting asks first" {
  layout = design_with([(:part(big_socket), 75, each(140, 157))])
  expect after(layout, "").screen.contains("front J1: in the way of a screw")
  expect after(layout, "e").screen.contains("Export anyway?")
}

table Press   | keys: Str {
  add         | "a\r"
  library     | "a"
  label       | "tA\r"
  enter       | "\r"
  cancel      | "\x1b"
  tab         | "\t"
  mark        | " "
  down        | "\x1b[B"
  far         | "\x1510000"
  digit       | "1"
  delete      | "x"
  duplicate   | "d"
  new_or_next | "n"
  edit_type   | "e"
  panel       | "p"
  tools       | "cRmo"
  move        | "lj"
  narrow      | "[[[["
  flip        | "f+"
  undo        | "u"
  redo        | "U"
}

test "whatever is typed, undo leads back to the start" (
  presses: List<Press>,
  columns: u8,
  rows: u8,
) {
  set_time_limit(480s)
  var state = App.new(sample.oscillator()), session = ui.Session.new((columns / 2, rows / 4))
  for press in presses {
    session.send_keys(press.keys)
    _ = render(edit session, edit state)
  }

  while state.editor.undo() {}
  expect state.editor.layout.value == sample.oscillator()
}
