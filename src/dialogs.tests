import ./design { Design }
import ./footprint { footprint_of }
import ./panel { Panel }
import ./part { starter_types }
import ./pieces { design_with, positions, small_knob }
import ./sample
import ./sessions { after, empty_after, sample_after }
import ./typing {
  back_tab, clear, down, edit_panel, edit_part, edit_type, escape, fill, least_metal,
  paint_allowance, panel_form, tab_to, type_form,
}

test "the help takes the keys until it's closed" {
  expect sample_after("?x").screen.contains("undo, redo")
  expect sample_after("?x{escape}").screen == sample_after("").screen
}

test "the help names what's exported" {
  expect sample_after("?").screen.contains("export drill.csv, board.csv and shop.svg")
}

test "a new part goes below the last, and a new label above its part" {
  shown = empty_after("a\ra{down}{down}\rtOUT\r").screen
  expect shown.contains("RV1   Small knob       20.1   64.2")
  expect shown.contains("J1    Socket           20.1   84.2")
  expect shown.contains(`T1    "OUT"            20.1   77.4`) and shown.contains("0 problems")
}

test "a new part goes in the middle if below the last is off the panel" {
  layout = after(design_with([(small_knob, 100, 1085)]), "a\ra\r").layout
  expect layout.items.map(item => item.name) == ["RV1", "RV2", "RV3"]
  expect positions(layout) == [(100, 1085), (100, 1285), (201, 642)]
}

test "a first label goes in the middle, and the next goes above it and turns to the front" {
  shown = empty_after("tA\rftB\r").screen
  expect shown.contains(`T1    "A"              20.1   64.2`)
  expect shown.contains(`T2    "B"              20.1   61.2`) and shown.contains(" FRONT ")
}

test "the maker defines a part, and places it" {
  fader = fill(type_form, [(:name, "Fader"), (:prefix, "F"), (:body_width, "45")])
  shown = empty_after("an{fader}\r\r").screen
  expect shown.contains("F1    Fader") and shown.contains("F1: body overhangs the edge")
}

test "only a type that's unused can be deleted, and an empty library can be refilled" {
  expect sample_after("ax").screen.contains("RV2 has this type")
  expect empty_after("axxxxxxxe\rn\r\r").screen.contains("RV1   Small knob 2")
}

test "the library edits or deletes the type that's selected, and no other" {
  at = each(0..starter_types.size)
  selecting = "a{down.repeat(at)}"
  var expected = copy starter_types
  expected[at].name = "Mine"
  expect empty_after("{selecting}e{clear}Mine\r").layout.part_types == expected
  _ = expected.remove(at)
  expect empty_after("{selecting}x").layout.part_types == expected
}

test "editing a type checks its parts again, and can be undone" {
  smaller_knobs = "{edit_type([(:knob, "11")])}{escape}"
  expect sample_after(smaller_knobs).screen.contains("2 problems")
  expect sample_after("{smaller_knobs}u").screen.contains("3 problems")
}

test "a position is typed from the side that's in view" {
  expect empty_after("a\rf{edit_part([(:x, "10"), (:y, "30.5")])}").screen
    .contains("front x 30.3  rear x 10.0  y 30.5")
}

test "accepting an item's form as it is moves nothing, from either side" {
  expect sample_after("{each("", "f")}\t\r\r").layout == sample.oscillator()
}

test "the down arrow goes to the next field, and Shift-Tab goes back around" {
  row = panel_form.row_of(:least_metal)
  going = each(down.repeat(row), back_tab.repeat(panel_form.entries.size - row))
  expect empty_after("p{going}{clear}2\r").layout.panel == Panel { least_metal: 20 }
}

test "a wrong field gets the cursor, and Esc changes nothing" {
  // The Tab leaves the wrong field before the form is accepted.
  mistake = "p{fill(panel_form, [(:height, "tall")])}\t\r"
  expect empty_after(mistake).screen.contains("Panel height needs millimeters")
  expect empty_after("{mistake}{clear}100\r").screen.contains("40.3 × 100.0 mm")
  expect empty_after("{edit_panel([(:width, "20"), (:height, "tall")])}{escape}").screen
    == empty_after("").screen
  expect sample_after(edit_part([(:name, "J1")])).screen.contains("Name belongs to another item.")
}

test "Enter accepts a form from its checkbox too" {
  on_a_screw = "a\r{edit_part([(:x, "7.5"), (:y, "3")])}"
  expect empty_after(on_a_screw).screen.contains("in the way of a screw")
  shown = empty_after("{on_a_screw}p{tab_to(panel_form, :has_screws)} \r").screen
  expect not shown.contains("screw") and shown.contains("body hits a rail")
}

test "the least metal starts at 1 mm, may be 0, and is undone like any size" {
  expect empty_after("p").screen
    .lines()
    .any(row => row.contains("Least metal") and row.contains("1.0"))
  expect empty_after(least_metal("0")).layout.panel == Panel { least_metal: 0 }
  expect empty_after("{least_metal("0")}u").layout.panel.least_metal == 10
  expect empty_after(least_metal("-0.1")).screen.contains("Least metal has to be from 0.0")
}

test "the paint allowance starts at 0, may be up to 1 mm, and is undone like any size" {
  expect empty_after("p").screen
    .lines()
    .any(row => row.contains("Paint allowance") and row.contains("0.0"))
  (typed, tenths) = each(("0.1", 1), ("1.0", 10))
  setting = paint_allowance(typed)
  expect empty_after(setting).layout.panel == Panel { paint_allowance: tenths }
  expect empty_after("{setting}u").layout == Design.new()
  expect empty_after("{setting}uU").layout.panel.paint_allowance == tenths
  expect empty_after("{setting}{paint_allowance("0")}").layout == Design.new()
}

test "a bad paint allowance is refused, and the whole setup fits on 80 by 24 with the reason" {
  (typed, reason) = each(
    ("1.1", "has to be from 0.0 to 1.0."),
    ("-0.1", "has to be from 0.0 to 1.0."),
    ("0.15", "needs millimeters, with one decimal at most."),
    ("", "needs millimeters, with one decimal at most."),
  )
  shown = sample_after(paint_allowance(typed)).screen
  expect shown.contains("Paint allowance {reason}")
  for words in ["Panel, rails and board", "Panel width", "Eurorack screw holes", "Esc cancel"] {
    expect shown.contains(words)
  }

  expect sample_after(paint_allowance(typed)).layout == sample.oscillator()
}

test "a type's form says that offsets are from the front, and fits on 80 by 24 with a complaint" {
  opening = "a\rfa{each("e", "n")}"
  expect empty_after(opening).screen.contains("Offsets are as seen from the front")
  shown = empty_after("{opening}{fill(type_form, [(:body_width, "0")])}\r").screen
  expect shown.contains("Offsets are as seen from the front")
  expect shown.contains("Body width has to be from 0.1 to 10000.0.")
  expect shown.contains("↑↓ field  Ctrl-U clear  Space tick  Enter accept  Esc cancel")
  expect shown.lines()[0].contains(" REAR ")
  for entry in type_form.entries { expect shown.contains("│ {entry.field.title}  ") }
}

test "an offset that's typed in the rear view is saved as typed, and goes to the left there" {
  layout = empty_after("a\rf{edit_type([(:offset_x, "10.0")])}").layout
  expect layout.part_types[0].body.offset_x == 100

  // From the rear, it's where a body with no offset would be if it were moved 10 mm to the left.
  moved = empty_after("a\rf{"h".repeat(10)}").layout
  (offset, plain) = (footprint_of(layout, layout.items[0]), footprint_of(moved, moved.items[0]))
  expect offset.body == plain.body and offset.shaft == plain.shaft
}

// Grows as the middle of the last item's body or label goes right, as seen from the front.
fn across_after(typed: Str) -> Int {
  layout = empty_after(typed).layout
  footprint = footprint_of(layout, layout.items[layout.items.size - 1])
  outline = footprint.body?.outline else footprint.center
  outline.left + outline.right
}

test "if a number moves something sideways, its form names the side from which it goes right" {
  set_time_limit(120s)
  opening = "a\r{each("", "f")}{each("\r", "tA", "tA\r\r", "tA\rf\r", "p", "ae", "an")}"

  // The second Enter places a part, if the form was a type's.
  usual = across_after("{opening}\r\r")
  for row in 0..max(type_form.entries.size, panel_form.entries.size) {
    // This is more than any x or offset starts at.
    moved = across_after("{opening}{"\t".repeat(row)}{clear}30\r\r") - usual
    if moved == 0 { continue }

    (right_side, wrong_side) = if moved > 0 { ("front", "rear") } else { ("rear", "front") }
    shown = empty_after(opening).screen
    expect shown.contains("from the {right_side}") and not shown.contains("from the {wrong_side}")
  }
}
