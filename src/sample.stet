// An oscillator's panel that looks fine from the front, and has three mistakes to find.
import ./checks
import ./design { Design, Kind, Label, Part }
import ./mm { Position }
import ./panel
import ./part { Name }

fn add_part(edit layout: Design, type_name: Str, x: Position, y: Position) {
  part_type = layout.part_types.find_where(starter => starter.name == type_name)
    else panic("the sample only uses starter types")
  layout.add(:part(Part { part_type }), x, y)
}

fn add_label(edit layout: Design, text: Name, x: Position, y: Position) {
  layout.add(Kind.label(Label { text }), x, y)
}

pub fn oscillator() -> Design {
  var layout = Design.new()
  layout.set_panel(panel.Panel { width: 505 })
  add_part(edit layout, "Large knob", 252, 290)
  add_part(edit layout, "Small knob", 130, 580)
  add_part(edit layout, "Small knob", 290, 580)  // Too close to the last for fingers.
  add_part(edit layout, "LED", 420, 160)
  add_part(edit layout, "Socket", 100, 850)
  add_part(edit layout, "Socket", 252, 850)
  add_part(edit layout, "Socket", 404, 960)
  add_part(edit layout, "Socket", 404, 1070)  // Its body hits that of the last.
  add_part(edit layout, "Power header", 100, 1000)
  add_label(edit layout, "TUNE", 252, 140)
  add_label(edit layout, "FINE", 130, 470)
  add_label(edit layout, "FM", 290, 470)
  add_label(edit layout, "V/OCT", 100, 770)
  add_label(edit layout, "FM", 252, 770)
  add_label(edit layout, "OUT", 404, 902)  // Clear of the nut, but not of the plug.
  layout
}

test "the sample has its three mistakes" {
  layout = oscillator()
  expect checks.find_problems(layout).map(problem => problem.describe(layout))
    == ["RV2, RV3: cramped for fingers", "J3, J4: bodies collide", "J3, T6: plug hides label"]
}
