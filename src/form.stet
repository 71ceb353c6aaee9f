// A form holds what's been typed into a dialog's fields, and reads it as checked values.
import unicode
import ./mm { Extent, Length, Position }
import ./panel { PaintAllowance, Panel, Side, most_paint_allowance }
import ./part { Name }

pub table Field     | title: Str {
  name              | "Name"
  x                 | "X from the left"
  y                 | "Y from the top"
  text              | "Text"
  text_height       | "Text height"
  prefix            | "Prefix for names"
  hole              | "Hole diameter"
  knob              | "Knob or nut diameter"
  plug              | "Plug diameter"
  finger_room       | "Finger room"
  body_width        | "Body width"
  body_height       | "Body height"
  is_round          | "Body is round"
  offset_x          | "Body offset right"
  offset_y          | "Body offset down"
  near              | "Body starts at depth"
  far               | "Body ends at depth"
  is_soldered       | "Soldered to the board"
  width             | "Panel width"
  height            | "Panel height"
  rail_height       | "Rail height"
  rail_depth        | "Rail depth"
  board_side_margin | "Board side margin"
  board_end_margin  | "Board end margin"
  board_depth       | "Board starts at depth"
  board_thickness   | "Board thickness"
  least_metal       | "Least metal"
  paint_allowance   | "Paint allowance"
  has_screws        | "Eurorack screw holes"
}

pub type Value = typed(Text) | checked(Bool)
pub data Entry { field: Field, value: Value }
pub data Form { entries: List<Entry> }

// A field whose value can't be used, and why, as in "can't be blank".
pub data Invalid { field: Field, reason: Text }

pub fn Invalid.describe(self) -> Text { "{@field.title} {@reason}." }

pub fn words(field: Field, text: Str) -> Entry { Entry { field, value: :typed(text) } }
pub fn number(field: Field, tenths: Int) -> Entry { words(field, mm.text(tenths)) }

pub fn checkbox(field: Field, is_checked: Bool) -> Entry {
  Entry { field, value: :checked(is_checked) }
}

pub fn Form.row_of(self, field: Field) -> Size {
  @entries.find_where(entry => entry.field == field) else panic("the form has no {field}")
}

fn Form.value(self, field: Field) -> Value { @entries[@row_of(field)].value }

fn Form.typed(self, field: Field) -> Text {
  :typed(text) = @value(field) else panic("{field} is a checkbox")
  unicode.trim(text)
}

pub fn Form.is_checked(self, field: Field) -> Bool { @value(field) == :checked(true) }

pub fn Form.name(self, field: Field) -> Name {
  Name.of(@typed(field)) else fail Invalid { field, reason: "can't be blank" }
}

fn Form.tenths(self, field: Field) -> Int {
  mm.read(@typed(field))
    else fail Invalid { field, reason: "needs millimeters, with one decimal at most" }
}

fn out_of_range(field: Field, least: Int, most: Int = mm.limit) -> Invalid {
  Invalid { field, reason: "has to be from {mm.text(least)} to {mm.text(most)}" }
}

pub fn Form.position(self, field: Field) -> Position {
  Position.of(@tenths(field)) else fail out_of_range(field, -mm.limit)
}

// Reads an x that's measured from `side`, and returns it as seen from the front.
pub fn Form.front_x(self, field: Field, panel: Panel, side: Side) -> Position {
  typed = @tenths(field)

  // Mirroring a huge number could overflow, so it's tested first, against the limits on its side.
  (one_end, other_end) = (panel.x_from(side, -mm.limit), panel.x_from(side, mm.limit))
  if not (min(one_end, other_end) <= typed <= max(one_end, other_end)) {
    fail Invalid { field, reason: "is too far from the panel" }
  }

  panel.x_from(side, typed)
}

pub fn Form.length(self, field: Field) -> Length {
  Length.of(@tenths(field)) else fail out_of_range(field, 0)
}

pub fn Form.extent(self, field: Field) -> Extent {
  Extent.of(@tenths(field)) else fail out_of_range(field, 1)
}

pub fn Form.paint_allowance(self, field: Field) -> PaintAllowance {
  PaintAllowance.of(@tenths(field)) else fail out_of_range(field, 0, most_paint_allowance)
}
