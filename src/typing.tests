// What tests type. A field is reached by its name, so adding one to a form breaks no test of
// another.
import ./design { Item, Part }
import ./form { Field, Form }
import ./forms
import ./panel { Panel }
import ./part { starter_types }

pub const right = "\x1b[C"
pub const down = "\x1b[B"
pub const back_tab = "\x1b[Z"
pub const ctrl_c = "\x03"
pub const clear = "\x15"

// The | is a pause, without which Esc and the next key would be Alt and that key.
pub const escape = "\x1b|"

// The runs of keys between the pauses.
pub fn bursts(typed: Str) -> List<Str> { typed.split('|').list() }

// Each n goes to one of the sample's three problems. Then l moves RV3 away from RV2, jj moves J4
// away from J3, and k lifts the label T6 clear of J3's plug. T6 is left as the current item.
pub const mend_sample = "nlnjjnk"

pub const panel_form = forms.for_panel(Panel {})
pub const type_form = forms.for_part_type(starter_types[0])

pub const part_form = forms.for_item(
  Item { name: "A1", x: 0, y: 0, kind: :part(Part { part_type: 0 }) },
  Panel {},
  :front,
)

// Goes to a field in a form that has just been opened.
pub fn tab_to(shown: Form, field: Field) -> Text { "\t".repeat(shown.row_of(field)) }

// Replaces the text of these fields, from the top down, in a form that has just been opened.
pub fn fill(shown: Form, answers: [(Field, Str)]) -> Text {
  var typed = "", row = 0
  for (field, text) in answers.sorted_by(((field, _)) => shown.row_of(field)) {
    typed.add("{"\t".repeat(shown.row_of(field) - row)}{clear}{text}")
    row = shown.row_of(field)
  }

  typed
}

// These three open a form, fill it in and press Enter. The last leaves the library open.
pub fn edit_panel(answers: [(Field, Str)]) -> Text { "p{fill(panel_form, answers)}\r" }
pub fn edit_part(answers: [(Field, Str)]) -> Text { "\r{fill(part_form, answers)}\r" }
pub fn edit_type(answers: [(Field, Str)]) -> Text { "ae{fill(type_form, answers)}\r" }

pub fn least_metal(text: Str) -> Text { edit_panel([(:least_metal, text)]) }
pub fn paint_allowance(text: Str) -> Text { edit_panel([(:paint_allowance, text)]) }
