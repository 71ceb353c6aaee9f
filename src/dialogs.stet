// The dialogs that open on top of the picture. While one is open, it gets all of the keys.
import extra/term_ui as ui
import extra/tui { Style }
import ./app { App, Editing, Subject }
import ./keys
import ./mm
import ./part { PartType }

pub fn show(edit app: App) {
  match app.dialog else return {
    :help => help(edit app)
    :confirming_export => export_question(edit app)
    :library => library(edit app)
    :editing(editing) => form_dialog(edit app, editing.subject)
  }
}

fn help(edit app: App) {
  ui.dialog("help", "Keys", width: :fixed(72), () => {
    for (pressed, effect) in keys.guide {
      ui.row(() => {
        ui.label(pressed, style: Style { bold: true }, width: :fixed(19))
        ui.label(effect)
      })
    }

    ui.text(
      "Tools act on the current item and the marked ones. Red means a problem on this side, and yellow one on the other. Dotted rings are plugs and finger room.",
      style: Style { dim: true },
    )
    if ui.is_pressed(:escape, help: "close")
        or ui.is_pressed(:char('?'))
        or ui.is_pressed(:char('q')) {
      app.close_dialog()
    }

    ui.key_help()
  })
}

fn export_question(edit app: App) {
  ui.dialog("export", "Export anyway?", () => {
    ui.text("This panel still has {app.editor.problems.size.with_noun("problem", "problems")}.")
    if ui.is_pressed(:char('y'), help: "export") {
      app.wants_export = true
      app.close_dialog()
    }

    if ui.is_pressed(:char('n'), help: "go back") or ui.is_pressed(:escape) { app.close_dialog() }
    ui.key_help()
  })
}

const library_columns = [
  ui.TableColumn { title: "Type", width: :fill },
  ui.TableColumn { title: "Hole", width: :fixed(5), align: :right },
  ui.TableColumn { title: "Knob", width: :fixed(5), align: :right },
  ui.TableColumn { title: "Plug", width: :fixed(5), align: :right },
  ui.TableColumn { title: "Body", width: :fixed(13), align: :right },
  ui.TableColumn { title: "Depth", width: :fixed(13), align: :right },
]

fn diameter_text(tenths: Int) -> Text {
  if tenths == 0 { "-" } else { mm.text(tenths) }
}

fn library_cell(part_type: PartType, column: Size) -> Text {
  body = part_type.body
  match column {
    0 => part_type.name
    1 => diameter_text(part_type.hole)
    2 => diameter_text(part_type.knob)
    3 => diameter_text(part_type.plug)
    4 => "{mm.text(body.width)} × {mm.text(body.height)}"
    else => "{mm.text(body.near)} to {mm.text(body.far)}"
  }
}

fn library(edit app: App) {
  ui.dialog("library", "Parts", width: :fixed(72), () => {
    part_types = app.editor.layout.part_types
    app.library_row = ui.table_list(
      "types",
      library_columns,
      part_types.size,
      app.library_row,
      height: :fixed(12),
      (row, column) => {
        ui.label(library_cell(part_types[row], column), align: library_columns[column].align)
      },
    )
    ui.label(app.notice, style: ui.theme().error)

    if not part_types.is_empty() {
      if ui.is_pressed(:enter, help: "place") { app.place_part() }
      if ui.is_pressed(:char('e'), help: "edit") { app.open_form(:part_type(app.library_row)) }
      if ui.is_pressed(:char('x'), help: "delete") { app.remove_part_type() }
    }

    if ui.is_pressed(:char('n'), help: "new, like this one") { app.open_form(:new_part_type) }
    if ui.is_pressed(:escape, help: "close") { app.close_dialog() }
    ui.key_help()
  })
}

fn form_title(app: App, subject: Subject) -> Text {
  match subject {
    :panel => "Panel, rails and board (mm)"
    :new_label => "New label (mm)"
    :item(at) => "{app.editor.layout.items[at].name}, from the {app.side.name} (mm)"
    :new_part_type => "New part type (mm, 0 for none)"
    :part_type(_) => "Part type (mm, 0 for none)"
  }
}

// Returns true if Enter was pressed in a text field.
fn form_fields(edit editing: Editing) -> Bool {
  var is_submitted = false
  for edit entry in editing.form.entries {
    ui.row(() => {
      ui.label(
        entry.field.title,
        style: Style { bold: ui.has_focus(entry.field.name) },
        width: :fixed(24),
      )
      match edit entry.value {
        :typed(text) => if ui.text_input(entry.field.name, edit text) { is_submitted = true }
        :checked(is_checked) => ui.checkbox(entry.field.name, "", edit is_checked)
      }
    })
  }

  if editing.subject.is_part_type() {
    ui.label("Offsets are as seen from the front, in both views.")
  }

  ui.text(editing.complaint, style: ui.theme().error)
  is_submitted
}

fn form_dialog(edit app: App, subject: Subject) {
  ui.dialog("form", form_title(app, subject), width: :fixed(66), () => {
    is_submitted = edit app.dialog is some(:editing(editing)) and form_fields(edit editing)
    if (ui.is_pressed(:enter) or is_submitted) and app.submit_form() is some(wrong) {
      ui.focus(wrong.name)
    }

    if ui.is_pressed(:escape) { app.close_dialog() }
    ui.label("↑↓ field  Ctrl-U clear  Space tick  Enter accept  Esc cancel", style: Style {
      dim: true,
    })
  })
}
