// The dialogs that open on top of the drawing. While one is open, it gets all of the keys.
import extra/term_ui as ui
import extra/tui { Style }
import ./app { App }
import ./keys

pub fn show(edit state: App) {
  match state.dialog else return {
    :help => help(edit state)
  }
}

fn help(edit state: App) {
  ui.dialog("help", "Keys", width: :fixed(72), () => {
    for (pressed, effect) in keys.guide {
      ui.row(() => {
        ui.label(pressed, style: Style { bold: true }, width: :fixed(19))
        ui.label(effect)
      })
    }

    ui.text(
      "Tools act on the current item and the marked ones. Red means a problem on this side, and yellow one on the other. Dotted rings are plugs and finger room.",
      style: Style { dim: true },
    )
    if ui.is_pressed(:escape, help: "close")
        or ui.is_pressed(:char('?'))
        or ui.is_pressed(:char('q')) {
      state.dialog = none
    }

    ui.key_help()
  })
}
