// Runs the view with no terminal and no files.
import extra/term_ui as ui
import ./app { App }
import ./design { Design }
import ./sample
import ./typing
import ./view

// The text on the screen, and the design behind it.
pub data Outcome { screen: Text, layout: Design }

pub fn render(edit session: ui.Session, edit app: App) -> Text {
  session
    .render((edit provider) => with ui.View = edit provider {
      view.show(edit app, view.Warnings {})
    })
    .text()
}

pub fn after(layout: Design, typed: Str, columns: Size = 80) -> Outcome {
  var app = App.new(layout), session = ui.Session.new((columns, 24))
  for burst in typing.bursts(typed) { session.send_keys(burst) }
  screen = render(edit session, edit app)
  Outcome { screen, layout: app.editor.layout.value }
}

pub fn sample_after(typed: Str) -> Outcome { after(sample.oscillator(), typed) }
pub fn empty_after(typed: Str) -> Outcome { after(Design.new(), typed) }
