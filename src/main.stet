// drafter FOLDER
//
// Drafts the panel of one synthesizer module. The design is saved in FOLDER as it changes.
import cli
import io
import json
import screen_io { ScreenIo }
import system { Setting }
import terminal
import extra/term_ui as ui
import ./alt_escape
import ./app { App }
import ./design { Design }
import ./exporting { Exports }
import ./folder { Saved }
import ./sample
import ./view

// Drafts a synthesizer panel, and keeps it in FOLDER.
data Options {
  folder: cli.File,
  sample: Bool,  // start a new folder with a sample oscillator
}

Options is cli.Cli { folder as "FOLDER" }

const screen_options = ui.Options { uses_mouse: false }

// How long the program has to finish after a signal such as SIGTERM.
const time_to_stop = 5s
const save_interval = 500ms

type Failure { message: LogLine }

type State { app: App, saved: Saved, exports: Exports = Exports.new() }

fn open(path: Path, wants_sample: Bool) -> State {
  saved = folder.load(path) catch e {
    fail match e {
      io.Error(reason) => Failure { message: "drafter: can't read the design: {reason}" }
      json.Error(reason) => Failure {
        message: "drafter: panel.json isn't a valid design: {reason}",
      }
    }
  }

  if saved.layout is some(layout) {
    if wants_sample {
      fail Failure { message: "drafter: --sample needs a folder with no design in it" }
    }

    return State { app: App.new(layout.value), saved }
  }

  State { app: App.new(if wants_sample { sample.oscillator() } else { Design.new() }), saved }
}

// An empty design isn't worth a folder, so a mistyped name leaves nothing behind. After a save has
// failed, the file may hold either version.
fn State.needs_saving(self) -> Bool {
  layout = @app.editor.layout
  if not @app.save_failure.is_empty() { return true }
  if @saved.layout is some(saved) { saved != layout } else { layout.value != Design.new() }
}

// Editing goes on after a failure, and the save is tried again.
fn autosave(path: Path, edit state: State) {
  if state.needs_saving() and ui.every("save", save_interval) {
    state.app.save_failure.clear()
    folder.save(path, edit state.saved, state.app.editor.layout) catch e {
      state.app.save_failure = if e.reason is :changed {
        "something else changed panel.json. Quit to keep both versions."
      } else {
        "{e.reason}"
      }
    }
  }
}

// If the design can't go in its own file, it goes in another, or else on the terminal.
fn save_at_exit(path: Path, edit state: State) {
  if not state.needs_saving() and not folder.has_lost(path, state.saved) { return }

  layout = state.app.editor.layout
  folder.save(path, edit state.saved, layout) catch e {
    name = folder.rescue(path, layout.value) catch _ {
      Console.print(folder.to_json(layout.value))
      fail Failure { message: "drafter: can't save the design, so it's printed above: {e}" }
    }

    fail Failure { message: "drafter: can't save the design, so it's in {name}: {e}" }
  }
}

fn run_screen(path: Path, edit state: State) -> ui.Ending {
  ui.run(edit state, screen_options, (edit draft, edit provider) => with ui.View = edit provider {
    draft.exports.compare(path, draft.app.editor.layout)
    view.show(edit draft.app, view.Warnings { has_old_exports: draft.exports.are_old() })
    autosave(path, edit draft)
    if draft.app.wants_export {
      draft.app.wants_export = false
      draft.app.notice = draft.exports.write(path, draft.app.editor.layout.value)
    }
  })
}

// Returns the exit code.
fn run(path: Path, wants_sample: Bool) -> u8 {
  var state = open(path, wants_sample)
  (ending, received) = terminal.full_screen(time_to_stop, screen => with ScreenIo = screen.io() {
    with ScreenIo = alt_escape.Filter {} { run_screen(path, edit state) }
  }) catch e {
    fail Failure { message: "drafter: can't use the terminal: {e}" }
  }

  // If a signal stopped the program, it exits by that signal once main has returned.
  if received is some(signal) { Signals.exit_with_signal(signal) }

  var exit_code: u8 = match ending {
    :quit => 0
    :interrupted => 130  // as a shell reports Ctrl-C
  }

  save_at_exit(path, edit state) catch e { exit_code = io.report(1, e.message) }
  if folder.has_old_exports(path, state.app.editor.layout.value) {
    Log.line("drafter: the exports are old, so export again before you order")
  }

  exit_code
}

// In a Path, /./ marks what follows as untrusted. So a folder that ends in /. couldn't be locked,
// and no link in it could be saved to. With a slash after it, the dot is dropped as it's converted.
fn folder_path(named: cli.File) -> Path {
  if not named.text().ends_with("/.") { return named.path() }

  with_slash: Setting = "{named.setting()}/"
  "{with_slash}"
}

fn main() -> u8 {
  options = cli.read<Options>("drafter") catch e { return cli.report(e) }
  run(folder_path(options.folder), options.sample) catch e { io.report(1, e.message) }
}
