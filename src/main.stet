// drafter FOLDER
//
// Drafts the panel of one synthesizer module. The design is saved in FOLDER as it changes.
import cli
import io
import screen_io { ScreenIo }
import terminal
import extra/term_ui as ui
import ./alt_escape
import ./app { App }
import ./exporting { Exports }
import ./folder
import ./saving { Saver }
import ./view

// Drafts a synthesizer panel, and keeps it in FOLDER.
data Options {
  folder: cli.File,
  sample: Bool,  // start a new folder with a sample oscillator
}

Options is cli.Cli { folder as "FOLDER" }

const screen_options = ui.Options { uses_mouse: false }

// How long the program has to finish after a signal such as SIGTERM.
const time_to_stop = 5s
const save_interval = 500ms

type State { app: App, saver: Saver, exports: Exports }

// Handles a key and draws the screen, and keeps the files up with it.
fn State.update(edit self, path: Path) {
  @exports.compare(path, @app.editor.layout)
  warnings = view.Warnings { save_failure: @saver.failure, has_old_exports: @exports.are_old() }
  view.show(edit @app, warnings)

  if @saver.needs_to_save(@app.editor.layout) and ui.every("save", save_interval) {
    @saver.autosave(path, @app.editor.layout)
  }

  if @app.wants_export {
    @app.wants_export = false
    @app.notice = @exports.write(path, @app.editor.layout.value)
  }
}

fn run_screen(path: Path, edit state: State) -> ui.Ending {
  ui.run(edit state, screen_options, (edit draft, edit provider) => with ui.View = edit provider {
    draft.update(path)
  })
}

// Returns the exit code.
fn run(path: Path, wants_sample: Bool) -> u8 {
  (layout, saver) = saving.open(path, wants_sample) catch e { return io.report(1, e.message) }
  var state = State { app: App.new(layout.value), saver, exports: Exports.new() }
  (ending, received) = terminal.full_screen(time_to_stop, screen => with ScreenIo = screen.io() {
    with ScreenIo = alt_escape.Filter {} { run_screen(path, edit state) }
  }) catch e {
    return io.report(1, "drafter: can't use the terminal: {e}")
  }

  // If a signal stopped the program, it exits by that signal once main has returned.
  if received is some(signal) { Signals.exit_with_signal(signal) }

  var exit_code: u8 = match ending {
    :quit => 0
    :interrupted => 130  // as a shell reports Ctrl-C
  }

  state.saver.save_at_exit(path, state.app.editor.layout) catch e {
    exit_code = io.report(1, e.message)
  }

  if folder.has_old_exports(path, state.app.editor.layout.value) {
    Log.line("drafter: the exports are old, so export again before you order")
  }

  exit_code
}

fn main() -> u8 {
  options = cli.read<Options>("drafter") catch e { return cli.report(e) }
  run(folder.path_of(options.folder), options.sample)
}
