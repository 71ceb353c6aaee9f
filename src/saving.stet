// Opens the design, saves it as it changes, and rescues it at the end if it can't be saved.
import io
import json
import ./design { Design }
import ./folder { Saved }
import ./sample

pub data Failure { message: LogLine }

// `failure` is why the last save failed, or empty if it didn't.
pub type Saver { saved: Saved, pub readonly failure: Text = "" }

// Returns the design to start with.
pub fn open(path: Path, wants_sample: Bool) -> (Frozen<Design>, Saver) {
  saved = folder.load(path) catch e {
    fail match e {
      io.Error(reason) => Failure { message: "drafter: can't read the design: {reason}" }
      json.Error(reason) => Failure {
        message: "drafter: panel.json isn't a valid design: {reason}",
      }
    }
  }

  if saved.layout is some(layout) {
    if wants_sample {
      fail Failure { message: "drafter: --sample needs a folder with no design in it" }
    }

    return (layout, Saver { saved })
  }

  (Frozen.of(if wants_sample { sample.oscillator() } else { Design.new() }), Saver { saved })
}

// An empty design isn't worth a folder, so a mistyped name leaves nothing behind. After a save has
// failed, the file may hold either version.
pub fn Saver.needs_to_save(self, layout: Frozen<Design>) -> Bool {
  if not @failure.is_empty() { return true }
  if @saved.layout is some(saved) { saved != layout } else { layout.value != Design.new() }
}

// Editing goes on after a failure, and the save is tried again.
pub fn Saver.autosave(edit self, path: Path, layout: Frozen<Design>) {
  @failure.clear()
  folder.save(path, edit @saved, layout) catch e {
    @failure = if e.reason is :changed {
      "something else changed panel.json. Quit to keep both versions."
    } else {
      "{e.reason}"
    }
  }
}

// If the design can't go in its own file, it goes in another, or else on the terminal.
pub fn Saver.save_at_exit(edit self, path: Path, layout: Frozen<Design>) {
  if not @needs_to_save(layout) and not folder.has_lost(path, @saved) { return }

  folder.save(path, edit @saved, layout) catch e {
    name = folder.rescue(path, layout.value) catch _ {
      Console.print(folder.to_json(layout.value))
      fail Failure { message: "drafter: can't save the design, so it's printed above: {e}" }
    }

    fail Failure { message: "drafter: can't save the design, so it's in {name}: {e}" }
  }
}
