// A module's folder, which holds its design in panel.json, and the files that are exported from it.
import cli
import file_changes { Snapshot }
import io
import json
import system { Setting }
import ./design { Design }
import ./export
import ./shop

// In a Path, /./ marks what follows as untrusted. So a folder that ends in /. couldn't be locked,
// and no link in it could be saved to. With a slash after it, the dot is dropped as it's converted.
pub fn path_of(named: cli.File) -> Path {
  if not named.text().ends_with("/.") { return named.path() }

  with_slash: Setting = "{named.setting()}/"
  "{with_slash}"
}

// What panel.json held when this program last read or wrote it. Both are none if it was missing.
pub type Saved { pub readonly layout: Frozen<Design>?, bytes: Frozen<List<u8>>? }

pub fn to_json(layout: Design) -> Text { "{json.pretty(json.encode(layout))}\n" }

pub fn load(folder: Path) -> Saved {
  bytes = file_changes.snapshot("{folder}/panel.json").bytes
    else return Saved { layout: none, bytes: none }
  Saved { layout: Frozen.of(json.decode_saved<Design>(bytes)), bytes: Frozen.of(bytes) }
}

// Whether the design that was last read or written is gone from panel.json. A file that can't be
// read may have lost it.
pub fn has_lost(folder: Path, saved: Saved) -> Bool {
  if saved.layout is none { return false }

  now = load(folder) catch _ { return true }
  now.layout != saved.layout
}

// Fails with `changed`, and leaves the file alone, if something else has written it meanwhile.
pub fn save(folder: Path, edit saved: Saved, layout: Frozen<Design>) {
  claim never uses files except [io.make_folders, io.read, Snapshot.replace_if_unchanged]

  path: Path = "{folder}/panel.json"
  bytes = to_json(layout.value).into_bytes()
  io.make_folders(folder)
  Snapshot { bytes: saved.bytes.map(seen => seen.value) }.replace_if_unchanged(
    path, bytes,
  ) catch e {
    // A save can fail after its file is in place. The next try mustn't take that for another's.
    if holds(path, bytes) { saved.bytes = Frozen.of(bytes) }
    fail e
  }

  saved = Saved { layout, bytes: Frozen.of(bytes) }
}

fn holds(path: Path, bytes: [u8]) -> Bool {
  (io.read(path, max_bytes: bytes.size) catch _ { return false }) == bytes
}

// Saves the design beside panel.json under a name that's free, and returns that name.
pub fn rescue(folder: Path, layout: Design) -> Text {
  claim never uses files except [io.make_folders, io.save_new]

  io.make_folders(folder)
  var number = 0
  loop {
    number += 1
    name = "rescued-{number}.json"
    io.save_new("{folder}/{name}", to_json(layout)) catch io.Error { reason: :exists, .. } {
      continue
    }

    return name
  }
}

// The exported files, in the order that they're written.
type Export = drilling | board | drawing

// Each name is written into its path, since one that came from data would be treated as untrusted.
fn Export.path(self, folder: Path) -> Path {
  match self {
    :drilling => "{folder}/drill.csv"
    :board => "{folder}/board.csv"
    :drawing => "{folder}/shop.svg"
  }
}

fn Export.contents(self, layout: Design) -> Text {
  match self {
    :drilling => export.drilling_list(layout)
    :board => export.board_positions(layout)
    :drawing => shop.svg(layout)
  }
}

// The later files are emptied first, so that a failure can't leave an old one beside a new one. The
// lock keeps another copy of the program from mixing its files with these.
pub fn write_exports(folder: Path, layout: Design) {
  // A save keeps a file's link and its permissions, which a removal or a rename would lose.
  claim never uses files except [io.make_folders, io.lock, io.save]

  io.make_folders(folder)
  _lock = io.lock("{folder}/", wait: 2s)
  for _, later in reverse Export.all[1..] { io.save(later.path(folder), "") }
  for exported in Export.all { io.save(exported.path(folder), exported.contents(layout)) }
}

// Whether something is in the file's place, and either can't be read or isn't this design's.
fn Export.is_old(self, folder: Path, layout: Design) -> Bool {
  path = @path(folder)
  is_there = io.exists(path) catch _ { return true }
  if not is_there { return false }

  // Only a file is read, since a pipe would keep the screen waiting.
  found = io.stat(path) catch _ { return true }
  found?.kind != :file or not holds(path, @contents(layout))
}

// Whether any exported file that's there isn't what `write_exports` would write now.
pub fn has_old_exports(folder: Path, layout: Design) -> Bool {
  claim never uses files except [files.read]

  Export.all.any(exported => exported.is_old(folder, layout))
}
