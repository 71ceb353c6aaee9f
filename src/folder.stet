// A module's folder, which holds its design in panel.json, and the files that are exported from it.
import file_changes { Snapshot }
import io
import json
import ./design { Design }
import ./export
import ./shop

// What panel.json held when this program last read or wrote it. Both are none if it was missing.
pub type Saved { pub readonly layout: Frozen<Design>?, bytes: Frozen<List<u8>>? }

pub fn to_json(layout: Design) -> Text { "{json.pretty(json.encode(layout))}\n" }

pub fn load(folder: Path) -> Saved {
  bytes = file_changes.snapshot("{folder}/panel.json").bytes
    else return Saved { layout: none, bytes: none }
  Saved { layout: Frozen.of(json.decode_saved<Design>(bytes)), bytes: Frozen.of(bytes) }
}

// Whether the design that was last read or written is gone from panel.json. A file that can't be
// read may have lost it.
pub fn has_lost(folder: Path, saved: Saved) -> Bool {
  if saved.layout is none { return false }

  now = load(folder) catch _ { return true }
  now.layout != saved.layout
}

// Fails with `changed`, and leaves the file alone, if something else has written it meanwhile.
pub fn save(folder: Path, edit saved: Saved, layout: Frozen<Design>) {
  claim never uses files except [io.make_folders, io.read, Snapshot.replace_if_unchanged]

  path: Path = "{folder}/panel.json"
  bytes = to_json(layout.value).into_bytes()
  io.make_folders(folder)
  Snapshot { bytes: saved.bytes.map(seen => seen.value) }.replace_if_unchanged(
    path, bytes,
  ) catch e {
    // A save can fail after its file is in place. The next try mustn't take that for another's.
    if holds(path, bytes) { saved.bytes = Frozen.of(bytes) }
    fail e
  }

  saved = Saved { layout, bytes: Frozen.of(bytes) }
}

fn holds(path: Path, bytes: [u8]) -> Bool {
  (io.read(path, max_bytes: bytes.size) catch _ { return false }) == bytes
}

// Saves the design beside panel.json under a name that's free, and returns that name.
pub fn rescue(folder: Path, layout: Design) -> Text {
  claim never uses files except [io.make_folders, io.save_new]

  io.make_folders(folder)
  var number = 0
  loop {
    number += 1
    name = "rescued-{number}.json"
    io.save_new("{folder}/{name}", to_json(layout)) catch io.Error { reason: :exists, .. } {
      continue
    }

    return name
  }
}

// shop.svg and board.csv are emptied first, so that a failure can't leave an old one beside a new
// drill.csv. The lock keeps another copy of the program from mixing its files with these.
pub fn write_exports(folder: Path, layout: Design) {
  // A save keeps a file's link and its permissions, which a removal or a rename would lose.
  claim never uses files except [io.make_folders, io.lock, io.save]

  io.make_folders(folder)
  _lock = io.lock("{folder}/", wait: 2s)
  io.save("{folder}/shop.svg", "")
  io.save("{folder}/board.csv", "")
  io.save("{folder}/drill.csv", export.drilling_list(layout))
  io.save("{folder}/board.csv", export.board_positions(layout))
  io.save("{folder}/shop.svg", shop.svg(layout))
}

// Whether something is at the path, and either can't be read or isn't what `fresh` returns.
fn is_old(path: Path, fresh: fn() -> Text) -> Bool {
  is_there = io.exists(path) catch _ { return true }
  if not is_there { return false }

  // Only a file is read, since a pipe would keep the screen waiting.
  found = io.stat(path) catch _ { return true }
  found?.kind != :file or not holds(path, fresh())
}

// Whether any exported file that's there isn't what `write_exports` would write now.
pub fn has_old_exports(folder: Path, layout: Design) -> Bool {
  claim never uses files except [files.read]

  is_old("{folder}/drill.csv", () => export.drilling_list(layout))
    or is_old("{folder}/board.csv", () => export.board_positions(layout))
    or is_old("{folder}/shop.svg", () => shop.svg(layout))
}
