// Runs the whole program on a simulated machine, where its folder is "vco". Time is simulated too,
// so waiting takes no time.
import io
import json
import tasks
import extra/tui
import server/scenarios {
  HostProcess, becomes_true, main_host, read_file, remove_file, start_command, write_file,
}
import ./design { Design }
import ./main
import ./typing { mend_sample }

pub const export_names: List<Text> = ["drill.csv", "board.csv", "shop.svg"]
pub const export_notice = "Wrote drill.csv, board.csv and shop.svg."
pub const old_exports_warning = "drafter: the exports are old, so export again before you order"

pub fn scene(steps: fn()) { scenarios.run(main.main, autostart: false, steps) }

pub fn start_drafter(arguments: Str = "vco") -> HostProcess {
  start_command(arguments, has_terminal: true)
}

pub fn screen(drafter: HostProcess) -> Text {
  var pane = tui.Pane.new(80, 24, 0)
  _ = pane.push(drafter.terminal_output().bytes)
  pane.frame(0).text()
}

// The last line of the screen.
pub fn notice(drafter: HostProcess) -> Text { screen(drafter).lines()[23] }

// After each burst of keys, this waits for longer than a terminal could take to send a whole key.
pub fn press(drafter: HostProcess, bursts: [Str]) {
  for burst in bursts {
    drafter.type_text(burst)
    _ = tasks.sleep(100ms)
  }
}

// Types the keys, and waits for the screen to show the text.
pub fn press_and_see(drafter: HostProcess, keys: Str, expected: Str) {
  drafter.type_text(keys)
  expect becomes_true(2s, () => screen(drafter).contains(expected))
}

// Types keys that end the program. Returns its exit code, and what it printed after the screen.
pub fn leave(drafter: HostProcess, keys: Str) -> (Int?, Text) {
  drafter.type_text(keys)
  (drafter.wait_for_exit(1s), screen(drafter).trim())
}

// Starts the sample in a new folder, mends it and exports it. The program is left running.
pub fn exported_sample(folder: Str = "vco") -> HostProcess {
  drafter = start_drafter("{folder} --sample")
  for keys in [mend_sample, "e"] {
    press(drafter, [keys])
    expect not screen(drafter).contains("exports are old")
  }

  expect screen(drafter).contains(export_notice)
  drafter
}

// Opens the folder, types the keys, exports and quits. Returns what the export said.
pub fn export_after(typed: Str, folder: Str = "vco") -> Text {
  drafter = start_drafter(folder)
  drafter.type_text("{typed}e")
  _ = tasks.sleep(1s)  // The simulated disk takes some time for each call.
  said = notice(drafter)
  expect leave(drafter, "q")
    == (0, if said.starts_with(export_notice) { "" } else { old_exports_warning })
  said
}

// What's in each of `export_names`, or none if it's missing.
pub fn exported_files() -> List<Text?> { export_names.map(name => read_file("vco/{name}")) }

pub fn saved_design(name: Str = "panel.json") -> Design {
  json.decode_saved<Design>(io.read("vco/{name}"))
}

pub fn saved_names(name: Str = "panel.json") -> List<Text> {
  layout = saved_design(name) catch io.Error { reason: :missing, .. } { return [] }
  layout.items.map(item => item.name)
}

pub fn fill_disk() { main_host().edit_disk(disk => disk.free_bytes = 0) }

pub fn put_folder_at(name: Str) {
  remove_file("vco/{name}")
  write_file("vco/{name}/notes.txt", "")
}
