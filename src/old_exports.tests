// Whole runs on a simulated machine, in which the exported files fall behind the design.
import tasks
import extra/tui
import server/scenarios { HostProcess, main_host, read_file, start_command, write_file }
import ./main

const warning = "drafter: the exports are old, so export again before you order"

fn screen(drafter: HostProcess) -> Text {
  var pane = tui.Pane.new(80, 24, 0)
  _ = pane.push(drafter.terminal_output().bytes)
  pane.frame(0).text()
}

// Types the keys, and returns whether the top line then says that the exports are old.
fn is_flagged_after(drafter: HostProcess, keys: Str) -> Bool {
  drafter.type_text(keys)
  _ = tasks.sleep(100ms)
  top = screen(drafter).lines()[0]
  expect top.contains(" HP")
  top.contains("exports are old")
}

// Types keys that end the program. Returns its exit code, and what it printed after the screen.
fn leave(drafter: HostProcess, keys: Str) -> (Int?, Text) {
  drafter.type_text(keys)
  (drafter.wait_for_exit(1s), screen(drafter).trim())
}

fn mended_sample() -> HostProcess {
  drafter = start_command("vco --sample", has_terminal: true)
  expect not is_flagged_after(drafter, "nlnjjnk")
  drafter
}

fn exported_sample() -> HostProcess {
  drafter = mended_sample()
  expect not is_flagged_after(drafter, "e") and screen(drafter).contains("Wrote drill.csv")
  drafter
}

fn is_drilled(row: Str) -> Bool { (read_file("vco/drill.csv") else "").contains(row) }

fn remove_file(name: Str) {
  main_host().edit_disk(disk => _ = disk.files.swap_remove("vco/{name}"))
}

fn put_folder_at(name: Str) {
  remove_file(name)
  write_file("vco/{name}/notes.txt", "")
}

test "a move makes the exports old, until it's undone or exported" with scenarios {
  scenarios.run(main.main, autostart: false, () => {
    first = exported_sample()
    expect is_flagged_after(first, "\tj")
    expect not is_flagged_after(first, "u")
    expect is_flagged_after(first, "U")
    expect leave(first, "q") == (0, warning)
    expect is_drilled("RV1,Large knob,25.2,25.3,29.0,7.5")

    second = start_command("vco", has_terminal: true)
    expect is_flagged_after(second, "")
    expect not is_flagged_after(second, "e") and is_drilled("RV1,Large knob,25.2,25.3,30.0,7.5")
    expect leave(second, "q") == (0, "")
  })
}

test "the exports are old just when a file that's there would differ" with scenarios {
  scenarios.run(main.main, autostart: false, () => {
    first = exported_sample()

    // T6 is a label, so it's only in shop.svg. Finger room is in no file.
    expect is_flagged_after(first, "k")
    expect not is_flagged_after(first, "uae\t\t\t\t\t\x154.0\r\x1b")
    remove_file("board.csv")
    expect leave(first, "q") == (0, "")
    expect (read_file("vco/panel.json") else "").contains(`"finger_room": 40`)

    second = start_command("vco", has_terminal: true)
    expect not is_flagged_after(second, "")
    write_file("vco/drill.csv", "{read_file("vco/drill.csv") else ""}by hand\n")
    expect leave(second, "\x03") == (130, warning)
    expect is_drilled("by hand") and read_file("vco/board.csv") is none
  })
}

test "an export that fails just before quitting isn't passed over" with scenarios {
  scenarios.run(main.main, autostart: false, () => {
    drafter = exported_sample()
    expect is_flagged_after(drafter, "\tj")
    put_folder_at("shop.svg")
    expect leave(drafter, "eq") == (0, warning)
  })
}

test "a design that was never exported has no old exports" with scenarios {
  scenarios.run(main.main, autostart: false, () => {
    expect leave(mended_sample(), "q") == (0, "")
  })
}

test "the top line has room to say it on the largest panel" with scenarios {
  scenarios.run(main.main, autostart: false, () => {
    expect is_flagged_after(exported_sample(), "p\x1510000\t\x1510000\r++++")
  })
}
