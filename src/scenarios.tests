// Whole runs of the program on a simulated machine.
import json
import tasks
import extra/tui
import server/scenarios { HostProcess, becomes_true, read_file, start_command, write_file }
import ./design { Design }
import ./folder
import ./main

fn screen(process: HostProcess) -> Text {
  var pane = tui.Pane.new(80, 24, 0)
  _ = pane.push(process.terminal_output().bytes)
  pane.frame(0).text()
}

// Types the keys, and waits for the screen to show the text.
fn press(process: HostProcess, keys: Str, expected: Str) {
  process.type_text(keys)
  expect becomes_true(2s, () => screen(process).contains(expected))
}

fn names_in(path: Str) -> List<Text> {
  json.decode<Design>(read_file(path) else return []).items.map(item => item.name)
}

test "two copies that edit one folder lose neither's work, even if one is killed" with scenarios {
  scenarios.run(main.main, autostart: false, () => {
    first = start_command("vco", has_terminal: true)
    second = start_command("vco", has_terminal: true)
    press(second, "", "0 items")
    press(first, "a\r", "RV1")
    _ = tasks.sleep(1s)
    press(second, "tOUT\r", "Not saved: something else changed panel.json")

    first.signal(:kill)
    second.type_text("q")
    expect second.wait_for_exit(1s) == 1
    expect names_in("vco/panel.json") == ["RV1"] and names_in("vco/rescued-1.json") == ["T1"]
  })
}

test "work that's replaced after its last save is rescued" with scenarios {
  scenarios.run(main.main, autostart: false, () => {
    drafter = start_command("vco", has_terminal: true)
    press(drafter, "a\r", "RV1")
    expect becomes_true(2s, () => names_in("vco/panel.json") == ["RV1"])
    write_file("vco/panel.json", folder.to_json(Design.new()))

    drafter.type_text("q")
    exit_code = drafter.wait_for_exit(1s)
    expect names_in("vco/rescued-1.json") == ["RV1"]
    expect exit_code == 1 and names_in("vco/panel.json").is_empty()
  })
}
