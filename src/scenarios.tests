// Whole runs of the program on a simulated machine.
import json
import tasks
import server/scenarios { HostProcess, becomes_true, read_file, remove_file, write_file }
import ./design { Design }
import ./folder
import ./runs {
  export_notice, exported_files, exported_sample, fill_disk, leave, press_and_see, saved_names,
  scene, screen, start_drafter,
}
import ./typing { ctrl_c }

test "two copies that edit one folder lose neither's work, even if one is killed" with scenarios {
  scene(() => {
    first = start_drafter()
    second = start_drafter()
    press_and_see(second, "", "0 items")
    press_and_see(first, "a\r", "RV1")
    _ = tasks.sleep(1s)
    press_and_see(second, "tOUT\r", "Not saved: something else changed panel.json")

    first.signal(:kill)
    second.type_text("q")
    expect second.wait_for_exit(1s) == 1
    expect saved_names() == ["RV1"] and saved_names("rescued-1.json") == ["T1"]
  })
}

test "work that's replaced after its last save is rescued" with scenarios {
  scene(() => {
    drafter = start_drafter()
    press_and_see(drafter, "a\r", "RV1")
    expect becomes_true(2s, () => saved_names() == ["RV1"])
    write_file("vco/panel.json", folder.to_json(Design.new()))

    drafter.type_text("q")
    exit_code = drafter.wait_for_exit(1s)
    expect saved_names("rescued-1.json") == ["RV1"]
    expect exit_code == 1 and saved_names().is_empty()
  })
}

// What can happen while the program runs, at its keyboard or behind its back.
type Event = add_part | undo | pause | replace_file | damage_file | delete_file | fill_disk

// Returns how many parts the design has after these events.
fn play(drafter: HostProcess, events: [Event]) -> Int {
  var parts = 0
  for event in events {
    match event {
      :add_part => {
        drafter.type_text("a\r")
        parts += 1
      }
      :undo => {
        drafter.type_text("u")
        parts = max(parts - 1, 0)
      }
      :pause => _ = tasks.sleep(1s)
      :replace_file => write_file("vco/panel.json", folder.to_json(Design.new()))
      :damage_file => write_file("vco/panel.json", "shopping list")
      :delete_file => remove_file("vco/panel.json")
      :fill_disk => fill_disk()
    }

    _ = tasks.sleep(70ms)
  }

  parts
}

// Whether this is a design that has just so many of `play`'s parts.
fn has_parts(file: Str, count: Int) -> Bool {
  layout = json.decode<Design>(file) catch _ { return false }
  layout.items.map(item => item.name) == List<Text>.filled_by(count, at => "RV{at + 1}")
}

test "whatever happens to panel.json, the last design is kept where the program says"
    with scenarios {
  set_time_limit(120s)
  events: List<Event> = [:add_part, each(Event.all), each(Event.all), each(Event.all)]
  (last_key, usual_code) = if each(false, true) { ("q", 0) } else { (ctrl_c, 130) }
  scene(() => {
    drafter = start_drafter()
    press_and_see(drafter, "", "0 items")
    parts = play(drafter, events)
    drafter.type_text(last_key)
    exit_code = drafter.wait_for_exit(1s)
    said = drafter.terminal_output()
    if said.contains("it's in rescued-1.json") {
      expect exit_code == 1 and has_parts(read_file("vco/rescued-1.json") else "", parts)
    } else if said.contains("printed above") {
      expect exit_code == 1 and has_parts("\{{(said.cut('{').1 else "").cut_last('}').0}}", parts)
    } else {
      expect exit_code == usual_code
      expect parts == 0 or has_parts(read_file("vco/panel.json") else "", parts)
    }
  })
}

test "a save or an export that fails says why, however long the path is" with scenarios {
  path = "{"workshop/".repeat(each(0..12))}vco"
  (keys, complaint) = if each(false, true) { ("e", "Not exported") } else { ("a\r", "Not saved") }
  scene(() => {
    drafter = start_drafter(path)
    fill_disk()
    press_and_see(drafter, keys, complaint)
    expect screen(drafter).contains("the disk is full")
  })
}

test "a folder whose name ends in /. gets the same exports" with scenarios {
  spelling = each("vco/.", "/here/vco/.", "vco/./.")
  scene(() => {
    expect leave(exported_sample(spelling), "q") == (0, "")
    written = exported_files()

    press_and_see(start_drafter(), "e", export_notice)
    expect exported_files() == written
  })
}
