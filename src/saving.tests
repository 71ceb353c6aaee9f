// Opening a design, saving it, and rescuing it when it can't be saved.
import io
import json
import tasks
import server/scenarios { HostProcess, becomes_true, main_host, read_file, remove_file, write_file }
import ./design { Design }
import ./folder
import ./panel { Panel }
import ./pieces { positions }
import ./runs {
  fill_disk, leave, press, press_and_see, saved_design, saved_names, scene, start_drafter,
}
import ./sample
import ./typing { ctrl_c, least_metal, paint_allowance }

// This was saved before there was a least metal or a paint allowance.
const older_design = `
  {
    "panel": {
      "width": 403, "height": 1285, "rail_height": 90, "rail_depth": 200, "board_side_margin": 10,
      "board_end_margin": 100, "board_depth": 100, "board_thickness": 16, "has_screws": true
    },
    "part_types": [{
      "name": "Light pipe", "prefix": "LP", "hole": 30, "knob": 0, "plug": 0, "finger_room": 0,
      "body": {
        "width": 30, "height": 30, "is_round": true, "offset_x": 0, "offset_y": 0,
        "near": 0, "far": 50
      },
      "is_on_board": false
    }],
    "items": [
      {"name": "LP1", "x": 200, "y": 500, "kind": {"part": {"part_type": 0, "turns": 0}}},
      {"name": "LP2", "x": 239, "y": 500, "kind": {"part": {"part_type": 0, "turns": 0}}}
    ]
  }
  `

test "an older design opens with 1 mm of least metal, and keeps what it's given" with scenarios {
  scene(() => {
    write_file("vco/panel.json", older_design)
    expect saved_design().panel == Panel { least_metal: 10 }

    drafter = start_drafter()
    press_and_see(drafter, "", "LP1, LP2: holes too close")
    expect leave(drafter, "{least_metal("0.9")}q") == (0, "")
    expect saved_design().panel == Panel { least_metal: 9 }
    expect positions(saved_design()) == [(200, 500), (239, 500)]
    press_and_see(start_drafter(), "", "0 problems")
  })
}

test "an older design opens with no paint allowance, and keeps the one that it's given"
    with scenarios {
  scene(() => {
    write_file("vco/panel.json", older_design)
    expect saved_design().panel.paint_allowance == 0
    expect leave(start_drafter(), "{paint_allowance("1")}q") == (0, "")
    expect saved_design().panel == Panel { paint_allowance: 10 }
  })
}

test "a design that can't be read isn't taken for an empty one" with scenarios {
  scene(() => {
    io.make_folders("vco/panel.json")
    drafter = start_drafter()
    expect drafter.wait_for_exit(1s) == 1 and drafter.stderr().contains("can't read the design")
  })
}

test "a file that isn't a valid design is left alone" with scenarios {
  valid = folder.to_json(sample.oscillator())
  damaged = each(
    "shopping list",
    valid.replace(`"part_type": 5`, `"part_type": 6`),
    valid.replace(`"J2"`, `"J1"`),
    valid.replace(`"x": 420`, `"x": 100001`),
    valid.replace(`"far": 206`, `"far": 116`),
    valid.replace(`"has_screws"`, `"has_skrews"`),
    valid.replace(`"paint_allowance": 0`, `"paint_allowance": 11`),
    valid.replace(`"paint_allowance": 0`, `"paint_allowance": -1`),
    valid.replace(`"paint_allowance": 0`, `"paint_allowance": 1.5`),
  )
  scene(() => {
    write_file("vco/panel.json", damaged)
    drafter = start_drafter()
    expect drafter.wait_for_exit(1s) == 1 and drafter.stderr().contains("isn't a valid design")
    expect read_file("vco/panel.json") == damaged
  })
}

test "the sample never replaces a design" with scenarios {
  scene(() => {
    expect leave(start_drafter("vco --sample"), "xq") == (0, "") and saved_names().size == 14
    expect start_drafter("vco --sample").wait_for_exit(1s) == 1 and saved_names().size == 14
  })
}

test "an empty design leaves nothing behind" with scenarios {
  scene(() => {
    drafter = start_drafter()
    _ = tasks.sleep(5s)
    expect leave(drafter, "q") == (0, "") and not io.exists("vco")
  })
}

test "undoing back to an empty design is saved too" with scenarios {
  scene(() => {
    drafter = start_drafter()
    press(drafter, ["a\r"])
    expect becomes_true(2s, () => saved_names() == ["RV1"])
    expect leave(drafter, "uq") == (0, "") and saved_design().items.is_empty()
  })
}

test "a change that's undone after a failed save doesn't stay in the file" with scenarios {
  failing_step = each(0..12)
  scene(() => {
    main_host().edit_disk(disk => disk.failing_changes = [failing_step])
    drafter = start_drafter()
    _ = tasks.sleep(1s)
    drafter.type_text("a\r")
    _ = tasks.sleep(600ms)  // The disk recovers after the first save.
    main_host().edit_disk(disk => disk.failing_changes = [])
    _ = tasks.sleep(100ms)
    expect leave(drafter, "uq") == (0, "") and saved_names().is_empty()
  })
}

test "a file that's only reformatted needs no rescue" with scenarios {
  scene(() => {
    drafter = start_drafter()
    press(drafter, ["a\r"])
    _ = tasks.sleep(2s)
    write_file("vco/panel.json", io.read_text("vco/panel.json").replace("\n", "\r\n"))
    _ = tasks.sleep(1s)
    expect leave(drafter, "q") == (0, "") and io.list_names("vco") == ["panel.json"]
  })
}

test "a design that can't be saved is printed at the end" with scenarios {
  scene(() => {
    fill_disk()
    drafter = start_drafter()
    press_and_see(drafter, "a\r", "Not saved")
    expect leave(drafter, "q").0 == 1 and drafter.stderr().contains("printed above")
    expect drafter.stdout().contains(`"name": "RV1"`) and not drafter.stderr().contains("RV1")
  })
}

test "two copies that edit one folder lose neither's work, even if one is killed" with scenarios {
  scene(() => {
    first = start_drafter()
    second = start_drafter()
    press_and_see(second, "", "0 items")
    press_and_see(first, "a\r", "RV1")
    _ = tasks.sleep(1s)
    press_and_see(second, "tOUT\r", "Not saved: something else changed panel.json")

    first.signal(:kill)
    second.type_text("q")
    expect second.wait_for_exit(1s) == 1
    expect saved_names() == ["RV1"] and saved_names("rescued-1.json") == ["T1"]
  })
}

test "work that's replaced after its last save is rescued" with scenarios {
  scene(() => {
    drafter = start_drafter()
    press_and_see(drafter, "a\r", "RV1")
    expect becomes_true(2s, () => saved_names() == ["RV1"])
    write_file("vco/panel.json", folder.to_json(Design.new()))

    drafter.type_text("q")
    exit_code = drafter.wait_for_exit(1s)
    expect saved_names("rescued-1.json") == ["RV1"]
    expect exit_code == 1 and saved_names().is_empty()
  })
}

// What can happen while the program runs, at its keyboard or behind its back.
type Event = add_part | undo | pause | replace_file | damage_file | delete_file | fill_disk

// Returns how many parts the design has after these events.
fn play(drafter: HostProcess, events: [Event]) -> Int {
  var parts = 0
  for event in events {
    match event {
      :add_part => {
        drafter.type_text("a\r")
        parts += 1
      }
      :undo => {
        drafter.type_text("u")
        parts = max(parts - 1, 0)
      }
      :pause => _ = tasks.sleep(1s)
      :replace_file => write_file("vco/panel.json", folder.to_json(Design.new()))
      :damage_file => write_file("vco/panel.json", "shopping list")
      :delete_file => remove_file("vco/panel.json")
      :fill_disk => fill_disk()
    }

    _ = tasks.sleep(70ms)
  }

  parts
}

// Whether this is a design that has just so many of `play`'s parts.
fn has_parts(file: Str, count: Int) -> Bool {
  layout = json.decode<Design>(file) catch _ { return false }
  layout.items.map(item => item.name) == List<Text>.filled_by(count, at => "RV{at + 1}")
}

test "whatever happens to panel.json, the last design is kept where the program says"
    with scenarios {
  set_time_limit(120s)
  events: List<Event> = [:add_part, each(Event.all), each(Event.all), each(Event.all)]
  (last_key, usual_code) = if each(false, true) { ("q", 0) } else { (ctrl_c, 130) }
  scene(() => {
    drafter = start_drafter()
    press_and_see(drafter, "", "0 items")
    parts = play(drafter, events)
    drafter.type_text(last_key)
    exit_code = drafter.wait_for_exit(1s)
    said = drafter.terminal_output()
    if said.contains("it's in rescued-1.json") {
      expect exit_code == 1 and has_parts(read_file("vco/rescued-1.json") else "", parts)
    } else if said.contains("printed above") {
      expect exit_code == 1 and has_parts("\{{(said.cut('{').1 else "").cut_last('}').0}}", parts)
    } else {
      expect exit_code == usual_code
      expect parts == 0 or has_parts(read_file("vco/panel.json") else "", parts)
    }
  })
}
