// Whole runs on a simulated machine, in which the exported files fall behind the design.
import tasks
import server/scenarios { HostProcess, read_file, remove_file, write_file }
import ./runs {
  export_names, exported_files, exported_sample, fill_disk, leave, old_exports_warning, press,
  put_folder_at, scene, screen, start_drafter,
}
import ./typing { ctrl_c, edit_panel, edit_type, escape, mend_sample, paint_allowance }

// Types the keys, and returns whether the top line then says that the exports are old.
fn is_flagged_after(drafter: HostProcess, keys: Str) -> Bool {
  press(drafter, typing.bursts(keys))
  top = screen(drafter).lines()[0]
  expect top.contains(" HP")
  top.contains("exports are old")
}

fn is_drilled(row: Str) -> Bool { (read_file("vco/drill.csv") else "").contains(row) }

test "a move makes the exports old, until it's undone or exported" with scenarios {
  scene(() => {
    first = exported_sample()
    expect is_flagged_after(first, "\tj")
    expect not is_flagged_after(first, "u")
    expect is_flagged_after(first, "U")
    expect leave(first, "q") == (0, old_exports_warning)
    expect is_drilled("RV1,Large knob,25.2,25.3,29.0,7.5")

    second = start_drafter()
    expect is_flagged_after(second, "")
    expect not is_flagged_after(second, "e") and is_drilled("RV1,Large knob,25.2,25.3,30.0,7.5")
    expect leave(second, "q") == (0, "")
  })
}

test "the exports are old just when a file that's there would differ" with scenarios {
  scene(() => {
    first = exported_sample()

    // T6 is a label, so it's only in shop.svg. Finger room is in no file.
    expect is_flagged_after(first, "k")
    expect not is_flagged_after(first, "u{edit_type([(:finger_room, "4.0")])}{escape}")
    remove_file("vco/board.csv")
    expect leave(first, "q") == (0, "")
    expect (read_file("vco/panel.json") else "").contains(`"finger_room": 40`)

    second = start_drafter()
    expect not is_flagged_after(second, "")
    write_file("vco/drill.csv", "{read_file("vco/drill.csv") else ""}by hand\n")
    expect leave(second, ctrl_c) == (130, old_exports_warning)
    expect is_drilled("by hand") and read_file("vco/board.csv") is none
  })
}

test "a file that's edited by hand is noticed at the next change, even one that's undone"
    with scenarios {
  scene(() => {
    drafter = exported_sample()
    write_file("vco/drill.csv", "{read_file("vco/drill.csv") else ""}by hand\n")
    expect is_flagged_after(drafter, "\tju")
    expect not is_flagged_after(drafter, "e")
    expect leave(drafter, "q") == (0, "")
  })
}

test "an export that fails just before quitting isn't passed over" with scenarios {
  scene(() => {
    drafter = exported_sample()
    expect is_flagged_after(drafter, "\tj")
    put_folder_at("shop.svg")
    expect leave(drafter, "eq") == (0, old_exports_warning)
  })
}

test "old exports are reported along with a design that can't be saved" with scenarios {
  last_key = each("q", ctrl_c)
  scene(() => {
    expect leave(exported_sample(), "q") == (0, "")
    fill_disk()
    drafter = start_drafter()
    expect leave(drafter, "j{last_key}").0 == 1 and drafter.stderr().contains("printed above")
    expect drafter.stderr().lines().last() == old_exports_warning
  })
}

test "old exports are reported after a signal too" with scenarios {
  scene(() => {
    drafter = exported_sample()
    press(drafter, ["j"])
    drafter.signal(:term)

    // This is how a shell reports SIGTERM.
    expect drafter.wait_for_exit(5s) == 143 and drafter.stderr() == "{old_exports_warning}\n"
  })
}

test "a design that was never exported has no old exports" with scenarios {
  scene(() => {
    drafter = start_drafter("vco --sample")
    expect not is_flagged_after(drafter, mend_sample)
    expect leave(drafter, "q") == (0, "")
  })
}

test "the top line has room to say it on the largest panel" with scenarios {
  scene(() => {
    largest = edit_panel([(:width, "10000"), (:height, "10000")])
    expect is_flagged_after(exported_sample(), "{largest}++++")
  })
}

// A position in `export_names`.
type Export = Int where 0 <= it < export_names.size

// Some of these change every file, some change one, and some change none. The y answers the
// question about problems, and does nothing if there's none.
table Press     | keys: Text {
  export        | "ey"
  move_part     | "\tj"
  move_current  | "k"
  turn          | "o"
  delete        | "x"
  paint         | paint_allowance("0.2")
  rail_depth    | edit_panel([(:rail_depth, "19")])
  flip_and_zoom | "f+"
  undo          | "u"
  redo          | "U"
}

type Mishap = removed | emptied | longer | altered | folder
type Event = press(Press) | mishap(Mishap, Export)
type Events = List<Event> where it.size <= 6

fn befall(mishap: Mishap, name: Str) {
  path = "vco/{name}"
  if is_folder(path) { return }

  had = read_file(path) else ""
  match mishap {
    :removed => remove_file(path)
    :emptied => write_file(path, "")
    :longer => write_file(path, "{had}\n")
    :altered => write_file(path, had.replace("5", "6"))
    :folder => put_folder_at(name)
  }
}

fn is_folder(path: Str) -> Bool { read_file("{path}/notes.txt") is not none }

// Whether the folder has anything other than what `e` writes for its design in an empty folder.
fn would_mislead() -> Bool {
  _ = tasks.sleep(1s)
  write_file("fresh/panel.json", read_file("vco/panel.json") else panic("it should be saved"))
  expect leave(start_drafter("fresh"), "eyq").0 == 0
  export_names.any(name => {
    fresh = read_file("fresh/{name}") else panic("it should be exported")
    is_folder("vco/{name}") or (read_file("vco/{name}") is some(had) and had != fresh)
  })
}

test "whatever happens, I'm told of old exports and no others, and only e writes them" (
  events: Events,
  uses_ctrl_c: Bool,
) with scenarios {
  set_time_limit(240s)
  scene(() => {
    drafter = exported_sample()

    // The top line needn't notice another program's changes.
    var is_tampered = false
    for event in events {
      match event {
        :press(press) => {
          before = exported_files()
          is_flagged = is_flagged_after(drafter, press.keys)
          if press is :export { is_tampered = false } else { expect exported_files() == before }
          if not is_tampered { expect is_flagged == would_mislead() }
        }
        :mishap(mishap, export) => {
          befall(mishap, export_names[export])
          is_tampered = true
        }
      }
    }

    left = exported_files()
    (key, code) = if uses_ctrl_c { (ctrl_c, 130) } else { ("q", 0) }
    ending = leave(drafter, key)
    is_old = would_mislead()
    expect ending == (code, if is_old { old_exports_warning } else { "" })
    expect is_flagged_after(start_drafter(), "") == is_old
    expect exported_files() == left
  })
}
