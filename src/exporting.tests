// What `e` writes, and what it says if it can't.
import file_details
import io
import server/scenarios { remove_file }
import ./folder
import ./runs {
  export_after, export_names, export_notice, exported_files, exported_sample, fill_disk, leave,
  old_exports_warning, press, press_and_see, put_folder_at, saved_design, saved_names, scene,
  screen, start_drafter,
}
import ./typing { down }

test "README.md's first panel comes out as shown" with scenarios {
  scene(() => {
    drafter = start_drafter("tmp/gain")
    press_and_see(drafter, "a\ra{down}{down}\rtOUT\rj", "J1, T1: plug hides label")
    expect leave(drafter, "ufeq") == (0, "")
    expect io.read_text("tmp/gain/drill.csv") == """
      name,type,front_x_mm,rear_x_mm,y_mm,diameter_mm
      ,Mounting screw,7.5,32.8,3.0,3.2
      ,Mounting screw,7.5,32.8,125.5,3.2
      J1,Socket,20.1,20.2,84.2,6.0
      RV1,Small knob,20.1,20.2,64.2,7.0

      """
  })
}

test "a clear panel is exported at once" with scenarios {
  scene(() => {
    expect export_after("a\r") == export_notice
    expect io.read_text("vco/shop.svg").contains(`<circle cx="20.1" cy="64.2" r="3.5"><title>RV1<`)
    expect io.read_text("vco/drill.csv").contains("RV1,Small knob,20.1,20.2,64.2,7.0")
    expect io.read_text("vco/board.csv").contains("RV1,Small knob,19.1,19.2,54.2,front,0")
  })
}

test "a key that comes with the e isn't in the export" with scenarios {
  scene(() => {
    expect leave(start_drafter(), "a\redq").0 == 0 and saved_names() == ["RV1", "RV2"]
    expect exported_files().all(file => file is some(text) and not text.contains("RV2"))
  })
}

test "a panel with problems is exported only after y" with scenarios {
  answer = each("y", "n", "\x1b")
  scene(() => {
    drafter = start_drafter()
    press(drafter, ["a\rde\r{answer}"])
    expect leave(drafter, "q") == (0, "")
    expect exported_files().all(file => (file is not none) == (answer == "y"))
  })
}

test "a label that needs a font is exported as text, after y" with scenarios {
  scene(() => {
    drafter = start_drafter()
    press_and_see(drafter, "t音量 <&>\re", "T1: needs a font")
    expect leave(drafter, "yq") == (0, "")
    expect io.read_text("vco/shop.svg").contains("<title>T1</title>音量 &lt;&amp;&gt;</text>")
  })
}

test "the drawing has the same bytes from either side, at any zoom" with scenarios {
  scene(() => {
    expect leave(exported_sample(), "q") == (0, "")
    first = io.read_text("vco/shop.svg")
    expect first.count("<circle") == 12 and first.count("<path") == 6
    remove_file("vco/shop.svg")
    expect export_after("f++") == export_notice and io.read_text("vco/shop.svg") == first
  })
}

test "an export that fails says so" with scenarios {
  scene(() => {
    fill_disk()
    drafter = start_drafter()
    press_and_see(drafter, "e", "Not exported")
    expect leave(drafter, "q").0 == 0 and not drafter.terminal_output().contains("Wrote")
  })
}

test "a save or an export that fails says why, however long the path is" with scenarios {
  path = "{"workshop/".repeat(each(0..12))}vco"
  (keys, complaint) = if each(false, true) { ("e", "Not exported") } else { ("a\r", "Not saved") }
  scene(() => {
    drafter = start_drafter(path)
    fill_disk()
    press_and_see(drafter, keys, complaint)
    expect screen(drafter).contains("the disk is full")
  })
}

test "with a folder in one file's place, the export says why, and the others agree" with scenarios {
  blocked = each(export_names)
  scene(() => {
    expect leave(exported_sample(), "q") == (0, "")
    put_folder_at(blocked)
    expect export_after("l") == "Not exported: it's a folder (vco/{blocked})"

    // RV1 was at 25.2 before it moved.
    for (name, old_place) in [
      ("shop.svg", `cx="25.2" cy="29" r="3.75"><title>RV1<`),
      ("drill.csv", "RV1,Large knob,25.2,"),
      ("board.csv", "RV1,Large knob,24.2,"),
    ] {
      if name == blocked { continue }
      written = io.read_text("vco/{name}")
      expect written.contains(old_place) or (written.is_empty() and name != "drill.csv")
    }
  })
}

test "a folder whose name ends in /. gets the same exports" with scenarios {
  spelling = each("vco/.", "/here/vco/.", "vco/./.")
  scene(() => {
    expect leave(exported_sample(spelling), "q") == (0, "")
    written = exported_files()

    press_and_see(start_drafter(), "e", export_notice)
    expect exported_files() == written
  })
}

// Pieces that go before or after a folder's name, and leave it the same folder.
table Start     | text: Str {
  bare          | ""
  dot           | "./"
  full          | "/here/"
  full_with_dot | "/here/./"
  in_and_out    | "vco/../"
}

table End    | text: Str {
  slash      | "/"
  dot        | "/."
  in_and_out | "/order/.."
}

type Ends = List<End> where it.size <= 4

test "however the folder is spelled, it's saved and exported alike, through any links" (
  start: Start,
  ends: Ends,
  is_linked: Bool,
) with scenarios {
  set_time_limit(120s)
  spelling = "{start.text}vco{ends.map(end => end.text).join("")}"
  scene(() => {
    io.make_folders("vco/order")
    if is_linked {
      file_details.make_symlink("order/panel.json", "vco/panel.json")
      file_details.make_symlink("order/drill.csv", "vco/drill.csv")
      file_details.make_symlink("order/board.csv", "vco/board.csv")
      file_details.make_symlink("order/shop.svg", "vco/shop.svg")
    }

    expect export_after("a\r", spelling) == export_notice
    expect saved_names() == ["RV1"] and io.read_text("vco/drill.csv").contains("RV1,")
    expect not folder.has_old_exports("vco", saved_design())
    expect io.exists("vco/order/drill.csv") == is_linked
    expect leave(start_drafter(spelling), "jq") == (0, old_exports_warning)
  })
}
