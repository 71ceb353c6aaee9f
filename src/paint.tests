// The paint allowance, from the form to the exported files.
import codec
import io
import sha256
import server/scenarios { write_file }
import ./design { Design }
import ./runs {
  export_after, export_notice, exported_files, exported_sample, leave, notice, press, saved_design,
  scene,
}
import ./typing { paint_allowance }

fn paint_notice(allowance: Str) -> Text {
  "{export_notice} Holes are {allowance} mm wider for paint."
}

test "a paint allowance widens each hole once, however often it's exported or reopened"
    with scenarios {
  scene(() => {
    expect leave(exported_sample(), "q") == (0, "")
    (board, bare) = (io.read_text("vco/board.csv"), io.read_text("vco/shop.svg"))
    expect export_after(paint_allowance("0.2")) == paint_notice("0.2")
    expect io.read_text("vco/drill.csv") == """
      name,type,front_x_mm,rear_x_mm,y_mm,diameter_mm
      D1,LED,42.0,8.5,16.0,3.2
      ,Mounting screw,7.5,43.0,3.0,3.4
      ,Mounting screw,43.1,7.4,3.0,3.4
      ,Mounting screw,7.5,43.0,125.5,3.4
      ,Mounting screw,43.1,7.4,125.5,3.4
      J1,Socket,10.0,40.5,85.0,6.2
      J2,Socket,25.2,25.3,85.0,6.2
      J3,Socket,40.4,10.1,96.0,6.2
      J4,Socket,40.4,10.1,109.0,6.2
      RV2,Small knob,13.0,37.5,58.0,7.2
      RV3,Small knob,30.0,20.5,58.0,7.2
      RV1,Large knob,25.2,25.3,29.0,7.7

      """
    widened = io.read_text("vco/shop.svg")
    expect io.read_text("vco/board.csv") == board and widened.contains(`r="1.6"><title>D1<`)
    expect widened.cut_text("<circle").0 == bare.cut_text("<circle").0
    expect widened.cut_text(`<g id="print"`).1 == bare.cut_text(`<g id="print"`).1

    once = exported_files()
    for typed in ["e", ""] {
      expect export_after(typed) == paint_notice("0.2") and exported_files() == once
    }

    reopened = saved_design()
    expect reopened.panel.paint_allowance == 2 and reopened.part_types == Design.new().part_types
  })
}

test "the least and the most paint allowance are exported exactly" with scenarios {
  (typed, diameters) = each(("0.1", "3.1 3.3 7.6"), ("1.0", "4.0 4.2 8.5"))
  scene(() => {
    expect leave(exported_sample(), "q") == (0, "")
    expect export_after(paint_allowance(typed)) == paint_notice(typed)
    drilling = io.read_text("vco/drill.csv")
    expect [1, 2, 12].map(row => drilling.lines()[row].last_bytes(3)).join(" ") == diameters
  })
}

test "one undo takes the paint allowance out of the files and the message" with scenarios {
  scene(() => {
    drafter = exported_sample()
    bare = exported_files()
    press(drafter, ["{paint_allowance("0.2")}e"])
    expect notice(drafter) == paint_notice("0.2")
    press(drafter, ["u", "e"])
    expect notice(drafter) == export_notice
    expect leave(drafter, "q") == (0, "") and exported_files() == bare
  })
}

fn fingerprint(file: Str) -> Text { codec.hex(sha256.sha256(file)[..8]) }

// The fingerprints are of the files that the last build with no paint allowance wrote.
test "the mended sample, as saved before there was a paint allowance, exports as it did then"
    with scenarios {
  scene(() => {
    expect leave(exported_sample(), "q") == (0, "")
    older = io.read_text("vco/panel.json").replace("    \"paint_allowance\": 0,\n", "")
    expect fingerprint(older) == "897fa46a71d84dde"
    write_file("vco/panel.json", older)
    expect saved_design().panel.paint_allowance == 0 and export_after("") == export_notice
    expect exported_files().map(file => fingerprint(file else ""))
      == ["bb2d44368b1ba178", "d4de2704028e3087", "72fc3231f74ab8b2"]
  })
}
