// These tests run the real main on a fake terminal. Time is simulated, so waiting takes no time.
import codec
import file_details
import sha256
import sockets { FakeSignals }
import system { FakeDisk, FakeEnv, FakeLog, FakeStdin, FakeStdout }
import tasks
import unix { FakeTerminal }
import ./runs { saved_names }
import ./typing { mend_sample, paint_allowance }

with Env = FakeEnv { vars: Map(), arguments: ["vco"] },
  Fs, Disk, FileInfo, FileControl = FakeDisk.new(),
  Log = FakeLog.new(),
  Signals = FakeSignals.new(),
  Stdin = FakeStdin { input: [], stays_open: true },
  Stdout, Console = FakeStdout.new(),
  Terminal = FakeTerminal.new()

fn has_logged(words: Str) -> Bool { Log.lines.any(line => line.contains(words)) }

test "q saves and quits, and the next run carries on" {
  // If the q were lost, the program would rightly keep running.
  run_as_written()
  Stdin.after(1s, "a\rq")
  expect main() == 0 and Terminal.mode is :normal and saved_names() == ["RV1"]
  Stdin.after(1s, "dq")
  expect main() == 0 and saved_names() == ["RV1", "RV2"]
}

test "Ctrl-C saves, but isn't a success" {
  run_as_written()
  Stdin.after(1s, "a\r\x03")
  expect main() == 130 and saved_names() == ["RV1"]
}

test "after SIGTERM, the design is saved and the terminal is put back" {
  run_as_written()  // If the signal were lost, the program would rightly keep running.
  Stdin.after(1s, "a\r")
  Signals.after(1100ms, :term)
  _ = main()
  expect Terminal.mode is :normal and Signals.exit_signal == :term and saved_names() == ["RV1"]
}

test "the design is saved if the keyboard goes away" {
  run_as_written()
  Stdin.stays_open = false
  Stdin.after(1s, "a\r")
  expect main() == 130 and saved_names() == ["RV1"]
}

test "a wrong command line is refused" with Env = FakeEnv { vars: Map(), arguments: [] } {
  expect main() == 2
}

test "it says so if there's no terminal" {
  Terminal.attached = false
  expect main() == 1 and has_logged("can't use the terminal")
}

test "a clear panel is exported at once" {
  run_as_written()
  Stdin.after(1s, "a\re")
  Stdin.after(2s, "q")
  expect main() == 0 and Stdout.out.contains("Wrote drill.csv, board.csv and shop.svg.")
  expect io.read_text("vco/shop.svg").contains(`<circle cx="20.1" cy="64.2" r="3.5"><title>RV1<`)
  expect io.read_text("vco/drill.csv").contains("RV1,Small knob,20.1,20.2,64.2,7.0")
  expect io.read_text("vco/board.csv").contains("RV1,Small knob,19.1,19.2,54.2,front,0")
}

test "a key that comes with the e isn't in the export" {
  run_as_written()
  Stdin.after(1s, "a\redq")
  expect main() == 0 and saved_names() == ["RV1", "RV2"]
  expect not io.read_text(each("vco/drill.csv", "vco/board.csv", "vco/shop.svg")).contains("RV2")
}

test "a panel with problems is exported only after y" {
  run_as_written()
  answer = each("y", "n", "\x1b")
  Stdin.after(1s, "a\rde\r{answer}")
  Stdin.after(2s, "q")
  expect main() == 0 and io.exists("vco/drill.csv") == (answer == "y")
  expect io.exists("vco/shop.svg") == (answer == "y")
}

test "a label that needs a font is exported as text, after y" {
  run_as_written()
  Stdin.after(1s, "t音量 <&>\re")
  Stdin.after(2s, "yq")
  expect main() == 0 and Stdout.out.contains("T1: needs a font")
  expect io.read_text("vco/shop.svg").contains("<title>T1</title>音量 &lt;&amp;&gt;</text>")
}

fn export_mended_sample() {
  io.make_folders("vco")
  io.save("vco/panel.json", folder.to_json(sample.oscillator()))
  Stdin.after(1s, "{mend_sample}eq")
  expect main() == 0
}

test "the drawing has the same bytes from either side, at any zoom" {
  run_as_written()
  export_mended_sample()
  first = io.read_text("vco/shop.svg")
  expect first.count("<circle") == 12 and first.count("<path") == 6
  io.remove("vco/shop.svg")
  Stdin.after(1s, "f++eq")
  expect main() == 0 and io.read_text("vco/shop.svg") == first
}

fn exported_files() -> List<Text> {
  ["drill.csv", "board.csv", "shop.svg"].map(name => io.read_text("vco/{name}"))
}

// Opens the design, types the keys, exports and quits. Returns what's in the three files.
fn export_after(typed: Str) -> List<Text> {
  Stdout.out.clear()
  Stdin.after(1s, "{typed}e")
  Stdin.after(2s, "q")
  expect main() == 0 and Stdout.out.contains("Wrote drill.csv, board.csv and shop.svg.")
  exported_files()
}

test "a paint allowance widens each hole once, however often it's exported or reopened" {
  run_as_written()
  export_mended_sample()
  bare = exported_files()
  widened = export_after(paint_allowance("0.2"))
  expect Stdout.out.contains(
    "Wrote drill.csv, board.csv and shop.svg. Holes are 0.2 mm wider for paint."
  )
  expect widened[0] == """
    name,type,front_x_mm,rear_x_mm,y_mm,diameter_mm
    D1,LED,42.0,8.5,16.0,3.2
    ,Mounting screw,7.5,43.0,3.0,3.4
    ,Mounting screw,43.1,7.4,3.0,3.4
    ,Mounting screw,7.5,43.0,125.5,3.4
    ,Mounting screw,43.1,7.4,125.5,3.4
    J1,Socket,10.0,40.5,85.0,6.2
    J2,Socket,25.2,25.3,85.0,6.2
    J3,Socket,40.4,10.1,96.0,6.2
    J4,Socket,40.4,10.1,109.0,6.2
    RV2,Small knob,13.0,37.5,58.0,7.2
    RV3,Small knob,30.0,20.5,58.0,7.2
    RV1,Large knob,25.2,25.3,29.0,7.7

    """
  expect widened[1] == bare[1] and widened[2].contains(`r="1.6"><title>D1<`)
  expect widened[2].cut_text("<circle").0 == bare[2].cut_text("<circle").0
  expect widened[2].cut_text(`<g id="print"`).1 == bare[2].cut_text(`<g id="print"`).1

  expect export_after("e") == widened and export_after("") == widened
  reopened = open("vco", false).app.editor.layout
  expect reopened.panel.paint_allowance == 2 and reopened.part_types == Design.new().part_types
}

test "the least and the most paint allowance are exported exactly" {
  run_as_written()
  (typed, diameters) = each(("0.1", "3.1 3.3 7.6"), ("1.0", "4.0 4.2 8.5"))
  export_mended_sample()
  drilling = export_after(paint_allowance(typed))[0]
  expect [1, 2, 12].map(row => drilling.lines()[row].last_bytes(3)).join(" ") == diameters
  expect Stdout.out.contains("Holes are {typed} mm wider for paint.")
}

test "one undo takes the paint allowance out of the files and the message" {
  run_as_written()
  export_mended_sample()
  bare = exported_files()
  Stdin.after(1s, "{paint_allowance("0.2")}e")
  Stdin.after(2s, "u")
  Stdin.after(3s, "e")
  Stdin.after(4s, "q")
  expect main() == 0 and exported_files() == bare
  after_first = Stdout.out.cut_bytes("for paint.").1 else panic("the first export should say so")
  expect after_first.contains("Wrote drill.csv, board.csv and shop.svg.")
  expect not after_first.contains("Holes are")
}

// Pieces that go before or after a folder's name, and leave it the same folder.
table Start     | text: Str {
  bare          | ""
  dot           | "./"
  full          | "/here/"
  full_with_dot | "/here/./"
  in_and_out    | "vco/../"
}

table End    | text: Str {
  slash      | "/"
  dot        | "/."
  in_and_out | "/order/.."
}

type Ends = List<End> where it.size <= 4

test "however the folder is spelled, it's saved and exported alike, through any links" (
  start: Start,
  ends: Ends,
  is_linked: Bool,
) {
  set_time_limit(120s)
  run_as_written()
  io.make_folders("vco/order")
  if is_linked {
    file_details.make_symlink("order/panel.json", "vco/panel.json")
    file_details.make_symlink("order/drill.csv", "vco/drill.csv")
    file_details.make_symlink("order/board.csv", "vco/board.csv")
    file_details.make_symlink("order/shop.svg", "vco/shop.svg")
  }

  spelling = "{start.text}vco{ends.map(end => end.text).join("")}"
  with Env = FakeEnv { vars: Map(), arguments: [spelling] } {
    written = export_after("a\r")
    expect saved_names() == ["RV1"] and written[0].contains("RV1,") and Log.lines.is_empty()
    expect not folder.has_old_exports("vco", open("vco", false).app.editor.layout.value)
    expect io.exists("vco/order/drill.csv") == is_linked

    Stdin.after(1s, "jq")
    expect main() == 0 and Log.lines == [old_exports]
  }
}

fn fingerprint(file: Str) -> Text { codec.hex(sha256.sha256(file)[..8]) }

// The fingerprints are of the files that the last build with no paint allowance wrote.
test "the mended sample, as saved before there was a paint allowance, exports as it did then" {
  run_as_written()
  export_mended_sample()
  older = io.read_text("vco/panel.json").replace("    \"paint_allowance\": 0,\n", "")
  expect fingerprint(older) == "897fa46a71d84dde"
  io.save("vco/panel.json", older)
  expect open("vco", false).app.editor.layout.panel.paint_allowance == 0
  expect export_after("").map(file => fingerprint(file))
    == ["bb2d44368b1ba178", "d4de2704028e3087", "72fc3231f74ab8b2"]
}

test "with a folder in one file's place, the export says why, and the others agree" {
  run_as_written()
  export_mended_sample()
  blocked = each("shop.svg", "drill.csv", "board.csv")
  io.remove("vco/{blocked}")
  io.make_folders("vco/{blocked}")
  Stdin.after(1s, "le")
  Stdin.after(2s, "q")
  expect main() == 0 and Stdout.out.contains("Not exported: it's a folder (vco/{blocked})")

  // RV1 was at 25.2 before it moved.
  for (name, old_place) in [
    ("shop.svg", `cx="25.2" cy="29" r="3.75"><title>RV1<`),
    ("drill.csv", "RV1,Large knob,25.2,"),
    ("board.csv", "RV1,Large knob,24.2,"),
  ] {
    if name == blocked { continue }
    written = io.read_text("vco/{name}")
    expect written.contains(old_place) or (written.is_empty() and name != "drill.csv")
  }
}

const old_exports = "drafter: the exports are old, so export again before you order"

test "old exports are reported along with a design that can't be saved" {
  run_as_written()
  export_mended_sample()
  Fs.free_bytes = 0
  Stdin.after(1s, "j{each("q", "\x03")}")
  expect main() == 1 and has_logged("printed above") and Log.lines.last() == old_exports
}

test "old exports are reported after a signal too" {
  run_as_written()
  export_mended_sample()
  Stdin.after(1s, "j")
  Signals.after(2s, :term)
  _ = main()
  expect Signals.exit_signal == :term and Log.lines == [old_exports]
}

test "an export that fails says so" {
  run_as_written()
  Fs.free_bytes = 0
  Stdin.after(1s, "e")
  Stdin.after(2s, "q")
  expect main() == 0 and Stdout.out.contains("Not exported") and not Stdout.out.contains("Wrote")
}
