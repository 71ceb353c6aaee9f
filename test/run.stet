// Types into the built program, PROGRAM, on a terminal of its own, and checks what it draws and
// writes.
import exec
import file_details
import io
import net
import settings
import tasks
import extra/tui
import /src/forms
import /src/panel { Panel }

// Types the keys, and plays the program's output on `screen` until that shows `text`.
fn press(terminal: net.Conn, edit screen: tui.Pane, keys: Str, text: Str) {
  terminal.add(keys.bytes)
  while not screen.frame(0).text().contains(text) {
    output = tasks.limit_waits(30s, () => terminal.next()) catch _ { none }
    _ = screen.push(output else panic("it didn't show {text}, but {screen.frame(0).text()}"))
  }
}

// Runs the program on the folder "module". Each step is some keys, and what they should show.
fn drive(steps: [(Str, Str)]) {
  program = settings.program("PROGRAM") else panic("PROGRAM isn't set")
  options = exec.Start {
    input: :terminal,
    output: :terminal,
    rows: 24,
    columns: 80,
    input_permit: exec.any_input(),
  }

  :started(child) = exec.start("{program} module", options) else panic("it didn't start")
  terminal = Exec.stream(child, :input) else panic("it has no terminal")
  var screen = tui.Pane.new(80, 24, 0)
  for (keys, text) in steps { press(terminal, edit screen, keys, text) }
  terminal.add("q".bytes)

  // Read to the end, since it can't end while the terminal's buffer is full.
  while tasks.limit_waits(30s, () => terminal.next()) is not none {}
  if not exec.wait_for_end(child) is :exited(0) { panic("it didn't end cleanly") }
}

fn draft_and_export() {
  drive([("", "0 items"), ("a\rd", "bodies collide"), ("ssjjjj", "RV2  front")])
  drive([("", "2 items"), ("f\t\r\t\x1590\r", "0 problems"), ("e", "Wrote drill.csv")])
  drilling = io.read_text("module/drill.csv")
  if not drilling.contains("RV2,Small knob,20.1,20.2,90.0,7.0") { panic("it exported {drilling}") }
}

// Nothing ever writes to this pipe, so a program that read it would never draw.
fn open_beside_a_pipe() {
  io.remove("module/drill.csv")
  file_details.make_pipe("module/drill.csv", 0o600)
  drive([("", "exports are old")])
  io.remove("module/drill.csv")
}

// A panel of 1,000 sockets in 8 rows, which is several times what the widest rack holds.
fn write_huge_panel() {
  sockets = List<Text>.filled_by(1000, at => {
    place = "\"x\": {100 + at / 8 * 120}, \"y\": {160 + at % 8 * 130}"
    "\{\"name\": \"J{at + 1}\", {place}, \"kind\": \{\"part\": \{\"part_type\": 2}}}"
  })

  small = io.read_text("module/panel.json")
  start = small.cut_text(`"items"`).0.replace(`"width": 403`, `"width": 15100`)
  io.save("module/panel.json", "{start}\"items\": [{sockets.join(",")}]}")
}

fn main() {
  draft_and_export()
  open_beside_a_pipe()
  write_huge_panel()
  drive([("", "0 problems"), ("jf", "bodies collide"), ("ue", "Wrote drill.csv")])
  drive([("", "0 problems"), ("j", "exports are old"), ("u", "0 problems")])
  rows = io.read_text("module/board.csv").lines().size
  if rows != 1001 { panic("board.csv has {rows} rows") }

  // Four of them are for screws.
  circles = io.read_text("module/shop.svg").count("<circle")
  if circles != 1004 { panic("shop.svg has {circles} circles") }

  tabs = "\t".repeat(forms.for_panel(Panel {}).row_of(:paint_allowance))
  drive([("", "0 problems"), ("p{tabs}\x150.2\re", "Holes are 0.2 mm wider for paint.")])
  widened = io.read_text("module/drill.csv").count(",6.2\n")
  if widened != 1000 { panic("drill.csv has {widened} wider sockets") }
}
