// A Session runs the view with no terminal.
import ./design { Design }
import ./sample

const right = "\x1b[C"
const back_tab = "\x1b[Z"
const escape = "\x1b"

fn render(edit session: ui.Session, edit state: App) -> Text {
  session.render((edit provider) => with ui.View = edit provider { show(edit state) }).text()
}

// Returns the text on the screen after these keys are typed.
fn screen_after(layout: Design, typed: Str) -> Text {
  var state = App.new(layout), session = ui.Session.new((80, 24))
  session.send_keys(typed, uses_alt: false)
  render(edit session, edit state)
}

fn sample_after(typed: Str) -> Text { screen_after(sample.oscillator(), typed) }

test "the width steps by HP" {
  expect screen_after(Design.new(), "").contains("40.3 × 128.5 mm, 8 HP")
  expect screen_after(Design.new(), "[[[]").contains("30.1 × 128.5 mm, 6 HP")
}

test "the problems of both sides are listed, whichever is in view" {
  shown = sample_after(each("", "f"))
  expect shown.contains("front RV2, RV3: cramped for fingers")
  expect shown.contains("rear  J3, J4: bodies collide")
  expect shown.contains("front J3, T6: plug hides label")
}

test "the list gives positions from the side that's in view" {
  expect sample_after("").contains("RV2   Small knob       13.0   58.0")
  expect sample_after("f").contains("RV2   Small knob       37.5   58.0")
  expect sample_after("f\t{right}o").contains("RV2  front x 12.0  rear x 38.5  y 58.0  turned 90°")
}

test "the sample can be mended" { expect sample_after("nlnjjnk").contains("0 problems") }

test "the list scrolls to the current item" {
  expect not sample_after("").contains(`T6    "OUT"`)
  expect sample_after(back_tab).contains(`T6    "OUT"`)
}

test "narrowing flags a part, and leaves it where it was" {
  shown = sample_after("[[\t\t\t")
  expect shown.contains("D1: stranded off the panel")
    and shown.contains("D1  front x 42.0  rear x -1.7")
}

test "the help takes the keys until it's closed" {
  expect sample_after("?x").contains("undo, redo")
  expect sample_after("?x{escape}") == sample_after("")
}
