import ./pieces { design_with, positions, socket }
import ./sample

fn after(layout: Design, commands: [Command]) -> App {
  var app = App.new(layout)
  for command in commands { app.run(command) }
  app
}

fn placed_after(commands: [Command]) -> List<(Int, Int)> {
  layout = design_with([(socket, 100, 200), (socket, 150, 300), (socket, 300, 900)])
  positions(after(layout, commands).editor.layout.value)
}

const right: Command = :nudge(:across, 1)
const down: Command = :nudge(:down, 1)
const next: Command = :select_next(1)

test "an arrow moves a part the way it points, on either side" {
  expect placed_after([right, down])[0] == (110, 210)
  expect placed_after([:flip, right, down])[0] == (90, 210)
  expect placed_after([:cycle_step, right, :cycle_step, down])[0] == (101, 250)
}

test "a run of moves is undone as one" {
  expect placed_after([right, :cycle_step, right, down, :undo])[0] == (110, 200)
  expect placed_after([right, down, :undo, down, :undo])[0] == (100, 200)
}

test "a move that's refused starts no run, and so joins no earlier change" {
  layout = design_with([(socket, mm.limit, 200)])
  expect after(layout, [right]).notice == too_far
  app = after(layout, [:narrow, right, down, :undo])
  expect app.editor.layout.items == layout.items and app.editor.layout.panel.hp() == 7
}

test "redo brings a change back, until another is made" {
  expect placed_after([right, :undo, :redo])[0] == (110, 200)
  expect placed_after([right, :undo, :redo, :undo])[0] == (100, 200)
  expect placed_after([right, :undo, down, :redo])[0] == (100, 210)
}

test "marked items line up with the current one" {
  expect placed_after([:toggle_mark, next, :align(:across)]) == [(150, 200), (150, 300), (300, 900)]
  expect placed_after([:toggle_mark, next, :align(:down)]) == [(100, 300), (150, 300), (300, 900)]
  expect placed_after([:toggle_mark, next, :toggle_mark, next, :spread(:down)])[1] == (150, 550)
}

test "visiting a problem turns to its side, and selects one item to move" {
  app = after(sample.oscillator(), [:toggle_mark, :visit_problem(1), :visit_problem(1)])
  expect app.side == :rear and app.editor.chosen() == [7]
  expect app.notice == "J3, J4: bodies collide"
  expect after(sample.oscillator(), [:visit_problem(-1)]).notice == "J3, T6: plug hides label"
}

test "no command harms an empty design" {
  command: Command = each(
    right,
    next,
    :visit_problem(1),
    :toggle_mark,
    :align(:down),
    :spread(:down),
    :center,
    :turn,
    :duplicate,
    :remove,
    :undo,
    :redo,
  )
  expect after(Design.new(), [command]).editor.layout.value == Design.new()
}
