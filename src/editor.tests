import ./arrange
import ./pieces { design_with, positions, socket }

fn three_sockets() -> Editor {
  Editor.new(design_with([(socket, 100, 300), (socket, 100, 500), (socket, 100, 700)]))
}

test "a tool acts on the marked items and the current one" {
  var state = three_sockets()
  state.toggle_mark()
  expect state.chosen() == [0]
  state.select_next(-1)
  expect state.chosen() == [0, 2]
  state.select(0)
  state.toggle_mark()
  state.select(1)
  expect state.chosen() == [1]
}

test "copies are selected in place of their originals, and checked at once" {
  var state = three_sockets()
  state.toggle_mark()
  state.select(2)
  state.duplicate()
  expect state.chosen() == [3, 4] and positions(state.layout.value)[3..] == [(100, 300), (100, 700)]
  expect state.problems.has(:clash(:bodies_collide, 0, 3))
  expect state.undo() and state.problems.is_empty() and state.chosen() == [0, 2]
}

test "removing takes out just the chosen items" {
  var state = three_sockets()
  state.select(2)
  state.toggle_mark()
  state.select(0)
  state.remove()
  expect positions(state.layout.value) == [(100, 500)] and state.chosen() == [0]
}

test "a change that fails partway, or does nothing, leaves nothing to undo" {
  var state = three_sockets()
  expect state.change((edit draft) => {
    draft.remove(0)
    draft.remove_type(2)
  }) fails design.TypeInUse { .. }

  state.change((edit draft) => draft.move_to(0, 100, 300))
  expect state.layout.items.size == 3 and not state.undo()
}

type Step = add | duplicate | remove | nudge | mark | next | undo | redo

test "undo and redo walk a plain list of versions" (steps: List<Step>) {
  var state = Editor.new(Design.new()), versions: List<Design> = [Design.new()], at = 0
  for step in steps {
    chosen = state.chosen()
    match step {
      :add => state.add(:part(design.Part { part_type: 4 }), 200, 500)
      :duplicate => state.duplicate()
      :remove => state.remove()
      :nudge => state.change((edit draft) => arrange.shift(edit draft, chosen, :down, 50))
      :mark => state.toggle_mark()
      :next => state.select_next(1)
      :undo => if state.undo() { at -= 1 } else { expect at == 0 }
      :redo => if state.redo() { at += 1 } else { expect at == versions.size - 1 }
    }

    if step is :add or (step is :duplicate | :remove | :nudge and not chosen.is_empty()) {
      at += 1
      versions.truncate(at)
      versions.push(state.layout.value)
    }

    expect state.layout.value == versions[at]
    expect state.chosen().all(item => item < state.layout.items.size)
  }
}
