import ./arrange
import ./pieces { design_with, positions, socket }

fn three_sockets() -> Editor {
  Editor.new(design_with([(socket, 100, 300), (socket, 100, 500), (socket, 100, 700)]))
}

test "a tool acts on the marked items and the current one" {
  var editor = three_sockets()
  editor.toggle_mark()
  expect editor.chosen() == [0]
  editor.select_next(-1)
  expect editor.chosen() == [0, 2]
  editor.select(0)
  editor.toggle_mark()
  editor.select(1)
  expect editor.chosen() == [1]
}

test "copies are selected in place of their originals, and checked at once" {
  var editor = three_sockets()
  editor.toggle_mark()
  editor.select(2)
  editor.duplicate()
  expect editor.chosen() == [3, 4]
    and positions(editor.layout.value)[3..] == [(100, 300), (100, 700)]
  expect editor.problems.has(:clash(:bodies_collide, 0, 3))
  expect editor.undo() and editor.problems.is_empty() and editor.chosen() == [0, 2]
}

test "removing takes out just the chosen items" {
  var editor = three_sockets()
  editor.select(2)
  editor.toggle_mark()
  editor.select(0)
  editor.remove()
  expect positions(editor.layout.value) == [(100, 500)] and editor.chosen() == [0]
}

test "a change that fails partway, or does nothing, leaves nothing to undo" {
  var editor = three_sockets()
  expect editor.change((edit draft) => {
    draft.remove(0)
    draft.remove_type(2)
  }) fails design.TypeInUse { .. }

  editor.change((edit draft) => draft.move_to(0, 100, 300))
  expect editor.layout.items.size == 3 and not editor.undo()
}

type Step = add | duplicate | remove | nudge | mark | next | undo | redo

test "undo and redo walk a plain list of versions" (steps: List<Step>) {
  var editor = Editor.new(Design.new()), versions: List<Design> = [Design.new()], at = 0
  for step in steps {
    chosen = editor.chosen()
    match step {
      :add => editor.add(:part(design.Part { part_type: 4 }), 200, 500)
      :duplicate => editor.duplicate()
      :remove => editor.remove()
      :nudge => editor.change((edit draft) => arrange.shift(edit draft, chosen, :down, 50))
      :mark => editor.toggle_mark()
      :next => editor.select_next(1)
      :undo => if editor.undo() { at -= 1 } else { expect at == 0 }
      :redo => if editor.redo() { at += 1 } else { expect at == versions.size - 1 }
    }

    if step is :add or (step is :duplicate | :remove | :nudge and not chosen.is_empty()) {
      at += 1
      versions.truncate(at)
      versions.push(editor.layout.value)
    }

    expect editor.layout.value == versions[at]
    expect editor.chosen().all(item => item < editor.layout.items.size)
  }
}
