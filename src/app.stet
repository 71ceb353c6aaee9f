// The state of the interface, and what each command does to it. There are no ports here.
part app_dialogs

import ./arrange { Axis }
import ./checks { Problem }
import ./design { Design, Part }
import ./picture { Zoom }
import ./editor { Editor }
import ./form { Form }
import ./forms
import ./keys { Command }
import ./mm { Extent }
import ./panel { Panel, Side }
import ./part
import ./placement
import ./rules

// How far an arrow key moves things.
pub table Step | tenths: Int | next: Step {
  fine         | 1           | :coarse
  medium       | 10          | :fine
  coarse       | 50          | :medium
}

// What a form is for. The numbers are positions in the design's `items` or `part_types`.
pub type Subject = panel | new_label | item(Size) | new_part_type | part_type(Size)

pub fn Subject.is_part_type(self) -> Bool { self is :new_part_type | :part_type(_) }

pub data Editing { subject: Subject, form: Form, complaint: Text = "" }

pub type Dialog = help | library | confirming_export | editing(Editing)

pub data App {
  editor: Editor,
  side: Side = :front,
  zoom: Zoom = 0,
  step: Step = :medium,
  // The problem that was last visited, and its position in the editor's list at the time.
  visited: (Size, Problem)? = none,
  // Whether the last command moved something, so that a run of moves is undone as one.
  is_nudging: Bool = false,
  // This is shown until the next command.
  notice: Text = "",
  dialog: Dialog? = none,
  // The part type that's selected in the library.
  library_row: Size = 0,
  // Whoever has the files acts on this, and then clears it.
  wants_export: Bool = false,
  has_quit: Bool = false,
}

pub fn App.new(layout: Design) -> App { App { editor: Editor.new(layout) } }

// How far a move goes, as seen from the front.
spec fn front_distance(app: App, axis: Axis, direction: Int) -> Int {
  if app.side is :rear and axis is :across {
    -direction * app.step.tenths
  } else {
    direction * app.step.tenths
  }
}

pub fn App.run(edit self, command: Command) {
  // Whatever a command changes can be undone. A move that follows a move joins its step.
  claim if command is :nudge(_, _) and old @is_nudging {
    @editor.earlier() == (old @editor).earlier()
  } else {
    command is :undo | :redo or @editor.is_one_step_from(old @editor)
  }

  claim if @is_nudging {
    command is :nudge(_, _)
      and (old @is_nudging or @editor.layout.value != old @editor.layout.value)
  }

  // Only a few commands change anything but the chosen items' places along one axis.
  spec was = old @editor.layout.value
  spec chosen = (old @editor).chosen()
  claim match command {
    :nudge(axis, _) | :align(axis) | :spread(axis) =>
      arrange.only_slid(was, @editor.layout.value, chosen, axis)
    :center => arrange.only_slid(was, @editor.layout.value, chosen, :across)
    :narrow | :widen =>
      @editor.layout.items == was.items and @editor.layout.part_types == was.part_types
    :turn | :duplicate | :remove | :undo | :redo => true
    else => @editor.layout.value == was
  }

  // It's exported with no question only if it can be built.
  claim if @wants_export and not old @wants_export { rules.can_be_built(@editor.layout.value) }

  @notice.clear()
  if command is not :nudge(_, _) { @is_nudging = false }

  match command {
    :nudge(axis, direction) => @nudge(axis, direction)
    :cycle_step => @step = @step.next
    :select_next(step) => @editor.select_next(step)
    :visit_problem(step) => @visit_problem(step)
    :open_library => @dialog = :library
    :add_label => @open_form(:new_label)
    :edit_item => if @editor.current() is some(at) { @open_form(:item(at)) }
    :edit_panel => @open_form(:panel)
    :toggle_mark => @editor.toggle_mark()
    :clear_marks => @editor.clear_marks()
    :align(axis) => @align(axis)
    :spread(axis) => @spread(axis)
    :center => @center()
    :turn => @turn()
    :duplicate => @duplicate()
    :remove => @editor.remove()
    :narrow => @resize(@editor.layout.panel.narrower_width())
    :widen => @resize(@editor.layout.panel.wider_width())
    :flip => @side = @side.flipped()
    :zoom(step) => if Zoom.of(@zoom + step) is some(zoom) { @zoom = zoom }
    :undo => if not @editor.undo() { @notice = "There's nothing to undo." }
    :redo => if not @editor.redo() { @notice = "There's nothing to redo." }
    :export => if @editor.problems.is_empty() {
      @wants_export = true
    } else {
      @dialog = :confirming_export
    }
    :help => @dialog = :help
    :quit => @has_quit = true
  }
}

const too_far = "That's too far from the panel."

// Things move the way that the arrow points, so from the rear it's the opposite way on the front.
fn App.nudge(edit self, axis: Axis, direction: Int) {
  claim @notice == too_far
    or arrange.all_moved_by(
      old @editor.layout.value,
      @editor.layout.value,
      (old @editor).chosen(),
      axis,
      front_distance(old self, axis, direction),
    )

  chosen = @editor.chosen()
  is_mirrored = @side is :rear and axis is :across
  distance = @step.tenths * if is_mirrored { -direction } else { direction }
  before = @editor.layout
  @editor.change(
    @is_nudging,
    (edit draft) => arrange.shift(edit draft, chosen, axis, distance),
  ) catch _ {
    @notice = too_far
    return
  }

  // A run starts with a move that left a step to undo.
  if @editor.layout != before { @is_nudging = true }
}

// Where the next problem is if `step` is 1, or the previous if it's -1. That may be past an end of
// the list.
fn App.next_problem(self, step: Int) -> Int {
  is_forward = step > 0

  // Before any visit, it's the first or the last.
  (was_at, problem) = @visited else return if is_forward { 0 } else { @editor.problems.size - 1 }
  if @editor.problems.find(problem) is some(at) { return at + step }

  // That problem has been mended, so the one after it has taken its place.
  if is_forward { was_at } else { was_at - 1 }
}

// Selects the later of the problem's items, and turns to the side where the problem shows.
fn App.visit_problem(edit self, step: Int) {
  count = @editor.problems.size
  if count == 0 { return @notice.add("There are no problems.") }

  at = @next_problem(step).floor_mod(count)
  problem = @editor.problems[at]
  @visited = (at, problem)
  @side = problem.side()
  @notice = problem.describe(@editor.layout.value)
  @editor.clear_marks()
  if problem.items().last() is some(later) { @editor.select(later) }
}

fn App.align(edit self, axis: Axis) {
  spec was = old @editor
  claim every at in was.chosen() {
    if at < @editor.layout.items.size
        and was.layout.items.get(was.selection.current) is some(current) {
      arrange.position_of(@editor.layout.items[at], axis) == arrange.position_of(current, axis)
    }
  }

  chosen = @editor.chosen()
  if chosen.size < 2 {
    return @notice.add("Mark items with Space, then Tab to the one to line them up with.")
  }

  to = arrange.position_of(@editor.layout.items[@editor.selection.current], axis)
  @editor.change((edit draft) => arrange.align(edit draft, chosen, axis, to))
}

fn App.spread(edit self, axis: Axis) {
  spec was = old @editor
  claim if was.chosen().size >= 3 {
    arrange.is_spread(
      was.layout.value,
      @editor.layout.value,
      arrange.in_order(was.layout.value, was.chosen(), axis),
      axis,
    )
  }

  chosen = @editor.chosen()
  if chosen.size < 3 {
    return @notice.add("Mark three or more items with Space to space them evenly.")
  }

  @editor.change((edit draft) => arrange.spread(edit draft, chosen, axis))
}

fn App.center(edit self) {
  claim @notice == too_far or arrange.is_centered(@editor.layout.value, (old @editor).chosen())

  chosen = @editor.chosen()
  @editor.change((edit draft) => arrange.center(edit draft, chosen)) catch _ { @notice = too_far }
}

fn App.turn(edit self) {
  chosen = @editor.chosen()
  @editor.change((edit draft) => for at in chosen { draft.turn(at) })
}

fn App.duplicate(edit self) {
  if @editor.current() is none { return }

  @editor.duplicate()
  @notice = "Copied in place. The arrows move the copy."
}

fn App.resize(edit self, next_width: Extent?) {
  width = next_width else return @notice.add("There's no standard width beyond this one.")
  @editor.change((edit draft) => draft.set_panel(Panel { ..draft.panel, width }))
}
