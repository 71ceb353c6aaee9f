// A design that's being edited: its problems, what's selected, and the history for undo. This knows
// nothing about the screen or the keys.
import ./checks { Problem, find_problems }
import ./design { Design, Kind }
import ./mm { Position }
import ./rules

// `current` is the item that the keys act on, if there are any items. `marked` has those that were
// picked to go with it. Both are positions in the design's `items`.
pub type Selection { pub readonly current: Size = 0, pub readonly marked: List<Size> = [] }
  claim @marked.all_distinct(at => at)

type Version { layout: Frozen<Design>, selection: Selection }

// The view copies this for each key, so whatever can be large is Frozen.
pub type Editor {
  pub readonly layout: Frozen<Design>,
  pub readonly problems: Frozen<List<Problem>>,
  pub readonly selection: Selection = Selection {},
  past: List<Frozen<Version>> = [],
  future: List<Frozen<Version>> = [],
}
  // The problems on the screen are never those of an earlier design.
  claim @problems.value == find_problems(@layout.value)
  claim if @problems.is_empty() { rules.can_be_built(@layout.value) }

// The designs that undo can go back to, and that redo can go on to. The nearest is last in each.
pub spec fn Editor.earlier(self) -> [Design] { @past.map(version => version.layout.value) }
pub spec fn Editor.later(self) -> [Design] { @future.map(version => version.layout.value) }

// Whether the design is as it was, or one undo brings that back. No older step has been lost.
pub spec fn Editor.is_one_step_from(self, was: Editor) -> Bool {
  if @layout.value == was.layout.value {
    @earlier() == was.earlier() and @later() == was.later()
  } else {
    @earlier() == was.earlier() + [was.layout.value] and @later().is_empty()
  }
}

pub fn Editor.new(layout: Design) -> Editor {
  Editor { layout: Frozen.of(layout), problems: Frozen.of(find_problems(layout)) }
}

pub fn Editor.current(self) -> Size? {
  claim if result is some(at) { at == @selection.current } else { @layout.items.is_empty() }

  if @layout.items.is_empty() { none } else { @selection.current }
}

// The items that a tool acts on, which are the marked ones and the current one.
pub fn Editor.chosen(self) -> List<Size> {
  claim result.all_distinct(at => at)
  claim every at: Size {
    result.has(at) == (@selection.marked.has(at) or @current() == at)
  }

  var chosen = copy @selection.marked
  if @current() is some(at) { chosen.push_unique(at) }
  chosen
}

pub fn Editor.select(edit self, at: Size) {
  require at < @layout.items.size

  @selection.current = at
}

// Goes this many items on in the list, and wraps around at its ends.
pub fn Editor.select_next(edit self, step: Int) {
  if @current() is some(at) { @select((at + step).floor_mod(@layout.items.size)) }
}

pub fn Editor.toggle_mark(edit self) {
  at = @current() else return
  if not @selection.marked.has(at) { return @selection.marked.push(at) }
  @selection.marked.retain(marked => marked != at)
}

pub fn Editor.clear_marks(edit self) { @selection.marked.clear() }

fn Editor.version(self) -> Frozen<Version> {
  Frozen.of(Version { layout: @layout, selection: @selection })
}

fn Editor.show(edit self, version: Version) {
  @problems = Frozen.of(find_problems(version.layout.value))
  @layout = version.layout
  @selection = version.selection
}

// Every change goes through here. One that fails, or changes nothing, leaves no step to undo. With
// `joins_last`, it's undone together with the change before it.
pub fn Editor.change<E>(edit self, joins_last: Bool = false, change: fn(edit Design) fails E) {
  var draft = copy @layout.value
  change(edit draft)
  if draft == @layout.value { return }

  if not joins_last { @past.push(@version()) }
  @future.clear()
  @show(Version { layout: Frozen.of(draft), selection: @selection })
}

// Adds an item, and makes it the only one that's selected.
pub fn Editor.add(edit self, kind: Kind, x: Position, y: Position) {
  @change((edit draft) => draft.add(kind, x, y))
  @selection = Selection { current: @layout.items.size - 1 }
}

// Copies the chosen items in place, and selects the copies instead.
pub fn Editor.duplicate(edit self) {
  originals = @chosen().map(at => @layout.items[at])
  if originals.is_empty() { return }

  first_copy = @layout.items.size
  @change((edit draft) => for item in originals { draft.add(item.kind, item.x, item.y) })
  marked = List<Size>.filled_by(originals.size - 1, rank => first_copy + rank)
  @selection = Selection { current: @layout.items.size - 1, marked }
}

pub fn Editor.remove(edit self) {
  doomed = @chosen().sorted()
  first = doomed.first() else return
  @change((edit draft) => for _, at in reverse doomed { draft.remove(at) })
  @selection = Selection { current: max(min(first, @layout.items.size - 1), 0) }
}

// Returns false if there's nothing to undo.
pub fn Editor.undo(edit self) -> Bool {
  claim result == not (old self).earlier().is_empty()
  claim if result {
    @earlier() + [@layout.value] == (old self).earlier()
      and @later() == (old self).later() + [old @layout.value]
  } else {
    identical(self, old self)
  }

  earlier = @past.pop() else return false
  @future.push(@version())
  @show(earlier.value)
  true
}

// Returns false if there's nothing to redo.
pub fn Editor.redo(edit self) -> Bool {
  claim result == not (old self).later().is_empty()
  claim if result {
    @later() + [@layout.value] == (old self).later()
      and @earlier() == (old self).earlier() + [old @layout.value]
  } else {
    identical(self, old self)
  }

  later = @future.pop() else return false
  @past.push(@version())
  @show(later.value)
  true
}
