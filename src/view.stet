// The screen: the picture on the left, the items and the problems on the right, and a dialog on top
// if one is open.
import unicode
import extra/term_ui as ui
import extra/tui { Style }
import ./app { App }
import ./checks
import ./dialogs
import ./picture
import ./editor { Editor }
import ./keys
import ./mm

const sidebar_columns = 38
const hints = "a part  t label  Tab next  f flip  n problem  e export  ? all keys  q quit"

// What's wrong with the module's files.
pub data Warnings { save_failure: Text = "", has_old_exports: Bool = false }

pub fn show(edit app: App, warnings: Warnings) {
  ui.intercept_keys(event => handle_key(edit app, event))
  title_line(app, warnings)
  if not warnings.save_failure.is_empty() {
    ui.label("Not saved: {warnings.save_failure}", style: Style { color: :red, bold: true })
  }

  ui.row(height: :fill, () => {
    ui.canvas((edit frame) => picture.draw(edit frame, app.editor, app.side, app.zoom))
    ui.column(width: :fixed(sidebar_columns), () => {
      item_list(app)
      problem_list(app)
    })
  })

  ui.label(position_line(app))
  if app.notice.is_empty() {
    ui.label(hints, style: Style { dim: true })
  } else {
    ui.label(app.notice, style: Style { color: :yellow, bold: true })
  }

  dialogs.show(edit app)
}

// Returns false for a key that's left to a dialog or to the terminal, as Ctrl-C is.
fn handle_key(edit app: App, event: tui.Event) -> Bool {
  if app.dialog is not none { return false }
  :key(key, mods) = event else return false
  if mods is not :plain | :shift { return false }

  app.run(keys.command_for(key, mods.has_shift) else return false)
  if app.has_quit { ui.quit() }
  true
}

fn title_line(app: App, warnings: Warnings) {
  panel = app.editor.layout.panel
  ui.row(gap: 2, () => {
    ui.label(" {app.side.name.upper_ascii()} ", style: Style { reverse: true, bold: true })
    ui.label("{mm.text(panel.width)} × {mm.text(panel.height)} mm, {panel.hp()} HP")
    ui.label("step {mm.text(app.step.tenths)} mm")
    ui.label("zoom {1 << app.zoom}×")
    if warnings.has_old_exports {
      ui.label("exports are old", style: Style { color: :yellow, bold: true })
    }
  })
}

// Draws as many of `count` rows as fit, with the row `focus` among them.
fn rows_around(count: Size, focus: Size, row: fn(Size)) {
  ui.with_size((_, room) => {
    first = max(min(focus - room / 2, count - room), 0)
    for at in first..min(first + room, count) { row(at) }
  })
}

fn cell(text: Str, columns: Size) -> Text { unicode.pad_end(tui.truncate(text, columns), columns) }

// Positions are listed as seen from the side that's in view.
fn item_list(app: App) {
  layout = app.editor.layout.value
  selection = app.editor.selection
  marks = if selection.marked.is_empty() { "" } else { ", {selection.marked.size} marked" }
  ui.panel("{layout.items.size.with_noun("item", "items")}{marks}", height: :weighted(3), () => {
    rows_around(layout.items.size, selection.current, at => {
      item = layout.items[at]
      mark = if selection.marked.has(at) { "*" } else { " " }
      x = mm.text(layout.panel.x_from(app.side, item.x))
      ui.label(
        "{mark}{cell(item.name, 5)} {cell(layout.describe(item), 14)} {x.pad_start(6)} {mm.text(item.y).pad_start(6)}",
        style: Style { reverse: at == selection.current },
      )
    })
  })
}

fn is_about_current(problem: checks.Problem, editor: Editor) -> Bool {
  editor.current() is some(at) and problem.items().has(at)
}

// This lists the problems of both sides, in the picture's colors, and keeps to the current item's.
fn problem_list(app: App) {
  problems = app.editor.problems.value
  border = Style { color: if problems.is_empty() { :green } else { :red } }
  title = problems.size.with_noun("problem", "problems")
  ui.panel(title, height: :weighted(2), border_style: border, () => {
    if problems.is_empty() { return ui.label("Front and rear are both clear.") }

    focus = problems.find_where(problem => is_about_current(problem, app.editor)) else 0
    rows_around(problems.size, focus, at => {
      problem = problems[at]
      style = Style {
        color: if problem.side() == app.side { :red } else { :yellow },
        bold: is_about_current(problem, app.editor),
      }

      ui.label(
        "{cell(problem.side().name, 5)} {problem.describe(app.editor.layout.value)}",
        style: style,
      )
    })
  })
}

fn position_line(app: App) -> Text {
  layout = app.editor.layout.value
  item = layout.items[app.editor.current() else return "The panel is empty. Press a to add a part."]
  rear_x = layout.panel.x_from(:rear, item.x)
  turned = if item.kind is :part(placed) and placed.turns > 0 {
    "  turned {placed.turns * 90}°"
  } else {
    ""
  }

  "{item.name}  front x {mm.text(item.x)}  rear x {mm.text(rear_x)}  y {mm.text(item.y)}{turned}"
}
