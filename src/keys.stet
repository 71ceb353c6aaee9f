// What each key asks for.
import extra/tui { Key }
import ./arrange { Axis }

pub type Command =
  | nudge(Axis, Int)  // The number is 1 for right or down on the screen, and -1 for left or up.
  | cycle_step
  | select_next(Int)
  | visit_problem(Int)
  | open_library
  | add_label
  | edit_item
  | edit_panel
  | toggle_mark
  | clear_marks
  | align(Axis)
  | spread(Axis)
  | center
  | turn
  | duplicate
  | remove
  | narrow
  | widen
  | flip
  | zoom(Int)
  | undo
  | redo
  | export
  | help
  | quit

pub table command_for(key: Key, is_shifted: Bool) -> Command? {
  :left or :char('h')      | _     => :nudge(:across, -1)
  :right or :char('l')     | _     => :nudge(:across, 1)
  :up or :char('k')        | _     => :nudge(:down, -1)
  :down or :char('j')      | _     => :nudge(:down, 1)
  :char('s')               | _     => :cycle_step
  :tab                     | false => :select_next(1)
  :tab                     | true  => :select_next(-1)
  :char('n')               | _     => :visit_problem(1)
  :char('N')               | _     => :visit_problem(-1)
  :char(' ')               | _     => :toggle_mark
  :escape                  | _     => :clear_marks
  :char('c')               | _     => :align(:across)
  :char('r')               | _     => :align(:down)
  :char('C')               | _     => :spread(:down)
  :char('R')               | _     => :spread(:across)
  :char('m')               | _     => :center
  :char('a')               | _     => :open_library
  :char('t')               | _     => :add_label
  :enter                   | _     => :edit_item
  :char('p')               | _     => :edit_panel
  :char('o')               | _     => :turn
  :char('d')               | _     => :duplicate
  :delete or :char('x')    | _     => :remove
  :char('[')               | _     => :narrow
  :char(']')               | _     => :widen
  :char('f')               | _     => :flip
  :char('+') or :char('=') | _     => :zoom(1)
  :char('-')               | _     => :zoom(-1)
  :char('u')               | _     => :undo
  :char('U')               | _     => :redo
  :char('e')               | _     => :export
  :char('?')               | _     => :help
  :char('q')               | _     => :quit
  _                        | _     => none
}

// The keys and what they do, for the help.
pub const guide: List<(Text, Text)> = [
  ("a, t", "add or define a part, add a label"),
  ("Enter", "type the item's position, name or text"),
  ("Tab, Shift-Tab", "go to the next or the previous item"),
  ("Space, Esc", "mark or unmark the item, unmark all"),
  ("arrows or hjkl, s", "move, change the step (1, 0.1 or 5 mm)"),
  ("o, d, x", "turn, duplicate, delete"),
  ("c, r", "line up with this item in a column, in a row"),
  ("C, R", "space evenly down a column, along a row"),
  ("m", "move to the middle of the panel's width"),
  ("[, ], p", "one HP narrower, wider, set up panel and board"),
  ("f, +, -", "flip between front and rear, zoom in, zoom out"),
  ("n, N", "go to the next or the previous problem"),
  ("u, U", "undo, redo"),
  ("e", "export drill.csv, board.csv and shop.svg"),
  ("q", "quit (changes are saved as you go)"),
]
