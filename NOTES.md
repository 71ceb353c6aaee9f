# Notes

## Open questions
None.

## Rules that must always hold
1. Two parts collide behind the panel when both their outlines and their depth ranges overlap, and
   only then.
2. A panel that can't be assembled or played never looks fine. Whichever side I'm looking at, every
   collision and hidden label is reported, and a part that lacks its finger room from another that
   shows in front is reported with that part. On a panel with no problems:
   - no knob, nut, hole, plug or label overlaps a screw's head
   - every part's hole has the least metal all around it, as it's cut
   - every soldered part's whole body is over the board
   - every label is drawn with all of its ink inside the box that was checked.
3. A part that has nothing in front and needs no finger room never causes a problem with a knob or a
   plug in front.
4. Front and rear positions mirror exactly, in whole tenths of a millimeter.
5. Narrowing the panel moves none of my parts, and flags each one that it strands.
6. Aligning and spacing move only the parts that I chose, along one axis, and even gaps differ by no
   more than 0.1 mm.
7. The exported files agree. The board positions match the drilling list beside them, and the drawing
   has exactly that list's holes, in place and size.
8. Every exported hole is wider than its own size by exactly the paint allowance, however often I
   export or reopen the design.
9. I never quit without being told that an exported file in the folder doesn't match my design.
10. My work isn't lost: a change can be undone, and a save never replaces a file that I haven't seen.
11. What I type in a form never runs as a command.

## Other rules
### The panel
- A new panel is Eurorack: 128.5 mm tall and 8 HP wide. The least metal is 1.0 mm and the paint
  allowance is 0, as they are in a design that was saved without them.
- A size or position is at most 10 m, so that the geometry can't overflow. A number that's out of range
  or has a digit finer than 0.1 mm is refused, typed or loaded, and never rounded.
- A panel's HP is the fewest that it fits in, at 5.08 mm each. `[` and `]` give a standard width,
  which is 0.3 mm under that. If the panel is narrower than its own HP's, `]` goes there first.
- There's one board, which is centered and follows the panel's size. If its margins leave nothing,
  there's no board.
- A panel has two 3.2 mm screw holes, or four from 50 mm wide, unless they're turned off. They move
  with its size, 3 mm from the top or the bottom, and on a rail's thread if there's room.

### Problems
- Things that only touch don't collide, in outline or in depth. Depth is measured from the panel's
  rear face.
- If a part has a hole and its body starts some way behind the panel, a shaft as wide as the hole
  fills that gap. So it can hit a shallow body that the deep body clears.
- A label's character is 0.8 of its height wide, or twice that for a wide one such as 漢, and a label
  is at least one character wide.
- Every socket is taken to have its plug in. A plug hides the circle of its own diameter, and its cable
  hides nothing.
- Two parts need the larger of their two finger rooms between them. Labels and screws don't cramp
  fingers.
- A part with finger room but no hole, knob or plug counts as a point at its center. Under a knob or a
  plug it's cramped, and doesn't collide in front. It covers no label.
- An item is stranded if any of its knob, nut, hole or label is off the panel, or its center if it
  has none of those. If only its body is, it overhangs.
- A soldered part "has no board under it" unless its center and some of its body are over the board.
  Its body also has to meet the board's front or back exactly.
- The screw holes don't fit if one would break an edge or run into another. A screw's head is 5.6 mm
  wide.
- The least metal may be 0. It's measured from the rim of a part's hole to each edge and each other
  hole, and exactly that much is fine. Less is a problem in front.
- The least metal and the screw holes' fit go by the holes as they're cut, with the paint allowance.
  The screen and every other problem go by the sizes that I typed.
- A problem is reported once for an item, however many screws or edges it involves, and isn't repeated
  in a milder form:
  - Parts that collide in front aren't also cramped, and their holes aren't also too close.
  - A label that a plug hides isn't also covered.
  - A part that's in a screw's way isn't also too near a screw.
  - A stranded part isn't also too near the edge, and doesn't also overhang or lack a board.
  - A part that's stranded, overhangs or lacks a board doesn't also hang off the board.
- Nothing is refused for causing a problem, but exporting a panel that has one asks first.

### Editing
- From the rear, the arrows and a typed x go by what's on the screen.
- Spacing keeps the items' order, and centering keeps a group's shape. Both round to a whole tenth. If
  a move would take one item beyond 10 m, none moves.
- A run of moves is undone as one, and undo lasts until the program ends.
- No two items have one name. Editing a part type changes every part that has it, and a type that's in
  use can't be deleted.
- Finger room is drawn only for the current item and the marked ones. A part that counts as a point
  always has a `+` there in the front view, with its name beside it, in its problem's color. That mark
  isn't exported.
- Two Escs that arrive together are Alt-Esc, and do nothing. Ctrl-C with Alt doesn't quit, and
  Alt-Backspace erases a word.

### Saving and ending
- An empty design that's never changed isn't saved. `--sample` refuses a folder that has a design.
- panel.json is in tenths of a millimeter. If it has been given another design or removed, quitting
  rescues the one on the screen, even if it was only looked at.
- If the design can't be saved at the end, in its own file or a rescued one, it's printed instead.
- The exit code is 0 after `q`, 130 after Ctrl-C, 2 for a wrong command line, and 1 if the design
  can't be read or saved in panel.json, or there's no terminal.

### Exports
- drill.csv has the smallest holes first. board.csv also gives each part's side of the board, and its
  turn, clockwise from the front. Neither has a byte-order mark.
- One design always gives the same shop.svg. It has everything, even what's off the panel, and each
  item's name is its title. A screw's circle has no title. A control character that XML forbids is
  written as U+FFFD.
- A label's ink is centered across its box, and its capitals are centered down it, so labels of one
  height in a row share a baseline. A capital's ink is at least 0.7 of that height tall.
- µ and Ω may be in either Unicode form. A label that needs a font is a problem in front, and is
  exported whole as ordinary text, centered at its place.
- The message after an export gives the paint allowance, unless it's 0.
- A failed export may leave board.csv and shop.svg empty, so that neither is ever another design's.
- An exported file keeps its permissions, and may be a link to a file in the module's folder. A link
  that leads out of the folder is refused. A folder, a pipe or a link to nothing in its place is old.
- The top line goes by the exported files as they were at the start, or after the last change or
  export. The warning at the end is the last thing printed, on standard error. It follows a signal too,
  and doesn't change the exit code.
