# Notes

## Open questions
None.

## Rules that must always hold
1. Two parts collide behind the panel when both their outlines and their depth ranges overlap, and
   only then.
2. A panel that can't be assembled or played never looks fine: every collision, cramped knob and
   hidden label is reported, whichever side I'm looking at.
3. Front and rear positions mirror exactly, in whole tenths of a millimeter.
4. Narrowing the panel moves none of my parts, and flags each one that it strands.
5. The board positions that I export match the drilling list beside them.
6. Aligning and spacing move only the parts that I chose, along one axis, and even gaps differ by no
   more than 0.1 mm.
7. My work isn't lost: a change can be undone, and a save never replaces a file that I haven't seen.
8. Every part that I gave finger room either has that room from every other part that shows in front,
   or is reported with that part.
9. On a panel with no problems, no knob, nut, hole, plug or label overlaps a screw's head.
10. A part that has nothing in front and needs no finger room never causes a problem with a knob or a
    plug in front.
11. The drawing's holes are exactly those of the drilling list beside it, in place and size.
12. On a panel with no problems, every label is drawn with all of its ink inside the box that was
    checked.
13. On a panel with no problems, every part's hole has the least metal all around it, as it's cut.
14. Every exported hole is wider than its own size by exactly the paint allowance, however often I
    export or reopen the design.
15. A paint allowance of 0 changes no problem and no exported byte.
16. I never quit without being told that an exported file in the folder doesn't match my design.
17. On a panel with no problems, every soldered part's whole body is over the board.
18. What I type in a form never runs as a command.

## Other rules
- A new panel is Eurorack: 128.5 mm tall and 8 HP wide. Its size, rails and board can all be changed.
- Things that only touch don't collide, in outline or in depth. Depth is measured from the panel's
  rear face.
- If a part has a hole and its body starts some way behind the panel, a shaft as wide as the hole
  fills that gap. The shaft is a solid with its own outline and depth range, so it can hit a shallow
  body that the deep body clears.
- A label's character is 0.8 of its height wide, or twice that for a wide one such as 漢, and a label
  is at least one character wide. A plug hides the circle of its own diameter, and its cable hides
  nothing.
- A size or position is at most 10 m, so that the geometry can't overflow. A number with a digit
  finer than 0.1 mm is refused, and never rounded.
- Every socket is taken to have its plug in. Two parts need the larger of their two finger rooms
  between them. Labels and screws don't cramp fingers.
- A part with finger room but no hole, knob or plug, such as a touch pad, counts as a point at its
  center. Under a knob or a plug it's cramped, and doesn't collide in front. It covers no label and
  is in no screw's way. With no finger room either, it has nothing in front and is never cramped.
- Finger room is drawn only for the current item and the marked ones. A part that has only finger
  room always has a `+` at its center in the front view, with its name beside it, in its problem's
  color. That mark isn't exported.
- An item is stranded if any of its knob, nut, hole or label is off the panel, or its center if it
  has none of those. If only its body is, it overhangs. A plug may overhang.
- A problem isn't repeated in a milder form. Parts that collide in front aren't also cramped, a label
  that a plug hides isn't also covered, and a stranded part doesn't also overhang or lack a board.
  A part that's stranded, overhangs or lacks a board doesn't also hang off the board.
- There's one board, which is centered and follows the panel's size. If its margins leave nothing,
  there's no board. A part that's soldered to it "has no board under it" unless its center and some
  of its body are over the board. Its body also has to meet the board's front or back exactly.
- A panel has two 3.2 mm screw holes, or four from 50 mm wide, unless they're turned off. They aren't
  parts, so they move with the panel's size. They're in the drilling list with no name. If one
  would break an edge or run into another as it's cut, they don't fit, which is a problem. With no
  paint allowance, that's on a panel under 3.2 mm wide or 9.2 mm tall.
- On a panel under 9.1 mm wide the screws are centered, which meets a rail's thread at 1 HP but not
  at 1.5 HP.
- An item is in the way of a screw if its knob, nut, hole, plug or label overlaps the 5.6 mm head.
  That's reported once for the item.
- The least metal is 1.0 mm in a new design and in one that was saved without it, and may be 0. It's
  measured from the rim of a part's hole, with every hole as it's cut, and exactly that much is fine.
  Less is a problem in front:
  - to another part's hole, unless those two collide in front
  - to any edge, unless the part is stranded
  - to any screw's hole, unless the part is in the way of a screw.

  The last two are reported once for a part. Screw holes aren't held to it, at the edge or between
  themselves.
- The paint allowance is from 0.0 to 1.0 mm, typed or loaded. It's 0 in a new design and in one that
  was saved without it. Every hole's diameter is cut that much wider, a screw's too, and a part with
  no hole gets none. If it isn't 0, the message after an export gives it.
- Only drill.csv, shop.svg, the least metal and the screw holes' fit go by the holes as they're cut.
  The screen and every other problem go by the painted panel, whose sizes are those that I typed. So
  a hole that breaks the edge only as it's cut is too near the edge, and isn't stranded.
- A panel's HP is the fewest that it fits in, at 5.08 mm each. `[` and `]` give a standard width,
  which is 0.3 mm under that. If the panel is narrower than its own HP's, `]` goes there first.
- Nothing is refused for causing a problem, but exporting a panel that has one asks first.
- Two Escs that arrive together are Alt-Esc, and do nothing. Ctrl-C with Alt doesn't quit.
- From the rear, the arrows and a typed x go by what's on the screen. A type's offsets don't.
- Spacing and centering round to a whole tenth. A run of moves is undone as one, and undo lasts until
  the program ends.
- Editing a part type changes every part that has it. A type that's in use can't be deleted.
- A blank design that's never changed isn't saved. `--sample` refuses a folder that has a design.
- If panel.json has been given another design or removed, quitting rescues the one on the screen,
  even if it was only looked at.
- If the design can't be saved at the end, in its own file or a rescued one, it's printed instead.
- shop.svg is seen from the front, and one design always gives the same bytes. It's valid whatever
  was typed, so a control character that XML forbids is written as U+FFFD. After a yes to the
  question, it has everything, even what's off the panel. A screw's circle has no title.
- The lettering has printable ASCII, ±, °, µ and Ω, the last two in either Unicode form. Its lines
  have round ends and are a tenth of the label's height wide, and a capital's ink is at least 0.7 of
  that height tall.
- A label's ink is centered across its box, and its capitals are centered down it. So labels of one
  height in a row share a baseline, whether or not they have tails.
- A label with any other character "needs a font", which is a problem in front. It's exported whole
  as ordinary text, centered at its place.
- A failed export may leave board.csv and shop.svg empty, so that neither is ever another design's.
- A folder, a pipe or a link to nothing in an exported file's place can't be read, so it's old.
- The top line goes by the exported files as they were at the start, or after the last change or
  export. The warning about old exports is the last thing printed, and follows a signal too.
- The lists are safe to open in a spreadsheet, so `-IN` is written `'-IN`. There's no byte-order mark.
- A list or the drawing may be a link to a file in the module's folder, and keeps its permissions. A
  link that leads out of the folder is refused.
- The exit code is 0 after `q`, 130 after Ctrl-C, 2 for a wrong command line, and 1 if the design
  can't be read or saved in panel.json, or there's no terminal.
