# Synthesizer Panel Drafter

A full-screen terminal program for laying out a synthesizer module's panel. You define parts and
place them, and after every key it checks both sides: finger room, plugs and labels in front, and
bodies, rails and the circuit board behind. It exports a drilling list and matching board positions.

    stet build
    tmp/main /tmp/vco --sample    # a sample with three mistakes
    tmp/main /tmp/vco             # carry on with it, or name a new folder for a blank panel

In the sample, `n` goes to each problem in turn. Typing `nl`, `njj` and `nk` mends all three, and
`e` then exports. It needs a terminal that shows braille characters. 80 by 24 is enough, and a taller
one gives a finer drawing.

## Keys
The tools act on the current item and any that are marked. `?` shows this list.

| Keys | What they do |
|-|-|
| `a` | Open the part types, to place, edit, define or delete one |
| `t` | Add a label |
| Enter | Type the item's position, name or text |
| Tab, Shift-Tab | Go to the next or the previous item |
| Space, Esc | Mark or unmark the item, unmark all |
| Arrows or `hjkl`, `s` | Move, change the step (1, 0.1 or 5 mm) |
| `o`, `d`, `x` | Turn by a quarter, duplicate, delete |
| `c`, `r` | Line centers up with the current item's, in a column or a row |
| `C`, `R` | Space centers evenly between the outer two, down or across |
| `m` | Move to the middle of the panel's width |
| `[`, `]`, `p` | One HP narrower, one wider, set up the panel, rails and board |
| `f`, `+`, `-` | Flip between front and rear, zoom in, zoom out |
| `n`, `N` | Go to the next or the previous problem |
| `u`, `U` | Undo, redo |
| `e`, `q` | Export, quit |

Red marks a problem on the side that's in view, and yellow one on the other side. Dotted rings are
plugs and finger room. The rear has a view from the side next to it, which shows depths.

## Files
Each module has a folder of its own.
- `panel.json` is the design with its part types, in tenths of a millimeter. It's saved as you work.
  If something else changes it meanwhile, yours goes in `rescued-1.json` when you quit. Rename that
  to `panel.json` to use it.
- `drill.csv` has every hole, smallest first, measured from the panel's top left corner.
- `board.csv` has the center of every part that's soldered to the board, measured from the board's
  top left corner, with its side of the board and its turn, clockwise from the front.

Both lists are in millimeters, and give x as seen from the front and as seen from the rear. They
change only when you export. The starter parts have typical sizes, so check them against your data
sheets.

## What's proved, and what's tested
Proved, for every call that returns:
- Two bodies are found to collide just when their outlines and their depth ranges both overlap.
- Outlines that share a point always count as overlapping. That outlines which are apart never do is
  only tested, as is turning a part's or a label's sizes into outlines.
- The list of problems has the result of every check on every item and every pair, and nothing else,
  and is always that of the current design.
- Two knobs with too little finger room between them fail a check, and so does an item whose center
  is off the panel. The other checks, for labels, plugs, screws, edges, rails and the board, are only
  tested.
- An item's front x and rear x add up to the panel's width, and a mirrored outline covers exactly
  the mirrored points.
- Setting the panel's size moves no item.
- Moving, aligning and spacing change only the chosen items, along one axis. Aligned items end up in
  line. The formula for spacing keeps the ends, and its gaps differ by 0.1 mm at most. That each item
  gets the right place from it is only tested.
- A part's board position is its hole's position less the board's margins. Gathering those rows and
  writing them as CSV is only tested.
- No two items have one name, and every part has a type.

Only tested: the keys, forms and drawing, undo, and saving and exporting, which includes full disks,
power cuts and two copies that run at once. Numbers that are typed or loaded are checked at run time.
