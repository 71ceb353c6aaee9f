# Synthesizer Panel Drafter

A full-screen terminal program for laying out a synthesizer module's panel. You define parts and
place them, and after every key it checks both sides: finger room, plugs and labels in front, and
bodies, rails and the circuit board behind. It exports a drawing that a panel shop can cut and print
from, a drilling list and matching board positions.

    stet build
    tmp/main /tmp/vco --sample    # a sample with three mistakes
    tmp/main /tmp/vco             # carry on with it, or name a new folder for a blank panel

In the sample, `n` goes to each problem in turn. Typing `nl`, `njj` and `nk` mends all three, and
`e` then exports. It needs a terminal that shows braille characters. 80 by 24 is enough, and a taller
one gives a finer drawing.

## Keys
The tools act on the current item and any that are marked. `?` shows this list.

| Keys | What they do |
|-|-|
| `a` | Open the part types, to place, edit, define or delete one |
| `t` | Add a label |
| Enter | Type the item's position, name or text |
| Tab, Shift-Tab | Go to the next or the previous item |
| Space, Esc | Mark or unmark the item, unmark all |
| Arrows or `hjkl`, `s` | Move, change the step (1, 0.1 or 5 mm) |
| `o`, `d`, `x` | Turn by a quarter, duplicate, delete |
| `c`, `r` | Line centers up with the current item's, in a column or a row |
| `C`, `R` | Space centers evenly between the outer two, down or across |
| `m` | Move to the middle of the panel's width |
| `[`, `]`, `p` | One HP narrower, one wider, set up the panel, rails, board, least metal and paint allowance |
| `f`, `+`, `-` | Flip between front and rear, zoom in, zoom out |
| `n`, `N` | Go to the next or the previous problem |
| `u`, `U` | Undo, redo |
| `e`, `q` | Export, quit |

Alt with a key never closes a dialog or runs a command. In a field it may edit the text, as
Alt-Backspace erases a word. A terminal sends Alt as Esc and the key together, so a key that arrives
within 50 ms of Esc may be taken for Alt, and then neither runs. A script has to pause after Esc.

Red marks a problem on the side that's in view, and yellow one on the other side. Dotted rings are
plugs and finger room, and a `+` is the center of a part that has only finger room. The rear has a
view from the side next to it, which shows depths.

A part type's body offsets are as seen from the front, in both views. If you read "Body offset right"
from a drawing of the rear, **change its sign**.

Nothing says where a part's pins are, so a soldered part's whole body has to be over the board, with
its turn, offset and shape. Otherwise it "hangs off the board". It may reach exactly to the board's
edge, and its shaft doesn't count. Smaller board margins, under `p`, give a bigger board.

## Ordering a panel
1. Ask the shop how much metal it needs around a hole, and type that as "Least metal" under `p`. It
   starts at 1.0 mm. Screw holes aren't held to it, so check those yourself on a narrow panel.
2. If the panel will be powder coated or painted after it's cut, ask how much that takes off a hole's
   diameter, and type it as "Paint allowance" under `p`, from 0.0 to 1.0 mm. Otherwise leave it at 0.
   Every hole is exported that much wider, screw holes too, so give your part types their true sizes.
   Set it before you mend problems, since the least metal and the screw holes' fit go by the wider holes.
3. Mend every problem, press `e`, and look for "Wrote drill.csv, board.csv and shop.svg." With an
   allowance of 0.2, it goes on "Holes are 0.2 mm wider for paint."
4. Open `shop.svg` in a browser to look it over, and send it to the shop. Tell them:
   - It's seen from the front at full size, in millimeters, and the page is the panel. Give them the
     width and height too, since some programs scale an SVG as they open it.
   - The red group, `cut`, is the outline and the holes. The middle of each line is the metal's
     edge before paint, with nothing allowed for the cutter's width.
   - Any paint allowance is **already in `shop.svg` and `drill.csv`**, so they mustn't add it again.
   - The black group, `print`, is the labels. They're lines with round ends, to be printed as wide as
     they're drawn. That's a tenth of the label's height, so check that they can print that fine.

Labels need no font if they keep to printable ASCII, ±, °, µ and Ω. One with any other character
"needs a font". If you export it anyway, it goes in as ordinary text, in whatever font the shop has,
and may not fit the box that was checked. Anything that's off the panel is in the file too, though a
viewer may not show it.

## Files
Each module has a folder of its own.
- `panel.json` is the design with its part types, in tenths of a millimeter. It's saved as you work.
  If something else changes it meanwhile, yours goes in `rescued-1.json` when you quit. Rename that
  to `panel.json` to use it.
- `drill.csv` has every hole, smallest first, measured from the panel's top left corner. Its
  diameters include the paint allowance.
- `board.csv` has the center of every part that's soldered to the board, measured from the board's
  top left corner, with its side of the board and its turn, clockwise from the front.
- `shop.svg` is the drawing. It has a circle for each row of `drill.csv`, and each part's circle and
  each label has its item's name as its title.

Both lists are in millimeters, and give x as seen from the front and as seen from the rear. The
starter parts have typical sizes, so check them against your data sheets.

The lists and the drawing change only when you export, and a failed export may leave `board.csv` and
`shop.svg` empty. They're old if any of the three is there, and either can't be read or isn't byte for
byte what `e` would write now. A missing file isn't old. While they're old, the top line says "exports
are old", though it may not notice another program's changes. When you leave, they're looked at
afresh, and if they're old it prints "drafter: the exports are old, so export again before you order"
on standard error. That doesn't change the exit code.

The lists are safe to open in a spreadsheet. A name that could be taken for a formula gets a quote
before it, so `-IN` is written `'-IN`, and **won't match that name in CAD**. They're UTF-8 with no
byte-order mark, so Excel has to be told that to show a name with Ω.

## What's proved, and what's tested
`src/rules.stet` says what each problem means, in the sizes and positions that you typed. The proofs
cover every design. They say that an answer is right, and not that the program never crashes, which
is only tested.

**Problems.** Proved:
- Two parts are reported to collide just when some place behind the panel is inside both. That takes
  in their turns, offsets, round or square bodies and shafts. Parts that only touch aren't reported.
  Only a body that starts some way behind the panel has a shaft.
- Every other problem is also reported just when it's real: cramped knobs, plugs that collide or
  hide a label, covered labels, a knob, hole, label or body that's even partly off the panel, a
  part's hole with too little metal, a label that needs a font, and trouble with the screws, rails or
  board. NOTES.md says which are left out beside a worse one.
- A part that you gave finger room has it from every other part that shows in front, or is reported
  with that part. One with finger room but no hole, knob or plug, such as a touch pad, counts as a
  point at its center. No room is kept from the panel's edge or the next module.
- A part with no hole, knob or plug never collides in front, covers a label or is in a screw's way.
  If it has no finger room either, it's never cramped.
- If there are no problems, no two items overlap on either side, fingers have their room, no knob,
  nut, hole, plug or label overlaps a screw's head, no part hits a rail or the board, only a plug can
  be off the panel, and every soldered body lies against the board and is wholly over it.
- If there are no problems, everywhere within the least metal of a part's hole is on the panel, and
  is in no other part's hole and no screw's.
- `e` exports without asking only if those two rules hold of the panel.
- A panel has two screw holes, or four from 50 mm wide, unless you turn them off. Each is 3 mm from
  the top or the bottom, and on a panel 9.1 mm wide or more, it's on a rail's thread. That they're
  spread over both rails is only tested.
- Screw holes are reported not to fit just when one breaks the edge or runs into another. **They
  aren't held to the least metal there,** so one may even touch the edge.
- The least metal and the screw holes' fit go by the holes as they're cut, with the paint allowance.
  The allowance changes no other problem.
- The list of problems is always that of the current design.

These proofs take the size of a screw's head as given, and a label's width, which is an estimate.
Showing the problems on the screen is only tested.

**Mirroring.** Proved: a front x and its rear x add up to the panel's width, and a mirrored outline
covers exactly the mirrored points. That the screen and the forms use them is only tested.

**Narrowing and the tools.** Proved:
- Narrowing, widening or typing a size for the panel moves no item.
- Moving, aligning, centering and spacing change only the chosen items, along one axis.
- A move takes each of them one step the way that the arrow points, from either side. It's refused
  only if one would go beyond 10 m, and then none moves.
- Aligned items end up with their centers in line with the current one's.
- A centered group keeps its shape, and its outer centers are equally far from the sides, to 0.1 mm.
  It's refused only if the group is more than 10 m wide.
- Spacing keeps the outer two and the order, and the gaps between centers differ by 0.1 mm at most.

That a key picks the right tool, and that the screen says "too far" only when the tool refuses, is
only tested.

**The lists.** Proved:
- The drilling list has one row for each part with a hole and one for each screw, smallest first,
  and no others. Each has the right name and position, and a diameter that's its own size plus
  exactly the paint allowance.
- If there are no problems, no hole in that list breaks an edge, and each part's hole has the least
  metal to every edge and every other hole.
- The board list has one row for each soldered part, and no others. Each has the right name, turn
  and position, and the right side if its body is wholly on one side of the board.
- A part's board position is its hole's position less the board's margins.

Writing those rows as CSV is only tested. So is that the paint allowance keeps holes of one size in
their order, that exporting or reopening never adds it twice, and that 0 gives the same files as
before there was one.

**The shop's drawing.** Proved:
- Its circles are the drilling list's holes, in that order, with the same names, places and sizes.
- A label needs a font just when it has a character that the lettering lacks. If there are no
  problems, none does.
- Any other label's lines are a tenth of its height wide, and all of their ink, round ends included,
  is inside the box that was checked. That relies on the box allowing one character's width for each
  character, which is tested for all of them.

It's only tested that every label is in the drawing with all of its letters. So are the letters'
shapes, height and centering, writing the circles and lines as SVG, and that the three exported files
are never from different designs.

**Your work.** Proved:
- Undo goes back one step, and redo goes forward one. The steps are kept only until you quit.
- Any other command that changes the design adds one step to undo, and loses no earlier step. So
  does placing a part, deleting a type or accepting a form. A move may share the last move's step.
- No two items have one name, every part has a type, and deleting a type changes no part's sizes.

The compiler checks that only `src/folder.stet` touches files, that a save looks for changes to the
file before it writes, that a rescue only makes a new file, that an export removes no file, and that
looking for old exports only reads. An export does replace its three files without asking, even if
you've edited them. The rest of saving and loading is only tested, which includes telling you of old
exports, rescuing a design that was replaced, full disks, power cuts and two copies that run at once.

The keys, forms and screen are only tested, and so is which items or types are turned, copied,
edited or deleted. Typed or loaded numbers are checked at run time.
