# Synthesizer Panel Drafter

This terminal program helps you lay out a synthesizer module's panel that can be assembled and played.
After every key it checks the knobs, plugs and labels in front, and the bodies, rails and circuit board
behind. It exports a drawing for the panel shop, a drilling list and matching board positions.

## Your first panel
You need a terminal of 80 by 24 or more that shows braille characters. Each module has a folder of its
own, so build the program and name a new one:

    stet build
    tmp/main tmp/gain

1. Press `a` and Enter to place a small knob.
2. Press `a`, the down arrow twice and Enter to place a socket below it. Then press `t`, type `OUT`
   and press Enter to label it.
3. Press `j` to move that label down. The list of problems says "J1, T1: plug hides label". Press `u`
   to undo the move.
4. Press `f` to see the bodies from the rear, with their depths beside them.
5. Press `e` to export, and `q` to quit.

Now `cat tmp/gain/drill.csv` prints:

    name,type,front_x_mm,rear_x_mm,y_mm,diameter_mm
    ,Mounting screw,7.5,32.8,3.0,3.2
    ,Mounting screw,7.5,32.8,125.5,3.2
    J1,Socket,20.1,20.2,84.2,6.0
    RV1,Small knob,20.1,20.2,64.2,7.0

That list is measured from the panel's top left corner. Beside it, `board.csv` has the soldered parts,
measured from the board's top left corner, and `shop.svg` is the drawing. The design is saved in
`panel.json` as you work, so the same command opens it again. If something else changes that file
meanwhile, yours goes in `rescued-1.json` when you quit. Rename it to `panel.json` to use it.

For a fuller panel with three mistakes to find, run `tmp/main tmp/vco --sample` and press `n`.

## Keys
The tools act on the current item and any that are marked. `?` shows this list.

| Keys | What they do |
|-|-|
| `a` | Open the part types, to place, edit, define or delete one |
| `t` | Add a label |
| Enter | Type the item's position, name or text |
| Tab, Shift-Tab | Go to the next or the previous item |
| Space, Esc | Mark or unmark the item, unmark all |
| Arrows or `hjkl`, `s` | Move, change the step (1, 0.1 or 5 mm) |
| `o`, `d`, `x` | Turn by a quarter, duplicate, delete |
| `c`, `r` | Line centers up with the current item's, in a column or a row |
| `C`, `R` | Space centers evenly between the outer two, down or across |
| `m` | Move to the middle of the panel's width |
| `[`, `]`, `p` | One HP narrower, one wider, set up the panel, rails, board, least metal and paint allowance |
| `f`, `+`, `-` | Flip between front and rear, zoom in, zoom out |
| `n`, `N` | Go to the next or the previous problem |
| `u`, `U` | Undo, redo |
| `e`, `q` | Export, quit |

Red marks a problem on the side that's in view, and yellow one on the other side. Dotted rings are
plugs and finger room.

Alt with a key never closes a dialog or runs a command, though it may edit a field. A key that arrives
within 50 ms of Esc may be taken for Alt, and then neither runs, so a script has to pause after Esc.

## Before you order
1. Check the part types against your data sheets, since the starter types have only typical sizes.
   Offsets are as seen from the front, in both views. If you read "Body offset right" from a drawing of
   the rear, **change its sign**.
2. Ask the shop how much metal it needs around a hole, and type that as "Least metal" under `p`.
3. If the panel will be painted after it's cut, ask how much that takes off a hole's diameter, and type
   it as "Paint allowance" under `p`, from 0.0 to 1.0 mm. Every hole is exported that much wider, screw
   holes too, so give your part types their true sizes.
4. Then mend every problem. Nothing says where the pins are, so a soldered part's whole body has to be
   over the board, or it "hangs off the board". It may reach the board's edge, and its shaft doesn't
   count. Smaller board margins, under `p`, give a bigger board.
5. Press `e`, and look for "Wrote drill.csv, board.csv and shop.svg."
6. Look over `shop.svg` in a browser, and send it to the shop. Tell them:
   - It's seen from the front at full size, in millimeters, and the page is the panel. Give them the
     width and height too, since some programs scale an SVG as they open it.
   - The red group, `cut`, is the outline and the holes. The middle of each line is the metal's
     edge before paint, with nothing allowed for the cutter's width.
   - Any paint allowance is **already in `shop.svg` and `drill.csv`**, so they mustn't add it again.
   - The black group, `print`, is the labels. They're lines with round ends, to be printed as wide as
     they're drawn. That's a tenth of the label's height, so check that they can print that fine.

**Don't order from old exports.** The three files change only when you export, which replaces them even
if you've edited them. They're old if one is there and can't be read, or isn't exactly what `e` would
write now. The top line then says "exports are old", though it may miss another program's changes. When
you quit they're compared afresh, and you get a warning if they're old.

In the lists, a name that looks like a spreadsheet formula gets a quote, so `-IN` is written `'-IN` and
**won't match that name in CAD**. Excel has to be told that they're UTF-8.

### What isn't checked
- Screw holes aren't held to the least metal, so on a narrow panel one may even touch the edge.
- On a panel under 9.1 mm wide the screws are centered, which meets a rail's thread at 1 HP but not at
  1.5 HP.
- A screw takes no room behind the panel, and a part with only finger room, such as a touch pad, may
  lie under its head.
- No room for fingers or plugs is kept from the panel's edge or the next module.
- If a body starts at depth 0 and is offset from its hole, that hole may open onto a rail.
- A label with anything but printable ASCII, ±, °, µ and Ω "needs a font". If you export it anyway, the
  shop's font may not fit the room that was checked.
- A deleted part's name goes to the next new one, so check a board that you lay out by name.
- Undo brings back marks that you cleared, and `x` deletes marked items even if they're out of sight.
- If two copies of the program have one folder open, either can export over the other's files.

## What's proved, and what's only tested
These hold for every design. `src/rules.stet` says exactly what each problem means.
- Each problem is found just when it's real, though one may be left out beside a worse one. Two parts
  collide behind the panel just when some place is inside both.
- On a panel with no problems, no items overlap, and they're clear of the rails and the screws' heads.
  Fingers have their room, each part's hole has the least metal as it's cut, and each soldered body lies
  against the board and wholly over it.
- A front x and its rear x add up to the panel's width. Resizing the panel moves no item.
- Moving, aligning, centering and spacing change only the chosen items, along one axis. Aligned centers
  are in line, and even gaps differ by 0.1 mm at most.
- The lists have just one row for each hole and each soldered part, at matching positions. Each hole is
  wider by exactly the paint allowance, and the drawing's circles are those holes.
- A lettered label's ink is inside the box that was checked, provided that the box allows one width for
  each character. That part is only tested.
- Undo and redo each go one step, and no other command loses a step of undo.

The proofs take the size of a screw's head and the width of a label as given. The compiler also checks
that only `src/folder.stet` touches files.

The rest is only tested. That includes the keys, the forms and the screen, the letters' shapes, writing
the rows and circles as CSV and SVG, saving and rescuing, the warning about old exports, and that the
program doesn't crash. To check it all, run `stet prove --thorough` and `stet test --thorough --scripts`.
