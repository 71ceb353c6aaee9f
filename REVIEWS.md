# Reviews
Each says what was found at the time. The second one's bug, and gaps 3, 4, 8 and 10, have since been
mended. The owner chose to leave the other gaps as they are.

## 2027-01-08, after the paint allowance (a3dac62)
**No bug found.** All of this was tried in the built program, on a terminal:
- The ticket's cases 1 and 5, odd numbers for the allowance, and odd text in names and labels. Every
  letter's shape was looked at.
- 240 sessions of random keys, with sizes up to 10 m and terminals from 1 by 1 up. None panicked, and
  each one's three exported files agreed with a separate reading of its panel.json.
- A panel.json that's empty, cut short, doubled, out of range or linked, and linked lists and folders.
- Two copies on one folder, and getting the rescued design back. Ending by `q`, Ctrl-C, four signals
  and a closed terminal, with and without a replaced panel.json. No change was lost.
- 1,000 sockets on one spot, 5,000 moves, and a label of 210,000 characters. The slowest took 10 s.

### For the owner to decide
Each of these was seen. None breaks a written rule, but each could cost a panel or some work. The
likeliest is first.
1. **Screw holes aren't held to the least metal, and paint makes that worse.** A 2 HP panel (9.8 mm)
   with a least metal of 1.0 has no problem, though its screw holes are 0.7 mm from the edge. With an
   allowance of 1.0 they're 0.2 mm from it, as they are at 1 HP. At 9.1 mm wide, with no allowance,
   they touch the edge. Should that be a problem, since the shop asked for more?
2. **The next module isn't counted.** A Large knob at (11.0, 50.0) touches the panel's edge with none
   of its 6 mm of finger room, and a Socket at (4.5, 50.0) has its plug 0.5 mm over the edge. Neither
   is a problem.
3. **Old exports stay, with nothing to say that they're old.** Export, move a part and quit: the three
   files have the earlier position. And if shop.svg can't be written, `e` followed at once by `q`
   leaves the earlier lists, prints nothing and exits with 0.
4. **Alt with a key closes a form, and what's typed next runs as commands.** In the sample, type `t`,
   `gain`, Alt-Backspace to erase the word, and `mix`. The label is dropped, and RV1 is deleted. `u`
   brings it back, but not after quitting.
5. **A 1.5 HP panel's screws miss the rail's thread.** At 7.5 mm wide they're at x = 3.7, and the
   nearest thread is at 2.4. There's no problem.
6. **A hole can open onto a rail.** A type with a 6.0 hole and a 9.0 by 9.0 body that starts at depth 0,
   offset 8.0 down and not soldered, has no problem at (25.0, 6.0). The rail covers all of its hole.
   Only a body that starts further back gets a shaft, so here nothing is checked behind the hole.
7. **An export replaces its three files without asking,** so a drill.csv that was edited by hand is lost.

## 2027-01-08, a second look at the same code (80ad3b2)
**One small bug found.** This looked where the review above didn't, in the built program, on a terminal:
- 300 sessions of 150 random commands, against a separate model of marking, the tools, copying,
  deleting, editing a type, typing x from either side, undo and redo. Every saved design agreed.
- About 30 ways to name the folder, and a folder that's renamed, removed or locked while in use.
- Saving while a key repeats, and then SIGKILL. Exporting from the older of two copies.
- A panel.json with a misspelled or repeated key, a repeated name, a missing type, a byte-order mark
  and CR LF, or none of the newer sizes. Each was read or refused as it should be.
- Pasting in a form and outside one, Enter on a checkbox, deleting every type, and narrowing and back.
- Copying, spacing, turning and deleting 500 marked sockets. The slowest session took 2.2 s.

### Bug
1. **Nothing can be exported if the folder's name ends in `/.`**
   - Input: run `tmp/main vco/. --sample`, and type `nlnjjnk` and `e`. `"$PWD/."` does the same, and so
     does opening a saved design that way.
   - Right answer: the three files are written in `vco`. It's the same folder, the program opens and
     saves the design in it, and `.`, `vco/` and `vco/./` all export.
   - What it did: every `e` says "Not exported: the path or the operation is invalid ((an invalid path,
     such as o…", and writes nothing. Any earlier exports stay. No work is lost, and opening it as
     `vco` gets around it.

### For the owner to decide
These go on from the seven above. Each was seen, none breaks a written rule, and the likeliest is first.

8. **"Body offset right" is from the front even in the rear view,** where a typed x is from the rear.
   Neither the form, README.md nor NOTES.md says so. Press `f`, give the Small knob an offset right of
   10.0 and place one: its body is drawn to the left. An offset that's copied from a data sheet's rear
   view is checked on the wrong side.
9. **Undo brings back marks that were cleared, and `x` doesn't say what it deleted.** In the sample,
   type Space, Tab, Space, Tab, `j`, Esc and `u`. Tab to T6 and press `x`. RV1 and RV2 go too. At 80 by
   24 their rows are out of sight by then, though the list's title says "2 marked".
10. **A soldered part can be half off the board.** With a board side margin of 5.0, a Power header at
    (5.0, 60.0) has no problem. board.csv puts its center at x = 0.0, on the board's edge.
11. **A deleted part's name goes to the next new one.** In the sample, delete J1 and copy J4. The copy
    is J1 in board.csv, so a board that's laid out by name would give it the old J1's signal.
12. **An older copy exports over a newer one's files, with no warning until it quits.** Open the mended
    sample twice. In one, type `j`, `e` and `q`. In the other, `e` says "Wrote…", and drill.csv has RV1
    at y = 29.0 while panel.json has it at 30.0.
13. **A screw takes no room behind the panel.** With a rail height of 0, a Small knob at (7.5, 116.7)
    has no problem, though its body covers 0.8 mm of the screw's hole.
14. **A touch pad can be right under a screw's head.** A part with only finger room has no problem at
    (7.5, 3.0), if it isn't soldered and its body is offset clear of the rail.
