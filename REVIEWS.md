# Reviews

## 2027-01-08, after the paint allowance (a3dac62)
**No bug found.** All of this was tried in the built program, on a terminal:
- The ticket's cases 1 and 5, odd numbers for the allowance, and odd text in names and labels. Every
  letter's shape was looked at.
- 240 sessions of random keys, with sizes up to 10 m and terminals from 1 by 1 up. None panicked, and
  each one's three exported files agreed with a separate reading of its panel.json.
- A panel.json that's empty, cut short, doubled, out of range or linked, and linked lists and folders.
- Two copies on one folder, and getting the rescued design back. Ending by `q`, Ctrl-C, four signals
  and a closed terminal, with and without a replaced panel.json. No change was lost.
- 1,000 sockets on one spot, 5,000 moves, and a label of 210,000 characters. The slowest took 10 s.

### For the owner to decide
Each of these was seen. None breaks a written rule, but each could cost a panel or some work. The
likeliest is first.
1. **Screw holes aren't held to the least metal, and paint makes that worse.** A 2 HP panel (9.8 mm)
   with a least metal of 1.0 has no problem, though its screw holes are 0.7 mm from the edge. With an
   allowance of 1.0 they're 0.2 mm from it, as they are at 1 HP. At 9.1 mm wide, with no allowance,
   they touch the edge. Should that be a problem, since the shop asked for more?
2. **The next module isn't counted.** A Large knob at (11.0, 50.0) touches the panel's edge with none
   of its 6 mm of finger room, and a Socket at (4.5, 50.0) has its plug 0.5 mm over the edge. Neither
   is a problem.
3. **Old exports stay, with nothing to say that they're old.** Export, move a part and quit: the three
   files have the earlier position. And if shop.svg can't be written, `e` followed at once by `q`
   leaves the earlier lists, prints nothing and exits with 0.
4. **Alt with a key closes a form, and what's typed next runs as commands.** In the sample, type `t`,
   `gain`, Alt-Backspace to erase the word, and `mix`. The label is dropped, and RV1 is deleted. `u`
   brings it back, but not after quitting.
5. **A 1.5 HP panel's screws miss the rail's thread.** At 7.5 mm wide they're at x = 3.7, and the
   nearest thread is at 2.4. There's no problem.
6. **A hole can open onto a rail.** A type with a 6.0 hole and a 9.0 by 9.0 body that starts at depth 0,
   offset 8.0 down and not soldered, has no problem at (25.0, 6.0). The rail covers all of its hole.
   Only a body that starts further back gets a shaft, so here nothing is checked behind the hole.
7. **An export replaces its three files without asking,** so a drill.csv that was edited by hand is lost.
