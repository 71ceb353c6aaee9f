# Notes

## Open questions
- **Which format?** The spec names none. A new panel is Eurorack: 128.5 mm tall and 8 HP wide. Its
  size, rails and board can all be changed.
- **Does a shaft count as part of a body?** Here it does. If a part has a hole and its body starts
  some way behind the panel, a shaft as wide as the hole fills that gap. The shaft has its own
  outline and depth range, so it can hit a shallow body that the deep body clears.
- **How wide is a label?** There's no font, so each character is taken to be 0.8 of the label's
  height. A plug hides the circle of its own diameter, and its cable hides nothing.

## Rules that must always hold
1. Two parts collide behind the panel when both their outlines and their depth ranges overlap, and
   only then.
2. A panel that can't be assembled or played never looks fine: every collision, cramped knob and
   hidden label is reported, whichever side I'm looking at.
3. Front and rear positions mirror exactly, in whole tenths of a millimeter.
4. Narrowing the panel moves none of my parts, and flags each one that it strands.
5. The board positions that I export match the drilling list beside them.
6. Aligning and spacing move only the parts that I chose, along one axis, and even gaps differ by no
   more than 0.1 mm.
7. My work isn't lost: a change can be undone, and a save never replaces a file that I haven't seen.
