// Sets a label's glyphs side by side on the panel. A glyph is in thousandths of a height that's in
// tenths, so places here are in thousandths of a tenth, and nothing is rounded.
import ./design { Label }
import ./glyphs
import ./mm { Position }

pub const units_per_tenth = 1000

// A place on the panel, as seen from the front.
pub data Vertex { x: Int, y: Int }

// Each stroke is a run of straight lines with round ends.
pub data Lettering { line_width: Int, strokes: List<List<Vertex>> }

// From one glyph's last line to the next one's first. With this, the widest glyph takes just one
// character of the label's box.
const letter_gap = 240

// The lines of a label that's centered on (x, y), or none if it needs a font. Tails don't count in
// centering it, so that labels in a row share a baseline.
pub fn letter(label: Label, x: Position, y: Position) -> Lettering? {
  if not glyphs.has_glyphs(label.text) { return none }

  row = label.text.char_list().map(character => glyphs.glyph_for(character))
  span = row.sum(glyph => glyph.width + letter_gap) - letter_gap
  var strokes = List<List<Vertex>>(), left = -span / 2
  for glyph in row {
    strokes.append(glyph.strokes.map(stroke => stroke.map(node => Vertex {
      x: x * units_per_tenth + (left + node.x) * label.height,
      y: y * units_per_tenth + (glyphs.capital_height / 2 - node.y) * label.height,
    })))

    left += glyph.width + letter_gap
  }

  Lettering { line_width: glyphs.line_width * label.height, strokes }
}
