// Sets a label's glyphs side by side on the panel. A glyph is in thousandths of a height that's in
// tenths, so places here are in thousandths of a tenth, and nothing is rounded.
part lettering_proofs

import unicode
import ./checks
import ./design { Design, Item, Label }
import ./glyphs
import ./mm { Position }
import ./points { Point, is_shorter }
import ./rules

pub const units_per_tenth = 1000

// A place on the panel, as seen from the front.
pub data Vertex { x: Int, y: Int }

// Each stroke is a run of straight lines with round ends.
pub data Lettering { line_width: Int, strokes: List<List<Vertex>> }

// From one glyph's last line to the next one's first. With this, the widest glyph takes just one
// character of the label's box.
const letter_gap = 240

// Whether a vertex is at least half a line's width inside a box that's centered on (x, y), and is
// 0.8 of its height wide for each character.
spec fn leaves_room(vertex: Vertex, x: Int, y: Int, characters: Int, height: Int) -> Bool {
  (vertex.x - 1000 * x).abs() + 50 * height <= 400 * characters * height
    and (vertex.y - 1000 * y).abs() + 50 * height <= 500 * height
}

spec fn advance(row: [glyphs.Glyph]) -> Int { row.sum(glyph => glyph.width + letter_gap) }

// The lines of a label that's centered on (x, y), or none if it needs a font. Tails don't count in
// centering it, so that labels in a row share a baseline.
pub fn letter(label: Label, x: Position, y: Position) -> Lettering? {
  claim (result is not none) == rules.is_lettered(label.text)
  claim if result is some(lines) {
    10 * lines.line_width == label.height * units_per_tenth and every stroke in lines.strokes {
      every vertex in stroke {
        leaves_room(vertex, x, y, label.text.char_list().size, label.height)
      }
    }
  }

  if not glyphs.has_glyphs(label.text) { return none }

  row = label.text.char_list().map(character => glyphs.glyph_for(character))
  span = row.sum(glyph => glyph.width + letter_gap) - letter_gap
  var strokes = List<List<Vertex>>(), left = -span / 2
  prove every at in 0..=row.size { 0 <= advance(row[..at]) <= span + letter_gap }
  prove span + letter_gap <= 800 * row.size
  for at, glyph in row {
    invariant left == -span / 2 + advance(row[..at])
    invariant every stroke in strokes {
      every vertex in stroke { leaves_room(vertex, x, y, row.size, label.height) }
    }

    prove advance(row[..at + 1]) == advance(row[..at]) + glyph.width + letter_gap
    prove -400 * row.size + 50 <= left and left + glyph.width <= 400 * row.size - 50
    strokes.append(glyph.strokes.map(stroke => stroke.map(node => Vertex {
      x: x * units_per_tenth + (left + node.x) * label.height,
      y: y * units_per_tenth + (glyphs.capital_height / 2 - node.y) * label.height,
    })))

    left += glyph.width + letter_gap
  }

  Lettering { line_width: glyphs.line_width * label.height, strokes }
}
