// The shape of each character that labels can be lettered in, as the lines that a pen would follow.
// Sizes are in thousandths of the label's height.
import ./rules

pub const line_width = 100
pub const capital_height = 620

// With a line's width, these keep a glyph inside one character of a label's box. Capitals are
// centered in the box, so as much is left above them as below.
pub const widest = 560
pub const tail_depth = 130

// x runs right from the glyph's left side, and y runs up from the baseline.
pub data Node { x: Int, y: Int }
  where 0 <= x <= widest, -tail_depth <= y <= capital_height + tail_depth

// Each stroke is a run of straight lines, from one node to the next.
pub data Glyph { width: Int, strokes: List<List<Node>> }
  where 0 <= width <= widest, strokes.all(stroke => stroke.all(node => node.x <= width))

// A shape is a list of strokes with `;` between them, and its places are in hundredths. A place in
// parentheses is a corner that the stroke rounds off. Lower case is 44 tall, and ascenders are 65.
// A dot is a short line, since some programs drop a line that has no length.
const shapes: List<(Char, Text)> = [
  ('A', "0,0 23,62 46,0; 6,17 40,17"),
  ('B', "0,33 20,33 (36,33) 36,48 (36,62) 20,62 0,62 0,0 21,0 (38,0) 38,17 (38,33) 20,33"),
  ('C', "39,49 (36,62) 20,62 (0,62) 0,38 0,24 (0,0) 20,0 (36,0) 39,13"),
  ('D', "0,0 0,62 17,62 (40,62) 40,37 40,25 (40,0) 17,0 0,0"),
  ('E', "34,62 0,62 0,0 34,0; 0,32 29,32"),
  ('F', "34,62 0,62 0,0; 0,31 29,31"),
  ('G', "39,50 (35,62) 21,62 (0,62) 0,38 0,24 (0,0) 21,0 (41,0) 41,21 41,29 23,29"),
  ('H', "0,0 0,62; 39,0 39,62; 0,32 39,32"),
  ('I', "0,0 0,62"),
  ('J', "30,62 30,18 (30,0) 15,0 (2,0) 0,13"),
  ('K', "0,0 0,62; 36,62 0,22; 14,37 39,0"),
  ('L', "0,62 0,0 32,0"),
  ('M', "0,0 0,62 25,16 50,62 50,0"),
  ('N', "0,0 0,62 40,0 40,62"),
  ('O', "21,62 (0,62) 0,38 0,24 (0,0) 21,0 (42,0) 42,24 42,38 (42,62) 21,62"),
  ('P', "0,0 0,62 20,62 (38,62) 38,44 (38,26) 20,26 0,26"),
  ('Q', "21,62 (0,62) 0,38 0,24 (0,0) 21,0 (42,0) 42,24 42,38 (42,62) 21,62; 25,16 43,-6"),
  ('R', "0,0 0,62 20,62 (38,62) 38,45 (38,28) 20,28 0,28; 21,28 38,0"),
  ('S', "36,52 (32,62) 19,62 (1,62) 1,47 (1,36) 19,32 (38,28) 38,16 (38,0) 19,0 (4,0) 0,11"),
  ('T', "0,62 42,62; 21,62 21,0"),
  ('U', "0,62 0,22 (0,0) 20,0 (40,0) 40,22 40,62"),
  ('V', "0,62 22,0 44,62"),
  ('W', "0,62 13,0 28,48 43,0 56,62"),
  ('X', "0,0 40,62; 0,62 40,0"),
  ('Y', "0,62 21,28 42,62; 21,28 21,0"),
  ('Z', "1,62 38,62 0,0 38,0"),
  ('a', "3,39 (8,44) 17,44 (32,44) 32,30 32,0; 32,25 15,25 (0,25) 0,12 (0,0) 14,0 (25,0) 32,9"),
  ('b', "0,65 0,0; 0,36 (7,44) 16,44 (33,44) 33,22 (33,0) 16,0 (7,0) 0,8"),
  ('c', "30,37 (26,44) 17,44 (0,44) 0,22 (0,0) 17,0 (26,0) 30,7"),
  ('d', "33,65 33,0; 33,36 (26,44) 17,44 (0,44) 0,22 (0,0) 17,0 (26,0) 33,8"),
  ('e', "0,23 33,23 (33,44) 17,44 (0,44) 0,22 (0,0) 18,0 (26,0) 31,5"),
  ('f', "8,0 8,52 (8,65) 20,65 24,65; 0,44 23,44"),
  (
    'g',
    "32,44 32,2 (32,-13) 16,-13 (8,-13) 4,-11; 32,37 (26,44) 16,44 (0,44) 0,25 (0,6) 16,6 (26,6) 32,13",
  ),
  ('h', "0,65 0,0; 0,35 (7,44) 17,44 (32,44) 32,28 32,0"),
  ('i', "0,0 0,44; 0,62 0,64"),
  ('j', "11,44 11,-2 (11,-13) 0,-13; 11,62 11,64"),
  ('k', "0,65 0,0; 28,44 0,15; 12,27 31,0"),
  ('l', "0,65 0,11 (0,0) 10,0"),
  ('m', "0,44 0,0; 0,36 (6,44) 14,44 (27,44) 27,30 27,0; 27,33 (32,44) 41,44 (54,44) 54,30 54,0"),
  ('n', "0,44 0,0; 0,35 (7,44) 17,44 (32,44) 32,28 32,0"),
  ('o', "17,44 (0,44) 0,22 (0,0) 17,0 (34,0) 34,22 (34,44) 17,44"),
  ('p', "0,44 0,-13; 0,36 (7,44) 16,44 (33,44) 33,23 (33,2) 16,2 (7,2) 0,10"),
  ('q', "33,44 33,-13; 33,36 (26,44) 17,44 (0,44) 0,23 (0,2) 17,2 (26,2) 33,10"),
  ('r', "0,44 0,0; 0,31 (6,44) 21,44"),
  ('s', "28,39 (24,44) 15,44 (1,44) 1,33 (1,25) 15,23 (30,20) 30,11 (30,0) 15,0 (5,0) 0,6"),
  ('t', "8,58 8,12 (8,0) 19,0 23,0; 0,44 22,44"),
  ('u', "32,44 32,0; 32,9 (25,0) 15,0 (0,0) 0,16 0,44"),
  ('v', "0,44 17,0 34,44"),
  ('w', "0,44 12,0 26,38 40,0 52,44"),
  ('x', "0,0 32,44; 0,44 32,0"),
  ('y', "0,44 18,2; 34,44 15,-5 (12,-13) 3,-13"),
  ('z', "1,44 30,44 0,0 30,0"),
  ('0', "17,62 (0,62) 0,40 0,22 (0,0) 17,0 (34,0) 34,22 34,40 (34,62) 17,62"),
  ('1', "0,49 17,62 17,0"),
  ('2', "1,50 (4,62) 17,62 (34,62) 34,46 (34,38) 25,28 0,0 35,0"),
  ('3', "1,53 (5,62) 17,62 (33,62) 33,48 (33,33) 14,33 (35,33) 35,17 (35,0) 17,0 (4,0) 0,10"),
  ('4', "29,0 29,62 0,16 39,16"),
  ('5', "32,62 5,62 2,34 (9,39) 17,39 (35,39) 35,20 (35,0) 17,0 (4,0) 0,9"),
  ('6', "27,62 (0,59) 0,20 (0,0) 18,0 (35,0) 35,19 (35,38) 18,38 (6,38) 1,29"),
  ('7', "0,62 35,62 11,0"),
  (
    '8',
    "18,33 (2,33) 2,48 (2,62) 18,62 (34,62) 34,48 (34,33) 18,33 (0,33) 0,17 (0,0) 18,0 (36,0) 36,17 (36,33) 18,33",
  ),
  ('9', "8,0 (35,3) 35,42 (35,62) 17,62 (0,62) 0,43 (0,24) 17,24 (29,24) 34,33"),
  ('!', "0,62 0,20; 0,2 0,0"),
  ('"', "0,65 0,47; 16,65 16,47"),
  ('#', "8,0 17,62; 28,0 37,62; 3,43 45,43; 0,19 42,19"),
  (
    '$',
    "34,51 (30,59) 18,59 (1,59) 1,46 (1,35) 18,32 (36,28) 36,17 (36,3) 18,3 (4,3) 0,12; 18,70 18,-8",
  ),
  (
    '%',
    "10,62 (0,62) 0,50 (0,38) 10,38 (20,38) 20,50 (20,62) 10,62; 12,0 44,62; 46,24 (36,24) 36,12 (36,0) 46,0 (56,0) 56,12 (56,24) 46,24",
  ),
  (
    '&',
    "45,0 12,39 (7,45) 7,50 (7,62) 19,62 (31,62) 31,51 (31,43) 16,34 (0,25) 0,15 (0,0) 17,0 (36,0) 43,27",
  ),
  ('\'', "0,65 0,47"),
  ('(', "14,70 (0,53) 0,31 (0,9) 14,-8"),
  (')', "0,70 (14,53) 14,31 (14,9) 0,-8"),
  ('*', "16,65 16,29; 0,56 32,38; 0,38 32,56"),
  ('+', "0,31 38,31; 19,50 19,12"),
  (',', "5,2 0,-12"),
  ('-', "0,31 26,31"),
  ('.', "0,2 0,0"),
  ('/', "0,-4 26,66"),
  (':', "0,42 0,40; 0,2 0,0"),
  (';', "5,42 5,40; 5,2 0,-12"),
  ('<', "34,51 0,31 34,11"),
  ('=', "0,42 38,42; 0,20 38,20"),
  ('>', "0,51 34,31 0,11"),
  ('?', "0,52 (3,62) 16,62 (31,62) 31,49 (31,41) 23,35 (15,29) 15,20; 15,2 15,0"),
  (
    '@',
    "39,31 (36,43) 27,43 (16,43) 16,29 (16,15) 27,15 (36,15) 39,25; 39,43 39,24 (39,14) 47,14 (56,14) 56,31 (56,63) 28,63 (0,63) 0,29 (0,-5) 28,-5 (36,-5) 42,-3",
  ),
  ('[', "15,70 0,70 0,-8 15,-8"),
  ('\\', "0,66 26,-4"),
  (']', "0,70 15,70 15,-8 0,-8"),
  ('^', "0,40 16,62 32,40"),
  ('_', "0,-12 42,-12"),
  ('`', "0,67 11,55"),
  ('{', "21,70 (10,70) 10,59 10,42 (10,31) 0,31 (10,31) 10,20 10,3 (10,-8) 21,-8"),
  ('|', "0,74 0,-12"),
  ('}', "0,70 (11,70) 11,59 11,42 (11,31) 21,31 (11,31) 11,20 11,3 (11,-8) 0,-8"),
  ('~', "0,27 (4,37) 11,37 (15,37) 20,31 (25,25) 29,25 (36,25) 40,35"),
  ('±', "0,38 38,38; 19,56 19,20; 0,0 38,0"),
  ('°', "11,63 (0,63) 0,52 (0,41) 11,41 (22,41) 22,52 (22,63) 11,63"),
  ('\u{b5}', mu),
  ('\u{3bc}', mu),
  ('\u{3a9}', omega),
  ('\u{2126}', omega),
]

// Unicode has each of these twice, as a Greek letter and as the sign of a unit.
const mu = "0,44 0,-13; 32,44 32,0; 32,9 (25,0) 16,0 (0,0) 0,17"
const omega = "0,0 14,0 14,9 (1,17) 1,36 (1,62) 24,62 (47,62) 47,36 (47,17) 34,9 34,0 48,0"

const space = Glyph { width: 60, strokes: [] }

// With this many, a curve is within a 200th of the label's height of its lines.
const lines_per_curve = 8

fn read_node(word: Str) -> Node {
  [some(x), some(y)] =
    word.split(',').map(number => number.to_int()) else panic("{word} isn't a place")
  Node { x: 10 * x, y: 10 * y }
}

// The node that ends this line of a quadratic Bézier curve.
fn along_curve(from: Node, corner: Node, to: Node, done: Int) -> Node {
  left = lines_per_curve - done
  whole = lines_per_curve * lines_per_curve
  Node {
    x: (left * left * from.x + 2 * left * done * corner.x + done * done * to.x) / whole,
    y: (left * left * from.y + 2 * left * done * corner.y + done * done * to.y) / whole,
  }
}

fn read_stroke(text: Str) -> List<Node> {
  var stroke = List<Node>(), corner: Node? = none
  for word in text.words() {
    if word.starts_with("(") {
      corner = read_node(word[1..word.size - 1])
      continue
    }

    to = read_node(word)
    if corner.take() is some(rounded) {
      from = stroke.last() else panic("a stroke can't start at a corner")
      for done in 1..lines_per_curve { stroke.push(along_curve(from, rounded, to, done)) }
    }

    stroke.push(to)
  }

  stroke
}

fn read_glyph(shape: Str) -> Glyph {
  strokes = shape.split(';').map(text => read_stroke(text))
  width =
    strokes.flat_map(stroke => stroke.map(node => node.x)).max() else panic("a shape has a place")
  Glyph { width, strokes }
}

// This is worked out when the program is built, so a shape that's too large stops the build.
const by_character: Map<Char, Glyph> =
  Map.of_pairs([(' ', space)] + shapes.map(((character, shape)) => (character, read_glyph(shape))))

pub fn has_glyph(character: Char) -> Bool {
  character is ' '..='~' | '±' | '°' | '\u{b5}' | '\u{3bc}' | '\u{3a9}' | '\u{2126}'
}

pub fn glyph_for(character: Char) -> Glyph {
  require has_glyph(character)

  by_character.get(character) else panic("{character} has no shape")
}

// Whether the text can be lettered, with no font.
pub fn has_glyphs(text: Str) -> Bool {
  claim result == rules.is_lettered(text)

  text.char_list().all(character => has_glyph(character))
}
