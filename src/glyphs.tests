import unicode
import ./pieces { alphabet }

test "just the alphabet has glyphs, and each is one character of a label's box" {
  expect by_character.keys().sorted() == alphabet.char_list().sorted()
  expect List<Int>
      .filled_by(0x11_0000, code => code)
      .filter_map(code => Char.of(u32(code)))
      .filter(character => has_glyph(character))
    == alphabet.char_list().sorted()
  expect alphabet.char_list().all(character => unicode.display_width("{character}") == 1)
}

test "every character but the space has lines, which start at its left side" {
  for character in alphabet.replace(" ", "").chars {
    strokes = glyph_for(character).strokes
    expect strokes.flat_map(stroke => stroke.map(node => node.x)).min() == 0
    for stroke in strokes {
      expect stroke.size >= 2 and every at in 1..stroke.size { stroke[at] != stroke[at - 1] }
    }
  }
}

test "no two characters look alike, but for the two forms of µ and of Ω" {
  expect glyph_for('\u{b5}') == glyph_for('\u{3bc}')
    and glyph_for('\u{3a9}') == glyph_for('\u{2126}')
  expect Set.of(by_character.values()).size == alphabet.char_count() - 2
}

test "lower case isn't small capitals" {
  for character in "acemnorsuvwxz".chars {
    expect glyph_for(character).strokes.flat_map(stroke => stroke.map(node => node.y)).max() == 440
  }

  for character in "gjpqy".chars {
    expect glyph_for(character).strokes.flat_map(stroke => stroke.map(node => node.y)).min() == -130
  }
}
