// A terminal sends Alt-Esc as two Escs, and term_ui reads those as Esc pressed twice, which would
// close a form. This stands between the two, and makes it an Alt key like any other.
import screen_io { ScreenIo }

const escape: u8 = 0x1b

// Each Alt-Esc becomes Alt-Space, which does nothing. An Esc that's followed by [ or O is left
// alone, since it begins a key such as an arrow.
fn disarm(take bytes: List<u8>) -> List<u8> {
  var keys = bytes
  for at in 1..keys.size {
    if keys[at - 1] == escape and keys[at] == escape and keys.get(at + 1) is not some('[' | 'O') {
      keys[at] = ' '
    }
  }

  keys
}

pub data Filter {}

pub Filter is ScreenIo {
  forward size, palette, is_full_screen, hold, release, draw, write, wait_for_resize, suspend

  fn read(self, max_bytes: Size) -> ScreenIo.read {
    match ScreenIo.read(max_bytes) {
      :bytes(bytes) => :bytes(disarm(bytes))
      other => other
    }
  }
}

test disarm {
  "\x1b"          => "\x1b"
  "\x1b\x1b"      => "\x1b "
  "\x1b\x1bmix"   => "\x1b mix"
  "\x1b\x1b\x1bx" => "\x1b \x1bx"
  "\x1b\x1b[A"    => "\x1b\x1b[A"
  "\x1b\x1bOP"    => "\x1b\x1bOP"
}
