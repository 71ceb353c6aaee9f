// Alt with a key closes no dialog and runs no command.
import server/scenarios { read_file }
import ./design { Design }
import ./folder
import ./runs { leave, press, press_and_see, saved_design, scene, screen, start_drafter }
import ./sample
import ./typing { ctrl_c, panel_form, tab_to }

// Starts the sample, types each burst of keys, and returns the design that's saved.
fn saved_after(bursts: [Str]) -> Design {
  drafter = start_drafter("vco --sample")
  press(drafter, bursts)
  expect leave(drafter, ctrl_c) == (130, "")
  saved_design()
}

test "Alt-Backspace or Alt-b in a form leaves it open" with scenarios {
  (key, text) = each(("\x1b\x7f", "mix"), ("\x1bb", "mixgain"))
  scene(() => {
    items = saved_after(["t", "gain", key, "mix", "\r"]).items
    expect items.size == 16 and items[..15] == sample.oscillator().items
    expect items[15].kind is :label(label) and label.text == text
  })
}

test "Alt-x deletes nothing" with scenarios {
  scene(() => { expect saved_after(["\x1bx"]) == sample.oscillator() })
}

test "Esc alone cancels a form, and the next key is a command" with scenarios {
  scene(() => {
    expect saved_after(["t", "gain", "\x1b", "x"]).items == sample.oscillator().items[1..]
  })
}

const to_checkbox: Text = "p{tab_to(panel_form, :has_screws)}"

// The keys that lead to each place where a key can be typed, and words that show only there.
table Place     | keys: Text  | shows: Str      | is_form: Bool {
  picture       | " j"        | "1 marked"      | false
  help          | "?"         | "undo, redo"    | false
  question      | "e"         | "Export anyway" | false
  library       | "a\x1b[B"   | "like this one" | false
  new_label     | "tgain"     | "New label"     | true
  item          | "\r"        | "X from the"    | true
  setup         | "p"         | "Panel width"   | true
  checkbox      | to_checkbox | "Panel width"   | true
  new_part_type | "an"        | "New part type" | true
  part_type     | "ae"        | "Part type"     | true
}

// What a terminal sends for each key, alone or with Shift or Ctrl.
fn every_key() -> List<Text> {
  sequences = ["[A", "[B", "[C", "[D", "[H", "[F", "[Z", "[2~", "[3~", "[5~", "[6~", "OP"]
  List<Text>.filled_by(128, code => "{Char(u8(code))}")
    + ["é", "漢"]
    + sequences.map(sequence => "\x1b{sequence}")
}

test "Alt with a key does nothing but edit a field, wherever it's typed" with scenarios {
  set_time_limit(120s)
  place = each(Place.all)

  // Most terminals put Esc before the key, and some add a number to its sequence.
  numbered: List<Text> = [
    "\x1b[1;3A", "\x1b[1;3B", "\x1b[1;3C", "\x1b[1;3D", "\x1b[3;3~", "\x1b[27;3;13~",
  ]
  scene(() => {
    drafter = start_drafter("vco --sample")
    press_and_see(drafter, place.keys, place.shows)
    before = screen(drafter)
    for key in every_key().map(key => "\x1b{key}") + numbered {
      // These erase a word. The next test sees that they leave the form open.
      if place.is_form and key is "\x1b\x7f" | "\x1bd" { continue }

      press(drafter, [key])
      expect (key, screen(drafter)) == (key, before)
    }
  })
}

test "nothing that's typed in a form runs as a command" with scenarios {
  set_time_limit(120s)
  place = each(Place.all.filter(place => place.is_form))
  scene(() => {
    drafter = start_drafter("vco --sample")
    press_and_see(drafter, place.keys, place.shows)

    // Enter and Esc are meant to close it, Ctrl-C quits and Ctrl-Z suspends.
    for key in every_key().filter(key => key is not "\r" | "\x1b" | "\x03" | "\x1a") {
      press(drafter, [key])
      press(drafter, ["\x1b{key}"])
      expect (key, screen(drafter).contains(place.shows)) == (key, true)
    }

    press(drafter, ["\x1b[200~xq\r\x1bxq\x1b[201~"])
    expect screen(drafter).contains(place.shows)
    press(drafter, [ctrl_c])
    expect read_file("vco/panel.json") == folder.to_json(sample.oscillator())
  })
}
