import csv
import ./glyphs
import ./pieces { Piece, design_with, led, pad, small_knob }
import ./mm { Position }
import ./panel { Panel }
import ./part { Name, PartType }
import ./sample

// An element that isn't a title. `group` is the id of the last group to start.
data Element {
  tag: Text,
  group: Text,
  attributes: Map<Text, Text>,
  title: Text? = none,
  text: Text = "",
}

const entities: List<(Text, Text)> = [
  ("lt", "<"),
  ("gt", ">"),
  ("amp", "&"),
  ("quot", "\""),
  ("#34", "\""),
  ("#39", "'"),
  ("#13", "\r"),
]

// Reads the text between two tags, and expects nothing in it that XML forbids.
fn read_text(source: Str) -> Text {
  expect not source.contains("]]>") and source.char_list().all(character => {
    character is '\t' | '\n' | '\r'
      or (character >= ' ' and character is not '\u{fffe}' | '\u{ffff}')
  })

  pieces = source.split('&').list()
  var text = "{pieces[0]}"
  for piece in pieces[1..] {
    (name, some(rest)) = piece.cut(';') else panic("&{piece} has no end")
    (_, character) =
      entities.first_where(entity => entity.0 == name) else panic("&{name}; is unknown")
    text.add("{character}{rest}")
  }

  text
}

// Reads `name="value"` pairs.
fn read_attributes(source: Str) -> Map<Text, Text> {
  pieces = source.split('"').list()
  expect pieces.size % 2 == 1 and pieces[pieces.size - 1].is_empty()
  var attributes = Map<Text, Text>()
  for at in 0..pieces.size - 1 by 2 {
    name = pieces[at].trim().strip_suffix("=") else panic("{pieces[at]} has no value")
    expect not attributes.has(name)
    attributes[name] = read_text(pieces[at + 1])
  }

  attributes
}

// Reads the design's drawing back, and expects every tag to be closed in order.
fn elements_of(layout: Design) -> List<Element> {
  file = svg(layout)
  body =
    file.strip_prefix("<?xml version=\"1.0\" encoding=\"UTF-8\"?>\n<") else panic("it isn't XML")
  var elements = List<Element>(), open = List<Text>(), group = ""
  for piece in body.split('<') {
    (inside, some(after)) = piece.cut('>') else panic("<{piece} has no end")
    if inside.strip_prefix("/") is some(closed) {
      expect open.pop() == "{closed}"
    } else {
      (tag, rest) = inside.cut(' ')
      attributes = read_attributes(rest else "")
      open.push(tag)
      if tag == "g" { group = attributes["id"] }
      if tag != "title" { elements.push(Element { tag, group, attributes }) }
    }

    edit last = elements[elements.size - 1]
    match open.last() else "" {
      "title" => last.title = read_text(after)
      "text" => last.text.add(read_text(after))
      else => expect after.is_blank()
    }
  }

  expect open.is_empty()
  elements
}

fn tagged(layout: Design, tag: Str) -> List<Element> {
  elements_of(layout).filter(element => element.tag == tag)
}

fn Element.values(self, names: [Str]) -> List<Text> { names.map(name => @attributes[name]) }

fn units(text: Str) -> Int {
  (Millimeters.read(text) else panic("{text} isn't a length")).units
}

// Whether all of a path's ink is inside the rectangle that has these edges.
fn Element.is_within(self, left: Str, right: Str, top: Str, bottom: Str) -> Bool {
  half = units(@attributes["stroke-width"]) / 2
  @attributes["d"].split(' ').all(step => {
    [x, y] = step[1..].split(',').map(number => units(number)) else panic("{step} isn't a step")
    step[0] is 'M' | 'L'
      and units(left) + half <= x <= units(right) - half
      and units(top) + half <= y <= units(bottom) - half
  })
}

fn with_label(text: Name) -> Design { design_with([(:label(Label { text }), 200, 500)]) }

test "the whole drawing of a small panel" {
  var layout =
    design_with([(led, 201, 300), (:label(Label { text: "LT" }), 201, 250), (:part(pad), 200, 800)])
  expect svg(layout) == `
    <?xml version="1.0" encoding="UTF-8"?>
    <svg xmlns="http://www.w3.org/2000/svg" width="40.3mm" height="128.5mm"
      viewBox="0 0 40.3 128.5">
    <g id="cut" fill="none" stroke="#ff0000" stroke-width="0.05">
    <rect x="0" y="0" width="40.3" height="128.5"></rect>
    <circle cx="20.1" cy="30" r="1.5"><title>D1</title></circle>
    <circle cx="7.5" cy="3" r="1.6"></circle>
    <circle cx="7.5" cy="125.5" r="1.6"></circle>
    </g>
    <g id="print" fill="none" stroke="#000000" stroke-linecap="round" stroke-linejoin="round">
    <path stroke-width="0.25" d="M18.875,24.225 L18.875,25.775 L19.675,25.775 M20.275,24.225 L21.325,24.225 M20.8,24.225 L20.8,25.775"><title>T1</title></path>
    </g>
    </svg>

    `
}

test "the sample has its outline, twelve holes and six lettered labels" {
  layout = sample.oscillator()
  elements = elements_of(layout)
  expect elements[0].values(["width", "height", "viewBox"])
    == ["50.5mm", "128.5mm", "0 0 50.5 128.5"]
  expect elements.filter(element => element.group == "cut").map(element => element.tag)
    == ["g", "rect"] + List<Text>.filled(12, "circle")
  expect elements.filter(element => element.group == "print").map(element => element.tag)
    == ["g"] + List<Text>.filled(6, "path")

  holes = tagged(layout, "circle")
  expect holes[0].title == "D1" and holes[0].values(["cx", "cy", "r"]) == ["42", "16", "1.5"]
  expect holes[11].title == "RV1" and holes[11].values(["cx", "cy", "r"]) == ["25.2", "29", "3.75"]
  expect holes.any(
    hole => hole.title is none and hole.values(["cx", "cy", "r"]) == ["43.1", "125.5", "1.6"]
  )
  expect not holes.any(hole => hole.title == "P1")

  tune = tagged(layout, "path")[0]
  expect tune.title == "T1" and tune.attributes["stroke-width"] == "0.25"
  expect tune.is_within("21.2", "29.2", "12.75", "15.25")
}

test "a paint allowance goes on each circle's diameter, and changes nothing else" {
  (paint_allowance, led_radius, screw_radius, knob_radius) =
    each((1, "1.55", "1.65", "3.8"), (2, "1.6", "1.7", "3.85"), (10, "2", "2.1", "4.25"))
  var layout = sample.oscillator()
  bare = elements_of(layout)
  layout.set_panel(Panel { ..layout.panel, paint_allowance })
  radii = tagged(layout, "circle").map(circle => circle.attributes["r"])
  expect radii[0] == led_radius and radii[1] == screw_radius and radii[11] == knob_radius

  var painted = elements_of(layout)
  for edit element in painted {
    if edit element.attributes.get("r") is some(radius) {
      radius = units_as_mm(units(radius) - paint_allowance * units("0.05"))
    }
  }

  expect painted == bare
}

test "the circles are the drilling list's rows, in order, even off the panel" (
  panel: Panel,
  parts: List<(PartType, Position, Position)>,
) {
  pieces = parts.first_items(20)
    .map(((part_type, x, y)) => { (Piece.part(PartType { ..part_type, prefix: "X" }), x, y) })

  layout = design_with(pieces, panel)
  rows = csv.rows(export.drilling_list(layout), ',')[1..]
  expect tagged(layout, "circle").map(circle => {
    [x, y, radius] =
      circle.values(["cx", "cy", "r"]).map(value => units(value)) else panic("it asked for three")
    ("{circle.title else ""}", x, y, 2 * radius)
  }) == rows.map(row => (row[0], units(row[2]), units(row[4]), units(row[5])))
}

test "signs, tails and markup are lettered inside the box" {
  layout = with_label("Hz ±5 <g&y>")
  [path] = tagged(layout, "path") else panic("there should be one path")
  expect path.is_within("9", "31", "48.75", "51.25") and tagged(layout, "text").is_empty()
}

test "a label that needs a font goes in whole, as text that's centered at its place" {
  typed: Name = each("音量 <&>", "Café  </text>]]>&amp;")
  [text] = tagged(with_label(typed), "text") else panic("there should be one text")
  expect text.text == typed and text.title == "T1" and text.group == "print"
  expect text.values(["x", "y", "font-size", "text-anchor", "dominant-baseline"])
    == ["20", "50", "2.5", "middle", "central"]
  expect tagged(with_label(typed), "path").is_empty()
}

// The tag and title of an item that's given this name.
fn drawn_as(name: Name, piece: Piece) -> (Text, Text?) {
  var layout = design_with([(piece, 200, 500)])
  layout.replace_item(0, Item { ..layout.items[0], name })
  [element] = elements_of(layout).filter(element => element.title is not none)
    else panic("one element should have a title")
  (element.tag, element.title)
}

test "a title is the name as it was typed, less what XML forbids" {
  name: Name = each("-IN", "\ra\n\tb", "</title><g>", "A&B 'x' \"y\" ]]>", "音量")
  expect drawn_as(name, led) == ("circle", name)
  expect drawn_as(name, :label(Label { text: "OUT" })) == ("path", name)
  expect drawn_as("A\x00\x1b\u{ffff}", :label(Label { text: "\x01\u{fffe}" }))
    == ("text", "A\u{fffd}\u{fffd}\u{fffd}")
}

test "the file is valid whatever is typed" (name: Name, label: Label) {
  expect drawn_as(name, small_knob).0 == "circle"
  expect drawn_as(name, :label(label)).0
    == if glyphs.has_glyphs(label.text) { "path" } else { "text" }
}
