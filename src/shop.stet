// The drawing that a panel shop cuts and prints from, as SVG. It's seen from the front, and its
// unit is a millimeter.
import markup
import ./design { Design, Item, Label }
import ./export
import ./lettering { Lettering, Vertex, units_per_tenth }

// Lengths here are in the lettering's units, in which half of any diameter is still whole.
type Millimeters = Decimal(4)

fn units_as_mm(units: Int) -> Text { Millimeters.units(units).text().without_trailing_zeros() }
fn tenths_as_mm(count: Int) -> Text { units_as_mm(count * units_per_tenth) }

// A screw has no name.
data Circle { name: Text, center: Vertex, radius: Int }

fn circles(layout: Design) -> List<Circle> {
  // They're the drilling list's holes, in its order, with the same names, places and sizes.
  spec listed = export.holes(layout)
  claim result.size == listed.size and every at in 0..listed.size {
    (circle, hole) = (result[at], listed[at])
    circle.name == hole.name
      and circle.center.x == 1000 * hole.spot.front_x
      and circle.center.y == 1000 * hole.spot.y
      and 2 * circle.radius == 1000 * hole.diameter
  }

  export.holes(layout).map(hole => Circle {
    name: hole.name,
    center: Vertex { x: hole.spot.front_x * units_per_tenth, y: hole.spot.y * units_per_tenth },
    radius: hole.diameter * units_per_tenth / 2,
  })
}

fn circle_element(circle: Circle) -> Html {
  title: Html = if circle.name.is_empty() { "" } else { "<title>{circle.name}</title>" }
  (x, y, radius) =
    (units_as_mm(circle.center.x), units_as_mm(circle.center.y), units_as_mm(circle.radius))
  "<circle cx=\"{x}\" cy=\"{y}\" r=\"{radius}\">{title}</circle>\n"
}

fn path_data(lines: Lettering) -> Text {
  var steps = List<Text>()
  for stroke in lines.strokes {
    for at, vertex in stroke {
      steps.push("{if at == 0 { "M" } else { "L" }}{units_as_mm(vertex.x)},{units_as_mm(vertex.y)}")
    }
  }

  steps.join(" ")
}

fn label_element(item: Item, label: Label) -> Html {
  title: Html = "<title>{item.name}</title>"
  if lettering.letter(label, item.x, item.y) is some(lines) {
    return "<path stroke-width=\"{units_as_mm(lines.line_width)}\" d=\"{path_data(lines)}\">{title}</path>\n"
  }

  """
    <text x="{tenths_as_mm(item.x)}" y="{tenths_as_mm(item.y)}" font-size="{tenths_as_mm(label.height)}"
      font-family="sans-serif" text-anchor="middle" dominant-baseline="central"
      fill="#000000" stroke="none" xml:space="preserve">{title}{label.text}</text>

    """
}

pub fn svg(layout: Design) -> Text {
  (width, height) = (tenths_as_mm(layout.panel.width), tenths_as_mm(layout.panel.height))
  holes = circles(layout).map(circle => circle_element(circle))
  labels = layout.items.filter_map(item => if item.kind is :label(label) {
    label_element(item, label)
  } else {
    none
  })

  page: Html = """
    <svg xmlns="http://www.w3.org/2000/svg" width="{width}mm" height="{height}mm"
      viewBox="0 0 {width} {height}">
    <g id="cut" fill="none" stroke="#ff0000" stroke-width="0.05">
    <rect x="0" y="0" width="{width}" height="{height}"></rect>
    {holes}</g>
    <g id="print" fill="none" stroke="#000000" stroke-linecap="round" stroke-linejoin="round">
    {labels}</g>
    </svg>

    """
  "<?xml version=\"1.0\" encoding=\"UTF-8\"?>\n{page.xml()}"
}
