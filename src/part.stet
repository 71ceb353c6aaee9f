// A kind of part, as the maker defines it: what it needs in front of the panel and behind it.
import json { Json }
import ./geometry { Solid, covers, has_area }
import ./mm { Extent, Length, Position }
import ./points { Point }

pub type Name = Text where not it.is_blank(), "can't be blank"

// Quarter turns clockwise, as seen from the front.
pub type Turns = Int where 0 <= it <= 3

// What's hidden behind the panel. The offset is from the part's center, as seen from the front.
pub data Body {
  width: Extent,
  height: Extent,
  is_round: Bool = false,
  offset_x: Position = 0,
  offset_y: Position = 0,
  near: Length = 0,
  far: Length,
} where near < far, "a body has to end deeper than it starts"

// Whether the body is behind a point that's measured from the part's center. It turns around that.
pub spec fn Body.covers(self, point: Point, turns: Int) -> Bool {
  opaque

  upright = point.before_turns(turns).from(@offset_x, @offset_y)
  if @is_round { upright.is_in_slot(@width, @height) } else { upright.is_in_box(@width, @height) }
}

// The hole, the knob and the plug are diameters, and are 0 if the part has none.
pub data PartType {
  name: Name,
  // Parts of this type are named by this and a number, as in J1.
  prefix: Name,
  hole: Length = 0,
  // The knob, nut or bezel that stays on the front.
  knob: Length = 0,
  plug: Length = 0,
  // The gap that fingers need between this part and any other.
  finger_room: Length = 0,
  body: Body,
  is_soldered: Bool = true,
}

// Saved designs already have this name for the field.
pub PartType is Json { is_soldered as "is_on_board" }

// The diameter that the part always takes up on the front.
pub fn PartType.face(self) -> Length { max(@hole, @knob) }

// The diameter that it takes up with a plug in it.
pub fn PartType.patched_face(self) -> Length { max(@face(), @plug) }

// The body of a part that's centered on (x, y).
pub fn PartType.body_at(self, x: Position, y: Position, turns: Turns) -> Solid {
  claim has_area(result.outline) and result.near == @body.near and result.far == @body.far
  claim every point: Point {
    covers(result.outline, point) == @body.covers(point.from(x, y), turns)
  }

  body = @body
  (offset_x, offset_y, width, height) = match turns {
    0 => (body.offset_x, body.offset_y, body.width, body.height)
    1 => (-body.offset_y, body.offset_x, body.height, body.width)
    2 => (-body.offset_x, -body.offset_y, body.width, body.height)
    3 => (body.offset_y, -body.offset_x, body.height, body.width)
  }

  outline = if body.is_round {
    geometry.rounded(x + offset_x, y + offset_y, width, height)
  } else {
    geometry.rectangle(x + offset_x, y + offset_y, width, height)
  }

  Solid { outline, near: body.near, far: body.far }
}

// If the body stands away from the hole, a shaft fills the gap.
pub fn PartType.shaft_at(self, x: Position, y: Position) -> Solid? {
  claim (result is not none) == (@hole > 0 and @body.near > 0)
  claim if result is some(shaft) {
    has_area(shaft.outline) and shaft.near == 0 and shaft.far == @body.near and every point: Point {
      covers(shaft.outline, point) == point.from(x, y).is_in_disc(@hole)
    }
  }

  if @hole == 0 or @body.near == 0 { return none }
  Solid { outline: geometry.circle(x, y, @hole), near: 0, far: @body.near }
}

// The types that a new design starts with. Their sizes are typical, and not any one maker's.
pub const starter_types: List<PartType> = [
  PartType {
    name: "Small knob",
    prefix: "RV",
    hole: 70,
    knob: 120,
    finger_room: 50,
    body: Body { width: 100, height: 130, offset_y: 15, far: 100 },
  },
  PartType {
    name: "Large knob",
    prefix: "RV",
    hole: 75,
    knob: 220,
    finger_room: 60,
    body: Body { width: 170, height: 170, is_round: true, near: 20, far: 100 },
  },
  PartType {
    name: "Socket",
    prefix: "J",
    hole: 60,
    knob: 80,
    plug: 100,
    body: Body { width: 90, height: 125, offset_y: 15, far: 100 },
  },
  PartType {
    name: "Toggle",
    prefix: "SW",
    hole: 50,
    knob: 80,
    finger_room: 30,
    body: Body { width: 52, height: 83, far: 100 },
  },
  PartType {
    name: "LED",
    prefix: "D",
    hole: 30,
    body: Body { width: 38, height: 38, is_round: true, far: 100 },
  },
  // This is on the back of the board, so it can share its outline with the parts in front of it.
  PartType {
    name: "Power header",
    prefix: "P",
    body: Body { width: 90, height: 204, near: 116, far: 206 },
  },
]
