// Lengths and positions. Each is a whole number of tenths of a millimeter, so nothing is rounded
// between the keyboard, the checks and the exported lists.

// Ten meters is far beyond any panel, and keeps the squares in the geometry from overflowing.
pub const limit = 100_000

pub type Position = Int where -limit <= it <= limit
pub type Length = Int where 0 <= it <= limit
pub type Extent = Int where 1 <= it <= limit

type Millimeters = Decimal(1)

// Writes tenths as millimeters, so that 125 is "12.5".
pub fn text(tenths: Int) -> Text { Millimeters.units(tenths).text() }

// Reads millimeters as tenths. A number with a finer digit is refused instead of being rounded.
pub fn read(typed: Str) -> Int? { (try Millimeters.read(typed.trim())).units }

expect text(125) == "12.5" and text(0) == "0.0" and text(-3) == "-0.3"
expect read(" 12.5 ") == 125 and read("7") == 70 and read("-.3") == -3 and read("1.50") == 15
expect read(each("", "1.25", "1,5", "6mm", "1e99")) is none

test "what's written reads back" (tenths: Position) { expect read(text(tenths)) == tenths }
