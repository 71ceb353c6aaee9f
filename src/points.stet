// Points on the panel, for claims. Shapes are described here by the points that they cover, which
// shares nothing with the way that the checks work.

// The point that's (x / scale, y / scale) twentieths of a millimeter from the origin. The scale can
// be as fine as it needs to be, since two circles may share a sliver that no fixed grid would meet.
// With a scale that isn't positive, it's in no shape.
pub spec data Point { x: Int, y: Int, scale: Int }

// Whether a step that goes this far across and down is shorter than `length`.
pub spec fn is_shorter(across: Int, down: Int, length: Int) -> Bool {
  across * across + down * down < length * length
}
