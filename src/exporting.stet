// Exports the design on the screen, and keeps track of whether the exported files match it.
import ./design { Design }
import ./folder
import ./mm

type Comparison { layout: Frozen<Design>, is_old: Bool }

// `comparison` is none until the files are compared with a design, and again once they're written.
pub type Exports { comparison: Comparison? }

pub fn Exports.new() -> Exports { Exports { comparison: none } }

pub fn Exports.are_old(self) -> Bool { @comparison is some(last) and last.is_old }

// The view runs several times for each key, so the files are read only after a change.
pub fn Exports.compare(edit self, path: Path, layout: Frozen<Design>) {
  if @comparison is some(last) and last.layout == layout { return }

  @comparison = Comparison { layout, is_old: folder.has_old_exports(path, layout.value) }
}

// Returns what to tell the maker, whether or not the files were written.
pub fn Exports.write(edit self, path: Path, layout: Design) -> Text {
  @comparison = none
  folder.write_exports(path, layout) catch e {
    // The path goes last, since the line is cut off at the edge of the screen.
    return "Not exported: {e.reason} ({e.path})"
  }

  var notice = "Wrote drill.csv, board.csv and shop.svg."
  allowance = layout.panel.paint_allowance
  if allowance > 0 {
    notice.add(" Holes are {mm.text(allowance)} mm wider for paint.")
  }

  notice
}
