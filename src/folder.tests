import file_details
import system { FakeDisk }
import tasks
import ./design { Label }
import ./pieces { add_piece, design_with, led, socket }
import ./mm { Position }
import ./panel { Panel }
import ./part { PartType, Turns }
import ./runs { export_names }
import ./sample

with Fs, Disk, FileInfo, FileControl = FakeDisk.new()

fn save_over(path: Path, layout: Design) {
  var saved = load(path)
  save(path, edit saved, Frozen.of(layout))
}

fn on_disk() -> Design? { load("vco").layout.map(layout => layout.value) }

test "a saved design loads as it was" (
  panel: Panel,
  part_type: PartType,
  label: Label,
  x: Position,
  y: Position,
  turns: Turns,
) {
  var layout = design_with([(:label(label), y, x)], panel)
  add_piece(edit layout, :part(part_type), x, y, turns)
  save_over("vco", layout)
  expect on_disk() == layout
}

test "a save leaves alone a file that it hasn't seen, however often it's tried" {
  if each(false, true) { save_over("vco", Design.new()) }
  var saved = load("vco")
  io.make_folders("vco")
  io.save("vco/panel.json", "theirs")
  for _ in 0..3 {
    expect save("vco", edit saved, Frozen.of(sample.oscillator())) fails io.Error {
      reason: :changed,
      ..,
    }

    expect io.read_text("vco/panel.json") == "theirs"
  }
}

test "of two editors that save at once, one wins and the other is told" {
  save_over("vco", Design.new())
  seen = load("vco")
  versions: List<Design> = [design_with([(led, 1, 1)]), design_with([(socket, 2, 2)])]
  won = tasks.map(versions, layout => {
    var saved = copy seen
    save("vco", edit saved, Frozen.of(layout)) catch io.Error { reason: :changed, .. } {
      return false
    }

    true
  })

  expect won.count(has_won => has_won) == 1 and on_disk() == versions[if won[0] { 0 } else { 1 }]
}

test "a rescue replaces nothing" {
  expect rescue("vco", Design.new()) == "rescued-1.json"
  expect rescue("vco", sample.oscillator()) == "rescued-2.json"
  expect json.decode<Design>(io.read("vco/rescued-1.json")) == Design.new()
}

test "a save that fails at any step can be tried again" {
  var saved = load("vco")
  Fs.failing_changes = [each(0..12)]
  save("vco", edit saved, Frozen.of(Design.new())) catch _ {}
  Fs.failing_changes = []
  save("vco", edit saved, Frozen.of(sample.oscillator()))
  expect on_disk() == sample.oscillator()
}

test "a power cut leaves the old design or the new one" {
  save_over("vco", Design.new())
  Disk.power_loss_after = each(0..10)
  var is_saved = true
  save_over("vco", sample.oscillator()) catch _ { is_saved = false }
  Disk.restart(each(0..10))
  expect on_disk() == sample.oscillator() or (not is_saved and on_disk() == Design.new())
}

fn exports_match(versions: [Design], folder: Path = "vco") -> Bool {
  versions.any(layout => {
    io.read_text("{folder}/drill.csv") == export.drilling_list(layout)
      and io.read_text("{folder}/board.csv") == export.board_positions(layout)
      and io.read_text("{folder}/shop.svg") == shop.svg(layout)
  })
}

// Whether drill.csv is from one of these designs, and each other file is from it too, or empty.
fn nothing_is_mixed(versions: [Design]) -> Bool {
  (board, drawing) = (io.read_text("vco/board.csv"), io.read_text("vco/shop.svg"))
  versions.any(layout => {
    io.read_text("vco/drill.csv") == export.drilling_list(layout)
      and (board.is_empty() or board == export.board_positions(layout))
      and (drawing.is_empty() or drawing == shop.svg(layout))
  })
}

// An export makes fewer changes to the disk than this.
const export_steps = 32

test "a power cut never leaves files from two different designs" {
  set_time_limit(120s)
  versions: List<Design> = [Design.new(), sample.oscillator()]
  write_exports("vco", versions[0])
  cut_after = each(0..=export_steps)
  Disk.power_loss_after = cut_after
  var is_written = true
  write_exports("vco", versions[1]) catch _ { is_written = false }
  Disk.restart(each(0..10))
  expect if is_written {
    exports_match(versions[1..])
  } else {
    cut_after < export_steps and nothing_is_mixed(versions)
  }
}

test "an export that fails at any step mixes nothing, and can be tried again" {
  versions: List<Design> = [design_with([(led, 1, 1)]), design_with([(socket, 2, 2)])]
  write_exports("vco", versions[0])
  Fs.failing_changes = [each(0..export_steps)]
  write_exports("vco", versions[1]) catch _ {}
  expect nothing_is_mixed(versions)
  Fs.failing_changes = []
  write_exports("vco", versions[1])
  expect exports_match(versions[1..])
}

test "an export empties shop.svg and board.csv, and then writes from drill.csv to shop.svg" {
  versions: List<Design> = [design_with([(led, 1, 1)]), design_with([(socket, 2, 2)])]

  // What each failure leaves in drill.csv, board.csv and shop.svg.
  var stages = List<Text>()
  for step in 0..export_steps {
    Fs.failing_changes = []
    write_exports("vco", versions[0])
    Fs.failing_changes = [step]
    write_exports("vco", versions[1]) catch _ {
      ages: List<Text> = export_names.map(name => {
        file = io.read_text("vco/{name}")
        if file.is_empty() { "empty" } else if file.contains("D1") { "old" } else { "new" }
      })

      stages.push(ages.join(" "))
    }
  }

  stages.dedup()
  expect stages == [
    "old old old", "old old empty", "old empty empty", "new empty empty", "new new empty",
    "new new new",
  ]
}

test "two exports at once leave the files of one" {
  versions: List<Design> = [design_with([(led, 1, 1)]), design_with([(socket, 2, 2)])]
  _ = tasks.map(versions, layout => write_exports("vco", layout))
  expect exports_match(versions)
}

test "files that are linked to a folder for the workshop still match there" {
  write_exports("vco/order", Design.new())
  file_details.make_symlink("order/drill.csv", "vco/drill.csv")
  file_details.make_symlink("order/board.csv", "vco/board.csv")
  file_details.make_symlink("order/shop.svg", "vco/shop.svg")
  write_exports("vco", sample.oscillator())
  expect exports_match([sample.oscillator()], "vco/order")
  expect not has_old_exports("vco", sample.oscillator()) and has_old_exports("vco", Design.new())
}

test "an exported file that can't be read is old, and so is a link to nothing" {
  path: Path = "vco/{each(export_names)}"
  write_exports("vco", Design.new())
  expect not has_old_exports("vco", Design.new())
  file_details.chmod(path, 0o200)
  expect has_old_exports("vco", Design.new())
  io.remove(path)
  expect not has_old_exports("vco", Design.new())
  file_details.make_symlink("gone", path)
  expect has_old_exports("vco", Design.new())
}

test "an exported file keeps its permissions" {
  path: Path = "vco/{each(export_names)}"
  write_exports("vco", Design.new())
  file_details.chmod(path, 0o640)
  write_exports("vco", sample.oscillator())
  expect file_details.metadata(path, follow: true)?.mode == 0o640
}
