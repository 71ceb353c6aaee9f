// Whole runs of the program on a simulated machine.
import server/scenarios
import ./runs {
  export_notice, exported_files, exported_sample, fill_disk, leave, press_and_see, scene, screen,
  start_drafter,
}

test "a save or an export that fails says why, however long the path is" with scenarios {
  path = "{"workshop/".repeat(each(0..12))}vco"
  (keys, complaint) = if each(false, true) { ("e", "Not exported") } else { ("a\r", "Not saved") }
  scene(() => {
    drafter = start_drafter(path)
    fill_disk()
    press_and_see(drafter, keys, complaint)
    expect screen(drafter).contains("the disk is full")
  })
}

test "a folder whose name ends in /. gets the same exports" with scenarios {
  spelling = each("vco/.", "/here/vco/.", "vco/./.")
  scene(() => {
    expect leave(exported_sample(spelling), "q") == (0, "")
    written = exported_files()

    press_and_see(start_drafter(), "e", export_notice)
    expect exported_files() == written
  })
}
