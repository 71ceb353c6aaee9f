// What the screen shows, and what each key does.
import extra/term_ui as ui
import ./mm
import ./panel { Panel }

pub fn show(edit blank: Panel) {
  ui.label("{mm.text(blank.width)} × {mm.text(blank.height)} mm, {blank.hp()} HP")
  if ui.is_pressed(:char('['), help: "narrower") and blank.narrower_width() is some(width) {
    blank.width = width
  }

  if ui.is_pressed(:char(']'), help: "wider") and blank.wider_width() is some(width) {
    blank.width = width
  }

  if ui.is_pressed(:char('q'), help: "quit") { ui.quit() }
  ui.key_help()
}
