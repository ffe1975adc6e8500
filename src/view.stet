// What the terminal shows, and what each key does.
import extra/term_ui as ui
import extra/tui { Style }
import ./screen_picture

pub fn show() {
  ui.label("Shadow Theater", style: Style { bold: true })
  ui.canvas((edit frame) => screen_picture.draw(edit frame))
  if ui.is_pressed(:char('q'), help: "quit") { ui.quit() }
  ui.key_help()
}
