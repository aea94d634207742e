// Which screen is shown, and what each key does.
import extra/term_ui as ui
import extra/tui
import ./app { App }
import ./harbor_view

// This runs again after every key or timer, so the state changes only inside a handler.
pub fn show(edit app: App) {
  ui.canvas((edit frame) => harbor_view.draw(edit frame, app.chosen))
  if is_pressed(:up, 'w') { app.choose(-1) }
  if is_pressed(:down, 's') { app.choose(1) }
  if ui.is_pressed(:char('q')) { ui.quit() }
}

fn is_pressed(arrow: tui.Key, letter: Char) -> Bool {
  ui.is_pressed(arrow) or ui.is_pressed(:char(letter))
}
