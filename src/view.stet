// What the screen shows, and what each key does.
import extra/term_ui as ui
import ./app { App }
import ./page

pub fn show(edit app: App) {
  ui.canvas((edit frame) => page.draw(edit frame, app.verse, (_, _) => []))
  if ui.is_pressed(:char('q'), mods: :ctrl, help: "quit") { ui.quit() }
  ui.on_event(event => app.handle(event))
  ui.key_help()
}
