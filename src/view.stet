// What the screen shows, and what each key does.
import extra/term_ui as ui
import ./app { App }
import ./notation
import ./page
import ./syllables

pub fn show(edit app: App) {
  ui.canvas((edit frame) => {
    width = max(frame.columns - page.gutter_width(app.verse.lines().size), 0)
    page.draw(edit frame, app.verse, (_, text) => notation.rows(syllables.scan(text), width))
  })

  if ui.is_pressed(:char('q'), mods: :ctrl, help: "quit") { ui.quit() }
  ui.on_event(event => app.handle(event))
  ui.key_help()
}
