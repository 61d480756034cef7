// What each key does while no dialog is open. Keys that edit or move aren't named here. They all go
// to `App.handle`, which has Ctrl-X and leaves the rest to `Document.handle`.
import extra/term_ui as ui
import ./app { App }

pub fn handle(edit app: App) {
  if app.screen is :poem {
    if ui.is_pressed(:tab, help: "next meter") { app.cycle(1) }
    if ui.is_pressed(:tab, mods: :shift) { app.cycle(-1) }
    if ui.is_pressed(:char('v'), mods: :ctrl) or ui.is_pressed(:function(2)) { app.toggle_fold() }
    if ui.is_pressed(:char('t'), mods: :ctrl, help: "meter table") { app.show(:table) }
  } else if ui.is_pressed(:char('t'), mods: :ctrl, help: "back to the poem")
      or ui.is_pressed(:escape) {
    app.show(:poem)
  }

  if ui.is_pressed(:char('g'), mods: :ctrl, help: "guide") or ui.is_pressed(:function(1)) {
    app.shows_help = true
  }

  if ui.is_pressed(:char('s'), mods: :ctrl, help: "save") { _ = app.save() }
  if ui.is_pressed(:char('q'), mods: :ctrl, help: "quit")
      or ui.is_pressed(:char('c'), mods: :ctrl) {
    if app.ask_to_quit() { ui.quit() }
  }

  ui.on_event(event => app.handle(event))
}
