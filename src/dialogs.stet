// The guide and the editor's questions. Each has its own keys, since no others work while it's
// open.
import extra/term_ui as ui
import ./app { App }
import ./help

// Shows whichever is open, if any is.
pub fn show(edit app: App) {
  // A dialog keeps Ctrl-Z from the text, and term_ui would then suspend the editor.
  if app.shows_help or app.question is not none {
    ui.intercept_keys(event => event is :key(:char('z'), :ctrl))
  }

  if app.shows_help { help_dialog(edit app) }

  // The student may not expect a question and may type on, so no key for the text answers one.
  match app.question {
    some(:save_before_quitting) => quit_dialog(edit app)
    some(:overwrite) => overwrite_dialog(edit app)
    none => {}
  }
}

fn help_dialog(edit app: App) {
  ui.dialog("help", "Guide", width: :at_most(78), () => {
    for runs in help.guide() { ui.styled_text(runs) }
    if ui.is_pressed(:escape, help: "close") or ui.is_pressed(:char('g'), mods: :ctrl) {
      app.shows_help = false
    }

    ui.key_help()
  })
}

fn quit_dialog(edit app: App) {
  ui.dialog("quit", "Save before quitting?", () => {
    for screen in app.unsaved() { ui.text("{app.file(screen).name()} has unsaved changes.") }
    if ui.is_pressed(:char('s'), mods: :ctrl, help: "save") and app.save_all() { ui.quit() }
    if wants_to_discard() { ui.quit() }
    if ui.is_pressed(:escape, help: "go back") { app.cancel_question() }
    ui.key_help()
  })
}

pub fn wants_to_discard() -> Bool { ui.is_pressed(:char('d'), mods: :ctrl, help: "discard") }

fn overwrite_dialog(edit app: App) {
  ui.dialog("overwrite", "Overwrite the other changes?", () => {
    ui.text("Another program has changed {app.file(app.screen).name()}.")
    if ui.is_pressed(:char('o'), mods: :ctrl, help: "overwrite") { _ = app.save(overwrites: true) }
    if ui.is_pressed(:escape, help: "go back") { app.cancel_question() }
    ui.key_help()
  })
}
