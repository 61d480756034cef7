// What the screen shows, and what each key does.
import extra/term_ui as ui
import extra/tui { Frame, Style }
import ./app { App }
import ./copies { Copies }
import ./explanation
import ./help
import ./line_block
import ./page { Block, Entry, Row, caution, good, muted }
import ./poem { Poem }

// The panel keeps this many rows for a line's meter and its feet, whatever else it has to say.
const scansion_rows = 5

// The panel is at least this tall, so that the poem doesn't jump about as it's typed.
const panel_rows = scansion_rows + 1

// The blank columns on each side of the panel.
const panel_padding = 1

const unsaved_label = "(unsaved)"

pub fn show(edit app: App) {
  // The editor quits only if everything is saved, or if the student chooses to discard their work.
  claim before ui.quit() {
    last App.ask_to_quit returned true
      or last App.save_all returned true
      or last wants_to_discard returned true
  }

  title_bar(app)
  if app.screen is :poem { poem_screen(app) } else { table_screen(app) }
  if app.rescued is some(rescued) { rescued_notice(rescued) }
  match app.notice {
    some(:saved) => ui.label(" Saved.", style: good)
    some(:not_saved(reason)) => ui.text(" Not saved: {reason}", style: page.wrong)
    none => {}
  }

  ui.text(" The meter table is partial: sound verse may still fit nothing in it.", style: muted)
  if app.screen is :poem {
    if ui.is_pressed(:tab, help: "next meter") { app.cycle(1) }
    if ui.is_pressed(:tab, mods: :shift) { app.cycle(-1) }
    if ui.is_pressed(:char('v'), mods: :ctrl) or ui.is_pressed(:function(2)) { app.toggle_fold() }
    if ui.is_pressed(:char('t'), mods: :ctrl, help: "meter table") { app.show(:table) }
  } else if ui.is_pressed(:char('t'), mods: :ctrl, help: "back to the poem")
      or ui.is_pressed(:escape) {
    app.show(:poem)
  }

  if ui.is_pressed(:char('g'), mods: :ctrl, help: "guide") or ui.is_pressed(:function(1)) {
    app.shows_help = true
  }

  if ui.is_pressed(:char('s'), mods: :ctrl, help: "save") { _ = app.save() }
  if ui.is_pressed(:char('q'), mods: :ctrl, help: "quit")
      or ui.is_pressed(:char('c'), mods: :ctrl) {
    if app.ask_to_quit() { ui.quit() }
  }

  ui.on_event(event => app.handle(event))
  ui.row(padding: (1, 0), ui.key_help)

  // A dialog keeps Ctrl-Z from the text, and term_ui would then suspend the editor.
  if app.shows_help or app.question is not none {
    ui.intercept_keys(event => event is :key(:char('z'), :ctrl))
  }

  if app.shows_help { help_dialog(edit app) }

  // The student may not expect a question and may type on, so no key for the text answers one.
  match app.question {
    some(:save_before_quitting) => quit_dialog(edit app)
    some(:overwrite) => overwrite_dialog(edit app)
    none => {}
  }
}

// The path begins a row, so that it wraps only if it's wider than the screen.
fn rescued_notice(rescued: Copies) {
  opening = if rescued.count == 1 {
    "There is 1 rescued copy of unsaved work:"
  } else {
    "There are {rescued.count} rescued copies of unsaved work. The newest is:"
  }

  ui.column(padding: (1, 0), () => {
    ui.text("{opening}\n{rescued.newest}\nDeleting the copies ends this notice.", style: caution)
  })
}

fn help_dialog(edit app: App) {
  ui.dialog("help", "Guide", width: :at_most(78), () => {
    for runs in help.guide() { ui.styled_text(runs) }
    if ui.is_pressed(:escape, help: "close") or ui.is_pressed(:char('g'), mods: :ctrl) {
      app.shows_help = false
    }

    ui.key_help()
  })
}

fn quit_dialog(edit app: App) {
  ui.dialog("quit", "Save before quitting?", () => {
    for screen in app.unsaved() { ui.text("{app.file(screen).name()} has unsaved changes.") }
    if ui.is_pressed(:char('s'), mods: :ctrl, help: "save") and app.save_all() { ui.quit() }
    if wants_to_discard() { ui.quit() }
    if ui.is_pressed(:escape, help: "go back") { app.cancel_question() }
    ui.key_help()
  })
}

fn wants_to_discard() -> Bool { ui.is_pressed(:char('d'), mods: :ctrl, help: "discard") }

fn overwrite_dialog(edit app: App) {
  ui.dialog("overwrite", "Overwrite the other changes?", () => {
    ui.text("Another program has changed {app.file(app.screen).name()}.")
    if ui.is_pressed(:char('o'), mods: :ctrl, help: "overwrite") { _ = app.save(overwrites: true) }
    if ui.is_pressed(:escape, help: "go back") { app.cancel_question() }
    ui.key_help()
  })
}

// If there isn't room, the meters are cut off first and then the name, but never the unsaved label.
fn title_bar(app: App) {
  ui.row(gap: 1, padding: (1, 0), style: Style { reverse: true }, () => {
    file = app.file(app.screen)
    ui.label(file.name())
    if file.is_unsaved() { ui.label(unsaved_label, width: :fixed(unsaved_label.size)) }
    if app.screen is :poem {
      ui.label(poem_summary(app.poem), align: :right, width: :fill)
    }
  })
}

fn poem_summary(poem: Poem) -> Text {
  own_meters = poem.own_meters()
  count = poem.support(own_meters.first() else return "")
  var names = own_meters.map(meter => poem.meters[meter].name)
  last = names.remove(names.size - 1)
  if names.is_empty() {
    return "{count.with_noun("half-line fits", "half-lines fit")} {last}"
  }

  "{names.join(", ")} and {last} each fit {count.with_noun("half-line", "half-lines")}"
}

// The poem, and below it a panel about the cursor's line, which takes at most half of the height.
// A line may have any number of breaks, so those are cut off to leave room for its verse.
fn poem_screen(app: App) {
  ui.with_size((columns, height) => {
    line = app.poem_file.document.line_index()
    scansion = wrap_for_panel(explanation.of_scansion(app), columns)
    verse = wrap_for_panel(explanation.of_verse(app.poem, app.verses, line), columns)
    room = min(max(scansion.size + verse.size, panel_rows), height / 2)
    upper = min(min(scansion.size, room), max(room - verse.size, scansion_rows))

    ui.canvas((edit frame) => draw_poem(edit frame, app))
    problem_rule(app.verses.problems.size)
    panel_part(scansion, upper)
    panel_part(verse, room - upper)
  })
}

// The count is on the rule above the panel, so that the poem stays put as it comes and goes.
fn problem_rule(count: Size) {
  ui.canvas(height: :fixed(1), draw: (edit frame) => {
    frame.put(0, 0, "─".repeat(frame.columns), muted)
    if count > 0 {
      frame.put(
        2,
        0,
        " {count.with_noun("problem", "problems")}: Ctrl-X goes to the next ",
        caution,
      )
    }
  })
}

fn wrap_for_panel(entries: [Entry], columns: Size) -> List<Row> {
  entries.flat_map(entry => entry.rows(max(columns - 2 * panel_padding, 1)))
}

fn panel_part(rows: [Row], height: Size) {
  ui.column(height: :fixed(height), padding: (panel_padding, 0), () => {
    for runs in rows { ui.styled_text(runs, wraps: false) }
  })
}

fn table_screen(app: App) {
  ui.canvas((edit frame) => page.draw(edit frame, app.table_file.document, 0, (line, text) => {
    Block { flagged: if app.mistake?.line_index == line { (0, text.size) } else { none } }
  }))

  ui.separator()
  if app.mistake is some(mistake) {
    ui.text(" Line {mistake.line_index + 1}: {mistake.kind.advice}", style: page.wrong)
  } else {
    ui.label(" The table has no mistakes.", style: good)
  }
}

fn draw_poem(edit frame: Frame, app: App) {
  side = line_block.side_width(app.poem, frame.columns)
  width = max(frame.columns - side - page.gutter_width(app.poem.texts.size), 0)
  page.draw(
    edit frame,
    app.poem_file.document,
    side,
    (line, text) => line_block.shown_block(app, line, text, width, side),
  )
}
