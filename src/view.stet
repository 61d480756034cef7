// Lays the screen out, and puts it together with the keys and the dialogs.
import extra/term_ui as ui
import extra/tui { Frame }
import ./app { App }
import ./copies { Copies }
import ./dialogs
import ./explanation
import ./keys
import ./line_block
import ./page { Block, Entry, Row, caution, good, muted }
import ./title_bar

// The panel keeps this many rows for a line's meter and its feet, whatever else it has to say.
const scansion_rows = 5

// The panel is at least this tall, so that the poem doesn't jump about as it's typed.
const panel_rows = scansion_rows + 1

// The blank columns on each side of the panel.
const panel_padding = 1

pub fn show(edit app: App) {
  // The editor quits only if everything is saved, or if the student chooses to discard their work.
  claim before ui.quit() {
    last App.ask_to_quit returned true
      or last App.save_all returned true
      or last dialogs.wants_to_discard returned true
  }

  title_bar.draw(app)
  if app.screen is :poem { poem_screen(app) } else { table_screen(app) }
  notices(app)
  keys.handle(edit app)
  ui.row(padding: (1, 0), ui.key_help)
  dialogs.show(edit app)
}

fn notices(app: App) {
  if app.rescued is some(rescued) { rescued_notice(rescued) }
  match app.notice {
    some(:saved) => ui.label(" Saved.", style: good)
    some(:not_saved(reason)) => ui.text(" Not saved: {reason}", style: page.wrong)
    none => {}
  }

  ui.text(" The meter table is partial: sound verse may still fit nothing in it.", style: muted)
}

// The path begins a row, so that it wraps only if it's wider than the screen.
fn rescued_notice(rescued: Copies) {
  opening = if rescued.count == 1 {
    "There is 1 rescued copy of unsaved work:"
  } else {
    "There are {rescued.count} rescued copies of unsaved work. The newest is:"
  }

  ui.column(padding: (1, 0), () => {
    ui.text("{opening}\n{rescued.newest}\nDeleting the copies ends this notice.", style: caution)
  })
}

// The poem, and below it a panel about the cursor's line, which takes at most half of the height.
// A line may have any number of breaks, so those are cut off to leave room for its verse.
fn poem_screen(app: App) {
  ui.with_size((columns, height) => {
    line = app.poem_file.document.line_index()
    scansion = wrap_for_panel(explanation.of_scansion(app), columns)
    verse = wrap_for_panel(explanation.of_verse(app.poem, app.verses, line), columns)
    room = min(max(scansion.size + verse.size, panel_rows), height / 2)
    upper = min(min(scansion.size, room), max(room - verse.size, scansion_rows))

    ui.canvas((edit frame) => draw_poem(edit frame, app))
    problem_rule(app.verses.problems.size)
    panel_part(scansion, upper)
    panel_part(verse, room - upper)
  })
}

// The count is on the rule above the panel, so that the poem stays put as it comes and goes.
fn problem_rule(count: Size) {
  ui.canvas(height: :fixed(1), draw: (edit frame) => {
    frame.put(0, 0, "─".repeat(frame.columns), muted)
    if count > 0 {
      frame.put(
        2,
        0,
        " {count.with_noun("problem", "problems")}: Ctrl-X goes to the next ",
        caution,
      )
    }
  })
}

fn wrap_for_panel(entries: [Entry], columns: Size) -> List<Row> {
  entries.flat_map(entry => entry.rows(max(columns - 2 * panel_padding, 1)))
}

fn panel_part(rows: [Row], height: Size) {
  ui.column(height: :fixed(height), padding: (panel_padding, 0), () => {
    for runs in rows { ui.styled_text(runs, wraps: false) }
  })
}

fn table_screen(app: App) {
  ui.canvas((edit frame) => page.draw(edit frame, app.table_file.document, 0, (line, text) => {
    Block { flagged: if app.mistake?.line_index == line { (0, text.size) } else { none } }
  }))

  ui.separator()
  if app.mistake is some(mistake) {
    ui.text(" Line {mistake.line_index + 1}: {mistake.kind.advice}", style: page.wrong)
  } else {
    ui.label(" The table has no mistakes.", style: good)
  }
}

fn draw_poem(edit frame: Frame, app: App) {
  side = line_block.side_width(app.poem, frame.columns)
  width = max(frame.columns - side - page.gutter_width(app.poem.texts.size), 0)
  page.draw(
    edit frame,
    app.poem_file.document,
    side,
    (line, text) => line_block.shown_block(app, line, text, width, side),
  )
}
