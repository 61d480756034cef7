// What the screen shows, and what each key does.
import extra/term_ui as ui
import extra/tui { Frame, Run, Style }
import ./app { App }
import ./notation
import ./page { Block, Row, muted }
import ./poem { Poem }

const side_width = 14

pub fn show(edit app: App) {
  title_bar(app)
  ui.canvas((edit frame) => draw_verse(edit frame, app))
  ui.text("The meter table is partial: sound verse may still fit nothing in it.", style: muted)
  if ui.is_pressed(:char('q'), mods: :ctrl, help: "quit") { ui.quit() }
  ui.on_event(event => app.handle(event))
  ui.key_help()
}

fn title_bar(app: App) {
  ui.row(gap: 2, padding: (1, 0), style: Style { reverse: true }, () => {
    ui.label("scansion", width: :fill)
    ui.label(poem_summary(app.poem))
  })
}

fn poem_summary(analysis: Poem) -> Text {
  leading = analysis.leading()
  first = leading.first() else return ""
  verb = analysis.support(first).with_noun("half-line fits", "half-lines fit")
  "{verb} {analysis.names(leading)}"
}

fn draw_verse(edit frame: Frame, app: App) {
  side = min(side_width, frame.columns / 4)
  width = max(frame.columns - side - page.gutter_width(app.poem.fits.size), 0)
  page.draw(edit frame, app.verse, side, (index, text) => Block {
    below: notation.rows(poem.scan_line(text), width),
    beside: matches(app.poem, index),
  })
}

// Lists every meter that a line fits. Those that the other lines speak against are in parentheses.
fn matches(analysis: Poem, line: Size) -> List<Row> {
  fits = analysis.fits[line]
  favored = analysis.narrow(fits)
  (favored + fits.filter(meter => not favored.has(meter))).map(meter => {
    name = analysis.meters[meter].name
    if favored.has(meter) {
      page.row(name, Style { color: :green, bold: true })
    } else {
      page.row("({name})", muted)
    }
  })
}
