// The top row, which has the file's name, whether it's saved, and the poem's own meters.
import extra/term_ui as ui
import extra/tui { Style }
import ./app { App }
import ./poem { Poem }

const unsaved_label = "(unsaved)"

// If there isn't room, the meters are cut off first and then the name, but never the unsaved label.
pub fn draw(app: App) {
  ui.row(gap: 1, padding: (1, 0), style: Style { reverse: true }, () => {
    file = app.file(app.screen)
    ui.label(file.name())
    if file.is_unsaved() { ui.label(unsaved_label, width: :fixed(unsaved_label.size)) }
    if app.screen is :poem {
      ui.label(poem_summary(app.poem), align: :right, width: :fill)
    }
  })
}

fn poem_summary(poem: Poem) -> Text {
  own_meters = poem.own_meters()
  count = poem.support(own_meters.first() else return "")
  var names = own_meters.map(meter => poem.meters[meter].name)
  last = names.remove(names.size - 1)
  if names.is_empty() {
    return "{count.with_noun("half-line fits", "half-lines fit")} {last}"
  }

  "{names.join(", ")} and {last} each fit {count.with_noun("half-line", "half-lines")}"
}
