// scansion [FILE]
//
// An editor that scans transliterated Arabic verse as it's typed.
import cli
import io
import screen_io { ScreenIo }
import settings
import terminal
import extra/term_ui as ui
import ./app { App }
import ./copies
import ./meter_table
import ./open_file { OpenFile }
import ./view

// Scans transliterated Arabic verse as you type it. FILE is the poem, or poem.txt if it's left out.
data Options { file: cli.File? }

Options is cli.Cli { file as "FILE" }

// How long the program has to finish after a signal such as SIGTERM.
const time_to_stop = 5s

fn own_folder() -> Path {
  settings.path("XDG_DATA_HOME/scansion")
    else settings.path("HOME/.local/share/scansion")
    else fail settings.invalid("HOME", "it isn't set")
}

// The student has the starter table until they save one of their own.
fn load(poem_path: Path, folder: Path) -> App {
  var table = open_file.open("{folder}/meters.txt", meter_table.starter_text())
  table.own_folder = folder
  App.new(open_file.open(poem_path, ""), table, rescued: copies.find(folder))
}

// Takes over the terminal, runs the view until it ends, and then puts the terminal back.
fn run_on_screen(edit app: App) -> ui.Ending {
  (ending, received) = terminal.full_screen(time_to_stop, screen => with ScreenIo = screen.io() {
    ui.run(edit app, ui.Options { uses_mouse: false }, (edit draft, edit provider) => {
      with ui.View = edit provider { view.show(edit draft) }
    })
  })

  // If a signal stopped the program, it exits by that signal once main has returned.
  if received is some(signal) { Signals.exit_with_signal(signal) }
  ending
}

// Keeps a copy of work that the student had no chance to save or discard. It doesn't go in their
// own file, since they may not have wanted it there.
fn rescue(file: OpenFile, folder: Path) {
  copy_path = copies.new_path(folder)
  {
    io.make_folders(folder)
    io.save_new(copy_path, file.document.text())
  } catch e {
    io.print_error("scansion: can't keep the unsaved text, so here it is: {e}")
    io.print_error(file.document.text())
    return
  }

  io.print_error("scansion: the unsaved text of {file.path.display()} is in {copy_path.display()}")
}

fn rescue_unsaved(app: App, folder: Path) {
  for screen in app.unsaved() { rescue(app.file(screen), folder) }
}

fn main() -> u8 {
  // However the screen ends, if the student didn't quit, their unsaved work is rescued.
  claim after run_on_screen(_) returned ending { ending is :quit or rescue_unsaved called }
  claim after run_on_screen(_) failed _ { rescue_unsaved called }

  // Nothing else writes to the disk.
  claim never uses files except [files.read, OpenFile.save, rescue]

  options = cli.read<Options>("scansion") catch e { return cli.report(e) }
  folder = own_folder() catch e { return io.report(2, "scansion: {e}") }
  path: Path = if options.file is some(file) { file.path() } else { "poem.txt" }
  var app = load(path, folder) catch e { return io.report(1, "scansion: {e}") }

  ending = run_on_screen(edit app) catch e {
    rescue_unsaved(app, folder)  // The terminal may have failed only as it was being put back.
    return io.report(1, "scansion: can't use the terminal: {e}")
  }

  if ending is :quit { return 0 }
  rescue_unsaved(app, folder)
  130  // as a shell reports Ctrl-C
}
