// These tests run the real main on a simulated machine with a terminal.
import file_details
import random
import tasks
import unix
import extra/tui
import server/scenarios {
  HostProcess, becomes_true, read_file, run_command, start_command, write_file,
}
import ./helpers { kamil_verses, tawil_line, tawil_poem }
import ./keyboard {
  backspace, ctrl_c, ctrl_d, ctrl_e, ctrl_g, ctrl_o, ctrl_q, ctrl_s, ctrl_t, ctrl_v, ctrl_z, escape,
  page_down,
}

const leave_full_screen = "\x1b[?1049l"
const data_folder = "/home/student/.local/share/scansion"

fn screen(editor: HostProcess) -> Text {
  var pane = tui.Pane.new(80, 24, 0)
  _ = pane.push(editor.terminal_output().bytes)
  pane.frame(0).text()
}

fn shows(editor: HostProcess, text: Str) -> Bool {
  becomes_true(2s, () => screen(editor).contains(text))
}

fn press(editor: HostProcess, keys: Str, expected: Str) {
  editor.type_text(keys)
  expect shows(editor, expected)
}

fn start(arguments: Str) -> HostProcess {
  editor = start_command(arguments, has_terminal: true)
  expect shows(editor, "partial")
  editor
}

fn ends_with(editor: HostProcess, keys: Str) -> Int? {
  editor.type_text(keys)
  editor.wait_for_exit(2s)
}

fn scene(steps: fn()) {
  scenarios.run(main, autostart: false, settings: ["HOME=/home/student"], scene: steps)
}

test "a poem is saved and reopened" with scenarios {
  scene(() => {
    editor = start("")
    press(editor, tawil_line, "poem.txt (unsaved)")
    press(editor, ctrl_s, "Saved")
    expect ends_with(editor, ctrl_q) == 0 and read_file("poem.txt") == tawil_line
    expect editor.terminal_output().contains(leave_full_screen)
    expect shows(start("poem.txt"), "Fits tawil.")
  })
}

test "folding isn't undone or saved, and the poem reopens unfolded" with scenarios {
  scene(() => {
    (text, second_scansion) = (kamil_verses.join("\n"), "'am hal `a raf │")
    write_file("a.txt", text)
    editor = start("a.txt")
    press(editor, "{ctrl_e},{ctrl_v}", "mutaraddamii,")
    press(editor, ctrl_z + ctrl_s, "Saved")
    expect not screen(editor).contains(second_scansion)
    expect ends_with(editor, ctrl_q) == 0 and read_file("a.txt") == text
    expect shows(start("a.txt"), second_scansion)
  })
}

test "quitting with unsaved work asks first, and does as it's told" with scenarios {
  scene(() => {
    write_file("a.txt", tawil_poem)
    editor = start("a.txt")
    press(editor, "x" + each(ctrl_q, ctrl_c), "Save before quitting?")
    (answer, added) = each((ctrl_s, "x"), (ctrl_d, ""))
    expect ends_with(editor, answer) == 0 and read_file("a.txt") == added + tawil_poem
  })
}

test "typing on after Ctrl-C leaves the question open and the poem alone" with scenarios {
  scene(() => {
    write_file("a.txt", tawil_poem)
    editor = start("a.txt")
    expect ends_with(editor, "x{ctrl_c}min wa-yawma\r") is none
    expect shows(editor, "Save before quitting?")

    expect ends_with(editor, escape) is none and not screen(editor).contains("quitting")
    expect shows(editor, "a.txt (unsaved)") and read_file("a.txt") == tawil_poem
    press(editor, ctrl_s, "Saved")
    expect read_file("a.txt") == "x{tawil_poem}"
  })
}

test "if the save fails, the editor says so and stays open" with scenarios {
  scene(() => {
    editor = start("no-folder/a.txt")
    press(editor, "laa" + each(ctrl_s, ctrl_q + ctrl_s), "Not saved")
    expect editor.exit_code() is none and shows(editor, "(unsaved)")
  })
}

test "when two editors save at once, one wins and the other asks" with scenarios {
  scene(() => {
    editors = [start("a.txt"), start("a.txt")]
    editors[0].type_text("laa" + ctrl_s)
    editors[1].type_text("lii" + ctrl_s)
    expect becomes_true(2s, () => editors.any(editor => screen(editor).contains("Overwrite")))

    (loser, won, lost) = if screen(editors[0]).contains("Overwrite") {
      (0, "lii", "laa")
    } else {
      (1, "laa", "lii")
    }

    expect shows(editors[1 - loser], "Saved") and read_file("a.txt") == won
    press(editors[loser], ctrl_o, "Saved")
    expect read_file("a.txt") == lost
  })
}

test "typing on after a save doesn't overwrite another program's work" with scenarios {
  scene(() => {
    editor = start("a.txt")
    write_file("a.txt", "theirs")
    expect ends_with(editor, "laa{ctrl_s} wa-yawma") is none
    expect read_file("a.txt") == "theirs" and shows(editor, "Overwrite")
  })
}

test "a save that was refused isn't shown as saved, and quitting asks first" with scenarios {
  scene(() => {
    editor = start("a.txt")
    press(editor, "laa" + ctrl_s, "Saved")
    write_file("a.txt", "theirs")
    press(editor, ctrl_s, "Overwrite")
    expect ends_with(editor, escape) is none and not screen(editor).contains("Saved")
    press(editor, ctrl_q, "a.txt has unsaved changes")
  })
}

test "if the poem's folder is gone and the save fails, quitting asks first" with scenarios {
  scene(() => {
    write_file("poems/a.txt", "laa")
    editor = start("poems/a.txt")
    scenarios.main_host().edit_disk((edit disk) => {
      disk.files.retain((path, _) => not path.contains("poems"))
      disk.folders.retain((path, _) => not path.contains("poems"))
    })

    press(editor, ctrl_s, "Not saved")
    press(editor, ctrl_q, "a.txt has unsaved changes")
  })
}

test "after a signal, unsaved work is kept in a copy and the poem's file is left alone"
    with scenarios {
  scene(() => {
    write_file("a.txt", "old")
    editor = start("a.txt")
    press(editor, "new ", "(unsaved)")
    (signal, code) = each((unix.SignalKind.term, 143), (unix.SignalKind.hup, 129))
    editor.signal(signal)
    expect editor.wait_for_exit(6s) == code and editor.terminal_output().contains(leave_full_screen)

    (_, some(place)) =
      editor.terminal_output().cut_text("a.txt is in ") else panic("it didn't say where")
    expect read_file(place.trim()) == "new old" and read_file("a.txt") == "old"
  })
}

test "a file that isn't text is refused and left alone" with scenarios {
  scene(() => {
    write_file("a.txt", [0xff, 0xfe])
    editor = start_command("a.txt", has_terminal: true)
    expect editor.wait_for_exit(2s) == 1 and scenarios.read_file_bytes("a.txt") == [0xff, 0xfe]
  })
}

test "if meters.txt is a folder, the editor says so and doesn't start" with scenarios {
  scene(() => {
    write_file("{data_folder}/meters.txt/notes.txt", "laa")
    editor = start_command("a.txt", has_terminal: true)
    expect editor.wait_for_exit(2s) == 1
    said = editor.terminal_output()
    expect said.contains("meters.txt") and said.contains("it's a folder")
  })
}

test "with neither HOME nor XDG_DATA_HOME, the editor says so and doesn't start" with scenarios {
  scenarios.run(main, autostart: false, settings: [], scene: () => {
    ended = run_command("a.txt")
    expect ended.exit_code == 2 and ended.stderr == "scansion: HOME: it isn't set\n"
  })
}

test "it says so if there's no terminal" with scenarios {
  scene(() => {
    ended = run_command("")
    expect ended.exit_code == 1 and ended.stderr.contains("can't use the terminal")
  })
}

test "an edited table is saved along with the poem, and is used for other poems" with scenarios {
  scene(() => {
    editor = start("a.txt")
    press(
      editor,
      "laa{ctrl_t}meter tiny\r1 | - | fa` | one long\r" + ctrl_q,
      "meters.txt has unsaved",
    )
    expect ends_with(editor, ctrl_s) == 0 and read_file("a.txt") == "laa"
    press(start("b.txt"), "lii", "Fits tiny.")
  })
}

test "a table that can't be saved stops the quit, and stays on the screen" with scenarios {
  scene(() => {
    editor = start("a.txt")
    press(editor, "laa{ctrl_t}#mine{ctrl_t}{ctrl_q}", "meters.txt has unsaved")
    write_file("/home/student/.local/share/scansion/meters.txt", "#theirs")
    press(editor, ctrl_s, "Another program has changed meters.txt")
    press(editor, escape, "#mine")
    expect editor.exit_code() is none and shows(editor, "meters.txt (unsaved)")
    expect read_file("a.txt") == "laa"
    expect read_file("/home/student/.local/share/scansion/meters.txt") == "#theirs"
  })
}

test "no other key answers the question about quitting, and Escape goes back" with scenarios {
  scene(() => {
    editor = start("a.txt")
    press(editor, "laa" + ctrl_q, "Save before quitting?")
    expect ends_with(editor, "x\r \t{backspace}" + ctrl_q + ctrl_c) is none
    expect ends_with(editor, escape) is none and not screen(editor).contains("quitting")
    expect read_file("a.txt") is none
    press(editor, "m" + ctrl_s, "Saved")
    expect read_file("a.txt") == "laam"
  })
}

test "Ctrl-Z in the guide doesn't put the editor away" with scenarios {
  scene(() => {
    editor = start("a.txt")
    press(editor, "laa" + ctrl_g, "undo and redo")
    expect ends_with(editor, ctrl_z) is none
    expect not editor.terminal_output().contains(leave_full_screen)
  })
}

test "no control key but the answer to discard puts away an editor with unsaved work"
    with scenarios {
  scene(() => {
    editor = start("a.txt")
    write_file("a.txt", "theirs")
    opening = each("", ctrl_t, ctrl_g, ctrl_q, ctrl_s)
    press(editor, "laa", "(unsaved)")
    editor.type_text(opening)
    key = "{Char(u8(each(0..32)))}"
    is_discarding = opening == ctrl_q and key == ctrl_d
    expect ends_with(editor, key) == if is_discarding { 0 } else { none }
    expect editor.terminal_output().contains(leave_full_screen) == is_discarding
  })
}

test "a file's byte-order mark and line endings survive an edit" with scenarios {
  scene(() => {
    text = "\u{feff}# قصيدة \r\n{tawil_line}\t\r\n\r\nlaa\rlii\0\n"
    write_file("a.txt", text)
    editor = start("a.txt")
    expect shows(editor, "1 half-line fits tawil") and not screen(editor).contains("unsaved")
    press(editor, "{page_down}naa" + ctrl_s, "Saved")
    expect read_file("a.txt") == text + "naa"
  })
}

// The paths of the copies of unsaved work.
fn copy_paths() -> List<Text> {
  scenarios.main_host()
    .edit_disk((edit disk) => { disk.files.keys().filter(path => path.contains("/unsaved-")) })
}

// Their texts.
fn rescued() -> List<Text> { copy_paths().filter_map(path => read_file(path)) }

test "if the terminal closes, the unsaved poem and table are both kept" with scenarios {
  scene(() => {
    editor = start("a.txt")
    press(editor, "laa{ctrl_t}#mine" + each("", ctrl_q, ctrl_g), "(unsaved)")
    editor.close_input()
    expect editor.wait_for_exit(6s) is not none
    expect rescued().sorted() == ["#mine" + meter_table.starter_text(), "laa"]
  })
}

test "if there's no room for the copy, the unsaved work is printed" with scenarios {
  scene(() => {
    editor = start("a.txt")
    press(editor, tawil_line, "Fits tawil.")
    scenarios.main_host().edit_disk((edit disk) => { disk.free_bytes = 0 })
    editor.signal(:term)
    expect editor.wait_for_exit(6s) == 143 and rescued().is_empty()
    (_, some(printed)) =
      editor.terminal_output().cut_text("so here it is") else panic("it said nothing")
    expect printed.contains(tawil_line)
  })
}

test "the next start tells of a rescued copy, until the copy is deleted" with scenarios {
  scene(() => {
    closed = start("a.txt")
    press(closed, tawil_line, "Fits tawil.")
    closed.close_input()
    expect closed.wait_for_exit(6s) is not none
    [path] = copy_paths() else panic("there isn't one copy")

    editor = start("a.txt")
    expect shows(editor, "1 rescued copy") and shows(editor, path) and shows(editor, "Deleting")
    press(editor, "q", "\n  1 q\n")
    expect not screen(editor).contains("rescued") and read_file(path) == tawil_line
    expect ends_with(editor, ctrl_q + ctrl_d) == 0 and rescued() == [tawil_line]

    scenarios.main_host().edit_disk((edit disk) => { _ = disk.files.swap_remove(path) })
    expect not screen(start("a.txt")).contains("rescued")
  })
}

// Whether the whole notice is on the screen, however its rows wrap.
fn tells_of(editor: HostProcess, count: Int, newest: Str) -> Bool {
  shown = screen(editor).lines().map(row => row.trim()).join("")
  shown.contains(if count == 1 { "is 1 rescued copy" } else { "are {count} rescued copies" })
    and shown.contains(newest)
    and shown.contains("Deleting the copies ends this notice.")
    and shown.contains("The meter table is partial")
}

test "however work was rescued, the next start counts every copy and names the newest"
    with scenarios {
  scene(() => {
    (edits, copies_each) = each(("laa", 1), ("{ctrl_t}#mine", 1), ("laa{ctrl_t}#mine", 2))
    signal = each(none, some(unix.SignalKind.term), some(unix.SignalKind.hup))
    for round in 1..=3 {
      earlier = copy_paths()
      closed = start("{round}.txt")
      press(closed, edits, "(unsaved)")
      if signal is some(kind) { closed.signal(kind) } else { closed.close_input() }
      expect closed.wait_for_exit(6s) is not none

      editor = start("other.txt")
      latest = copy_paths().filter(path => not earlier.has(path))
      expect latest.any(path => tells_of(editor, round * copies_each, path))
      expect ends_with(editor, ctrl_q) == 0
      _ = tasks.sleep(1s)
    }
  })
}

test "two editors that are closed at once leave a copy each, and both are counted" with scenarios {
  scene(() => {
    editors = [start("a.txt"), start("a.txt")]
    for editor in editors { press(editor, "laa", "(unsaved)") }
    for editor in editors { editor.signal(:hup) }
    for editor in editors { expect editor.wait_for_exit(6s) == 129 }
    next = start("a.txt")
    expect copy_paths().any(path => tells_of(next, 2, path))
  })
}

test "whatever else is in their folder, just the copies are told of, and nothing there changes" (
  seed: u64,
) with scenarios {
  scene(() => {
    var rng = random.new(seed)
    times = Set.of(List.filled_by(rng.below(5), _ => rng.below(10.pow(1 + rng.below(11))))).keys()
    names = times.map(time => "unsaved-{time}-{rng.below(1_000_000)}.txt")
    others = [
      "notes.txt",
      "unsaved-ideas.txt",
      "unsaved-999999999999-1.txt~",
      "old-unsaved-999999999999-1.txt",
      "unsaved-999999999999-1.txt/unsaved-999999999999-2.txt",
    ].filter_map(name => if rng.below(2) == 0 { "{name}" } else { none })
    for name in names + others { write_file("{data_folder}/{name}", name) }

    editor = start("a.txt")
    if times.find_max_by(time => time) is some(newest) {
      expect tells_of(editor, names.size, "{data_folder}/{names[newest]}")
    } else {
      expect not screen(editor).contains("rescued")
    }

    expect ends_with(editor, "laa" + ctrl_s + ctrl_q) == 0 and read_file("a.txt") == "laa"
    for name in names + others { expect read_file("{data_folder}/{name}") == name }
  })
}

test "all of the notice can be read at 80 by 24, with a long path and a full screen"
    with scenarios {
  home = each("/d", "/" + "d".repeat(200), "/folder-with-a-long-name".repeat(40))
  scenarios.run(main, autostart: false, settings: ["XDG_DATA_HOME={home}"], scene: () => {
    path = "{home}/scansion/unsaved-1800000000-123456.txt"
    write_file(path, "laa")
    write_file("a.txt", "{tawil_line} {tawil_line}\n".repeat(20))
    expect tells_of(start("a.txt"), 1, path)
  })
}

test "if it can't look for copies, the editor starts as usual" with scenarios {
  scene(() => {
    write_file("{data_folder}/unsaved-1-1.txt", "laa")
    write_file("{data_folder}/meters.txt", "meter tiny\n1 | - | fa` | one long")
    scenarios.main_host()
      .edit_disk((edit disk) => with Fs, Disk, FileInfo, FileControl = edit disk {
        file_details.chmod(data_folder, 0o300)
      })

    editor = start("a.txt")
    expect not screen(editor).contains("rescued")
    press(editor, "laa", "Fits tiny.")
  })
}
