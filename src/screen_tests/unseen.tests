// Characters that can't be seen stay in the text, and change nothing else.
import random
import system { FakeDisk }
import extra/tui { Frame }
import ../helpers { half_lost, qifaa_verse, tawil_verses, unseen_chars, wafir_line, without_unseen }
import ../keyboard { backspace, ctrl_s, ctrl_v, ctrl_x, down, pasted }
import ./driver { Editor, flagged }

with Fs, Disk, FileInfo, FileControl = FakeDisk.new()

test "unseen characters don't stop a note, a blank line or a half-line, and are saved" {
  half = "qifaa nabki min d\u{200d}hikra\u{ad}a Habiibin\u{200f} wa-manzilii"
  lines: List<Text> = ["\u{200f}# title", "\u{200f}", half, qifaa_verse[1]]
  var editor = Editor.new(lines)
  expect editor.press("").contains("2 half-lines fit tawil") and editor.problems() is none
  expect not editor.panel(1).contains("This") and not editor.panel(2).contains("This")
  expect editor.panel(3).contains("first half") and editor.panel(4).contains("second half")

  _ = editor.visit(each(1..=4))
  expect editor.press(",{backspace}{ctrl_s}").contains("Saved.")
    and Fs.files["poem.txt"] == lines.join("\n")
}

// A soft hyphen takes a column, so the gaps between words are left out.
fn words_by_row(frame: Frame) -> List<Text> {
  without_unseen(frame.text()).lines().map(row => row.words().list().join(" "))
}

test "unseen characters, wherever they are, change nothing else on the screen" (seed: u64) {
  set_time_limit(120s)
  var rng = random.new(seed)
  odd: List<Text> = [
    "",
    " # note",
    "...",
    "sh",
    "qifaa nabk",
    "min l-bayti",
    "qifā",
    "laa (3)",
    wafir_line,
  ]
  samples = odd + half_lost + tawil_verses
  lines = List.filled_by(4, _ => samples[rng.below(samples.size)])
  hidden = unseen_chars.char_list()
  sprinkled = lines.map(line => {
    var chars = line.char_list()
    for _ in 0..rng.below(12) {
      chars.insert(rng.below(chars.size + 1), hidden[rng.below(hidden.size)])
    }

    chars.map(char => "{char}").join("")
  })

  var editor = Editor.new(sprinkled), plain = Editor.new(lines)
  for keys in ["", down, "\t", down, ctrl_v, down, ctrl_x] {
    (frame, expected) = (editor.frame_after(keys), plain.frame_after(keys))
    expect words_by_row(frame) == words_by_row(expected)
    expect without_unseen(flagged(frame)) == flagged(expected)
  }

  expect editor.document().text() == sprinkled.join("\n")
}

test "unseen characters that are pasted stay in the text" {
  var editor = Editor.new()
  text = "l{unseen_chars}aa"
  expect editor.press(pasted(text) + ctrl_s).contains("Saved.")
  expect Fs.files["poem.txt"] == text
}
