// What a terminal sends for each key that the tests press.
import extra/tui { Event, Key, Mods }
import ./document { Document }

pub const ctrl_c = "\x03"
pub const ctrl_d = "\x04"
pub const ctrl_e = "\x05"  // to the end of the line
pub const ctrl_g = "\x07"
pub const ctrl_o = "\x0f"
pub const ctrl_q = "\x11"
pub const ctrl_r = "\x12"
pub const ctrl_s = "\x13"
pub const ctrl_t = "\x14"
pub const ctrl_v = "\x16"
pub const ctrl_x = "\x18"
pub const ctrl_z = "\x1a"

pub const escape = "\x1b"
pub const backspace = "\x7f"
pub const delete = "\x1b[3~"
pub const shift_tab = "\x1b[Z"
pub const f1 = "\x1bOP"
pub const f2 = "\x1bOQ"

pub const up = "\x1b[A"
pub const down = "\x1b[B"
pub const left = "\x1b[D"
pub const right = "\x1b[C"
pub const home = "\x1b[H"
pub const end = "\x1b[F"
pub const page_up = "\x1b[5~"
pub const page_down = "\x1b[6~"

pub fn pasted(text: Str) -> Text { "\x1b[200~{text}\x1b[201~" }

// Every key of a plain keyboard, with any modifiers, and pastes that look like answers.
pub fn every_event() -> List<Event> {
  var keys: List<Key> = [:enter, :backspace, :delete, :insert, :left, :right, :up, :down]
  keys.extend([Key.home, Key.end, Key.page_up, Key.page_down, Key.tab, Key.escape])
  for number in 1..=12 { keys.push(:function(number)) }
  for code in u8(32)..127 { keys.push(:char(Char(code))) }

  pastes = ["y", "n", "\x13", "\x04", "\x0f", "\x1b"].map(text => Event.paste(text))
  keys.flat_map(key => Mods.all.map(mods => Event.key(key, mods))) + pastes[..]
}

// Those that type, edit or move.
pub fn editing_events() -> List<Event> {
  every_event().filter(event => {
    var plain = Document.new("laa")
    plain.handle(event)
  })
}
