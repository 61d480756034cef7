import ./meter_table
import ./meters { Form, Meter }
import ./model
import ./syllables { Weight }

// Reads signs such as "u-- u---", in which spaces are only for the reader.
pub fn weights_of(signs: Str) -> List<Weight> {
  signs.chars.filter_map(sign => Weight.all.first_where(weight => weight.sign == "{sign}"))
}

// Each foot lists its patterns, with spaces between them.
pub fn meter_of(name: Str, feet: [Str]) -> Meter {
  Meter {
    name,
    feet: feet.map(foot => {
      foot.words().map(signs => Form { pattern: weights_of(signs), name: signs, explanation: "" })
    }),
  }
}

pub fn starter_meters() -> List<Meter> { meter_table.parse(meter_table.starter_text()) }

// Whether more letters can make a half-line fit. They may begin a syllable, close the last one
// first, or put a vowel after its closing consonant.
pub fn can_be_finished(meter: Meter, text: Str) -> Bool {
  count = syllables.scan_line(text).syllables.size
  model.every_pattern(meter).filter(pattern => pattern.size > count).any(pattern => {
    rest = model.spelled(pattern[count..])
    [copy rest, "n{rest}", "{rest[1..]}"].any(more => {
      finished = syllables.scan_line(text + more)
      finished.slip is none and finished.weights() == pattern
    })
  })
}

pub const tawil_line = "qifaa nabki min dhikraa Habiibin wa-manzili"
pub const kamil_line = "hal ghaadara sh-shu`araa'u min mutaraddami"
pub const wafir_line = "'alaa hubbii bi-SaHniki fa-SbaHiinaa"
pub const rajaz_line = "qaala muHammadun huwa bnu maaliki"
pub const kamil_or_rajaz_line = "'inni mru'un min khayri `absin manSiban"

pub const tawil_poem =
  "bi-siqTi l-liwaa bayna d-dakhuuli fa-Hawmalii\nfa-tuuDiHa fa-l-miqraati lam ya`fu rasmuhaa\n"

pub const kamil_verses: List<Text> = [
  "hal ghaadara sh-shu`araa'u min mutaraddamii",
  "'am hal `arafta d-daara ba`da tawahhumi",
  "Huyyiita min Talalin taqaadama `ahduhuu",
  "'aqwaa wa-'aqfara ba`da 'ummi l-haythamii",
]

pub const tawil_verses: List<Text> = [
  "TaHaa bika qalbun fi l-Hisaani Taruubuu",
  "bu`ayda sh-shabaabi `aSra Haana mashiibuu",
  "yukallifunii laylaa wa-qad shaTTa walyuhaa",
  "wa-`aadat `awaadin baynanaa wa-khuTuubuu",
]

// The third half-line has lost its partner, so the verse after it is out of step.
pub const half_lost = tawil_verses[..3] + tawil_verses[2..]

pub const qifaa_verse: List<Text> = [
  "qifaa nabki min dhikraa Habiibin wa-manzilii",
  "bi-siqTi l-liwaa bayna d-dakhuuli fa-Hawmalii",
]

// The characters that a poem's line is read without.
pub const unseen_chars = "\u{ad}\u{61c}\u{200b}\u{200c}\u{200d}\u{200e}\u{200f}"
  + "\u{202a}\u{202b}\u{202c}\u{202d}\u{202e}\u{2060}\u{2066}\u{2067}\u{2068}\u{2069}\u{feff}"

pub fn without_unseen(text: Str) -> Text {
  text.chars.filter(char => not unseen_chars.chars.has(char)).map(char => "{char}").join("")
}
