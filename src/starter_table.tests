// Works the starter table out again from the prosodists' definitions, without reading it, so that a
// form can't be added, dropped, moved or misnamed there unnoticed. Then tries it on real verses.
import ./helpers { starter_meters }
import ./poem { Poem }
import ./syllables

// The prosodists spell a foot in letters, and define each variation by what it does to them. Here 1
// is a letter with a vowel, and 0 is one without.
const faulun = "11010"
const failun = "10110"
const mafailun = "1101010"
const mustafilun = "1010110"
const mutafailun = "1110110"
const mufaalatun = "1101110"

// A variation that changes a foot's ending (an `illa) belongs only in the last foot.
table Variation | term: Str | changes_ending: Bool {
  khabn         | "khabn"   | false
  tayy          | "Tayy"    | false
  khabl         | "khabl"   | false
  qabd          | "qabD"    | false
  kaff          | "kaff"    | false
  idmar         | "iDmaar"  | false
  asb           | "`aSb"    | false
  hadhf         | "Hadhf"   | true
  qat           | "qaT`"    | true
  hadhadh       | "Hadhadh" | true
  qatf          | "qaTf"    | true
}

fn Variation.apply(self, letters: Str) -> Text {
  match self {
    :khabn => drop_letter(letters, 2)
    :tayy => drop_letter(letters, 4)
    :khabl => drop_letter(drop_letter(letters, 4), 2)
    :qabd => drop_letter(letters, 5)
    :kaff => drop_letter(letters, 7)
    :idmar => drop_vowel(letters, 2)
    :asb => drop_vowel(letters, 5)
    :hadhf => drop_ending(letters, "10")
    :qat => drop_ending(letters, "110") + "10"
    :hadhadh => drop_ending(letters, "110")
    :qatf => drop_ending(drop_vowel(letters, 5), "10")
  }
}

fn drop_letter(letters: Str, number: Int) -> Text {
  expect letters[number - 1] == '0'
  letters[..number - 1] + letters[number..]
}

fn drop_vowel(letters: Str, number: Int) -> Text {
  expect letters[number - 1] == '1'
  letters[..number - 1] + "0" + letters[number..]
}

fn drop_ending(letters: Str, ending: Str) -> Text {
  letters.strip_suffix(ending) else panic("{letters} doesn't end in {ending}")
}

// Each of `forms` lists the variations that make it from the basic foot.
data Place { basic: Text, forms: List<List<Variation>> }

fn places(meter: Str) -> List<Place> {
  match meter {
    "tawil" => {
      odd = Place { basic: faulun, forms: [[], [:qabd]] }
      second = Place { basic: mafailun, forms: [[], [:qabd], [:kaff]] }
      [odd, second, odd, Place { basic: mafailun, forms: [[], [:qabd], [:hadhf]] }]
    }
    "kamil" => {
      inner = Place { basic: mutafailun, forms: [[], [:idmar]] }
      endings: List<List<Variation>> = [[:qat], [:idmar, :qat], [:hadhadh], [:idmar, :hadhadh]]
      [inner, inner, Place { ..inner, forms: inner.forms + endings }]
    }
    "wafir" => {
      inner = Place { basic: mufaalatun, forms: [[], [:asb]] }
      [inner, inner, Place { basic: mufaalatun, forms: [[:qatf]] }]
    }
    "basit" => {
      odd = Place { basic: mustafilun, forms: [[], [:khabn], [:tayy]] }
      second = Place { basic: failun, forms: [[], [:khabn]] }
      [odd, second, odd, Place { basic: failun, forms: [[:khabn], [:qat]] }]
    }
    "rajaz" => {
      inner = Place { basic: mustafilun, forms: [[], [:khabn], [:tayy], [:khabl]] }
      endings: List<List<Variation>> = [[:qat], [:khabn, :qat]]
      [inner, inner, Place { ..inner, forms: inner.forms + endings }]
    }
    else => panic("{meter} needs its definition here")
  }
}

fn signs_after(basic: Str, variations: [Variation]) -> Text {
  var letters = "{basic}"
  for variation in variations { letters = variation.apply(letters) }
  letters.replace("10", "-").replace("1", "u")
}

expect starter_meters().map(meter => meter.name) == ["tawil", "kamil", "wafir", "basit", "rajaz"]

test "each foot permits just the forms that its variations make, and names those variations" {
  meter = starter_meters()[each(0..5)]
  expect meter.feet.size == places(meter.name).size
  for foot, place in places(meter.name) {
    expected = place.forms.map(variations => {
      (
        signs_after(place.basic, variations),
        variations.map(variation => "{variation.term}").sorted(),
      )
    })

    found = meter.feet[foot].map(form => {
      (
        syllables.signs(form.pattern),
        named_in(form.explanation).map(named => "{named.term}").sorted(),
      )
    })

    expect found.sorted() == expected.sorted()
  }
}

fn named_in(explanation: Str) -> List<Variation> {
  Variation.all.filter(variation => explanation.contains(variation.term))
}

test "only a last foot has a changed ending, or a form that's said to be for a rhyme" {
  meter = starter_meters()[each(0..5)]
  for forms in meter.feet[..meter.feet.size - 1] {
    for form in forms {
      expect not named_in(form.explanation).any(variation => variation.changes_ending)
      expect not form.explanation.contains("rhyme")
    }
  }
}

test "each mnemonic scans as its own pattern" {
  for form in starter_meters().flat_map(meter => meter.feet).flat_map(forms => forms) {
    // The added syllable keeps the mnemonic's last one from counting as long.
    expect syllables.scan_line("{form.name} laa").weights()
      == form.pattern + [syllables.Weight.long]
  }
}

test "a line isn't called sound if one of its feet has a form from another place" {
  line = each(
    "mutafaa`il mutafaa`ilun mutafaa`ilun",
    "mutafaa`ilun mutafaa`il mutafaa`ilun",
    "fa`ilun faa`ilun mustaf`ilun fa`ilun",
    "mustaf`ilun faa`ilun mustaf`ilun faa`ilun",
    "fa`uulun fa`uulun fa`uulun mafaa`ilun",
    "mufaa`alatun mufaa`alatun mufaa`alatun",
    "mustaf`il mustaf`ilun mustaf`ilun",
  )
  expect syllables.scan_line(line).slip is none
    and Poem.new(starter_meters(), [line]).fits(0).is_empty()
}

test "the verse rows are the owner's, in order" {
  found = starter_meters().flat_map(meter => meter.verse_rows.map(row => {
    sides = [row.first, row.second].map(side => side.map(syllables.signs).join(", "))
    "{meter.name} {sides.join(" | ")}"
  }))

  expect found == [
    "tawil u-u- | u-u-",
    "tawil u-u- | u---",
    "tawil u-u- | u--",
    "kamil uu-u-, --u- | uu-u-, --u-",
    "kamil uu-u-, --u- | uu--, ---",
    "kamil uu-u-, --u- | --",
    "kamil uu- | uu-",
    "kamil uu- | --",
    "wafir u-- | u--",
    "basit uu- | uu-",
    "basit uu- | --",
  ]
}

fn meters_for(text: Str) -> Text {
  scanned = syllables.scan_line(text)
  expect scanned.slip is none
  fitting = starter_meters().filter(meter => meter.fit(scanned.weights()) is not none)
  fitting.map(meter => meter.name).join(" ")
}

// These are verses whose meters are known, so they check the table as well as the code.
test "tawil, from Imru' al-Qays and Abu Firas" {
  expect meters_for(
    each(
      "qifaa nabki min dhikraa Habiibin wa-manzili",
      "bi-siqTi l-liwaa bayna d-dakhuuli fa-Hawmali",
      "'alaa rubba yawmin laka minhunna SaaliHin",
      "wa-yawma `aqartu lil-`adhaaraa maTiyyatii",
      "'araaka `aSiyya d-dam`i shiimatuka S-Sabru",
      "'ajaaratanaa 'inna l-khuTuuba tanuubu",
    )
  ) == "tawil"
}

test "kamil, from Labid, Antara, al-Mutanabbi and Zuhayr" {
  expect meters_for(
    each(
      "`afati d-diyaaru maHalluhaa fa-muqaamuhaa",
      "hal ghaadara sh-shu`araa'u min mutaraddami",
      "'aqfarti 'anti wa-hunna minki 'awaahilu",
      "'ar-ra'yu qabla shajaa`ati sh-shuj`aani",
      "li-mani d-diyaaru bi-qunnati l-Hijri",
    )
  ) == "kamil"
}

test "wafir, from Amr ibn Kulthum" {
  expect meters_for(
    each("'alaa hubbii bi-SaHniki fa-SbaHiinaa", "wa-laa tubqii khumuura l-'andariinaa")
  ) == "wafir"
}

test "basit, from al-Mutanabbi and Ka`b ibn Zuhayr" {
  expect meters_for(
    each(
      "al-khaylu wa-l-laylu wa-l-baydaa'u ta`rifunii",
      "'ana lladhii naZara l-'a`maa 'ilaa 'adabii",
      "baanat su`aadu fa-qalbi l-yawma matbuulu",
    )
  ) == "basit"
}

test "rajaz, from Ibn Malik and al-Ajjaj" {
  expect meters_for(
    each(
      "qaala muHammadun huwa bnu maaliki",
      "kalaamunaa lafZun mufiidun ka-staqim",
      "qad jabara d-diina l-'ilaahu fa-jabar",
    )
  ) == "rajaz"
}

test "kamil with every foot merged is also rajaz" {
  expect meters_for("'inni mru'un min khayri `absin manSiban") == "kamil rajaz"
}

test "khafif isn't in the table" {
  expect meters_for("ghayru mujdin fii millatii wa-`tiqaadii") == ""
}
