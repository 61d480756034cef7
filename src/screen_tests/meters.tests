// What the student sees of a line that fits: its syllables, its feet, its meters and Tab.
import system { FakeDisk }
import ../helpers { kamil_line, kamil_or_rajaz_line, rajaz_line, tawil_line }
import ../keyboard { backspace, ctrl_g, ctrl_s, ctrl_t, ctrl_z, down, left, shift_tab, up }
import ./driver { screen_after }

with Fs, Disk, FileInfo, FileControl = FakeDisk.new()

test "each key updates the syllables and the signs under them" {
  before = screen_after("qifaa nab")
  expect before.lines()[2].starts_with("    qi faa nab ...") and before.lines()[3] == "    u  -   -"

  after = screen_after("qifaa naba")
  expect after.lines()[2].starts_with("    qi faa na │ ba ...")
  expect after.lines()[3] == "    u  -   u  │ -"
}

test "every meter that fits is alongside, and another line narrows the choice" {
  alone = screen_after(kamil_or_rajaz_line)
  expect alone.lines()[1].ends_with(" kamil") and alone.lines()[2].ends_with(" rajaz")

  narrowed = screen_after("{kamil_or_rajaz_line}\r{kamil_line}")
  expect narrowed.lines()[1].ends_with(" kamil") and narrowed.lines()[2].ends_with(" (rajaz)")
  expect narrowed.contains("2 half-lines fit kamil")
}

test "feet are divided by bars, and each one's form is explained" {
  screen = screen_after(kamil_line)
  expect screen.contains("hal ghaa da rash │ shu `a raa 'u min │ mu ta rad da mi")
  expect screen.contains("-   -    u  -    │ u   u  -   u  -   │ u  u  -   u  -")
  expect screen.contains("foot 1  --u-   mutfaa`ilun   iDmaar: two shorts merge into one long")
  expect screen.contains("foot 2  uu-u-  mutafaa`ilun  the basic form")
}

test "Tab and Shift-Tab cycle through the meters that fit" {
  first = screen_after(kamil_or_rajaz_line + each("", "\t\t", "\t{shift_tab}"))
  expect first.contains("▸ kamil") and first.contains("Fits kamil. It also fits rajaz.")

  second = screen_after(kamil_or_rajaz_line + each("\t", shift_tab))
  expect second.contains("▸ rajaz") and second.contains("mustaf`ilun  the basic form")
}

test "Tab leaves the other lines as they were" {
  lines = "{kamil_or_rajaz_line}\r{kamil_or_rajaz_line}"
  (before, after) = (screen_after(lines), screen_after(lines + each("\t", shift_tab)))
  expect after.lines()[1..4] == before.lines()[1..4] and after.lines()[1].ends_with("▸ kamil")
  expect after.lines()[5].ends_with("▸ rajaz")
}

test "an edit goes back to the first meter, but a move within the line or a save doesn't" {
  cycled = kamil_or_rajaz_line + " \t"
  expect screen_after(cycled + each(" ", backspace, " \t{ctrl_z}")).contains("▸ kamil")
  expect screen_after(cycled + each(left, ctrl_s, ctrl_g + ctrl_g)).contains("▸ rajaz")
}

test "when many meters fit, all are listed, and Tab comes to each in turn" {
  names = ["one", "two", "three", "four", "five", "six", "seven"]
  table = names.map(name => "meter {name}\r1 | - | fa` | one long\r").join("")
  tabs = each(0..8)
  rows =
    screen_after(ctrl_t + table + ctrl_t + "laa" + "\t".repeat(tabs)).lines().map(row => "{row}")
  for at, name in names {
    expect rows[1 + at].ends_with(if at == tabs % 7 { "▸ {name}" } else { "  {name}" })
  }

  others = names.filter(name => name != names[tabs % 7]).join(" or ")
  expect rows.has(" Fits {names[tabs % 7]}. It also fits {others}.")
}

test "the meter that the poem favors comes first, and the other says why it doesn't" {
  lines = "{rajaz_line}\r{kamil_or_rajaz_line}"
  expect screen_after(lines).contains("Fits rajaz. It also fits kamil.\n")
  expect screen_after(lines + "\t").contains("It also fits rajaz. More of the poem fits rajaz.")
  expect screen_after(lines + "\t" + up + down).contains("Fits rajaz.")
}

test "a line in another meter than its poem's is pointed out" {
  screen = screen_after("{tawil_line}\r{tawil_line}\r{kamil_line}")
  expect screen.contains("Fits kamil. More of the poem fits tawil.")
}

test "the example in README.md is drawn as it's shown there" {
  rows = screen_after("{kamil_line}\r{kamil_or_rajaz_line}").lines().map(row => "{row}")
  expect rows[1..7] == [
    "  1 hal ghaadara sh-shu`araa'u min mutaraddami                     ▸ kamil",
    "    hal ghaa da rash │ shu `a raa 'u min │ mu ta rad da mi",
    "    -   -    u  -    │ u   u  -   u  -   │ u  u  -   u  -",
    "  2 'inni mru'un min khayri `absin manSiban                        ▸ kamil",
    "    'in nim ru 'un │ min khay ri `ab │ sin man Si ban                (rajaz)",
    "    -   -   u  -   │ -   -    u  -   │ -   -   u  -",
  ]
}
