test "names that a person would tell apart are different, and a name may be repeated" {
  names: List<Text> = [
    "Zoe", "Zoë", "Jo Ann", "Joann", "Jo-Ann", "O'Neil", "ONeil", "Ali", "Alí", "Żak", "Zak", "C",
    "C++", "李", "林", "7", "70", "700", "0", "A7", "A07", "0A7", "07.5", "7.5", "0 7",
  ]
  expect find_look_alikes(names + names) is none
}

// In Turkish, the capital of i is İ, and the small letter of I is ı.
fn in_every_case(name: Str) -> List<Text> {
  [
    unicode.upper(name),
    unicode.lower(name),
    unicode.upper(name.replace("i", "İ")),
    unicode.lower(name.replace("I", "ı").replace("İ", "i")),
  ]
}

test "every letter looks like itself in another case, with or without an accent" {
  accent = each("", "\u{301}", "\u{307}", "\u{328}")
  for code in u32(0)..0x20000 {
    letter = Char.of(code) else continue
    if unicode.upper_char(letter) == unicode.lower_char(letter) { continue }

    name = "a{letter}{accent}b"
    var others = in_every_case(unicode.nfd(name))

    // A Greek iota subscript's capital is a whole letter, which would take the accent for itself.
    if accent == "" or not unicode.nfd(name).contains("\u{345}") { others += in_every_case(name) }
    for other in others { expect (name, appearance(other)) == (name, appearance(name)) }
  }
}
