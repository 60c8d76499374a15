// The names of students, papers, groups and halls. Rows are matched by name, so one that's spelled
// in two ways could hide a clash, part a group or count a hall's desks twice.
import unicode

// Only plain spaces and tabs are dropped from around a cell.
pub type Name = Text
  where not it.is_empty(), "can't be blank",
    it == unicode.trim(it), "can't start or end with a special space, such as a no-break space",
    has_letter_or_number(it), "needs a letter or a number"

// Without one, a cell is a ditto mark or a placeholder, and stands for some other name.
fn has_letter_or_number(name: Str) -> Bool {
  name.chars.any(
    char => not (char.is_space() or is_invisible(char) or unicode.is_punctuation_or_symbol(char))
  )
}

// Returns the same text for names that differ only in case, in spacing, in invisible characters, in
// how a letter was typed, in the form of an apostrophe, a dash or an i, or in a number's leading
// zeros.
pub fn appearance(name: Str) -> Text {
  var key = "", base: Char = ' '
  for char in unicode.nfd(normalized(name)).chars {
    plain = plain_form(char)
    if unicode.category(char) != :nonspacing_mark { base = plain }

    // İ has become an i and this dot, perhaps with another accent between them.
    if base == 'i' and char == '\u{307}' { continue }
    key.push_char(plain)
  }

  without_leading_zeros(key)
}

fn plain_form(char: Char) -> Char {
  match char {
    '‘' | '’' | 'ʼ' => '\''
    '\u{2010}'..='\u{2015}' | '\u{2212}' => '-'
    'ı' => 'i'
    else => char
  }
}

// Evens out case, spacing, invisible characters and how letters were typed.
fn normalized(name: Str) -> Text {
  var visible = ""
  for char in name.chars {
    if not is_invisible(char) { visible.push_char(char) }
  }

  unicode.words(unicode.name_key(unicode.nfkc(visible))).join(" ")
}

// A spreadsheet drops these from a name that's all digits. Any other name is left as it is.
fn without_leading_zeros(name: Str) -> Text {
  if not name.chars.all(char => unicode.is_digit(char)) { return name }

  (zeros, rest) = unicode.split_prefix_where(name, char => unicode.digit_value(char) == 0)
  if rest.is_empty() { unicode.first_graphemes(zeros, 1) } else { rest }
}

pub fn looks_blank(cell: Str) -> Bool {
  cell.chars.all(char => char.is_space() or is_invisible(char))
}

fn is_invisible(char: Char) -> Bool {
  not char.is_space() and (unicode.is_default_ignorable(char) or char.is_unsafe_to_print())
}

// A word is a run of letters, and `word` has to be in lower case. The name is tried both as it was
// typed and normalized, since an invisible character can either split a word or part two.
// `appearance` won't do here, since it takes accents off their letters and turns the letter ʼ into
// an apostrophe. Either would end a word early, and find "total" in "Étotal" or "Totalʼa".
pub fn has_word(name: Str, word: Str) -> Bool {
  [unicode.name_key(name), normalized(name)].any(
    text => unicode.split_where(text, char => not unicode.is_letter(char)).has(word)
  )
}

pub spec fn has_no_look_alikes(names: [Text]) -> Bool {
  every first in names {
    every second in names {
      if appearance(first) == appearance(second) { first == second }
    }
  }
}

pub data LookAlikes { first: Text, second: Text }

pub fn find_look_alikes(names: [Text]) -> LookAlikes? {
  claim (result is none) == has_no_look_alikes(names)

  var spellings = Map<Text, Text>()
  for at, name in names {
    invariant every done in names[..at] { spellings.get(appearance(done)) == done }
    invariant every key, spelling in spellings {
      any done in names[..at] { done == spelling and appearance(done) == key }
    }

    first = spellings.get_or_insert(appearance(name), name)
    if first != name { return LookAlikes { first, second: name } }
  }

  none
}

pub LookAlikes is Shown {
  fn text(self) -> Text {
    both = "'{spell_out(@first, @second)}' and '{spell_out(@second, @first)}'"
    "{both} look like one name; spell them the same, or make them differ more"
  }
}

// Writes the code of each character that a reader might not see to be different from `other`.
fn spell_out(name: Str, other: Str) -> Text {
  var shown = ""
  for char in name.chars {
    if char is ' '..='~' or (unicode.is_letter(char) and other.contains("{char}")) {
      shown.push_char(char)
    } else {
      shown.add("<U+{Int(char).hex(4).upper_ascii()}>")
    }
  }

  shown
}
