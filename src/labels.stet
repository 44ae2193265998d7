// What the laboratory could read on a sample's label.
import glob
import time { Date }
import unicode
import ./names { Name }
import ./sheet { Row }

pub data Label { ticket: Reading, date: Reading, mix: Reading }

// One field of a label. In `text`, ? stands for one unreadable character and * for any number.
pub type Reading { pub readonly text: Text, pub readonly key: Text, patterns: Patterns? }
  claim (@patterns is none) == is_spotless(@key)
  claim if @patterns is some(patterns) { patterns.key == @key.bytes.replace(`\`, `\\`) }

// A smudged field, ready to match against a name's key and against its letters.
data Patterns { key: Text, letters: List<Text> }

// A blank field is wholly unreadable.
pub fn Reading.new(typed: Str) -> Reading {
  name = Name(if Name(typed).key.is_empty() { "*" } else { typed })
  patterns: Patterns? = if has_smudge(name.key) {
    Patterns { key: name.key.replace(`\`, `\\`), letters: names.letters_of(name.text) }
  } else {
    none
  }

  Reading { text: name.text, key: name.key, patterns }
}

fn has_smudge(text: Str) -> Bool { text.has('?') or text.has('*') }

// Reads a ticket or a mix that labels will be compared with.
pub fn read_name<T>(row: Row<T>, column: Str, typed: Str) -> Name {
  claim if succeeds { names_only_itself(result.key) }

  name = row.name(column, typed)
  if has_smudge(name.key) {
    fail row.mistake("{column} {name.text} has a ? or a *, which only a sample's label may have")
  }

  prove every text: [u8] { could_have_said(name.key, text) == (text == name.key.bytes) }

  name
}

pub fn Reading.is_clear(self) -> Bool {
  claim result == is_spotless(@key)

  @patterns is none
}

// A field with no letter or digit, such as ????-??-??, points to no load in particular.
pub fn Reading.is_legible(self) -> Bool {
  @text.chars.any(char => unicode.is_letter(char) or unicode.is_digit(char))
}

// Whether the field could have said this, which is a name's key or a date as 2027-03-01.
pub fn Reading.fits(self, key: Str) -> Bool {
  claim if key.is_ascii() { result == could_have_said(@key, key) } by {
    escaping_is_right(@key, key)
  }

  if @patterns is some(patterns) { glob.matches_wildcard(patterns.key, key) } else { @key == key }
}

// Whether the field could have said this ticket or mix. One ? is enough for a letter such as ß.
pub fn Reading.fits_name(self, name: Name) -> Bool {
  claim if name.key.is_ascii() and name.letters is none {
    result == could_have_said(@key, name.key)
  }

  @fits(name.key)
    or (name.letters is some(letters)
      and @patterns is some(patterns)
      and fits_letters(patterns.letters, letters))
}

// A glob won't do here, since its ? is one code point.
fn fits_letters(field: [Text], letters: [Text]) -> Bool {
  // `said[n]` is whether the field so far could have said the first n letters.
  var said = List.filled_by(letters.size + 1, n => n == 0)
  for mark in field {
    if mark == "*" {
      for at in 0..letters.size { said[at + 1] = said[at + 1] or said[at] }
    } else {
      for at, letter in reverse letters {
        said[at + 1] = said[at] and (mark == "?" or mark == letter)
      }

      said[0] = false
    }
  }

  said[letters.size]
}

// Returns none unless it's a date as 2027-03-01, with or without smudges. A date in another form
// would fit no load, and be mistaken for a misread one.
pub fn read_date(typed: Str) -> Reading? {
  reading = Reading(typed)
  is_valid = if has_smudge(reading.key) {
    form = reading.key.bytes.map(byte => if byte.is_digit() { '0' } else { byte })
    glob.matches_wildcard(form.utf8_lossy(), "0000-00-00") and not form.has('\\')
  } else {
    Date.parse(reading.key) is some(date) and "{date}" == reading.key
  }

  if is_valid { reading } else { none }
}

pub fn Label.reads_like(self, other: Label) -> Bool {
  @ticket.key == other.ticket.key and @date.key == other.date.key and @mix.key == other.mix.key
}

spec fn is_spotless(field: [u8]) -> Bool {
  every mark in field { mark != '?' and mark != '*' }
}

// ? is one character of the text, * is any number of them, and any other mark is itself.
pub spec fn could_have_said(field: [u8], text: [u8]) -> Bool {
  decreases field.size + text.size

  mark = field.first() else return text.size == 0
  if mark == '*' {
    could_have_said(field[1..], text) or (text.size > 0 and could_have_said(field, text[1..]))
  } else {
    text.size > 0 and (mark == '?' or mark == text[0]) and could_have_said(field[1..], text[1..])
  }
}

// A field that has just this name can't have said anything else.
pub spec fn names_only_itself(name: [u8]) -> Bool {
  opaque
  every text: [u8] { could_have_said(name, text) == (text == name) }
}

proof fn escaping_is_right(field: [u8], text: [u8]) {
  decreases field.size + text.size
  claim glob.matches_bytewise(field.replace(`\`, `\\`), text) == could_have_said(field, text)

  if field.size == 0 { return }
  escaping_first_mark(field)
  escaping_is_right(field[1..], text)
  if text.size == 0 { return }
  escaping_is_right(field, text[1..])
  escaping_is_right(field[1..], text[1..])
}

proof fn escaping_first_mark(field: [u8]) {
  require field.size > 0
  claim field.replace(`\`, `\\`)
    == (if field[0] == '\\' { ['\\', '\\'] } else { [field[0]] }) + field[1..].replace(`\`, `\\`)
}
