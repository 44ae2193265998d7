// Decides when two names that people typed are the same name.
import unicode

// A name that a person typed. Names that have the same key mean the same thing.
// A key may spell one letter as several, as it does ß or a Thai letter with its vowel mark. Then
// `letters` has each one whole.
pub data Name { text: Text, key: Text, letters: Frozen<List<Text>>? }

pub fn Name.new(typed: Str) -> Name {
  text = unicode.words(visible(typed)).join(" ")
  key = plain_letters(unicode.name_key(text))
  if text.is_ascii() { return Name { text, key, letters: none } }
  letters = letters_of(text)
  is_like_key = letters.size == key.char_count() and letters.join("") == key
  Name { text, key, letters: if is_like_key { none } else { Frozen.of(letters) } }
}

// A name whose key also leaves out leading zeros, which a spreadsheet may drop, so that Col 01 is
// Col 1. `sort_key` has them, as the text does. Samples, cubes and parts have such names. A ticket
// or a mix has a plain Name, in which every zero matters.
pub data UnpaddedName { text: Text, key: Text, sort_key: Text }

pub fn UnpaddedName.new(take name: Name) -> UnpaddedName {
  key = without_leading_zeros(name.key)
  UnpaddedName { text: name.text, key, sort_key: name.key }
}

const points: List<Char> = ['.', '\u{66b}', '\u{ff0e}']  // Also Arabic and East Asian.

// What a character is, given those before it. It's only a `point` if it follows a digit.
type Role = leading_zero | digit | point | other

fn without_leading_zeros(key: Str) -> Text {
  var kept = "", last = Role.other
  for char in key.chars {
    value = unicode.digit_value(char)
    if last is :leading_zero and value is not none { _ = kept.pop() }
    kept.push_char(char)
    last = match last {
      :leading_zero | :other if value == 0 => :leading_zero
      _ if value is not none => :digit
      :leading_zero | :digit if points.has(char) => :point
      else => :other
    }
  }

  kept
}

// The characters that a person sees, without their case.
pub fn letters_of(text: Str) -> List<Text> {
  folded = plain_letters(unicode.fold_simple(unicode.nfc(text)))
  unicode.graphemes(folded).map(letter => copy letter)
}

const dot_above: Char = '\u{307}'
const iota_below: Char = '\u{345}'  // This is a letter, whose capital is Ι, and not an accent.

// Folding case isn't enough for Turkish, whose capitals of i and ı are İ and I, or for Greek, whose
// capitals drop their accents. So this makes each of those an i, and takes the accents off Greek.
fn plain_letters(take folded: Text) -> Text {
  if folded.is_ascii() { return folded }
  var plain = "", letter: Char = ' '
  for char in unicode.nfd(folded).chars {
    if unicode.category(char) is not :nonspacing_mark {
      letter = if char is 'I' | 'ı' { 'i' } else { char }
      plain.push_char(letter)
    } else if not is_ignored_on(letter, char) {
      plain.push_char(char)
    }
  }

  unicode.nfc(plain)
}

fn is_ignored_on(letter: Char, mark: Char) -> Bool {
  (letter == 'i' and mark == dot_above) or (unicode.script(letter) is :greek and mark != iota_below)
}

// Pasted text often brings along a zero-width space or a direction mark.
fn visible(typed: Str) -> Text {
  unicode.split_where(typed, char => unicode.is_default_ignorable(char)).join("")
}

const commas: List<Char> = [',', '\u{60c}', '\u{3001}', '\u{ff0c}']  // Also Arabic and East Asian.
const line_breaks: List<Char> = ['\n', '\r', '\u{b}', '\u{c}', '\u{85}', '\u{2028}', '\u{2029}']

// Whether a name has a comma or a line break inside it, and so may be a list of names.
pub fn may_be_a_list(typed: Str) -> Bool {
  unicode.trim(visible(typed)).chars.any(char => commas.has(char) or line_breaks.has(char))
}
