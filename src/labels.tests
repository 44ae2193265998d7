test "a clear field fits only itself, in any case" {
  expect Reading(" T104 ").fits("t104")
  expect not Reading("T104").fits("t1040")
}

test "? is exactly one character, and * is any number" {
  expect Reading("T1?4").fits("t104") and Reading("?1").fits("é1")
  expect not Reading("T1?4").fits("t14") and not Reading("T1?4").fits("t1004")
  expect Reading("*4").fits("t104") and Reading("*4").fits("4") and not Reading("*4").fits("41")
}

test "a blank field fits anything" (key: Text) { expect Reading(" ").fits(key) }

test "a field is legible if it shows a letter or a digit, in any script" {
  expect Reading(each("?1", "C*", "é?", "*ก", "?๓")).is_legible()
  expect not Reading(each("", "?", "*", "????-??-??", "???/??")).is_legible()
}

test "only ? and * are special in a label" {
  expect Reading(`A\?`).fits(`a\1`)
  expect not Reading("[12]?").fits("11")
}

test "a smudged date keeps the usual form" {
  expect read_date(each("2027-03-01", "2027-03-0?", "????-??-??", "2027-03*", "*01", ""))
    is not none
  expect read_date(each("2027-02-30", "2027-3-1", "0?/03/2027", "2027-03-?", "1 Mar*")) is none
}

test "? is one letter, even if its key has two" {
  expect Reading("?1").fits_name(Name(each("ß1", "İ1", "ﬁ1", "e\u{301}1")))
  expect Reading("Wei? ß").fits_name(Name("WEIẞ ß")) and Reading("WEISS?").fits_name(Name("Weiß1"))
  expect not Reading("?1").fits_name(Name("ßß1"))
}

table Letter | typed: Str {
  lower      | "a"
  upper      | "A"
  digit      | "1"
  space      | " "
  backslash  | `\`
  bracket    | "["
  accented   | "É"
  sharp_s    | "ß"
  dotted_i   | "İ"
  barred_x   | "x\u{304}"
  thai       | "กี"
  hindi      | "की"
}

type Mark = spared | blot | smear | smear_beside

test "however a name is smudged, the label still fits it" (marked: List<(Letter, Mark)>) {
  var name = "T", label = "t"
  for (letter, mark) in marked {
    name.add("{letter.typed}-")
    label.add(match mark {
      :spared => "{letter.typed}-"
      :blot => "?-"
      :smear => "*"
      :smear_beside => "*{letter.typed}?"
    })
  }

  expect Reading(label).fits_name(Name(name))
}

// Each of these is a letter of its own, with the ways that it may be written.
table Written | forms: Str {
  i           | "i I ı İ i\u{307} I\u{307}"
  i_acute     | "í Í ı\u{301}"
  s           | "s S"
  s_cedilla   | "ş Ş"
  z           | "z Z"
  z_dotted    | "ż Ż z\u{307}"
  iota        | "ι Ι ί Ί ϊ Ϊ ΐ ἶ"
  omicron     | "ο Ο ό Ό ο\u{301} ὁ"
  sigma       | "σ ς Σ"
  cyrillic_i  | "и И"
  short_i     | "й Й и\u{306}"
}

fn Written.form(self, choice: u8) -> Str {
  forms = @forms.split(' ').list()
  forms[Int(choice) % forms.size]
}

test "names are the same, and a label fits, just when their letters are, however each is written" (
  drawn: List<(Written, u8, u8)>,
  first: Written,
  other: Written,
  choice: u8,
) {
  name = first.form(choice) + drawn.map(((letter, way, _)) => letter.form(way)).join("")
  again = other.form(choice / 8) + drawn.map(((letter, _, way)) => letter.form(way)).join("")
  expect (Name(name).key == Name(again).key) == (first == other)

  // A ? for ß has the label compared a letter at a time, and not by its key.
  expect Reading("{again}?").fits_name(Name(name + each("1", "ß"))) == (first == other)
}

fn fits_plainly(label: [Text], name: [Text]) -> Bool {
  mark = label.first() else return name.is_empty()
  if mark == "*" {
    fits_plainly(label[1..], name) or (not name.is_empty() and fits_plainly(label, name[1..]))
  } else {
    not name.is_empty() and (mark == "?" or mark == name[0]) and fits_plainly(label[1..], name[1..])
  }
}

// Every list of 1 to `longest` of these characters.
fn all_texts(alphabet: [Text], longest: Int) -> List<List<Text>> {
  if longest == 0 { return [] }
  (all_texts(alphabet, longest - 1) + [[]]).flat_map(start => alphabet.map(last => start + [last]))
}

fn fits(label: [Text], name: [Text]) -> Bool {
  Reading(label.join("")).fits_name(Name(name.join("")))
}

test "every short label fits just the names that it could have said" {
  names = all_texts(["1", "é", `\`], 4).map(letters => (letters, Name(letters.join(""))))
  for label in all_texts(["1", "é", `\`, "?", "*"], 4) {
    reading = Reading(label.join(""))
    expect names.filter(((_, name)) => reading.fits_name(name))
      == names.filter(((letters, _)) => fits_plainly(label, letters))
  }
}

// A reader may count a letter and its mark as two, so a label with ?? can fit more than this.
test "a short label with marked letters fits what it could have said, and no other legible mark" {
  for label in all_texts(["1", "กี", "กุ", "?", "*"], 3) {
    for name in all_texts(["1", "กี", "กุ"], 3) {
      if fits_plainly(label, name) { expect fits(label, name) }
      if not label.has("?") { expect fits(label, name) == fits_plainly(label, name) }
      if label.size == name.size and not label.has("*") {
        expect fits(label, name) == fits_plainly(label, name)
      }
    }
  }
}
