fn tag_key(typed: Str) -> Text { Tag(Name(typed)).key }

// No script with capitals is beyond the first two planes.
test "every letter is the same in capitals, and a Greek one also without its accents" {
  for code in 0..0x20000 {
    char = Char.of(u32(code)) else continue
    if not unicode.is_lower(char) and not unicode.is_upper(char) { continue }
    key = Name("{char}").key
    capitals = unicode.upper("{char}")
    expect Name(capitals).key == key and Name(unicode.lower("{char}")).key == key

    if unicode.script(char) is :greek {
      bare = unicode.split_where(unicode.nfd(capitals), mark => not unicode.is_letter(mark))
      expect Name(bare.join("")).key == key
    }
  }
}

test "a tag's numbers lose their leading zeros, in any script" {
  expect tag_key("007") == "7" and tag_key("000") == "0" and tag_key("0100") == "100"
  expect tag_key("C01-002/0 0a") == "c1-2/0 0a" and tag_key("No.01") == "no.1"
  expect tag_key("٠١٠") == "١٠" and tag_key("柱０１") == "柱１"
}

test "zeros after a digit and a point are kept" {
  expect tag_key("+03.050") == "+3.050" and tag_key("00.005") == "0.005"
  expect tag_key("1.02.03") == "1.02.03" and tag_key("1. 02..03") == "1. 2..3"
  expect tag_key("٣٫٠٥") == "٣٫٠٥" and tag_key("３．０５") == "３．０５"
}
