fn unpadded_key(typed: Str) -> Text { UnpaddedName(Name(typed)).key }

// No script with capitals is beyond the first two planes.
test "every letter is the same in capitals, and a Greek one also without its accents" {
  for code in 0..0x20000 {
    char = Char.of(u32(code)) else continue
    if not unicode.is_lower(char) and not unicode.is_upper(char) { continue }
    key = Name("{char}").key
    capitals = unicode.upper("{char}")
    expect Name(capitals).key == key and Name(unicode.lower("{char}")).key == key

    if unicode.script(char) is :greek {
      bare = unicode.split_where(unicode.nfd(capitals), mark => not unicode.is_letter(mark))
      expect Name(bare.join("")).key == key
    }
  }
}

test "an unpadded name's numbers lose their leading zeros, in any script" {
  expect unpadded_key("007") == "7" and unpadded_key("000") == "0" and unpadded_key("0100") == "100"
  expect unpadded_key("C01-002/0 0a") == "c1-2/0 0a" and unpadded_key("No.01") == "no.1"
  expect unpadded_key("٠١٠") == "١٠" and unpadded_key("柱０１") == "柱１"
}

test "zeros after a digit and a point are kept" {
  expect unpadded_key("+03.050") == "+3.050" and unpadded_key("00.005") == "0.005"
  expect unpadded_key("1.02.03") == "1.02.03" and unpadded_key("1. 02..03") == "1. 2..3"
  expect unpadded_key("٣٫٠٥") == "٣٫٠٥" and unpadded_key("３．０５") == "３．０５"
}
