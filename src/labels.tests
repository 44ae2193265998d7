test "a clear field fits only itself, in any case" {
  expect Reading(" T104 ").fits("t104")
  expect not Reading("T104").fits("t1040")
}

test "? is exactly one character, and * is any number" {
  expect Reading("T1?4").fits("t104") and Reading("?1").fits("é1")
  expect not Reading("T1?4").fits("t14") and not Reading("T1?4").fits("t1004")
  expect Reading("*4").fits("t104") and Reading("*4").fits("4") and not Reading("*4").fits("41")
}

test "a blank field fits anything" (key: Text) { expect Reading(" ").fits(key) }

test "no other character is special" {
  expect Reading(`A\?`).fits(`a\1`)
  expect not Reading("[12]?").fits("11")
}

test "a smudged date keeps the usual form" {
  expect read_date(each("2027-03-01", "2027-03-0?", "????-??-??", "2027-03*", "*01", ""))
    is not none
  expect read_date(each("2027-02-30", "2027-3-1", "0?/03/2027", "2027-03-?", "1 Mar*")) is none
}
