test "the marks that take a shape are just the characters that are read as an apostrophe" {
  set_time_limit(120s)
  for point in 0..0x20000 {
    char = Char.of(point) else continue
    expect is_apostrophe(char) == (key_of("{char}") == "'")
  }
}

test "a group has two or more letters, and nothing else" {
  expect is_group("hu") and is_group("ch'")
  expect not ["", "ñ", "c h", "'a", "a1"].any(key => is_group(key))
}

test "a text's characters are those that a reader sees" (text: Text) {
  whole = "{text}\r\n🇵🇪🇧🇴n\u{303}"
  var expected = List<Text>()
  for it in unicode.graphemes(whole) {
    if unicode.is_default_ignorable(it.char_list()[0]) and not expected.is_empty() {
      expected[expected.size - 1].add(it)
    } else {
      expected.push(it)
    }
  }

  expect characters(whole) == expected
}
