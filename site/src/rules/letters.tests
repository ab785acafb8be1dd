fn spelled(text: Str, groups: [Text] = usual_groups) -> Text {
  split_letters(text, groups).map(letter => letter.written).join(" ")
}

test "the longest declared group is one letter" {
  expect spelled("chhalla") == "chh a ll a"
  expect spelled("ch'aki") == "ch' a k i"
  expect spelled("chhalla", groups: ["ch"]) == "ch h a l l a"
  expect spelled("") == ""
}

test "a group is found in capitals and with any apostrophe" {
  expect spelled("Q’iLLu") == "Q’ i LL u"
  expect spelled("t´anta") == "t´ a n t a"
  expect key_text(split_letters("Q’iLLu", usual_groups)) == "q'illu"
}

test "of two groups that overlap, the one that starts first is read" {
  expect spelled("chuhua", groups: ["hu", "ch"]) == "ch u hu a"
}

test "an accent stays with its letter, however it was typed" {
  expect spelled("n\u{303}an") == "n\u{303} a n"
  expect key_of("N\u{303}an") == "ñan"
}

test "the marks that take a shape are just the characters that are read as an apostrophe" {
  set_time_limit(120s)
  for point in 0..0x20000 {
    char = Char.of(point) else continue
    expect is_apostrophe(char) == (key_of("{char}") == "'")
  }
}

test "a group has two or more letters, and nothing else" {
  expect is_group("hu") and is_group("ch'")
  expect not ["", "ñ", "c h", "'a", "a1"].any(key => is_group(key))
}

test "splitting loses nothing" (text: Text, groups: List<Text>) {
  expect written_text(split_letters(text, groups)) == text
}

test "a text's characters are those that a reader sees" (text: Text) {
  whole = "{text}\r\n🇵🇪🇧🇴n\u{303}"
  var expected = List<Text>()
  for it in unicode.graphemes(whole) {
    if unicode.is_default_ignorable(it.char_list()[0]) and not expected.is_empty() {
      expected[expected.size - 1].add(it)
    } else {
      expected.push(it)
    }
  }

  expect characters(whole) == expected
}
