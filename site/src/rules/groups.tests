import ./letters { key_text, usual_groups, written_text }

fn spelled(text: Str, groups: [Text] = usual_groups) -> Text {
  split_letters(text, groups).map(letter => letter.written).join(" ")
}

test "the longest declared group is one letter" {
  expect spelled("chhalla") == "chh a ll a"
  expect spelled("ch'aki") == "ch' a k i"
  expect spelled("chhalla", groups: ["ch"]) == "ch h a l l a"
  expect spelled("") == ""
}

test "a group is found in capitals and with any apostrophe" {
  expect spelled("Q’iLLu") == "Q’ i LL u"
  expect spelled("t´anta") == "t´ a n t a"
  expect key_text(split_letters("Q’iLLu", usual_groups)) == "q'illu"
}

test "of two groups that overlap, the one that starts first is read" {
  expect spelled("chuhua", groups: ["hu", "ch"]) == "ch u hu a"
}

test "an accent stays with its letter, however it was typed" {
  expect spelled("n\u{303}an") == "n\u{303} a n"
  expect key_of("N\u{303}an") == "ñan"
}

test "splitting loses nothing" (text: Text, groups: List<Text>) {
  expect written_text(split_letters(text, groups)) == text
}
