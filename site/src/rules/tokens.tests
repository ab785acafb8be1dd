import ./letters { usual_groups }

test "words are told from punctuation" {
  tokens = split_tokens("—¿Pitaq, ñañay?\n", usual_groups)
  expect tokens.map(token => token.text) == ["—¿", "Pitaq", ", ", "ñañay", "?\n"]
  expect phrase_of(tokens) == "Pitaq ñañay"
}

test "an apostrophe inside a word is part of it, even with no groups" {
  expect phrase_of(split_tokens("'t’anta' nin", [])) == "t’anta nin"
}

test "the tokens add up to the text" (text: Text) {
  expect text_of(split_tokens(text, usual_groups)) == text
}

test "every mark that passes for an apostrophe makes the same letters" {
  mark = each("'’‘‛´`′\u{2035}ʼʻʽʹˈˊꞌ＇".char_list())
  for group in usual_groups.filter(it => it.ends_with("'")) {
    tokens = split_tokens("a{group}i".replace("'", "{mark}"), usual_groups)
    expect tokens.size == 1 and tokens[0].letters.map(it => it.key) == ["a", group, "i"]
  }
}
