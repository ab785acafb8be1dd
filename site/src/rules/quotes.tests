import ./groups { split_letters }
import ./letters { usual_groups }
import ./tokens { phrase_of, split_tokens }

table Word | text: Str {
  fox      | "atuq"
  one      | "HUK"
  yellow   | "q’illu"
  day      | "p'unchay"
  snow     | "rit’i"
  letter   | "q'"
}

table Marks | open: Str | close: Str {
  no_marks  | ""        | ""
  angled    | "«"       | "»"
  curly     | "‘"       | "’"
  straight  | "—'"      | "',"
  question  | "‘¿"      | "?’"
  nested    | "“‘"      | "’”."
}

test "quotation marks change no word, and split no letter" (
  phrases: List<(Marks, Word, List<Word>)>,
) {
  var plain = "", quoted = ""
  for (marks, first, rest) in phrases {
    phrase = Text(first.text) + rest.map(word => " {word.text}").join("")
    plain.add("{phrase} ")
    quoted.add("{marks.open}{phrase}{marks.close} ")
  }

  expect letters_of_words(quoted) == letters_of_words(plain)
}

fn letters_of_words(text: Str) -> List<Text> {
  split_tokens(text, usual_groups)
    .filter(token => token.is_word)
    .map(word => word.letters.map(letter => letter.key).join(" "))
}

// These have < and > for the single marks that open and close a quotation.
table Lead | text: Str {
  bare     | ""
  dash     | "—"
  colon    | "nin:"
  aside    | "nin—"
  double   | "“"
}

table Opening | text: Str {
  word        | ""
  dash        | "—"
  dots        | "…"
  spaced_dots | "... "
  question    | "¿"
  double      | "“Hamuy” "
  single      | "<Hamuy> "
  single_fox  | "<—atuq> "
}

table Ending | text: Str {
  fox        | "atuq>"
  fox_dash   | "atuq>—nin"
  other      | "nin>"
  comma      | "atuq,>—nin"
  dots       | "atuq …>"
  group      | "t’uq’>"
  group_in   | "t’uq’ nin.>"
}

type Sentence = quoted(Lead, Opening, Ending) | with_group

test "a quotation is read alike whatever it opens with, and a group outside it stays whole" (
  sentences: List<Sentence>,
  is_straight: Bool,
) {
  set_time_limit(120s)
  text = sentences
    .map(sentence => match sentence {
      :quoted(lead, opening, ending) => "{lead.text}<{opening.text}Hamuy, {ending.text}"
      :with_group => "Rumi t’uq’ nin."
    })
    .join(" ")
  (open, close) = if is_straight { ("'", "'") } else { ("‘", "’") }
  expect letters_of_words(text.replace("<", open).replace(">", close))
    == letters_of_words(text.replace("<", "«").replace(">", "»"))
}

test "where either of two marks could close a quotation, the first does, unless one is no group's" {
  (text, expected) = each(
    ("‘Hamuy, atuq’ nin. Rumi t’uq’ nin.", "Hamuy atuq nin Rumi t’uq’ nin"),
    ("‘Rumi t’uq’ nin atuq’ nin.", "Rumi t’uq nin atuq’ nin"),
    ("‘Hamuy, atuq’ nin pa’ wasi.", "Hamuy atuq’ nin pa wasi"),
    ("‘Hamuy, atuq’ nin ‘pa’ wasi’.", "Hamuy atuq nin pa wasi"),
  )
  expect phrase_of(split_tokens(text, usual_groups)) == expected
}

test "a closing mark is compared as the mark that it is, and is no part of a group" {
  letters = split_letters("‘atuq’", usual_groups)
  expect letters.map(it => it.key) == ["'", "a", "t", "u", "q", "'"]
  expect letters.map(it => it.closes_quote) == [false, false, false, false, false, true]
}

test "a group's last mark is in doubt only after a mark that's surely in no word" {
  (text, expected) =
    each(("t’uq’ ‘Rumi t’uq’ nin’ q’ hamuq’", "t’uq’ hamuq’"), ("q’’ala atuq’ t’uq’", ""))
  expect phrase_of(split_tokens(text, usual_groups).filter(it => it.may_end_quote)) == expected
}
