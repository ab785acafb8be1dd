import ./comparison { compare }
import ./helpers { choosing, compared, exempting }
import ./letters { usual_groups }
import ./names { read_entries }
import ./sides { Both }
import ./tokens { split_tokens }
import ./writing { shared_text }

fn exempt_in(text: Str, choices: Choices) -> Text {
  split_tokens(text, usual_groups).filter(it => choices.is_exempt(it)).map(it => it.text).join(" ")
}

test "an entry covers its word, and with a hyphen the words that begin with it" {
  text = "QOSQO Qosqopi Qosq llaqtaqosqo Qosqo-pi Q’ero Limapi"
  expect exempt_in(text, exempting("qosqo q'ero")) == "QOSQO Qosqo Q’ero"
  expect exempt_in(text, exempting("Lima Qosqo-")) == "QOSQO Qosqopi Qosqo"
}

test "each of several entries keeps its hyphen, but one that joins two words is no entry's" {
  expect read_entries("Qosqo- Rosa Puno-, Lima- ", usual_groups)
    == ["Qosqo-", "Rosa", "Puno-", "Lima-"]
  expect read_entries("Machu-Picchu - Rosa", usual_groups) == ["Machu", "Picchu", "Rosa"]
  expect read_entries("Qosqo -", usual_groups) == ["Qosqo-"]
  expect read_entries("-", usual_groups).is_empty()
}

test "an exempt word stays as written, whatever stands around it" {
  (open, close) = each(("", ""), ("«", "»"), ("—¿", "?"), ("‘", "’"), ("'", "',"), ("\"", "\""))
  found = compared(
    "yuq suq mayu tuta runa {open}Atuq{close} nin, Atuq.",
    "yoq soq mayu tuta runa {open}Atoq{close} nin, Atoq.",
  )
  var choices = exempting(each("Atuq", "{open}Atuq{close}"))
  choose(edit choices.patterns, Both { a: "u", b: "o" }, :b)
  expect shared_text(found, choices) == "yoq soq mayu tuta runa {open}Atuq{close} nin, Atuq."
}

test "a soft hyphen, which can't be seen, doesn't cut an exempt word in two" {
  found = compared("qucha quri mayu Qus\u{ad}qu", "qocha qo\u{ad}ri mayu Qos\u{ad}qo")
  var choices = exempting("Qusqu")
  choose(edit choices.patterns, Both { a: "u", b: "o" }, :b)
  expect shared_text(found, choices) == "qocha qori mayu Qus\u{ad}qu"
}

test "any word that's ticked is exempt, until it's unticked" (text: Text) {
  for word in split_tokens("{text} N\u{303}USTA T´ika", usual_groups).filter(it => it.is_word) {
    var choices = Choices {}
    choices.add_exempt(word.text)
    expect choices.is_exempt(word)
    choices.remove_exempt(word)
    expect not choices.is_exempt(word)
  }
}

test "a word whose last capital has two small forms can be exempted" {
  expect exempt_in("ΟΔΟΣ", exempting("ΟΔΟΣ")) == "ΟΔΟΣ"
}

table Word    | a: Str         | b: Str {
  name        | "Qusqu"        | "Qosqo"
  with_suffix | "QUSQUpi"      | "Qosqopi"
  only_in_a   | "Qusquta"      | ""
  replaced    | "Qusqu llaqta" | "Lima"
  quoted      | "‘Qusquq’"     | "‘Qosqoq’"
  lake        | "qucha"        | "qocha"
  slip        | "qucha"        | "qucha"
  only_in_b   | ""             | "ancha"
}

table Gap | text: Str {
  space   | " "
  comma   | ", "
  hyphen  | "-"
  line    | ".\n—¿"
}

// The claims are about the text's places. This reads the finished text afresh, where an added or
// a dropped word could have run into an exempt one.
test "with all of B's forms and words chosen, A's exempt words are still whole words" (
  story: List<(Word, Gap, Gap)>,
) {
  set_time_limit(120s)
  texts = Both<Text> {
    a: "quri qusa mayu" + story.map(((word, gap, _)) => "{gap.text}{word.a}").join(""),
    b: "qori qosa mayu" + story.map(((word, _, gap)) => "{gap.text}{word.b}").join(""),
  }

  found = compare(texts, usual_groups)
  var choices = choosing(found, patterns: :b, words: :b)
  choices.add_exempt("Qusqu-")
  expect exempt_in(shared_text(found, choices), choices) == exempt_in(texts.a, choices)
}

test "no other character that can't be seen hides an exempt word" {
  unseen = each("\u{200b}", "\u{200c}", "\u{200d}", "\u{200e}", "\u{2060}", "\u{feff}")
  found = compared("qucha quri mayu Qus{unseen}qu", "qocha qo{unseen}ri mayu Qos{unseen}qo")
  var choices = exempting("Qusqu")
  choose(edit choices.patterns, Both { a: "u", b: "o" }, :b)
  expect shared_text(found, choices) == "qocha qori mayu Qus{unseen}qu"
  expect split_tokens("c{unseen}hay", usual_groups)[0].letters.map(it => it.key) == ["ch", "a", "y"]
}

test "an exempt word stays as written with a prime for its apostrophe" {
  found = compared("qucha quri Q′umir", "qocha qori Q′omir")
  var choices = exempting("Q'umir")
  choose(edit choices.patterns, Both { a: "u", b: "o" }, :b)
  expect shared_text(found, choices) == "qocha qori Q′umir"
}

test "an exempt name stays as written with a footnote's digit, but not with a suffix" {
  found = compared(
    "Qusqu1 qucha quri mayu tuta. Qusqupi tiyan.",
    "Qosqo1 qocha qori mayu tuta. Qosqopi tiyan.",
  )
  var choices = exempting("Qusqu")
  choose(edit choices.patterns, Both { a: "u", b: "o" }, :b)
  expect shared_text(found, choices) == "Qusqu1 qocha qori mayu tuta. Qosqopi tiyan."
}

test "any footnote's number leaves a word exempt, and a letter beside it makes another word" (
  number: u32,
) {
  (entry, word) = each(("Qusqu", "QUSQU"), ("Atuq", "Atuq’"), ("Atuq'", "Atuq"), ("R2", "R2"))
  text = "{word}{number} {word}{number}pi {word}pi{number} {number}{word} {word[..1]}{number}x"
  expect exempt_in(text, exempting(entry)) == "{word}{number}"
}
