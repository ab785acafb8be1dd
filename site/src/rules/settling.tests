import ./choices { Extension }
import ./comparison { compare }
import ./helpers { choosing, choosing_by_bits, compared, ruling }
import ./letters { key_of, usual_groups }
import ./sides { Both, Side }
import ./tokens { phrase_of, split_tokens }
import ./writing { shared_text }

fn shared(a: Str, b: Str, take choices: Choices, exempt: [Text] = []) -> Text {
  var all = choices
  for word in exempt { all.add_exempt(word) }
  shared_text(compared(a, b), all)
}

const three = "Qusqu: qucha, QURI, qiru, qiwa, mayu, rumi."
const five = "Qosqo qocha qori qero qewa mayu rumi"

test "each pattern is chosen by itself, and capitals and punctuation are kept" {
  expect shared(three, five, Choices { patterns: [ruling("u", "o", :b)] })
    == "Qosqo: qocha, QORI, qiro, qiwa, mayu, rumi."
  expect shared(three, five, Choices {
    base: :b,
    patterns: [ruling("u", "o", :b), ruling("i", "e", :a)],
  }) == "Qosqo qocha qori qiro qiwa mayu rumi"
}

test "a counterexample changes only once the choice is carried over to it" {
  (a, b) = ("qucha quri mayu tuta rumi", "qocha qori mayu tuta romi")
  o = ruling("u", "o", :b)
  extensions: List<Extension> = [Extension { ruling: o, word: "rumi", letter: 1 }]
  expect shared(a, b, Choices { patterns: [o] }) == "qocha qori mayu tuta rumi"
  expect shared(a, b, Choices { patterns: [o], extensions }) == b
  expect shared(a, b, Choices { extensions }) == a
}

test "a word is never left half respelled by one pattern" {
  (a, b) = ("sunqu qucha quri mayu tuta", "sonqo qocha qori mayu tuta")
  expect shared(a, b, Choices { patterns: [ruling("u", "o", :b)] }) == b
}

test "an exempt spelling is in the text, whichever version it starts from" {
  choices = Choices { base: each(Side.a, Side.b), patterns: [ruling("u", "o", :a)] }
  (a, b) = ("Qusqu qucha Qusqupi", "Qosqo qocha Qosqopi")
  expect shared(a, b, choices, exempt: ["qosqo"]) == "Qosqo qucha Qusqupi"
  expect shared(a, b, choices, exempt: ["Qosqo-"]) == "Qosqo qucha Qosqopi"
}

test "a word choice can replace, add or drop words, but not an exempt one" {
  words: List<Ruling> = [
    ruling("irqi", "wawa", :b), ruling("", "ancha", :b), ruling("rosa", "", :b),
  ]
  (a, b) = ("Huk irqi, kusisqa. Hamuy, Rosa.", "Huk wawa kusisqa, ancha. Hamuy.")
  expect shared(a, b, Choices { words }) == "Huk wawa, kusisqa, ancha. Hamuy."
  expect shared(a, b, Choices { words }, exempt: ["Rosa", "irqi"])
    == "Huk irqi, kusisqa, ancha. Hamuy, Rosa."
}

test "a word that's taken from the other version follows the chosen patterns" {
  choices = Choices { patterns: [ruling("u", "o", :a)], words: [ruling("qullqi", "qolqi", :b)] }
  expect shared("qucha qullqi", "qocha qolqi", choices) == "qucha qulqi"
}

test "a capital stays at the front when a letter is added or dropped there" {
  (a, b) = ("Hatun HUK hamuy", "Atun UK amuy")
  expect shared(a, b, Choices { patterns: [ruling("h", "", :b)] }) == b
  expect shared(a, b, Choices { base: :b, patterns: [ruling("h", "", :a)] }) == a
}

test "a new letter gets the apostrophe that the text already uses" {
  choices = Choices { patterns: [ruling("t", "t'", :b)] }
  expect shared("Tanta tika q’ala", "t'anta t'ika q'ala", choices) == "T’anta t’ika q’ala"
}

test "a pattern that's carried over doesn't reach into a declared group" {
  j = ruling("h", "j", :b)
  choices = Choices {
    patterns: [j],
    extensions: List.filled_by(5, letter => Extension { ruling: j, word: "hucha", letter }),
  }

  expect shared("hatun hina hucha", "jatun jina hucha", choices) == "jatun jina jucha"
}

test "with no choices, any text is exactly its starting version" (a: Text, b: Text, base: Side) {
  expect shared(a, b, Choices { base }) == if base == :a { a } else { b }
}

table Word | a: Str        | b: Str {
  lake     | "qucha "      | "qocha "
  gold     | "Quri, "      | "Ccori, "
  yellow   | "q’illu "     | "q’ello "
  fox      | "ATUQ. "      | "ATOQ. "
  house    | "wasi "       | "huasi "
  baby     | "Wawa\n"      | "Huahua\n"
  big      | "Hatun "      | "Atun "
  one      | "huk "        | "uk "
  river    | "mayu "       | "mayu "
  child    | "irqi "       | "warma "
  very     | ""            | "ancha "
  joined   | "wasi manta " | "huasimanta "
}

test "choosing one version throughout gives its words, from either start" (
  story: List<Word>,
  base: Side,
  side: Side,
) {
  texts = Both { a: story.map(it => Text(it.a)).join(""), b: story.map(it => Text(it.b)).join("") }
  found = compare(texts, usual_groups)
  var choices = choosing(found, patterns: side, words: side, base: base)
  for passage in found.passages {
    for offer in passage.offers.get(side.other()).filter(it => it.basis == :stray) {
      choices.extensions.push(offer.extension(passage.tokens.get(side.other())[0]))
    }
  }

  expect words_in(shared_text(found, choices)) == words_in(texts.get(side))
}

fn words_in(text: Str) -> Text { key_of(phrase_of(split_tokens(text, usual_groups))) }

table Syllable | a: Str | b: Str {
  qu           | "qu"   | "qo"
  qi           | "qi"   | "que"
  wa           | "wa"   | "hua"
  ha           | "ha"   | "a"
  chi          | "chi"  | "shi"
  llu          | "llu"  | "lu"
  hu           | "hu"   | "hu"
  so           | "so"   | "su"
  ta           | "ta"   | "taa"
  na           | "na"   | "na"
}

// A long search, as by `stet test --for`, can fail this on a list of 60 or more look-alike words,
// where the versions lose their place. README.md gives that as a limit. The test is left as strong
// as it is, so a failure on any shorter story is a new bug.
test "with everything decided, the words don't depend on the starting version" (
  story: List<(Syllable, Syllable, Syllable)>,
  picks: u32,
) {
  texts = Both {
    a: story.map(((x, y, z)) => "{x.a}{y.a}{z.a}").join(" "),
    b: story.map(((x, y, z)) => "{x.b}{y.b}{z.b}").join(" "),
  }

  found = compare(texts, usual_groups)
  var choices = choosing_by_bits(found, picks, picks)
  for passage in found.passages {
    for side in Side.all {
      strays = passage.offers.get(side).filter(it => it.basis == :stray)
      choices.extensions += strays.map(it => it.extension(passage.tokens.get(side)[0]))
    }
  }

  expect shared_text(found, choices) == shared_text(found, Choices { ..choices, base: :b })
}

test "neither version is favored: swapping them and the choices gives the same text" (
  story: List<(Syllable, Syllable, Bool)>,
  base: Side,
  picks: u32,
) {
  texts = Both {
    a: story.map(((x, y, _)) => "{x.a}{y.a}manta").join(" "),
    b: story.map(((x, y, slips)) => "{x.b}{if slips { y.a } else { y.b }}manta").join(" "),
  }

  found = compare(texts, usual_groups)
  swapped = compare(Both { a: texts.b, b: texts.a }, usual_groups)
  expect found.patterns.map(it => (it.forms.a, it.forms.b, it.neighbors, it.counterexamples.size))
    == swapped.patterns.map(it => (it.forms.b, it.forms.a, it.neighbors, it.counterexamples.size))

  patterns = choosing_by_bits(found, picks, 0).patterns
  mirrored = patterns.map(it => ruling(it.forms.b, it.forms.a, it.side.other()))
  expect shared_text(found, Choices { base, patterns })
    == shared_text(swapped, Choices { base: base.other(), patterns: mirrored })
}

// What each version has between two words that both have. Only the first has a break, written ¶.
table Between | broken: Str         | joined: Str {
  alike       | ".¶"                | ". "
  added       | ".¶"                | " sinchita. "
  added_after | ".¶"                | ". Ama riychu, "
  dropped     | " chayman.¶"        | ". "
  paragraph   | ".¶Hinaspa puñun.¶" | ". "
  no_space    | " chayman.¶"        | "—"
  replaced    | " irqi.¶irqi, "     | " warma, "
  by_several  | " irqi.¶irqi "      | " sipas. sipas sipas "
  before_line | " irqi.¶irqi\n"     | " warma "
}

table Break | text: Str {
  line      | "\n"
  blank     | "\n\n"
  indented  | "\r\n\r\n\t"
}

type Paragraphs = List<(Between, Break)> where it.size <= 8

test "whichever words are chosen, no two paragraphs are joined" (
  paragraphs: Paragraphs,
  base: Side,
) {
  set_time_limit(120s)
  var texts = Both<Text> { a: "tanta", b: "tanta" }
  for (between, line_break) in paragraphs {
    texts.get(base).add("{between.broken.replace("¶", line_break.text)}kuntur tanta")
    texts.get(base.other()).add("{between.joined}kuntur tanta")
  }

  found = compare(texts, usual_groups)
  text = shared_text(found, choosing(found, words: base.other(), base: base))
  expect words_in(text) == words_in(texts.get(base.other()))
  parts = text.split_text("kuntur").list()
  for at, (_, line_break) in paragraphs { expect parts[at].contains(line_break.text) }
}

test "a break goes at the chosen words' first full stop, or else after them, but never at an end" {
  (a, b, expected) = each(
    ("Rin.¶Wasi hatun.", "Rin. Ama, Wasi hatun.", "Rin.¶Ama, Wasi hatun."),
    ("Rin irqi.¶Irqi.", "Rin sipas? Sipas.", "Rin sipas?¶Sipas."),
    ("Rin.¶Wasi hatun.", "Rin. —Ama Wasi hatun.", "Rin.¶—Ama Wasi hatun."),
    ("rin¶wasi hatun", "rin ama ima wasi hatun", "rin ama ima¶wasi hatun"),
    ("Rin irqi.¶Irqi hamun.", "Rin warma hamun.", "Rin warma¶hamun."),
    ("Rin irqi\nirqi.¶Hamun.", "Rin warma. Hamun.", "Rin warma.¶Hamun."),
    ("Rin.¶Wasi hatun.", "Rin\nchayman. Wasi hatun.", "Rin\nchayman. Wasi hatun."),
    ("Sutin¶Wasi hatun.", "—Wasi hatun.", "—Wasi hatun."),
    ("Wasi hatun.¶Tukukun.", "Wasi hatun.", "Wasi hatun."),
    ("¶Wasi hatun.¶", "Ama, Wasi hatun, chayman.", "Ama, Wasi hatun, chayman."),
    ("Rin irqi.¶Irqi.", "Rin warma.", "Rin warma."),
  )
  texts = Both { a, b }.map(it => it.replace("¶", "\n\n"))
  found = compare(texts, usual_groups)
  expect shared_text(found, choosing(found, words: :b)) == expected.replace("¶", "\n\n")
}
