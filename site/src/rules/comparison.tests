import ./helpers { compared }
import ./letters { usual_groups }
import ./samples

fn listed(forms: [Forms]) -> List<Text> { forms.map(it => "{it.a}/{it.b}") }

test "a difference that no pattern accounts for is a word difference" {
  found = compared("Qucha, quri, mayu, qullqi irqi.", "Qocha qori Mayu qolqi wawa")
  expect listed(found.patterns.map(it => it.forms)) == ["u/o"]
  expect listed(found.differences.map(it => it.forms)) == ["qullqi/qolqi", "irqi/wawa"]
  expect Kind.all.map(kind => found.count(kind)) == [1, 2, 2]
}

test "a substitution away from its neighbors is a counterexample, and no word difference" {
  found = compared("qucha quri tumi tuta muna", "qocha qori tomi tuta muna")
  expect found.patterns[0].counterexamples.map(it => found.words[it.word].forms.b) == ["tomi"]
  expect found.differences.is_empty()
}

test "a word that differs twice is one difference, and makes no pattern" {
  found = compared("qucha mayu qucha", "qocha mayu qocha")
  expect found.patterns.is_empty()
  expect found.differences.map(it => it.passages) == [[0, 4]]
}

test "the first sample has the patterns that a reader would find" {
  found = compare(samples.fox_and_condor, usual_groups)
  expect listed(found.patterns.map(it => it.forms)) == ["u/o", "k/s", "i/e", "p/q"]
}

test "the second sample has the patterns that a reader would find" {
  found = compare(samples.mouse_and_moon, usual_groups)
  expect listed(found.patterns.map(it => it.forms)).sorted()
    == ["h/j", "k/c", "k/qu", "q/cc", "u/o", "w/hu"]
}

test "swapping the versions finds the same patterns, mirrored" {
  texts = each(samples.fox_and_condor, samples.mouse_and_moon)
  straight = compared(texts.a, texts.b).patterns
    .map(it => (it.forms.a, it.forms.b, it.neighbors, it.counterexamples.size))
  swapped = compared(texts.b, texts.a).patterns
    .map(it => (it.forms.b, it.forms.a, it.neighbors, it.counterexamples.size))
  expect straight == swapped
}

test "another kind of quotation mark is no pattern" {
  found = compared("nin ‘atuq’ mayu ‘sumaq’ q'ala.", "nin «atuq» mayu «sumaq» q'ala.")
  expect listed(found.patterns.map(it => it.forms)) == [] and found.differences.is_empty()
}

test "numbers make no pattern, bear on none and are offered none" (
  numbers: List<(u8, u8, Bool)>,
  unpaired: u16,
) {
  set_time_limit(120s)
  var a = "atun ina uk mayu", b = "hatun hina huk mayu"
  expected = compared(a, b).patterns
  for (in_a, in_b, has_suffix) in numbers {
    suffix = if has_suffix { "pi" } else { "" }
    a.add(" 19{in_a % 20}{suffix}")
    b.add(" 19{in_b % 20}{suffix}")
  }

  found = compared("{a} mayu {unpaired}", "{b} mayu")
  expect found.patterns == expected
  for passage in found.passages {
    for side in Side.all {
      words = passage.offers.get(side).map(offer => passage.tokens.get(side)[offer.token].text)
      expect words.filter(word => word[0].is_digit()) == []
    }
  }
}

// However these are joined, no declared group reaches from one into the next.
table Syllable | a: Str | b: Str {
  qa           | "qa"   | "cca"
  qu           | "qu"   | "cco"
  qi           | "qi"   | "cce"
  aq           | "aq"   | "acc"
  uq           | "uq"   | "occ"
  iwi          | "iwi"  | "ehue"
  awa          | "awa"  | "ahua"
  ka           | "ka"   | "ca"
  odd          | "asa"  | "ssa"
}

// A word of one to three syllables. The second writer may slip, and spell it as the first does.
data Short { first: Syllable, second: Syllable?, third: Syllable?, slips: Bool }
type Line = List<Short> where it.size <= 12
type Group = hu | cc

fn Short.forms(self) -> Forms {
  syllables = [some(@first), @second, @third].filter_map(it => it)
  Both {
    a: syllables.map(it => it.a).join(""),
    b: syllables.map(it => if @slips { it.a } else { it.b }).join(""),
  }
}

test "words that differ only by the story's patterns are one word, however short or close together" (
  line: Line,
  declared: Set<Group>,
  is_swapped: Bool,
) {
  set_time_limit(120s)
  words = line.map(it => it.forms())
  a = "quripi qusapi qinapi qirapi wasipi wirapi kanpi kaypi mayupi runapi. {words.map(it => it.a).join(" ")}"
  b = "ccoripi ccosapi ccenapi ccerapi huasipi huirapi canpi caypi msyupi runspi. {words.map(it => it.b).join(" ")}"
  found = compare(
    if is_swapped { Both { a: b, b: a } } else { Both { a, b } },
    usual_groups + declared.keys().map(it => Text(it.name)),
  )
  expect listed(found.differences.map(it => it.forms)) == []
  expect found.passages.count(it => not it.columns.is_empty()) == 10 + words.size
}

test "a short word is found beside different wording, and beside a word that one version lacks" {
  (a, b, expected) = each(
    ("qawaq irqi", "ccahuacc warma", "irqi/warma"),
    ("qawaq", "mana ccahuacc", "/mana"),
    ("qaqaq qaq", "ccacc", "qaqaq/"),
  )
  found = compared("qala qata wasi wira mayu {a} mayu", "ccala ccata huasi huira mayu {b} mayu")
  expect listed(found.differences.map(it => it.forms)) == [expected]
}

test "a pattern that only a poor alignment suggested is dropped" {
  found = compared("qala qata mayu atuqqa mayu yuqqa", "ccala ccata mayu atucccca mayu yucccca")
  expect listed(found.patterns.map(it => it.forms)) == ["q/cc"] and found.differences.is_empty()
  expect found.patterns[0].examples.size == 6
}

test "no pattern reaches into a declared group, to account for a word" {
  texts = Both<Text> { a: "hatun hina kan kay mayu huk", b: "jatun jina can cay mayu juc" }
  expect compare(texts, usual_groups).differences.is_empty()
  expect listed(compare(texts, ["hu"]).differences.map(it => it.forms)) == ["huk/juc"]
}

test "a word that two patterns account for, or else one longer one, is lined up by that one" {
  found = compared(
    "nahallu hutana sotallu lluhuta hanallu tahallu talluhu",
    "naalu hutaana sutaalu luhutaa analu taaalu taaluhu",
  )
  expect listed(found.words[5].columns.map(columns.forms_of))
    == ["t/t", "a/a", "h/", "a/a", "ll/al", "u/u"]
}

test "patterns don't account for adding two things at one place, which no choice would write" {
  found = compared("tana tama mayu hata", "taana taama mayu haaaata")
  expect listed(found.patterns.map(it => it.forms)) == ["/a"]
  expect listed(found.differences.map(it => it.forms)) == ["hata/haaaata"]
}
