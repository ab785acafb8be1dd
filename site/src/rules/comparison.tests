import ./letters { usual_groups }
import ./samples

fn compared(a: Str, b: Str) -> Comparison { compare(Both { a, b }, usual_groups) }

fn listed(forms: [Forms]) -> List<Text> { forms.map(it => "{it.a}/{it.b}") }

test "a difference that no pattern accounts for is a word difference" {
  found = compared("Qucha, quri, mayu, qullqi irqi.", "Qocha qori Mayu qolqi wawa")
  expect listed(found.patterns.map(it => it.forms)) == ["u/o"]
  expect listed(found.differences.map(it => it.forms)) == ["qullqi/qolqi", "irqi/wawa"]
  expect Kind.all.map(kind => found.count(kind)) == [1, 2, 2]
}

test "a substitution away from its neighbors is a counterexample, and no word difference" {
  found = compared("qucha quri tumi tuta muna", "qocha qori tomi tuta muna")
  expect found.patterns[0].counterexamples.map(it => found.words[it.word].forms.b) == ["tomi"]
  expect found.differences.is_empty()
}

test "a word that differs twice is one difference, and makes no pattern" {
  found = compared("qucha mayu qucha", "qocha mayu qocha")
  expect found.patterns.is_empty()
  expect found.differences.map(it => it.passages) == [[0, 4]]
}

test "the first sample has the patterns that a reader would find" {
  found = compare(samples.fox_and_condor, usual_groups)
  expect listed(found.patterns.map(it => it.forms)) == ["u/o", "k/s", "i/e", "p/q"]
}

test "the second sample has the patterns that a reader would find" {
  found = compare(samples.mouse_and_moon, usual_groups)
  expect listed(found.patterns.map(it => it.forms)).sorted()
    == ["h/j", "k/c", "k/qu", "q/cc", "u/o", "w/hu"]
}

test "swapping the versions finds the same patterns, mirrored" {
  texts = each(samples.fox_and_condor, samples.mouse_and_moon)
  straight = compared(texts.a, texts.b).patterns
    .map(it => (it.forms.a, it.forms.b, it.neighbors, it.counterexamples.size))
  swapped = compared(texts.b, texts.a).patterns
    .map(it => (it.forms.b, it.forms.a, it.neighbors, it.counterexamples.size))
  expect straight == swapped
}

test "another kind of quotation mark is no pattern" {
  found = compared("nin ‘atuq’ mayu ‘sumaq’ q'ala.", "nin «atuq» mayu «sumaq» q'ala.")
  expect listed(found.patterns.map(it => it.forms)) == [] and found.differences.is_empty()
}

test "numbers make no pattern, bear on none and are offered none" (
  numbers: List<(u8, u8, Bool)>,
  unpaired: u16,
) {
  set_time_limit(120s)
  var a = "atun ina uk mayu", b = "hatun hina huk mayu"
  expected = compared(a, b).patterns
  for (in_a, in_b, has_suffix) in numbers {
    suffix = if has_suffix { "pi" } else { "" }
    a.add(" 19{in_a % 20}{suffix}")
    b.add(" 19{in_b % 20}{suffix}")
  }

  found = compared("{a} mayu {unpaired}", "{b} mayu")
  expect found.patterns == expected
  for passage in found.passages {
    for side in Side.all {
      words = passage.offers.get(side).map(offer => passage.tokens.get(side)[offer.token].text)
      expect words.filter(word => word[0].is_digit()) == []
    }
  }
}
