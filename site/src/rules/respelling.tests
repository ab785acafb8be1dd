import ./choices { Choices, Extension, Ruling }
import ./comparison { compare }
import ./groups { split_letters }
import ./helpers { choosing, compared, ruling }
import ./letters { usual_groups }
import ./sides { Both }
import ./tokens { split_tokens }
import ./writing { shared_text }

test "a letter that two mirrored patterns both add is added once" {
  found = compared("hatun hina amuy uk. Allpa", "atun ina hamuy huk.")
  patterns: List<Ruling> = [
    ruling("h", "", :a),
    ruling("", "h", :b),
  ]
  extensions = patterns.map(ruling => Extension { ruling, word: "allpa", letter: 0 })
  expect shared_text(found, Choices { patterns, extensions }) == "hatun hina hamuy huk. Hallpa"
}

test "a letter that's added in front takes the capital of a first letter that's exchanged" {
  texts = Both<Text> { a: "Urqu atun ina quri", b: "Horqo hatun hina qori" }
  found = compare(texts, usual_groups)
  expect shared_text(found, choosing(found, patterns: :b)) == texts.b
}

test "of two exchanges that overlap the first is kept, and two that only touch are both kept" {
  spans: List<(Size, Size)> = [(0, 0), (0, 0), (0, 2), (1, 1), (1, 3), (2, 2), (2, 3), (2, 3)]
  kept =
    without_overlaps(spans.map(((from, to)) => Exchange { span: Span { from, to }, form: "h" }))
  expect kept.map(it => "{it.span.from}-{it.span.to}") == ["0-0", "0-2", "2-2", "2-3"]
}

table Sample | key: Str {
  a          | "a"
  enye       | "ñ"
  u          | "ú"
  h          | "h"
  ll         | "ll"
  ejective   | "q'"
}

type Edit = keep(Sample) | swap(Sample, Sample) | drop(Sample) | add(Sample)
type Capitals = small | first | all | all_but_suffix

fn typed(key: Str, capitals: Capitals) -> Text {
  text = key.replace("'", "’")
  first = unicode.first_graphemes(text, 1)
  match capitals {
    :small => text
    :first => unicode.upper(first) + text[first.size..]
    :all => unicode.upper(text)
    :all_but_suffix => unicode.upper(text) + "pas"
  }
}

test "a respelled word has its capitals as before, by exchanges or as a whole" (
  edits: List<Edit>,
  capitals: Capitals,
) {
  var was = "", now = "", exchanges = List<Exchange>(), from: Size = 0
  for change in edits {
    (replaced, form) = match change {
      :keep(it) => (it.key, it.key)
      :swap(it, other) => (it.key, other.key)
      :drop(it) => (it.key, "")
      :add(it) => ("", it.key)
    }

    to = if replaced.is_empty() { from } else { from + 1 }
    if change is not :keep(_) { exchanges.push(Exchange { span: Span { from, to }, form }) }
    was.add(replaced)
    now.add(form)
    from = to
  }

  // With the suffix, a word is long enough to tell a first capital from all capitals.
  word = split_tokens(typed("{was}ta", capitals), usual_groups)[0]
  expect respell(word, exchanges, "’") == typed("{now}ta", capitals)
  whole =
    exchanges_between(word.letters, split_letters(typed("{now}ta", capitals), usual_groups), [])
  expect respell(word, whole, "’") == typed("{now}ta", capitals)
}

test "a name in capitals keeps them before a suffix" {
  texts = Both<Text> { a: "ATUNpi ina uk WASIpi wawa", b: "HATUNpi hina huk HUASIpi huahua" }
  found = compare(texts, usual_groups)
  expect shared_text(found, choosing(found, patterns: :b)) == texts.b
}
