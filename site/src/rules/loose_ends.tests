import ./comparison { compare }
import ./helpers { choosing }
import ./letters { usual_groups }
import ./sides { Both, Side }

table Syllable | one: Str | other: Str {
  ka           | "ka"     | "ca"
  qa           | "qa"     | "cca"
  wa           | "wa"     | "hua"
  hu           | "hu"     | "ju"
  ma           | "ma"     | "ma"
}

test "a word with no partner is offered just what the other convention would write" (
  drawn: (Syllable, Syllable, Syllable),
  base: Side,
  is_swapped: Bool,
) {
  set_time_limit(120s)
  (x, y, z) = drawn
  var texts = Both<Text> {
    a: "kay kan qala qata wasi wira hatun hina mayu.",
    b: "cay can ccala ccata huasi huira jatun jina mayu.",
  }

  var word = Both<Text> { a: "qa{x.one}{y.one}{z.one}", b: "cca{x.other}{y.other}{z.other}" }
  if is_swapped {
    texts = Both { a: texts.b, b: texts.a }
    word = Both { a: word.b, b: word.a }
  }

  texts.get(base).add(" {word.get(base)}")
  found = compare(texts, usual_groups)
  expect loose_ends(found, choosing(found, patterns: base.other(), base: base))
      .map(it => it.respelled)
    == [word.get(base.other())]
}
