import ./agreed_spelling { by_rules }
import ./agreements { Rule }
import ./choices { Choices }
import ./comparison { compare }
import ./conventions { list_conventions }
import ./groups { split_letters }
import ./helpers { choosing, compared, ruling }
import ./letters { usual_groups }
import ./loose_ends { loose_ends }
import ./sides { Both, Side }
import ./writing { shared_text }

test "a consonant is one letter with no vowel in it" {
  for (form, against) in [("hu", "w"), ("qu", "k"), ("qu", "k'"), ("chu", "ñ")] {
    expect is_u_form(form, against, usual_groups + ["hu"])
  }

  for (form, against) in [
    ("qu", "qo"), ("qu", "hu"), ("hu", "u"), ("hu", "ó"), ("hu", ""), ("hu", "'"), ("ku", "kw"),
    ("nku", "n"), ("au", "w"), ("u", "w"), ("w", "hu"),
  ] {
    expect not is_u_form(form, against, usual_groups + ["hu"])
  }
}

test "a vowel may have an accent, or begin a group" {
  letters = split_letters("aEÍo\u{301}üâayyñ'", ["ay"])
  expect List.filled_by(12, at => Int(at)).filter(at => has_vowel_at(letters, at))
    == [0, 1, 2, 3, 4, 5, 6]
}

// Both conventions have "hu" and "qu". A has them before a consonant, and B before a vowel.
table Syllable | a: Str | b: Str {
  wa           | "wa"   | "hua"
  stressed     | "wá"   | "huá"
  ki           | "ki"   | "qui"
  hu           | "hu"   | "ju"
  qu           | "qu"   | "ccu"
  ma           | "ma"   | "ma"
}

table Declared | groups: List<Text> {
  neither      | []
  one          | ["hu"]
  all          | ["hu", "qu", "cc"]
}

fn word_of(syllables: [Syllable]) -> Both<Text> {
  Both { a: syllables.map(it => it.a).join(""), b: syllables.map(it => it.b).join("") }
}

const story = Both<Text> {
  a: "wasi wira kiru killa hatun hina hucha huñu qala qata quri qusa mayu.",
  b: "huasi huira quiru quilla jatun jina jucha juñu ccala ccata ccuri ccusa mayu.",
}

test "a word with no partner is offered the chosen convention's spelling, if it hasn't that" (
  syllables: [Syllable; 3],
  declared: Declared,
  version: Side,
  pasted_as: Side,
  chosen: Side,
) {
  set_time_limit(120s)
  word = word_of(syllables)
  var texts = story
  texts.get(version).add(" {word.get(pasted_as)}")
  found = compare(texts, usual_groups + declared.groups)
  choices = choosing(found, patterns: chosen, base: version)
  offered = loose_ends(found, choices).map(it => it.respelled)
  if word.get(pasted_as) == word.get(chosen) {
    expect offered == []
    expect list_conventions(found, choices).flat_map(it => it.exceptions.keys()) == []
  } else {
    expect offered == [word.get(chosen)]
  }
}

test "a word alone is proposed the agreed convention's spelling, whichever it was pasted in" (
  syllables: [Syllable; 3],
  declared: Declared,
  pasted_as: Side,
  agreed: Side,
) {
  (word, groups) = (word_of(syllables), usual_groups + declared.groups)
  rules = compare(story, groups).patterns
    .map(it => Rule { ours: it.forms.get(agreed), other: it.forms.get(agreed.other()) })
  expect by_rules(word.get(pasted_as), rules, groups).spelling == word.get(agreed)
}

test "where the versions themselves have «hu» and «w» before a consonant, the choice holds" {
  found = compared("wasi wira wawqi", "huasi huira huahuqi")
  choices = Choices { base: :b, patterns: [ruling("w", "hu", :a)] }
  expect shared_text(found, choices) == "wasi wira wawqi"
}
