import ./comparison { compare }
import ./helpers { choosing, compared, ruling }
import ./letters { usual_groups }
import ./loose_ends { loose_ends }
import ./sides { Both, Side }
import ./sites { Position }
import ./tokens { split_tokens }
import ./writing { shared_text }

table Word | one: Str  | other: Str {
  mother   | "mamap"   | "mamaq"
  being    | "kaptin"  | "kaqtin"
  alone    | "sapa"    | "saqa"
  asking   | "tapukuy" | "taqukuy"
  house    | "wasip"   | "huasiq"
  baby     | "wawa"    | "huahua"
  big      | "hatun"   | "atun"
  like     | "hina"    | "ina"
}

type Writing = differently | both_one | both_other | unpaired_one | unpaired_other

fn written(word: Word, writing: Writing) -> Both<Text> {
  match writing {
    :differently => Both { a: word.one, b: word.other }
    :both_one => Both { a: "{word.one}ta", b: "{word.one}ta" }
    :both_other => Both { a: "{word.other}man", b: "{word.other}man" }
    :unpaired_one => Both { a: "{word.one}kuna", b: "" }
    :unpaired_other => Both { a: "{word.other}lla", b: "" }
  }
}

test "a choice is given as a rule just if its examples outnumber the places that keep the other form" (
  story: List<(Word, Writing)>,
  side: Side,
) {
  words = [Word.mother, :being].map(word => written(word, :differently))
    + story.map(((word, writing)) => written(word, writing))
  found = compared(words.map(it => it.a).join(" pampi "), words.map(it => it.b).join(" pampi "))
  choices = choosing(found, patterns: side)
  offered = loose_ends(found, choices).flat_map(end => end.extensions)

  // A word that the text spells two ways is offered a whole spelling instead.
  split = split_words(found, choices, settle_story(found, choices).passages)
  for at, convention in list_conventions(found, choices) {
    (pattern, other) = (found.patterns[at], Text(convention.ruling.replaced()))
    kept = pattern.counterexamples.filter(it => it.site.found == Both { a: other, b: other })
    is_rule = pattern.examples.size > kept.size
    if is_rule {
      expect convention.neighbors == pattern.neighbors
      expect kept.is_empty() or not convention.exceptions.is_empty()
    } else {
      expect convention.neighbors.is_empty() and convention.exceptions.is_empty()
    }

    for passage in found.passages.filter(it => it.forms.b.is_empty()) {
      for offer in passage.offers.a.filter(it => it.ruling == convention.ruling) {
        word = passage.tokens.a[offer.token]
        expect offered.has(offer.extension(word))
          == (is_rule and not split.has(found.word_of(word.key)))
      }
    }
  }
}

test "a choice that holds word by word lists all of its words once, but for exempt ones" {
  kept = "pakay yakay wakay hakay chakay llakay ñakay imakay utakay"
  found = compared(
    "Akaka akaka makay takay sakay lakay nakay rakay {kept}",
    "Acaca acaca macay tacay sacay lacay nacay racay {kept}",
  )
  var choices = Choices {
    base: each(Side.a, Side.b),
    patterns: [Ruling { forms: found.patterns[0].forms, side: :b }],
  }

  choices.add_exempt("racay")
  words = list_conventions(found, choices)[0].only_in else panic("it's nine against eight")
  expect words.values() == ["Acaca", "macay", "tacay", "sacay", "lacay", "nacay"]
}

test "a word that keeps the other form is an exception, whatever it's paired with" {
  (a, b, side, expected) = each(
    ("hatun hina huasi", "jatun jina wasi", Side.b, "huasi"),
    ("qucha quri mayu tuta qolata", "qocha qori mayu tuta qalata", Side.a, "qolata"),
  )
  found = compared(a, b)
  choices = Choices { patterns: [Ruling { forms: found.patterns[0].forms, side }] }
  expect list_conventions(found, choices)[0].exceptions.keys() == [expected]
}

table Odd  | a: Str     | b: Str {
  alike    | "hallpa"   | "hallpa"
  reversed | "jampi"    | "hampi"
  crowded  | "huasipi"  | "wasipi"
  third    | "jarawi"   | "xarawi"
  added    | "ukucha"   | "hukucha"
  alone    | "muhukuna" | ""
  replaced | "lliklla"  | "ujuju"
}

// This reads the finished text afresh, as someone who's handed it with the sheet would.
test "a rule's exceptions are just the words of the text that break it" (
  drawn: Set<Odd>,
  sides: (Side, Side, Side),
) {
  set_time_limit(120s)
  found = compared(
    "hatun hina hamuy hawa hucha hiru" + drawn.keys().map(it => " mayu {it.a}").join(""),
    "jatun jina jamuy jawa jucha jiru" + drawn.keys().map(it => " mayu {it.b}").join(""),
  )
  choices = Choices {
    ..choosing(found, words: sides.2, base: sides.0),
    patterns: [ruling("h", "j", sides.1)],
  }

  rule = list_conventions(found, choices)[0]
  expect rule.only_in is none and rule.neighbors.is_empty()
  breaking = split_tokens(shared_text(found, choices), usual_groups)
    .filter(word => word.letters.any(letter => letter.key == rule.ruling.replaced()))
  expect rule.exceptions.keys() == breaking.map(word => word.text)
}

type Root = ampi | ucha | iru | amu | uma | awa

test "words that have the chosen letter are never held against choosing it" (
  drawn: List<(Root, Side?)>,
  is_at_end: Bool,
  side: Side,
  base: Side,
) {
  set_time_limit(120s)
  var texts = Both<Text> { a: "atun ina uk", b: "atun ina uk" }
  texts.get(side) = if is_at_end { "atunh inah ukh" } else { "hatun hina huk" }
  for (root, lacking) in drawn {
    word = if is_at_end { " {root.name}h" } else { " h{root.name}" }
    for version in Side.all.filter(it => lacking != it) { texts.get(version).add(word) }
  }

  found = compare(texts, ["ch"])
  pattern = found.patterns.first_where(it => it.forms.a + it.forms.b == "h") else panic("no «h»")
  choices = Choices { base, patterns: [Ruling { forms: pattern.forms, side }] }
  for end in loose_ends(found, choices) {
    expect not end.respelled.replace("ch", "x").contains("hh")
  }

  for it in pattern.counterexamples.filter(it => it.site.from == it.site.to) {
    expect it.site.from != if is_at_end { found.words[it.word].columns.size } else { 0 }
  }
}

table Consonant | one: Str | other: Str {
  q             | "q"      | "cc"
  k             | "k"      | "c"
  h             | "h"      | "j"
  sh            | "sh"     | "s"
  x             | "x"      | "jj"
}

test "a neighbor is named by the whole form that the text has beside the rule's letter" (
  consonant: Consonant,
  is_before: Bool,
  is_swapped: Bool,
  base: Side,
  sides: (Side?, Side),
) {
  set_time_limit(120s)
  var forms = Both<Text> { a: consonant.one, b: consonant.other }
  if is_swapped { forms = Both { a: forms.b, b: forms.a } }
  vowels = Both<Text> { a: "u", b: "o" }
  var texts = Both<Text> { a: "mayu tuta runa puma", b: "mayu tuta runa puma" }
  for side in Side.all {
    (form, vowel) = (forms.get(side), vowels.get(side))
    for (start, end) in [("am", "ri"), ("in", "ta"), ("el", "ye")] {
      texts.get(side).add(
        if is_before {
          " {start}{vowel}{form}{end[1..]}"
        } else {
          " {start[..1]}{form}{vowel}{end}"
        }
      )
    }
  }

  found = compare(texts, usual_groups)
  var choices = Choices { base, patterns: [Ruling { forms: vowels, side: sides.1 }] }
  if sides.0 is some(side) { choices.patterns.push(Ruling { forms, side }) }
  rule = list_conventions(found, choices).first_where(it => it.ruling.forms == vowels)
    else panic("three words have it")
  position = if is_before { Position.before } else { Position.after }
  expect rule.neighbors == [Neighbor { position, letter: forms.get(sides.0 else base) }]
}
