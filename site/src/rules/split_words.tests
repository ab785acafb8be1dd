import ./helpers { compared, press_whole_spellings, ruling }
import ./loose_ends { loose_ends }
import ./progress { open_spellings }
import ./sides { Side }
import ./conventions
import ./writing { shared_text }

// The opening gives every story the patterns u/o, i/e and h/nothing.
fn story(a: Str, b: Str) -> Comparison {
  compared(
    "quri qusa qiwa qina hamuy hina mayu tuta misi. {a}",
    "qori qosa qewa qena amuy ina mayu tuta misi. {b}",
  )
}

const o = ruling("u", "o", :b)
const e = ruling("i", "e", :b)

fn named(found: Comparison, choices: Choices) -> List<Text> {
  open_spellings(found, choices).map((_, word) => word.spellings.values().join(" "))
}

test "capitals, apostrophes, suffixes and word differences make no second spelling" {
  (a, b) = each(
    ("Qucha QUCHA qucha", "Qocha qocha qocha"),
    ("q'umu q’umu", "q'omu q'omu"),
    ("qucha quchapi", "qocha quchapi"),
    ("qullqa qolqa", "qolqa qolqa"),
  )
  expect named(story(a, b), Choices { patterns: [o, e] }).is_empty()
}

test "a word isn't named until all of its own patterns are decided" {
  found = story("qiqu qiqu qucha qucha", "qeqo qiqu qocha qucha")
  expect named(found, Choices { base: :b }).is_empty()
  expect named(found, Choices { patterns: [o] }) == ["qocha qucha"]
  expect named(found, Choices { patterns: [o, e] }) == ["qeqo qiqu", "qocha qucha"]
}

test "pairings chain, from either starting version" {
  found = story("ququ qoqu ququ", "quqo qoqo qoqo")
  expect named(found, Choices { base: each(Side.a, Side.b), patterns: [o] }) == ["quqo qoqo"]
}

test "an exempt spelling is left out, and the word's others still count" {
  found = story("ququ ququ ququ", "qoqo quqo ququ")
  var choices = Choices { patterns: [o] }
  choices.add_exempt("qoqo")
  expect named(found, choices) == ["quqo ququ"]
}

fn ending(found: Comparison, choices: Choices) -> Text {
  shared_text(found, choices).cut_text(". ").1 else panic("every story has the opening")
}

test "the spelling with most of the chosen forms is used, or on a tie the first" {
  (a, b, expected) = each(
    ("Qiqu qiqu QIQU", "Qiqu qequ QEQO", "Qeqo qeqo QEQO"),
    ("qiqu qiqu", "qiqo qequ", "qiqo qiqo"),
    ("qiqu qiqu", "qequ qiqo", "qequ qequ"),
    ("rumi, romi", "romi, romi", "romi, romi"),
    ("Hatun hatun", "Hatun atun", "Atun atun"),
    ("Q’umu q'umu q'uMu", "Q’umu q'omu q'uMu", "Q’omu q'omu q'oMu"),
  )
  found = story(a, b)
  var choices = Choices { patterns: [o, e, ruling("h", "", :b)] }
  press_whole_spellings(edit choices, found)
  expect ending(found, choices) == expected
}

test "a press doesn't outlast the choice that it came from, but holds from either start" {
  found = story("qucha qucha qocha", "qocha qucha qocha")
  var pressed = Choices { patterns: [ruling("u", "o", :a)] }
  press_whole_spellings(edit pressed, found)
  expect ending(found, Choices { ..pressed, base: each(Side.a, Side.b) }) == "qucha qucha qucha"
  expect ending(found, Choices { ..pressed, patterns: [] }) == "qucha qucha qocha"
  expect ending(found, Choices { ..pressed, patterns: [o] }) == "qocha qucha qocha"
  expect named(found, Choices { ..pressed, patterns: [o] }) == ["qocha qucha"]
}

test "a place that's exempted after the press is as it was written" {
  found = story("ququ Quqo quqo ququ", "qoqo Quqo qoqo ququ")
  var choices = Choices { patterns: [o] }
  press_whole_spellings(edit choices, found)
  choices.add_exempt("quqo")
  expect ending(found, choices) == "qoqo Quqo quqo qoqo"
}

test "a form that two patterns chose counts once" {
  found = story("qiqu qiqo qiqu qoya", "qequ qiqu qiqo quya")
  var choices = Choices { patterns: [o, e, ruling("o", "u", :a)] }
  press_whole_spellings(edit choices, found)
  expect ending(found, choices) == "qequ qequ qequ qoya"
}

test "a word that's waiting for one of its patterns isn't offered a third spelling" {
  found = story("suqiqu tuta. Suqiqu", "soqeqo tuta.")
  choices = Choices { patterns: [e] }
  expect named(found, choices).is_empty() and loose_ends(found, choices).is_empty()
}

// Each is a part of a word, without and with a chosen form.
table Part | other: Str | chosen: Str {
  vowel    | "u"        | "o"
  odd      | "a"        | "s"
  doubled  | "q"        | "cc"
  dropped  | "hi"       | "i"
  alike    | "s"        | "s"
}

type Parts = List<(Part, [Bool; 3])> where 1 <= it.size <= 8

test "of any spellings of a word, the one on offer has most of the chosen forms, or is the first" (
  parts: Parts,
) {
  patterns: List<Ruling> = [o, ruling("s", "a", :a), ruling("q", "cc", :b), ruling("h", "", :b)]
  var counts = Map<Text, Int>()
  for way in 0..3 {
    spelling = parts.map(((part, has)) => if has[way] { part.chosen } else { part.other }).join("")
    counts[spelling] = parts.count(((part, has)) => has[way] and part != :alike)
  }

  word = SplitWord {
    spellings: Map.of(counts.keys(), it => (it, it)),
    patterns: Set.of(patterns.map(it => it.forms)),
  }

  expect word.preferred(Choices { patterns }, []) == counts.keys().min_by(it => -counts[it])
}

test "a word that a whole spelling gave the chosen form is no exception to it" {
  found = compared("qala qata qasa atuqqa mayu atuqqa", "ccala ccata ccasa atucccca mayu atuqqa")
  var choices = Choices { patterns: [ruling("q", "cc", :b)] }
  press_whole_spellings(edit choices, found)
  expect shared_text(found, choices).ends_with("atucccca mayu atucccca")
  rule = conventions.list_conventions(found, choices)[0]
  expect rule.only_in is none and rule.exceptions.keys() == []
}
