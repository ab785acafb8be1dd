import ./choices { Ruling }
import ./comparison { compare }
import ./letters { usual_groups }
import ./review { open_spellings }
import ./sides { Both, Side }

// The opening gives every story the patterns u/o, i/e and h/nothing.
fn story(a: Str, b: Str) -> Comparison {
  compare(
    Both {
      a: "quri qusa qiwa qina hamuy hina mayu tuta misi. {a}",
      b: "qori qosa qewa qena amuy ina mayu tuta misi. {b}",
    },
    usual_groups,
  )
}

fn ruling(a: Str, b: Str, side: Side) -> Ruling { Ruling { forms: Both { a, b }, side } }

const o = ruling("u", "o", :b)
const e = ruling("i", "e", :b)

fn named(found: Comparison, choices: Choices) -> List<Text> {
  open_spellings(found, choices).map((_, word) => word.spellings.values().join(" "))
}

test "capitals, apostrophes, suffixes and word differences make no second spelling" {
  (a, b) = each(
    ("Qucha QUCHA qucha", "Qocha qocha qocha"),
    ("q'umu q’umu", "q'omu q'omu"),
    ("qucha quchapi", "qocha quchapi"),
    ("qullqa qolqa", "qolqa qolqa"),
  )
  expect named(story(a, b), Choices { patterns: [o, e] }).is_empty()
}

test "a word isn't named until all of its own patterns are decided" {
  found = story("qiqu qiqu qucha qucha", "qeqo qiqu qocha qucha")
  expect named(found, Choices { base: :b }).is_empty()
  expect named(found, Choices { patterns: [o] }) == ["qocha qucha"]
  expect named(found, Choices { patterns: [o, e] }) == ["qeqo qiqu", "qocha qucha"]
}

test "pairings chain, from either starting version" {
  found = story("ququ qoqu ququ", "quqo qoqo qoqo")
  expect named(found, Choices { base: each(Side.a, Side.b), patterns: [o] }) == ["quqo qoqo"]
}

test "an exempt spelling is left out, and the word's others still count" {
  found = story("ququ ququ ququ", "qoqo quqo ququ")
  var choices = Choices { patterns: [o] }
  choices.add_exempt("qoqo")
  expect named(found, choices) == ["quqo ququ"]
}
