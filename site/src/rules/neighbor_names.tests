import ./helpers { compared, ruling }
import ./settling { settle_story }

const o = ruling("u", "o", :b)

fn listed(neighbors: [Neighbor]) -> Text {
  neighbors.map(it => "{it.position.name} {it.letter}").join(", ")
}

// Returns the neighbors of «u» or «o» as the card has them, and as the sheet does.
fn named(a: Str, b: Str, choices: Choices) -> (Text, Text) {
  found = compared("{a} mayu tuta runa", "{b} mayu tuta runa")
  pattern = found.patterns.first_where(it => it.forms == o.forms) else panic("it has «u» or «o»")
  in_text = neighbors_in_text(pattern, found, choices, settle_story(found, choices))
  (listed(pattern.neighbors), listed(in_text))
}

test "where the examples vary, each way is named once, and exempt ones aside" {
  (a, b) = ("qucha quri qusa ccuya ccuwi", "ccocha ccori ccosa ccoya ccowi")
  var choices = Choices { patterns: [o] }
  expect named(a, b, choices) == ("after c", "after cc, after q")
  for word in ["ccuya", "ccuwi"] { choices.add_exempt(word) }
  expect named(a, b, choices) == ("after c", "after q")
}

test "a neighbor keeps its name if every example is exempt" {
  var choices = Choices { patterns: [o] }
  choices.add_exempt("qu-")
  expect named("qucha quri qusa", "ccocha ccori ccosa", choices) == ("after c", "after c")
}

test "a neighbor keeps its name if the text has dropped it from every example" {
  choices = Choices { base: each(Side.a, Side.b), patterns: [o, ruling("h", "", :b)] }
  expect named("uhra auhta iuhma", "ora aota ioma", choices) == ("before h", "before h")
}

test "half of a form that's two letters away is the whole form, right beside the letter" {
  (side, form) = each((Side.a, "q"), (Side.b, "cc"))
  (a, b) = ("qucha quri qusa quwi kuka kusi kuti", "ccocha ccori ccosa ccowi cuca cusi cuti")
  choices = Choices { base: each(Side.a, Side.b), patterns: [o, ruling("q", "cc", side)] }
  expect named("{a} taqumpi", "{b} taqumpi", choices) == ("two_after c", "after {form}")
}

test "a letter that no pattern explains is named as the chosen word has it" {
  (a, b) = ("qucha quri qusa", "qocha qori gosa")
  expect named(a, b, Choices { patterns: [o] }).1 == "after q"
  expect named(a, b, Choices { patterns: [o], words: [ruling("qusa", "gosa", :b)] }).1
    == "after g, after q"
}
