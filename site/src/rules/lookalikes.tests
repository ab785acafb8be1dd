import ./helpers { choosing, compared, take_offers }
import ./progress { is_all_decided, open_lookalikes }
import ./conventions
import ./writing { shared_text }

fn asked(found: Comparison, choices: Choices) -> List<Text> {
  open_lookalikes(found, choices).map(it => it.together.spellings.values().join(" "))
}

fn press(edit choices: Choices, found: Comparison, spelling: Str) {
  pair = open_lookalikes(found, choices).first_where(it => it.spelling == spelling)
    else panic("that isn't offered")
  choices.answers.push(Answer { choice: pair.choice, is_one_word: true })
}

test "where two presses disagree about a word, the latest holds, and the other is asked again" {
  found = compared("kata mayu kata tuta KATA", "qata mayu cata tuta KATA")
  (first, last, ending) = each(("qata", "cata", "CATA"), ("cata", "qata", "QATA"))
  var choices = choosing(found, patterns: :b, words: :b)
  for spelling in [first, last] { press(edit choices, found, spelling) }
  expect shared_text(found, choices) == "qata mayu cata tuta {ending}"
  expect asked(found, choices) == ["{first} {ending}"]

  choice = open_lookalikes(found, choices)[0].choice
  choices.answers.push(Answer { choice, is_one_word: false })
  expect shared_text(found, choices) == "qata mayu cata tuta {ending}"
  expect is_all_decided(found, choices)
}

test "presses that chain give all three words one spelling, in either order" {
  found = compared("kata mayu cata tuta Cata", "qata mayu kata tuta Cata")
  var choices = choosing(found, patterns: :b, words: :b)
  for spelling in [each("kata", "qata"), "qata"] { press(edit choices, found, spelling) }
  expect shared_text(found, choices) == "qata mayu qata tuta Qata"
  expect is_all_decided(found, choices)
}

test "a word that an offer has respelled into one of the pair counts as that one" {
  found = compared("qucha quri qullqi mayu tuta runa. Qulqe.", "qocha qori qolqe mayu tuta runa.")
  var choices = choosing(found, patterns: :b, words: :a)
  expect is_all_decided(found, choices)
  take_offers(edit choices, found)
  expect asked(found, choices) == ["qollqi Qolqe"]
  press(edit choices, found, "qollqi")
  expect shared_text(found, choices) == "qocha qori qollqi mayu tuta runa. Qollqi."
}

test "exempting the word that wasn't chosen doesn't turn a press around" {
  found = compared("qullqi mayu Qullqi tuta Qolqe", "qolqe mayu Qullqi tuta Qolqe")
  var choices = choosing(found, patterns: :b, words: :b)
  press(edit choices, found, "qolqe")
  choices.add_exempt("qullqi")
  expect shared_text(found, choices) == "qullqi mayu Qullqi tuta Qolqe"
}

test "a press leaves a place whose other spelling is exempt, and reaches the word's variants" {
  found = compared(
    "qucha quri qullqi mayu tuta runa qullqi misi Qullqi",
    "qocha qori qolqe mayu tuta runa qollqi misi Qullqi",
  )
  var choices = choosing(found, patterns: :b, words: :b)
  press(edit choices, found, "qolqe")
  expect shared_text(found, choices) == "qocha qori qolqe mayu tuta runa qolqe misi Qolqe"
  choices.add_exempt("qollqi")
  expect shared_text(found, choices) == "qocha qori qolqe mayu tuta runa qollqi misi Qolqe"
}

test "a word that has taken the other's spelling is no exception for a letter that it has lost" {
  found = compared("kay kan kasa kapu kata mayu Kata", "cay can casa capu qata mayu Kata")
  var choices = choosing(found, patterns: :b, words: :b)
  press(edit choices, found, "qata")
  expect shared_text(found, choices) == "cay can casa capu qata mayu Qata"
  expect conventions.list_conventions(found, choices).map(it => it.exceptions.size) == [0]
}
