import test_tabs { BrowserTab, css }
import ./helpers { choose_word, copied_text, exempt, go_to, open_step, open_with_choice }

with test_tabs

const all_decided = "Every pattern and every word difference has been decided."

// Version B slips, and has "Qocha" once and "qucha" once.
const lake_a = "Qucha patapi quri kan. Qusa qucha ukhupi. Mayu tuta runa."
const lake_b = "Qocha patapi qori kan. Qosa qucha ukhupi. Mayu tuta runa."

test "a word that's spelled two ways is still to decide, and is no exception" {
  tab = open_with_choice(lake_a, lake_b, "Version B: o")
  expect copied_text(tab) == lake_b
  expect not tab.is_visible(all_decided)
  expect tab.is_visible("Still open: 0 patterns, 0 word differences and the spelling of 1 word.")
  expect tab.texts(css(".split-words li span")) == ["Qocha / qucha"]
  go_to(tab, "Style sheet")
  expect tab.texts(css("dt")) == ["Where", "Examples"]
  expect tab.texts(css("h4")).last() == "Still to decide"
  expect tab.texts(css(".paper ul:last-of-type li")) == ["Qocha / qucha"]
}

test "a word that's spelled two ways isn't offered a third" {
  tab = open_with_choice(
    "Qucha quri sunqu mayu tuta runa. Sunqu.",
    "Qocha qori sonqo mayu tuta runa.",
    "Version B: o",
  )
  expect not tab.screen().contains("Sunqo")
  expect tab.texts(css(".split-words li span")) == ["sonqo / Sunqu"]
  tab.click("Use «sonqo» throughout")
  expect copied_text(tab) == "Qocha qori sonqo mayu tuta runa. Sonqo."
  expect tab.count(css(".loose-ends")) == 0
}

test "exempt places are left out" {
  tab = open_with_choice(lake_a, lake_b, "Version B: o")
  exempt(tab, "qucha")
  expect copied_text(tab) == "Qucha patapi qori kan. Qosa qucha ukhupi. Mayu tuta runa."
  expect tab.count(css(".split-words")) == 0 and tab.is_visible(all_decided)
}

test "one press gives the word one spelling, and can be undone" {
  tab = open_with_choice(lake_a, lake_b, "Version B: o")
  tab.click("Use «Qocha» throughout")
  expect copied_text(tab) == "Qocha patapi qori kan. Qosa qocha ukhupi. Mayu tuta runa."
  expect tab.is_visible(all_decided) and tab.count(css(".split-words")) == 0
  expect tab.texts(css("mark")) == ["Qocha", "qori", "Qosa", "qocha"]
  go_to(tab, "Style sheet")
  expect tab.texts(css("dt")) == ["Where", "Examples"] and not tab.is_visible("Still to decide")
  tab.click("Undo")
  expect copied_text(tab) == lake_b and tab.is_visible("1 word is spelled in more than one way")
}

test "each place keeps its capitals, and the press outlasts a reload" {
  tab = open_with_choice(
    "Qucha quri qusa mayu tuta. QOCHA.",
    "Qocha qori qosa mayu tuta. QOCHA.",
    "Version A: u",
  )
  expect tab.texts(css(".split-words li span")) == ["Qucha / QOCHA"]
  tab.click("Use «Qucha» throughout")
  tab.reload()
  expect copied_text(tab) == "Qucha quri qusa mayu tuta. QUCHA."
}

test "the press is among the changes, even where a pattern makes the same change" {
  tab = open_with_choice("qucha quri qusa qucha", "qocha qori qosa qucha", "Version B: o")
  tab.click("Use «qocha» throughout")
  expect tab.texts(css("tbody tr:first-child :is(td, th)"))
    == ["qucha", "qocha", "«u» or «o»; One spelling throughout", "2"]
}

test "a word that loses a chosen form on a tie is no example of it" {
  tab = open_step(
    "Patterns",
    a: "qiqu qiqu quri qusa qiwa qina mayu tuta misi",
    b: "qequ qiqo qori qosa qewa qena mayu tuta misi",
  )
  tab.click("Version B: e")
  tab.click("Version B: o")
  go_to(tab, "Shared text")
  tab.click("Use «qequ» throughout")
  go_to(tab, "Style sheet")
  expect tab.texts(css("dd")) == [
    "after «q»",
    "qequ (also qiqu), qewa (also qiwa), qena (also qina)",
    "after «q»",
    "qori (also quri), qosa (also qusa)",
    "qequ",
  ]
}

test "work that was saved before there were whole spellings still opens" {
  tab = open_step("Shared text")
  tab.store(
    :local,
    "work",
    `{"texts":{"a":"`
      + lake_a
      + `","b":"`
      + lake_b
      + `"},"groups":["ch","kh"],"choices":{"base":"a",`
      + `"patterns":[{"forms":{"a":"u","b":"o"},"side":"b"}],"words":[],"extensions":[],"exempt":{}}}`,
  )
  tab.reload()
  expect copied_text(tab) == lake_b and tab.is_visible("Use «Qocha» throughout")
}

test "the notice fits a phone" {
  set_time_limit(5m)
  tab = open_with_choice(lake_a, lake_b, "Version B: o")
  tab.resize(360, 740)
  expect not tab.overflows_horizontally(css("html"))
}

const cover_a = "Wasi kata hatun. Musuq kata kan. Huk irqi hamun. Chay irqi puñun."
const cover_b = "Wasi qata hatun. Musuq kata kan. Huk wawa hamun. Chay irqi puñun."

fn asked(tab: BrowserTab) -> List<Text> { tab.texts(css(".lookalikes li span")) }

test "a small difference is asked about, different wording isn't, and the answer is kept" {
  tab = open_step("Shared text", a: cover_a, b: cover_b)
  expect asked(tab) == []
  for choice in ["Version B: qata", "Version B: wawa"] { choose_word(tab, choice) }
  expect asked(tab) == ["qata / kata"] and not tab.is_visible(all_decided)
  tab.click("They are different words")
  expect copied_text(tab) == cover_b and tab.is_visible(all_decided)
  tab.click("Undo")
  expect asked(tab) == ["qata / kata"]
  tab.click("Redo")
  tab.reload()
  expect copied_text(tab) == cover_b and tab.is_visible(all_decided) and asked(tab) == []
}

test "an answer goes with the choice that it was given for" {
  tab = open_step("Shared text", a: "{cover_a} Qata.", b: "{cover_b} Qata.")
  choose_word(tab, "Version B: qata")
  tab.click("They are different words")
  for choice in ["Version A: kata", "Version B: qata"] {
    choose_word(tab, choice)
    expect asked(tab).size == 1
  }
}

test "a word that's only at exempt places isn't asked about" {
  tab = open_step("Shared text", a: cover_a, b: cover_b)
  for choice in ["Version B: qata", "Version B: wawa"] { choose_word(tab, choice) }
  exempt(tab, each("kata", "qata"))
  go_to(tab, "Shared text")
  expect asked(tab) == [] and tab.is_visible(all_decided)
}

const silver_a = "Qucha quri qullqi mayu tuta runa. Qullqi wasipi kan."
const silver_b = "Qocha qori qolqe mayu tuta runa. Qullqi wasipi kan."

test "the question waits until the words' patterns are decided" {
  tab = open_step("Shared text", a: silver_a, b: silver_b)
  choose_word(tab, "Version B: qolqe")
  expect asked(tab) == [] and tab.is_visible("Still open: 1 pattern and 0 word differences.")
  go_to(tab, "Patterns")
  tab.click("Version B: o")
  expect copied_text(tab) == silver_b and asked(tab) == ["qolqe / Qullqi"]
}

test "one press gives both words the chosen spelling, for as long as that choice stands" {
  (a, b) = ("Paypa qullqi kan. Qullqi wasipi tiyan.", "Paypa qolqe kan. Qullqi wasipi tiyan.")
  tab = open_step("Shared text", a: a, b: b)
  choose_word(tab, "Version B: qolqe")
  expect copied_text(tab) == b and asked(tab) == ["qolqe / Qullqi"]
  tab.click("Use «qolqe» throughout")
  tab.reload()
  expect copied_text(tab) == "Paypa qolqe kan. Qolqe wasipi tiyan." and tab.is_visible(all_decided)
  expect tab.texts(css("tbody tr:last-child :is(td, th)"))
    == ["Qullqi", "Qolqe", "One spelling throughout", "1"]
  choose_word(tab, "Version A: qullqi")
  expect copied_text(tab) == a and asked(tab) == [] and tab.is_visible(all_decided)
}

test "the spelling is the one at the difference, from either start and whichever form is chosen" {
  tab = open_with_choice(silver_a, silver_b, "Version B: o")
  choose_word(tab, "Version B: qolqe")
  tab.click("Use «qolqe» throughout")
  tab.click(each("Start from Version A", "Start from Version B"))
  expect copied_text(tab) == "Qocha qori qolqe mayu tuta runa. Qolqe wasipi kan."
  go_to(tab, "Patterns")
  tab.click("Version A: u")
  expect copied_text(tab) == "Qucha quri qulqe mayu tuta runa. Qulqe wasipi kan."
}

test "the sheet has the pair as still to decide, and has an exception only if they're two words" {
  (answer, labels) = each(
    ("Use «qolqe» throughout", "Where, Examples"),
    ("They are different words", "Where, Examples, Exceptions"),
  )
  tab = open_with_choice(silver_a, silver_b, "Version B: o")
  choose_word(tab, "Version B: qolqe")
  go_to(tab, "Style sheet")
  expect tab.texts(css("dt")) == ["Where", "Examples"]
  expect tab.texts(css("h4")).last() == "Still to decide"
  expect tab.texts(css(".paper ul:last-of-type li")) == ["qolqe / Qullqi"]
  go_to(tab, "Shared text")
  tab.click(answer)
  go_to(tab, "Style sheet")
  expect tab.texts(css("dt")).join(", ") == labels and not tab.is_visible("Still to decide")
}

test "a card's tick and an answer that disagree about a word go by which was pressed last" {
  tab = open_with_choice(
    "kay kan kasa kapu kata mayu Kata",
    "cay can casa capu qata mayu Kata",
    "Version B: c",
  )
  choose_word(tab, "Version B: qata")
  tab.click("Use «qata» throughout")
  go_to(tab, "Patterns")
  tab.click(css(".counterexamples li:last-child input"))
  expect copied_text(tab).ends_with("qata mayu Cata") and asked(tab) == ["qata / Cata"]
  tab.reload()
  go_to(tab, "Shared text")
  if each(true, false) {
    tab.click("Use «qata» throughout")
  } else {
    go_to(tab, "Patterns")
    tab.click(css(".counterexamples li:last-child input"))
  }

  expect copied_text(tab).ends_with("qata mayu Qata") and tab.is_visible(all_decided)
}

test "a later tick that agrees with an answer leaves it in force" {
  tab = open_with_choice(silver_a, silver_b, "Version B: o")
  choose_word(tab, "Version B: qolqe")
  tab.click("Use «qolqe» throughout")
  go_to(tab, "Patterns")
  tab.click(css(".counterexamples input"))
  expect copied_text(tab).ends_with("Qolqe wasipi kan.") and tab.is_visible(all_decided)
}

test "the whole spelling on offer is the one with more of the chosen forms" {
  tab = open_with_choice(
    "Oqasqa oqssqa wsyra qocha mayu tuta runa.",
    "Uqasqa uqasqa wayra qucha mayu tuta runa.",
    "Version A: o",
  )
  go_to(tab, "Patterns")
  tab.click("Version A: s")
  go_to(tab, "Shared text")
  expect tab.texts(css(".split-words button")) == ["Use «oqssqa» throughout"]
  tab.click("Use «oqssqa» throughout")
  expect copied_text(tab) == "Oqssqa oqssqa wsyra qocha mayu tuta runa."
}
