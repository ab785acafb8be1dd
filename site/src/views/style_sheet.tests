import test_tabs { BrowserTab, css, open_tab }
import ./helpers {
  endings_a, endings_b, exempt, go_to, mother_a, mother_b, open_step, open_with_choice,
}

with test_tabs

test "the style sheet has each decision, with examples from the shared text" {
  tab = open_step("Patterns")
  tab.click("Version B: o")
  tab.click(css(".counterexamples li:last-child input"))
  exempt(tab, "Qusqu-")
  go_to(tab, "Word differences")
  tab.click("Version B: wawa")
  go_to(tab, "Style sheet")
  tab.click("Download")
  expect tab.downloads()[0].text().trim() == """
    Our style sheet

    Spelling conventions
    - We write «o» where others write «u»
        Where: after «q»
        Examples: qocha (also qucha), qori (also quri)
        Likewise in: tomita
        Exceptions: Qusqupi, Quispe

    Word choices
    - wawa, where the other version has irqi

    Words kept as written
    - Qusqu-

    Groups that count as one letter
    - ch, chh, ch', kh, k', ll, ph, p', qh, q', sh, th, t'

    Still to decide
    - (no word) / sumaq
    """
  expect tab.texts(css("dd"))
    == ["after «q»", "qocha (also qucha), qori (also quri)", "tomita", "Qusqupi, Quispe"]
}

test "with no choices, the sheet prescribes nothing" {
  tab = open_step("Style sheet")
  expect tab.texts(css("h4")) == ["Groups that count as one letter", "Still to decide"]
  expect tab.texts(css(".paper ul:last-of-type li"))
    == ["«u» or «o»: after «q»", "irqi / wawa", "(no word) / sumaq"]
}

test "a convention carries over to the next story" {
  tab = open_step("Patterns", a: "hatun huk ama", b: "atun uk ama")
  tab.click("Version B: no letter")
  go_to(tab, "Texts")
  tab.click("Next story, same choices")
  tab.click("Erase")
  tab.type("Version A", "hamuy hina")
  tab.type("Version B", "hamuy hina")
  go_to(tab, "Style sheet")
  expect tab.texts(css("h4")).last() == "Chosen before, with no pattern in this story"
  expect tab.has_text(css(".paper"), "We chose no letter rather than «h» for some earlier words")
  go_to(tab, "Texts")
  tab.type("Version B", "amuy ina")
  go_to(tab, "Style sheet")
  expect tab.is_visible("We leave out «h» where others write it")
  expect tab.texts(css("dd")) == ["at the start of a word", "amuy (also hamuy), ina (also hina)"]
}

test "a convention reads the same from either starting version" {
  tab = open_step(
    "Patterns",
    a: "sunqu qucha qolla mayu tuta runa",
    b: "sonqo qocha qolla mayu tuta runa",
  )
  tab.click(each("Start from Version A", "Start from Version B"))
  tab.click("Version A: u")
  go_to(tab, "Style sheet")
  expect tab.texts(css("dt")) == ["Where", "Examples", "Likewise in", "Exceptions"]
  expect tab.texts(css("dd"))
    == ["after «q»", "sunqu (also sonqo), qucha (also qocha)", "sunqu", "qolla"]
}

test "a choice that its counterexamples contradict is a list of words, and not a rule" {
  (a, b, choice, words) = each(
    (mother_a, mother_b, "Version B: q", "Mamaq, kaqtinpas"),
    (endings_a, endings_b, "Version A: p", "Mamap, ayllup, wasip"),
  )
  tab = open_with_choice(a, b, choice)
  go_to(tab, "Style sheet")
  expect tab.texts(css("dd")) == [words]
  expect tab.texts(css("dt")) == ["Holds only in these words"]
}

test "the same pattern is a rule with the form that nothing contradicts" {
  tab = open_with_choice(endings_a, endings_b, "Version B: q")
  go_to(tab, "Style sheet")
  expect tab.texts(css("dd"))
    == ["at the end of a word", "Mamaq (also Mamap), aylluq (also ayllup), wasiq (also wasip)"]
}

test "a choice that held word by word isn't a rule on the next story's sheet" {
  tab = open_with_choice(mother_a, mother_b, "Version B: q")
  go_to(tab, "Texts")
  for version in ["Version A", "Version B"] { tab.type(version, "papa") }
  go_to(tab, "Style sheet")
  expect tab.texts(css(".paper li")).last()
    == "We chose «q» rather than «p» for some earlier words. That sets no rule for this story."
}

test "whatever the sheet says that we write, it says where, in this story and the next" {
  set_time_limit(120s)
  (a, b) = each((mother_a, mother_b), (endings_a, endings_b), ("hatun huk ama", "atun uk ama"))
  tab = open_step("Patterns", a: a, b: b)
  tab.click(css(".chooser button.side-{each("a", "b")}"))
  for next in [b, "papa"] {
    go_to(tab, "Texts")
    tab.type("Version B", next)
    go_to(tab, "Style sheet")
    rules = tab.texts(css(".paper li")).filter(it => it.contains("where others"))
    expect next != b or rules.size == 1
    expect rules.filter(it => not it.contains("Where") and not it.contains("Holds only in")) == []
  }
}

const lake_a = "Qucha quri qusa mayu tuta runa."
const lake_b = "Ccocha ccori ccosa mayu tuta runa."

test "the sheet names a neighbor as the text spells it, and the card stays as it is" {
  (choice, text, place) = each(
    ("Version A: q", "Qocha qori qosa mayu tuta runa.", "after «q»"),
    ("Version B: cc", lake_b, "after «cc»"),
  )
  tab = open_step("Patterns", a: lake_a, b: lake_b)
  for form in [choice, "Version B: o"] { tab.click(form) }
  expect tab.texts(css(".places li")) == ["anywhere in a word", "after «c»"]
  expect helpers.copied_text(tab) == text
  go_to(tab, "Style sheet")
  expect tab.texts(css("dd:first-of-type")) == ["anywhere in a word", place]
}

test "so it does for a pattern that's still to decide" {
  tab = open_with_choice(lake_a, lake_b, "Version A: q")
  go_to(tab, "Style sheet")
  expect tab.texts(css(".paper ul:last-of-type li")) == ["«u» or «o»: after «q»"]
}

test "the second sample has «o» before the form that was chosen for «q» or «cc»" {
  set_time_limit(120s)
  (choice, place) = each(("Version B: cc", "before «cc»"), ("Version A: q", "before «q»"))
  tab = open_tab("/")
  tab.click("Spanish-style letters")
  go_to(tab, "Patterns")
  for form in [choice, "Version B: o"] { tab.click(form) }
  go_to(tab, "Style sheet")
  expect tab.texts(css("dd:first-of-type")) == ["anywhere in a word", place]
}

fn sheet_in_shape(tab: BrowserTab, shape: Str) -> Text {
  go_to(tab, "Shared text")
  tab.click(shape)
  go_to(tab, "Style sheet")
  tab.click("Download")
  Text((tab.downloads().last() else panic("nothing was downloaded")).text().trim())
}

test "the sheet names a chosen shape in one line, and has our spelling in it" {
  tab = helpers.open_warm_lake()
  pasted = sheet_in_shape(tab, "As pasted")
  expect sheet_in_shape(tab, "Curly") == """
    Our style sheet

    Spelling conventions
    - We write the apostrophe as «’»
    - We write «o» where others write «u»
        Where: after «q» or «q’»
        Examples: Q’oñi (also Q'uñi), qocha (also qucha), qori (also quri)

    Word choices
    - ch’aska, where the other version has wasi

    Groups that count as one letter
    - ch, chh, ch', kh, k', ll, ph, p', qh, q', sh, th, t'
    """

  line = "We write the apostrophe as «'»"
  straight = sheet_in_shape(tab, "Straight")
  expect tab.is_visible(line) and straight.contains("Examples: Q'oñi (also Q'uñi),")
  expect pasted == straight.replace("- {line}\n", "").replace("ch'aska", "ch´aska")
  tab.click("Castellano")
  go_to(tab, "Hoja de estilo")
  expect tab.is_visible("Escribimos el apóstrofo así: «'»")
}

test "neighbors, exceptions and other words take the shape, but an exempt word doesn't" {
  tab = open_with_choice(
    "q´uñi q´upa q´umir q´uchu t´unq´u Q´uya q´ura mayu tuta runa",
    "q´oñi q´opa q´omir q´ochu t´onq´o Q´uya q´ura mayu tuta runa",
    "Version B: o",
  )
  exempt(tab, "Q´uya")
  _ = sheet_in_shape(tab, "Curly")
  expect tab.texts(css("dd")) == [
    "after «q’»",
    "q’oñi (also q´uñi), q’opa (also q´upa), q’omir (also q´umir), q’ochu (also q´uchu), t’onq’o (also t´unq´u)",
    "t’onq’o",
    "Q´uya, q’ura",
  ]
}

test "a chosen form takes the shape, and so do the words that it holds for" {
  tab = open_with_choice(
    "tika tanta tuta mayu tayta",
    "t´ika t´anta tuta mayu tayta",
    "Version B: t'",
  )
  sheet = sheet_in_shape(tab, "Curly")
  expect sheet.contains("- We write «t’» where others write «t»\n")
  expect tab.texts(css("dt, dd")) == ["Holds only in these words", "t’ika, t’anta"]
}
