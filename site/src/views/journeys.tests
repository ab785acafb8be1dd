// Each of these follows one story through several steps, as a teacher would.
import test_tabs { css, open_tab, role }
import ./helpers {
  add_rule, agreed_rules, change_cells, choose_all, choose_word, copied_text, exempt, go_to,
  is_decided, keep_story, open_step, open_with_choice, paste_alone, presses, proposals,
}

with test_tabs

const readme: [u8] = embed "../../../README.md"

// Returns the lines as README.md shows them in a step of its example.
fn as_shown(lines: Str) -> Text {
  shown = lines.lines().map(line => if line.is_empty() { Text("") } else { "       {line}" })
  "\n\n{shown.join("\n")}\n\n"
}

test "the example in README.md runs as it's shown" {
  a = "Qusqupi huk irqi quri tarisqa. Qucha patapi tiyan."
  b = "Qosqopi huk warma qori tarisqa. Qocha patapi tiyan."
  tab = open_step("Side by side", a: a, b: b)
  go_to(tab, "Patterns")
  expect tab.texts(css(".pattern h3, .places li")) == ["«u» or «o»", "after «q»"]
  tab.click("Version B: o")
  exempt(tab, "Qusqu-")
  choose_word(tab, "Version B: warma")
  text = copied_text(tab)
  expect text == "Qusqupi huk warma qori tarisqa. Qocha patapi tiyan." and is_decided(tab)
  go_to(tab, "Style sheet")
  tab.click("Download")
  for lines in [Text(a), Text(b), text, Text(tab.downloads()[0].text())] {
    expect readme.contains(as_shown(lines))
  }

  keep_story(tab)
  paste_alone(tab, "Quri qucha.", box: each("Version A", "Version B"))
  tab.click("Accept all")
  expect copied_text(tab) == "Qori qocha."
  expect readme.contains("`Quri qucha.`") and readme.contains("`Qori qocha.`")
}

test "every kind of choice shows in its own color, and an answer can be taken back alone" {
  tab = open_with_choice(
    "Qucha quri qullqi risqa.\n\nT’ika mayu tuta runa qucha. Qullqi kan.",
    "Qocha qori qolqe risqa chayman. T'ika mayu tuta runa qucha. Qullqi kan.",
    "Version B: o",
  )
  choose_all(tab, "b", steps: ["Word differences"])
  expect tab.count(css(".difference")) == 2
  go_to(tab, "Shared text")
  for press in ["Use «Qocha» throughout", "Use «qolqe» throughout", "Straight"] { tab.click(press) }
  start = "Qocha qori qolqe risqa chayman.\n\nT'ika mayu tuta runa qocha."
  expect copied_text(tab) == "{start} Qolqe kan." and is_decided(tab)
  expect tab.texts(css("mark.side-b")) == ["Qocha", "qori", "qolqe", "chayman"]
  expect tab.texts(css("mark:not(.side-a, .side-b)")) == ["T'ika", "qocha", "Qolqe"]
  expect tab.texts(css("mark.unified")) == ["T'ika", "qocha", "Qolqe"]
  expect tab.texts(css("mark[title='Was Qullqi']")) == ["Qolqe"]

  tab.click("Take back: «qolqe» throughout, for «qullqi» and «qolqe»")
  expect copied_text(tab) == "{start} Qullqi kan." and not is_decided(tab)
}

test "adding a letter holds word by word, and dropping it is a rule for later stories" {
  tab = open_with_choice(
    "Hatun wasi hina mayu tuta runa.",
    "Atun wasi ina mayu tuta runa.",
    "Version A: h",
  )
  go_to(tab, "Style sheet")
  expect tab.texts(css(".convention strong")) == ["We write «h» where others leave it out"]
  expect tab.texts(css("dt, dd")) == ["Holds only in these words", "Hatun, hina"]

  go_to(tab, "Patterns")
  tab.click("Version B: no letter")
  keep_story(tab)
  expect agreed_rules(tab) == ["no letter for «h», at the start of a word"]
  paste_alone(tab, "Hamuy, HUK hucha.")
  tab.click("Accept all")
  expect copied_text(tab) == "Amuy, UK ucha."
}

test "names are found and exempted in a story that's alone in B's box" {
  tab = open_tab("/")
  add_rule(tab, "o", "u", place: "After", letters: "q")
  paste_alone(tab, "Rosa Qusqupi quri rantin. Chay Quispe qucha patapi.", box: "Version B")
  go_to(tab, "Exempt words")
  expect tab.texts(css("fieldset label")) == ["Qusqupi", "Quispe"]
  tab.click(role(:checkbox, "Quispe"))
  exempt(tab, "Qusqu- Lima")
  expect tab.is_visible("Not in this story: Lima")
  expect proposals(tab) == ["quri → qori", "qucha → qocha"]
  tab.click("Accept all")
  expect copied_text(tab) == "Rosa Qusqupi qori rantin. Chay Quispe qocha patapi."
}

test "«hu» before a consonant is a counterexample to «w», with no box, and is no exception" {
  tab = open_with_choice(
    "Wasi wira wawa huk mayu tuta runa.",
    "Huasi huira huahua huk mayu tuta runa.",
    "Version A: w",
  )
  go_to(tab, "Patterns")
  expect tab.texts(css(".counterexamples h4")) == ["1 counterexample"]
  expect tab.name_of(css(".counterexamples .tiles")) == "huk / huk"
  expect tab.texts(css(".counterexamples small")) == ["Both versions have «hu»"]
  expect tab.count(css(".counterexamples input")) == 0
  go_to(tab, "Style sheet")
  expect tab.texts(css(".convention strong")) == ["We write «w» where others write «hu»"]
  expect tab.texts(css("dt")) == ["Where", "Examples"]
  expect tab.texts(css("dd"))[0] == "anywhere in a word"
}

test "a last mark that's read as a group's gets no proposal, and after a quotation no shape" {
  tab = open_tab("/")
  add_rule(tab, "o", "u", place: "Before", letters: "q")
  paste_alone(tab, "T’uq’ nin. ‘Rumi t’uq’ nin’ nispa. ‘Hamuy atuq’ nin. T’uq’ nin.")
  expect proposals(tab) == ["atuq → atoq"]
  for press in ["Accept: atuq → atoq", "Straight"] { tab.click(press) }
  expect copied_text(tab) == "T'uq' nin. ‘Rumi t'uq’ nin’ nispa. ‘Hamuy atoq’ nin. T'uq’ nin."
}

test "one press respells a word in all its capitals, and each is listed as a change" {
  tab = open_tab("/")
  add_rule(tab, "cc", "q")
  add_rule(tab, "o", "u", place: "After", letters: "cc")
  paste_alone(tab, "Quri QURI UGELpaq quri.")
  expect proposals(tab) == ["Quri → Ccori", "UGELpaq → UGELpacc"]
  (first, second) = ("Rule: «cc» for «q», anywhere in a word", "Rule: «o» for «u», after «cc»")
  expect tab.texts(css(".proposals li:first-child small")) == [first, second]
  expect tab.texts(css(".proposals li:last-child small")) == [first]

  tab.click("Accept all")
  expect copied_text(tab) == "Ccori CCORI UGELpacc ccori."
  expect change_cells(tab) == [
    "Quri", "Ccori", "Accepted proposal", "1",
    "QURI", "CCORI", "Accepted proposal", "1",
    "UGELpaq", "UGELpacc", "Accepted proposal", "1",
    "quri", "ccori", "Accepted proposal", "1",
  ]
  expect presses(tab) == ["Quri → Ccori", "UGELpaq → UGELpacc"]
}
