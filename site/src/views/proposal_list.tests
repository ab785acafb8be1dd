import test_tabs { BrowserTab, css, open_tab }
import ./helpers {
  add_rule, add_word, change_cells, copied_text, go_to, is_decided, paste_alone, presses, proposals,
  type_spelling,
}

with test_tabs

// Has the rule «o» for «u» after «q», and the word "sonqo".
fn open_with_proposals(text: Str, box: Str = "Version A") -> BrowserTab {
  tab = open_tab("/")
  add_rule(tab, "o", "u", place: "After", letters: "q")
  add_word(tab, "sunqu", "sonqo")
  paste_alone(tab, text, box: box)
  tab
}

test "a story in either box starts as pasted, and each proposal has its count and its reasons" {
  text = "Quwi muqupi SUNQU mayu. Quwi puñun."
  tab = open_with_proposals(text, box: each("Version A", "Version B"))
  expect copied_text(tab) == text and tab.is_visible("Still open: 3 proposals.")
  expect proposals(tab) == ["Quwi → Qowi", "muqupi → muqopi", "SUNQU → SONQO"]
  expect tab.texts(css(".proposals .about span")) == ["2 places", "1 place", "1 place"]
  rule = "Rule: «o» for «u», after «q»"
  expect tab.texts(css(".proposals small")) == [rule, rule, "Agreed word: «sonqo» for «sunqu»"]
  expect not tab.is_visible("Start from")
}

test "a word can be accepted, left or typed, and accepting all takes just the rest" {
  tab = open_with_proposals("Quwi quwi Quispe urqu URQU quri sunqu.")
  tab.click("Accept: Quwi → Qowi")
  tab.click("Leave as it is: Quispe")
  type_spelling(tab, "urqu", " Orqo ")
  expect copied_text(tab) == "Qowi qowi Quispe orqo ORQO quri sunqu." and not is_decided(tab)
  tab.click("Accept all")
  expect copied_text(tab) == "Qowi qowi Quispe orqo ORQO qori sonqo." and is_decided(tab)
  tab.click("Undo")
  expect proposals(tab) == ["quri → qori", "sunqu → sonqo"]
}

test "a typed spelling that isn't one word is refused" {
  tab = open_with_proposals("urqu")
  tab.type("Your own spelling for urqu", each("or qo", "", "orqo.", "or-qo", "’"))
  tab.click("Use your spelling for urqu")
  expect tab.is_visible("Your spelling has to be one word.")
  expect copied_text(tab) == "urqu" and proposals(tab) == ["urqu → urqo"]
}

test "a name that's exempted stays as written, even after a press" {
  tab = open_with_proposals("Rosa Quispe quri.", box: "Version B")
  tab.click("Accept all")
  go_to(tab, "Exempt words")
  expect tab.texts(css(".reading")) == ["Rosa Qoispe qori."]
  tab.click("Quispe")
  expect tab.texts(css(".reading")) == ["Rosa Quispe qori."] and is_decided(tab)
}

test "the Next button passes over the steps that need two versions" {
  tab = open_tab("/")
  tab.type("Version B", "quri")
  tab.click("Go on with one version")
  expect tab.is_visible("Words to keep as written")
  for step in ["Shared text", "Agreements"] { tab.click("Next: {step}") }
  go_to(tab, "Patterns")
  expect tab.is_visible("Add the texts")
}

test "one version and two don't touch each other's text" {
  tab = open_with_proposals("qucha quri mayu tuta")
  tab.click("Accept: quri → qori")
  go_to(tab, "Texts")
  tab.type("Version B", "qocha qori mayu tuta")
  expect copied_text(tab) == "qucha quri mayu tuta" and proposals(tab) == []
  tab.click("Start from Version B")
  go_to(tab, "Patterns")
  tab.click("Version B: o")
  go_to(tab, "Texts")
  tab.type("Version B", " ")
  expect copied_text(tab) == "qucha qori mayu tuta"
}

test "a proposal follows its rule when the place is changed" {
  tab = open_tab("/")
  add_rule(tab, "s", "k", place: "Two letters after", letters: "ch")
  paste_alone(tab, "Chakranchik")
  expect proposals(tab) == ["Chakranchik → Chasranchis"]
  go_to(tab, "Agreements")
  tab.click("Edit: «s» for «k», two letters after «ch»")
  tab.type("Place 1", "After")
  tab.type("Letters for place 1", "nchi")
  tab.click("Save")
  expect proposals(tab) == ["Chakranchik → Chakranchis"]
}

test "rules apply together, and split no group" {
  tab = open_tab("/")
  add_rule(tab, "cc", "q")
  add_rule(tab, "o", "u", place: "After", letters: "cc")
  add_rule(tab, "j", "h")
  paste_alone(tab, "Qucha hatun qhipa ccori.")
  expect proposals(tab) == ["Qucha → Ccocha", "hatun → jatun"]
}

fn open_with_each_press() -> BrowserTab {
  tab = open_with_proposals("Quwi quwi Quispe urqu Quwi.")
  tab.click("Leave as it is: Quispe")
  type_spelling(tab, "urqu", "orqo")
  tab.click("Accept all")
  tab
}

test "each kind of press is listed after a reload, and can be taken back alone" {
  (press, text, proposal) = each(
    ("Quwi → Qowi", "Quwi quwi Quispe orqo Quwi.", "Quwi → Qowi"),
    ("«Quispe» stays as it is", "Qowi qowi Quispe orqo Qowi.", "Quispe → Qoispe"),
    ("urqu → orqo", "Qowi qowi Quispe urqu Qowi.", "urqu → urqo"),
  )
  tab = open_with_each_press()
  tab.reload()
  go_to(tab, "Shared text")
  expect presses(tab) == ["Quwi → Qowi", "«Quispe» stays as it is", "urqu → orqo"]
  tab.click("Take back: {press}")
  expect copied_text(tab) == text and proposals(tab) == [proposal] and presses(tab).size == 2
}

test "the changed words are in the list of changes" {
  expect change_cells(open_with_each_press()) == [
    "Quwi", "Qowi", "Accepted proposal", "2",
    "quwi", "qowi", "Accepted proposal", "1",
    "urqu", "orqo", "Your own spelling", "1",
  ]
}

test "a press stands when the agreements change" {
  tab = open_with_each_press()
  for word in ["quwi", "quispe", "urqu"] { add_word(tab, word, "mayu") }
  expect copied_text(tab) == "Qowi qowi Quispe orqo Qowi." and is_decided(tab)
}

test "the next story forgets the presses, and Undo brings them back" {
  tab = open_with_each_press()
  paste_alone(tab, "Quispe urqu.")
  expect copied_text(tab) == "Quispe urqu." and presses(tab) == []
  expect proposals(tab) == ["Quispe → Qoispe", "urqu → urqo"]
  for _ in 0..2 { tab.click("Undo") }
  expect copied_text(tab) == "Qowi qowi Quispe orqo Qowi."
}

test "two tabs that press at once keep both presses" {
  first = open_with_proposals("quri urqu")
  second = open_tab("/")
  go_to(second, "Shared text")
  second.type("Your own spelling for urqu", "orqo")
  first.click("Accept: quri → qori")
  second.click("Use your spelling for urqu")
  expect copied_text(first) == "qori orqo"
}

test "a rule for «c» leaves the «cc» that another rule writes" {
  tab = open_tab("/")
  add_rule(tab, "cc", "q")
  add_rule(tab, "k", "c")
  paste_alone(tab, "Ccori cusi qara.")
  tab.click("Accept all")
  expect copied_text(tab) == "Ccori kusi ccara."
}

test "«hu» gives way to «w» only before a vowel, whether or not it's a group" {
  tab = open_tab("/")
  helpers.declare(tab, each("", "hu"))
  add_rule(tab, "w", "hu")
  paste_alone(tab, "Hucha huasipi Huáscar.")
  tab.click("Accept all")
  expect copied_text(tab) == "Hucha wasipi Wáscar."
}

test "«qu» gives way anywhere to a form that isn't one consonant" {
  tab = open_tab("/")
  add_rule(tab, "qo", "qu")
  paste_alone(tab, "Quri")
  expect proposals(tab) == ["Quri → Qori"]
}

test "the last word of a quotation gets its proposal, whatever the quotation opens with" {
  text = "‘—Hamuy, atuq’ nin. ‘“Hamuy” nin atuq’ nin. ‘…Manam’ nin. Atuq hamun."
  tab = open_tab("/")
  add_rule(tab, "o", "u", place: "Before", letters: "q")
  paste_alone(tab, text)
  expect proposals(tab) == ["atuq → atoq"]
  expect tab.texts(css(".proposals .about span"))[0] == "3 places"
  tab.click("Accept all")
  expect copied_text(tab) == text.replace("tuq", "toq")
}

test "a group keeps its apostrophe once the quotation before it is closed" {
  tab = open_tab("/")
  add_rule(tab, "cc", "q")
  paste_alone(tab, "‘Hamuy’ nin. Rumi t’uq’ nin. Qara.")
  expect proposals(tab) == ["Qara → Ccara"]
}
