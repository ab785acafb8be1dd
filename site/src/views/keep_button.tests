import test_tabs { BrowserTab, css, open_tab }
import ./helpers {
  add_word, agreed_rules, agreed_words, copied_text, exempt, five_vowels, go_to, is_decided,
  keep_button, keep_story, open_step, open_with_agreements, paste_alone, proposals, three_vowels,
  type_spelling,
}

with test_tabs

const o_rule = "«o» for «u», after «q» or before «q»"

test "a decided story gives one rule and one word, which turn one version into the other" {
  (a, b, choice) =
    each((three_vowels, five_vowels, "Version B: o"), (five_vowels, three_vowels, "Version A: o"))
  tab = open_step("Agreements", a: a, b: b)
  expect tab.is_disabled(keep_button)
  go_to(tab, "Patterns")
  tab.click(choice)
  keep_story(tab)
  expect agreed_rules(tab) == [o_rule] and agreed_words(tab) == ["sunqu: sonqo"]
  paste_alone(tab, five_vowels)
  expect proposals(tab) == [] and is_decided(tab)
  paste_alone(tab, three_vowels)
  tab.click("Accept all")
  expect copied_text(tab) == five_vowels
}

test "presses outlast a reload and the rule that they came from" {
  text = "Quwi muqupi SUNQU mayu. Quwi puñun."
  tab = open_with_agreements()
  paste_alone(tab, text, box: each("Version A", "Version B"))
  expect copied_text(tab) == text and not is_decided(tab)
  expect proposals(tab) == ["Quwi → Qowi", "muqupi → moqopi", "SUNQU → SONQO"]
  expect tab.texts(css(".proposals .about span"))[0] == "2 places"
  tab.click("Accept all")
  expect copied_text(tab) == "Qowi moqopi SONQO mayu. Qowi puñun." and is_decided(tab)

  tab.reload()
  go_to(tab, "Shared text")
  tab.click("Take back: Quwi → Qowi")
  expect copied_text(tab) == "Quwi moqopi SONQO mayu. Quwi puñun."
  expect proposals(tab) == ["Quwi → Qowi"]
  go_to(tab, "Agreements")
  expect tab.is_disabled(keep_button)
  tab.click("Remove: {o_rule}")
  expect copied_text(tab) == "Quwi moqopi SONQO mayu. Quwi puñun." and is_decided(tab)
}

test "kept agreements pass over an exempt word, and their proposals can be overruled" {
  tab = open_with_agreements()
  exempt(tab, "Qusqu-")
  paste_alone(tab, "Qusqupi urqu Quispe.")
  expect proposals(tab) == ["urqu → urqo", "Quispe → Qoispe"]
  type_spelling(tab, "urqu", "or qo")
  expect tab.is_visible("Your spelling has to be one word.")
  type_spelling(tab, "urqu", "orqo")
  tab.click("Leave as it is: Quispe")
  expect copied_text(tab) == "Qusqupi orqo Quispe."
}

test "a story with one version adds words, and no rules" {
  tab = helpers.open_with_words_kept()
  expect agreed_rules(tab) == [o_rule]
  expect agreed_words(tab) == ["quispe: quispe", "sunqu: sonqo", "urqu: orqo"]
  paste_alone(tab, "Urqu Quispe urquman.")
  expect copied_text(tab) == "Urqu Quispe urquman."
  expect proposals(tab) == ["Urqu → Orqo", "urquman → urqoman"]
}

test "a choice that holds word by word gives words, and a word difference gives nothing" {
  tab = helpers.open_with_choice(
    "Mamap wasinpi mana kaptinpas sapa tuta qaparin llapan kata.",
    "Mamaq wasinpi mana kaqtinpas sapa tuta qaparin llapan qata.",
    "Version B: q",
  )
  go_to(tab, "Agreements")
  expect tab.is_disabled(keep_button)
  go_to(tab, "Word differences")
  tab.click("Version B: qata")
  keep_story(tab)
  expect agreed_rules(tab) == [] and agreed_words(tab) == ["kaptinpas: kaqtinpas", "mamap: mamaq"]
  paste_alone(tab, "Mamap papa kata.")
  expect proposals(tab) == ["Mamap → Mamaq"]
}

fn open_with_question() -> BrowserTab {
  tab = open_with_agreements()
  go_to(tab, "Patterns")
  tab.click("Version A: u")
  keep_story(tab)
  tab
}

test "reversing a rule or changing a word is listed and asked about" {
  tab = open_with_question()
  u_rule = "«u» for «o», after «q» or before «q»"
  expect tab.texts(css("dialog li")) == [
    "The rule {o_rule}, would become {u_rule}.",
    "The word «sunqu» would be written «sunqu», and no longer «sonqo».",
  ]

  before = tab.stored(:local, "work")
  tab.click("Cancel")
  expect tab.stored(:local, "work") == before
  expect agreed_rules(tab) == [o_rule] and agreed_words(tab) == ["sunqu: sonqo"]
  keep_story(tab)
  tab.click("Change them")
  expect agreed_rules(tab) == [u_rule]
  paste_alone(tab, "Sonqo qori.")
  expect proposals(tab) == ["Sonqo → Sunqu", "qori → quri"]
  paste_alone(tab, three_vowels)
  expect proposals(tab) == []
}

test "keeping is undone in one step, and leaves the story's own text" {
  tab = open_with_agreements()
  expect copied_text(tab) == five_vowels
  tab.click("Undo")
  expect agreed_rules(tab) == [] and agreed_words(tab) == [] and copied_text(tab) == five_vowels
}

test "a word that another tab adds during the question is asked about too" {
  first = open_with_question()
  add_word(open_tab("/"), "mayu", "mayo")
  first.click("Change them")
  expect first.count(css("dialog li")) == 3 and first.has_text(css("dialog"), "«mayo»")
  first.click("Cancel")
  expect agreed_words(first) == ["mayu: mayo", "sunqu: sonqo"]
}

test "there's nothing to keep with no story" {
  tab = open_tab("/")
  go_to(tab, "Agreements")
  expect tab.is_disabled(keep_button)
}

test "the sample's agreements leave the spelling that they agreed, whichever groups are declared" {
  set_time_limit(120s)
  tab = helpers.open_spanish_sample(groups: each("", "hu qu cc"))
  helpers.choose_all(tab, "b")
  keep_story(tab)
  paste_alone(tab, "Huarmi huasipi quiru. Huahua.")
  expect proposals(tab) == [] and is_decided(tab)
}

test "the sample's agreements still respell the other convention" {
  set_time_limit(120s)
  tab = helpers.open_spanish_sample()
  helpers.choose_all(tab, "b")
  keep_story(tab)
  paste_alone(tab, "Warmi wasipi kiru hucha quri.")
  tab.click("Accept all")
  expect copied_text(tab) == "Huarmi huasipi quiru jucha ccuri."
}
