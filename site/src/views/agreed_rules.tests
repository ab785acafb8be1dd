import test_tabs { css, open_tab, role }
import ./helpers { add_rule, agreed_rules, go_to, open_step }

with test_tabs

test "a rule can be added, edited and removed with no story, and each can be undone" {
  tab = open_tab("/")
  add_rule(tab, "S", " k ", "Two letters after", "CH")
  expect agreed_rules(tab) == ["«s» for «k», two letters after «ch»"]
  tab.click("Edit: «s» for «k», two letters after «ch»")
  tab.type("Place 1", "After")
  tab.type("Letters for place 1", "nchi")
  tab.click("Add a place")
  tab.type("Place 2", "At a word’s end")
  tab.click("Save")
  both = "«s» for «k», after «nchi» or at the end of a word"
  expect agreed_rules(tab) == [both]

  tab.click("Edit: {both}")
  tab.click("Remove place 1")
  tab.type("Our form", "")
  tab.click("Save")
  dropping = "no letter for «k», at the end of a word"
  expect agreed_rules(tab) == [dropping]
  tab.click("Remove: {dropping}")
  expect tab.is_visible("There are no rules yet.")
  for rule in [dropping, both, "«s» for «k», two letters after «ch»"] {
    tab.click("Undo")
    expect agreed_rules(tab) == [rule]
  }
}

test "what isn't a rule is refused, and so is a second rule for two forms" {
  (ours, other, place, reason) = each(
    ("e", "e", "Anywhere", "two different forms"),
    ("e i", "i", "Anywhere", "two different forms"),
    ("e", "i", "Before", "Type the letters"),
    ("o", "u", "Anywhere", "have a rule already"),
    ("u", "o", "Anywhere", "have a rule already"),
  )
  tab = open_tab("/")
  add_rule(tab, "o", "u", "After", "q")
  add_rule(tab, ours, other, place)
  expect tab.has_text(css("dialog [role=alert]"), reason)
  tab.click("Cancel")
  expect agreed_rules(tab) == ["«o» for «u», after «q»"]
}

test "a rule can be turned round, but not edited into another's forms" {
  tab = open_tab("/")
  add_rule(tab, "o", "u")
  add_rule(tab, "e", "i")
  tab.click("Edit: «o» for «u», anywhere in a word")
  tab.type("Our form", "i")
  tab.type("The other form", "e")
  tab.click("Save")
  expect tab.has_text(css("dialog [role=alert]"), "«e» for «i», anywhere in a word")
  tab.type("Our form", "u")
  tab.type("The other form", "o")
  tab.click("Save")
  expect agreed_rules(tab) == ["«u» for «o», anywhere in a word", "«e» for «i», anywhere in a word"]
}

test "a rule outlasts a reload and the next story, and goes with starting over" {
  tab = open_step("Agreements")
  add_rule(tab, "o", "u")
  expect helpers.copied_text(tab) == helpers.story_a
  tab.reload()
  tab.click("Next story, same choices")
  tab.click("Erase")
  expect agreed_rules(tab).size == 1
  go_to(tab, "Texts")
  tab.click("Start over")
  tab.click("Erase")
  expect agreed_rules(tab) == []
}

test "a rule that another tab adds while one is being typed isn't lost" {
  (first, second) = (open_tab("/"), open_tab("/"))
  go_to(first, "Agreements")
  first.click("Add a rule")
  first.type("Our form", "u")
  first.type("The other form", "o")
  add_rule(second, "o", "u")
  first.click("Save")
  expect first.has_text(role(:alert), "have a rule already")
  first.type("The other form", "w")
  first.click("Save")
  expect agreed_rules(second)
    == ["«o» for «u», anywhere in a word", "«u» for «w», anywhere in a word"]
}
