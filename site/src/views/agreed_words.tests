import test_tabs { css, open_tab }
import ./helpers { add_word, agreed_words }

with test_tabs

test "a word can be added, edited and removed with no story, and each can be undone" {
  tab = open_tab("/")
  add_word(tab, " Urqu ", "ORQO")
  add_word(tab, "Quispe", "quispe")
  tab.reload()
  expect agreed_words(tab) == ["quispe: quispe", "urqu: orqo"]
  tab.click("Edit: «orqo» for «urqu»")
  tab.type("Our spelling", "orcco")
  tab.click("Save")
  tab.click("Edit: «orcco» for «urqu»")
  tab.type("Pasted spelling", "urq’u")
  tab.click("Save")
  tab.click("Remove: «quispe» stays as it is")
  expect agreed_words(tab) == ["urq'u: orcco"]
  for word in ["urq'u: orcco", "urqu: orcco", "urqu: orqo"] {
    tab.click("Undo")
    expect agreed_words(tab) == ["quispe: quispe", word]
  }
}

test "what isn't one word is refused, and so is a second word for one spelling" {
  (pasted, ours, reason) = each(
    ("quri", "qo ri", "one word"),
    ("quri-", "qori", "one word"),
    ("quri", "", "one word"),
    ("Urqu", "urqo", "«urqu» is in the list already"),
  )
  tab = open_tab("/")
  add_word(tab, "urqu", "orqo")
  add_word(tab, pasted, ours)
  expect tab.has_text(css("dialog [role=alert]"), reason)
  tab.click("Cancel")
  expect agreed_words(tab) == ["urqu: orqo"]
}
