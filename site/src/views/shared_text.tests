import test_tabs { css }
import ./helpers { copied_text, exempt, go_to, open_step, story_a, story_b }

with test_tabs

test "with no choices, the text is the version that it starts from" {
  tab = open_step("Shared text")
  expect copied_text(tab) == story_a and tab.count(css("mark")) == 0
  tab.click("Start from Version B")
  expect copied_text(tab) == story_b
}

test "a chosen form changes its examples and nothing else, and outlasts a reload" {
  tab = open_step("Patterns")
  tab.click("Version B: o")
  expect tab.texts(css("aside mark")) == ["Qosqopi", "qocha", "qori", "Qocha"]
  tab.reload()
  expected = "Qosqopi qocha, qori, mayu. Rosa Quispe irqi tumita munan.\nQocha puñun."
  expect copied_text(tab) == expected
  tab.click("Download")
  expect tab.downloads().map(file => (file.name, file.text())) == [("shared-text.txt", expected)]
}

test "undoing a choice puts the text back" {
  tab = open_step("Patterns")
  tab.click("Version B: o")
  tab.click("Undo")
  expect copied_text(tab) == story_a
}

test "what's still open is counted" {
  tab = open_step("Shared text")
  expect tab.is_visible("Still open: 1 pattern and 2 word differences.")
  go_to(tab, "Word differences")
  tab.click("Version A: irqi")
  tab.click("Version A: (no word)")
  go_to(tab, "Patterns")
  tab.click("Version A: u")
  expect copied_text(tab) == story_a
  expect tab.is_visible("Every pattern and every word difference has been decided.")
}

test "a word difference that an exemption holds is no longer open" {
  tab = open_step("Exempt words")
  exempt(tab, "irqi")
  go_to(tab, "Shared text")
  expect tab.is_visible("Still open: 1 pattern and 1 word difference.")
  tab.click("Start from Version B")
  expect tab.is_visible("Still open: 1 pattern and 2 word differences.")
}

test "a choice that leaves one word spelled two ways isn't all decided" {
  tab = open_step(
    "Word differences",
    a: "Paypa qullqi kan. Qullqi wasipi tiyan.",
    b: "Paypa qolqe kan. Qullqi wasipi tiyan.",
  )
  tab.click("Version B: qolqe")
  expect copied_text(tab) == "Paypa qolqe kan. Qullqi wasipi tiyan."
  expect tab.texts(css("p.status"))
    == ["Still open: 0 patterns, 0 word differences and the spelling of 1 word."]
}

test "a closing quotation mark stays, though the next quotation opens with an ellipsis" {
  tab = helpers.open_with_choice(
    "‘Hamuy, atuq’ nispa. ‘…Manam’ nin. Atuq sutiyuq munaq.",
    "“Hamuy, atoq” nispa. “…Manam” nin. Atoq sutiyoq munaq.",
    "Version B: o",
  )
  expect copied_text(tab) == "‘Hamuy, atoq’ nispa. ‘…Manam’ nin. Atoq sutiyoq munaq."
  go_to(tab, "Word differences")
  expect tab.count(css(".difference")) == 0
}
