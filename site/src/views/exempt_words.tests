import test_tabs { css, role }
import ./helpers { copied_text, exempt, go_to, open_step }

with test_tabs

test "names are suggested in both spellings, and none is exempt until it's ticked" {
  tab = open_step("Exempt words", a: " Huk Qusqu. —Chay, Rosa", b: "Huk Qosqo\nChay Rosa")
  expect tab.texts(css("fieldset label")) == ["Qusqu", "Qosqo", "Rosa"]
  expect tab.count(css(".chip")) == 0
  tab.click(role(:checkbox, "Qosqo"))
  expect tab.count(css(".chip")) == 1 and tab.is_visible("Remove: Qosqo")
}

test "an exempt word stays as written when its pattern is chosen" {
  tab = open_step("Exempt words")
  exempt(tab, "quri Qusqu-")
  go_to(tab, "Patterns")
  tab.click("Version B: o")
  expect copied_text(tab).starts_with("Qusqupi qocha, quri, mayu.")
}

test "a word can be exempted from its close-up, and released again" {
  tab = open_step("Side by side")
  for expected in ["Qosqopi qucha", "Qusqupi qucha"] {
    go_to(tab, "Side by side")
    tab.click("Qusqupi / Qosqopi")
    tab.click(role(:checkbox, "Qosqopi"))
    tab.click("Close")
    expect copied_text(tab).starts_with(expected)
  }
}

test "an entry that covers no word is pointed out" {
  tab = open_step("Exempt words")
  exempt(tab, "rosa Qusqu")
  expect tab.is_visible("Not in this story: Qusqu")
}

test "a word that's typed but not entered is kept on leaving the step" {
  tab = open_step("Exempt words")
  tab.type("Words to keep as written", "qori")
  expect copied_text(tab).starts_with("Qusqupi qucha, qori,")
}
