import test_tabs { css, role }
import ./helpers { go_to, open_step }

with test_tabs

test "a pattern shows its neighbors, its examples and its counterexamples" {
  tab = open_step("Patterns")
  expect tab.texts(css(".pattern h3")) == ["«u» or «o»"]
  expect tab.texts(css(".places li")) == ["after «q»"]
  expect tab.texts(css("h4")) == ["4 examples", "2 counterexamples"]
  expect tab.count(css(".examples [aria-label='Qusqupi / Qosqopi']")) == 2
  expect tab.name_of(css(".counterexamples li:first-child .tiles")) == "Quispe / Quispe"
  expect tab.name_of(css(".counterexamples li:last-child .tiles")) == "tumita / tomita"
  expect tab.texts(css(".counterexamples .focus .side-b")) == ["u", "o"]
  expect tab.texts(css(".counterexamples small"))
    == ["Both versions have «u»", "The same exchange, without those neighbors"]
}

test "no form is chosen at first, and a second press takes a choice back" {
  tab = open_step("Patterns")
  expect tab.is_visible("Not decided")
  tab.click("Version A: u")
  tab.click("Version B: o")
  expect tab.texts(css(".pattern [aria-pressed=true] [lang]")) == ["o"]
    and tab.is_visible("Decided")
  tab.click("Version B: o")
  expect tab.is_visible("Not decided")
}

test "a long list of evidence can be opened in full" {
  tab = open_step(
    "Patterns",
    a: "wasi wawa wira wayta warmi wata",
    b: "huasi huahua huira huayta huarmi huata",
  )
  expect tab.texts(css(".places li")) == ["anywhere in a word"]
  expect tab.is_visible("No counterexamples among the paired words")
  expect tab.count(css(".examples li")) == 6
  tab.click("Show all 7")
  expect tab.count(css(".examples li")) == 7
}

test "two identical versions have no patterns" {
  tab = open_step("Patterns", a: "mayu", b: "mayu")
  expect tab.has_text(css(".empty"), "no patterns to settle")
}

test "a chosen form can be carried over to one counterexample, and taken back" {
  tab = open_step("Patterns")
  expect tab.count(css(".counterexamples input")) == 0
  tab.click("Version B: o")
  expect tab.texts(css(".counterexamples label")) == ["Use «o» here too", "Use «o» here too"]
  tab.click(css(".counterexamples li:first-child input"))
  expect tab.has_text(css(".reading"), "Qoispe irqi tumita")
  tab.click(css(".counterexamples li:first-child input"))
  expect tab.has_text(css(".reading"), "Quispe irqi tumita")
}

test "an exempt counterexample is still shown, and can't be respelled" {
  tab = open_step("Patterns")
  tab.click("Version B: o")
  tab.click(css(".counterexamples li:first-child input"))
  tab.click("Next: Exempt words")
  tab.click(role(:checkbox, "Quispe"))
  go_to(tab, "Patterns")
  expect tab.texts(css(".counterexamples li:first-child .badge")) == ["Exempt"]
  expect tab.count(css(".counterexamples input")) == 1 and tab.has_text(css(".reading"), "Quispe")
}

test "a counterexample that changes with the rest of its word says so" {
  tab = open_step("Patterns", a: "sunqu qucha quri mayu tuta", b: "sonqo qocha qori mayu tuta")
  tab.click("Version B: o")
  expect tab.texts(css(".counterexamples .badge")) == ["Follows your choice"]
  expect tab.texts(css("aside mark")) == ["sonqo", "qocha", "qori"]
}
