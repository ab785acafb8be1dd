import test_tabs { css }
import ./helpers { open_step }

with test_tabs

test "a pattern shows its neighbors, its examples and its counterexamples" {
  tab = open_step("Patterns")
  expect tab.texts(css(".pattern h3")) == ["«u» or «o»"]
  expect tab.texts(css(".places li")) == ["after «q»"]
  expect tab.texts(css("h4")) == ["4 examples", "2 counterexamples"]
  expect tab.count(css(".examples [aria-label='Qusqupi / Qosqopi']")) == 2
  expect tab.name_of(css(".counterexamples li:first-child .tiles")) == "Quispe / Quispe"
  expect tab.name_of(css(".counterexamples li:last-child .tiles")) == "tumita / tomita"
  expect tab.texts(css(".counterexamples .focus .side-b")) == ["u", "o"]
  expect tab.texts(css(".counterexamples small"))
    == ["Both versions have «u»", "The same exchange, without those neighbors"]
}

test "no form is chosen at first, and a second press takes a choice back" {
  tab = open_step("Patterns")
  expect tab.is_visible("Not decided")
  tab.click("Version A: u")
  tab.click("Version B: o")
  expect tab.texts(css(".pattern [aria-pressed=true] [lang]")) == ["o"]
    and tab.is_visible("Decided")
  tab.click("Version B: o")
  expect tab.is_visible("Not decided")
}

test "a long list of evidence can be opened in full" {
  tab = open_step(
    "Patterns",
    a: "wasi wawa wira wayta warmi wata",
    b: "huasi huahua huira huayta huarmi huata",
  )
  expect tab.texts(css(".places li")) == ["anywhere in a word"]
  expect tab.is_visible("No counterexamples among the paired words")
  expect tab.count(css(".examples li")) == 6
  tab.click("Show all 7")
  expect tab.count(css(".examples li")) == 7
}

test "two identical versions have no patterns" {
  tab = open_step("Patterns", a: "mayu", b: "mayu")
  expect tab.has_text(css(".empty"), "no patterns to settle")
}
