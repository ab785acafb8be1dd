import test_tabs { BrowserTab, css }
import ./helpers { choose_word, copied_text, exempt, go_to, open_step, open_with_choice, presses }

with test_tabs

fn open_with_three_presses() -> BrowserTab {
  tab = open_with_choice(
    "Qucha quri qusa mayu tuta runa qucha. Quwi quyllur.",
    "Qocha qori qosa mayu tuta runa qucha.",
    "Version B: o",
  )
  choose_word(tab, "Version A: Quwi quyllur")
  expect tab.count(css(".presses")) == 0
  tab.click("Respell them all")
  tab.click("Use «Qocha» throughout")
  tab
}

test "each press is listed after a reload, and can be taken back alone" {
  tab = open_with_three_presses()
  tab.reload()
  expect copied_text(tab) == "Qocha qori qosa mayu tuta runa qocha. Qowi qoyllur."
  expect presses(tab) == ["Quwi → Qowi", "quyllur → qoyllur", "«Qocha» throughout"]

  tab.click("Take back: Quwi → Qowi")
  expect copied_text(tab).ends_with("runa qocha. Quwi qoyllur.")
  expect tab.texts(css(".loose-ends button")) == ["Quwi → Qowi"]
  tab.click("Take back: «Qocha» throughout")
  expect copied_text(tab).ends_with("runa qucha. Quwi qoyllur.")
  expect tab.texts(css(".split-words li span")) == ["Qocha / qucha"]
  expect presses(tab) == ["quyllur → qoyllur"]

  tab.click("Undo")
  expect copied_text(tab).ends_with("runa qocha. Quwi qoyllur.") and presses(tab).size == 2
}

test "a press isn't listed while it isn't in force" {
  tab = open_with_three_presses()
  exempt(tab, "quwi")
  go_to(tab, "Shared text")
  expect presses(tab) == ["quyllur → qoyllur", "«Qocha» throughout"]
  go_to(tab, "Texts")
  for version in ["Version A", "Version B"] { tab.type(version, "papa") }
  go_to(tab, "Shared text")
  expect tab.count(css(".presses")) == 0
}

test "either answer can be taken back after a reload, and is then asked for again" {
  (button, name) = each(
    ("They are different words", "«kata» and «qata» are different words"),
    ("Use «qata» throughout", "«qata» throughout, for «kata» and «qata»"),
  )
  b = "Wasi qata hatun. Musuq kata kan. Huk wawa hamun. Chay irqi puñun."
  tab = open_step(
    "Word differences",
    a: "Wasi kata hatun. Musuq kata kan. Huk irqi hamun. Chay irqi puñun.",
    b: b,
  )
  for choice in ["Version B: qata", "Version B: wawa"] { tab.click(choice) }
  go_to(tab, "Shared text")
  tab.click(button)
  tab.reload()
  go_to(tab, "Shared text")
  expect presses(tab) == [name]
  tab.click("Take back: {name}")
  expect copied_text(tab) == b and tab.count(css(".presses")) == 0
  expect tab.texts(css(".lookalikes li span")) == ["qata / kata"]
}

test "a card's tick that's taken back is gone from either start" {
  b = "qocha qori qosa mayu tuta runa qosqupi"
  tab = open_step("Patterns", a: "qucha quri qusa mayu tuta runa qusqupi", b: b)
  tab.click("Version B: o")
  tab.click(css(".counterexamples input"))
  go_to(tab, "Shared text")
  tab.click(each("Start from Version A", "Start from Version B"))
  tab.click(css(".presses button"))
  for start in ["A", "B"] {
    tab.click("Start from Version {start}")
    expect copied_text(tab) == b
  }
}

test "the list is in Spanish too, where Undo is empty" {
  tab = open_with_three_presses()
  tab.click("Castellano")
  go_to(tab, "Texto común")
  tab.click("Retirar: «Qocha» en todo el texto")
  expect presses(tab) == ["Quwi → Qowi", "quyllur → qoyllur"]
}

test "the list fits a phone, and isn't printed" {
  set_time_limit(5m)
  tab = open_with_three_presses()
  tab.resize(360, 740)
  expect tab.is_visible(css(".presses")) and not tab.overflows_horizontally(css("html"))
  tab.set_printing(true)
  expect tab.is_visible(css(".reading")) and not tab.is_visible(css(".presses"))
}
