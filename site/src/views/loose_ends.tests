import test_tabs { css }
import ./helpers { copied_text, go_to, open_step }

with test_tabs

test "a stray is offered, and a word that both versions write alike isn't" {
  tab = open_step("Patterns")
  tab.click("Version B: o")
  go_to(tab, "Shared text")
  expect tab.texts(css(".loose-ends button")) == ["tumita → tomita"]
  tab.click("tumita → tomita")
  expect copied_text(tab).contains("Quispe irqi tomita") and tab.count(css(".loose-ends")) == 0
}

test "words that only one version has can all be respelled at once, but for exempt ones" {
  tab = open_step(
    "Patterns",
    a: "qucha quri mayu. Qusqumanta quwikuna qullqiyki.",
    b: "qocha qori mayu.",
  )
  tab.click("Version B: o")
  go_to(tab, "Exempt words")
  tab.type("Words to keep as written", "quwikuna")
  go_to(tab, "Shared text")
  expect tab.is_visible("2 more words could follow your choices")
  tab.click("Respell them all")
  expect copied_text(tab) == "qocha qori mayu. Qosqomanta quwikuna qollqiyki."
}
