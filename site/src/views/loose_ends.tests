import test_tabs { css }
import ../rules/samples { fox_and_condor }
import ./helpers {
  choose_word, copied_text, endings_a, endings_b, exempt, go_to, mother_a, mother_b, open_step,
  open_with_choice,
}

with test_tabs

test "a stray is offered, and a word that both versions write alike isn't" {
  tab = open_step("Patterns")
  tab.click("Version B: o")
  go_to(tab, "Shared text")
  expect tab.texts(css(".loose-ends button")) == ["tumita → tomita"]
  tab.click("tumita → tomita")
  expect copied_text(tab).contains("Quispe irqi tomita") and tab.count(css(".loose-ends")) == 0
}

test "words that only one version has can all be respelled at once, but for exempt ones" {
  tab = open_step(
    "Patterns",
    a: "qucha quri mayu. Qusqumanta quwikuna qullqiyki.",
    b: "qocha qori mayu.",
  )
  tab.click("Version B: o")
  exempt(tab, "quwikuna")
  go_to(tab, "Shared text")
  expect tab.is_visible("2 more words could follow your choices")
  tab.click("Respell them all")
  expect copied_text(tab) == "qocha qori mayu. Qosqomanta quwikuna qollqiyki."
}

test "a choice with as many words against it as for it isn't offered to other words" {
  last = each(" llapan", "")
  (a, b) = (mother_a.replace(" llapan", last), mother_b.replace(" llapan", last))
  tab = open_with_choice(a, b, "Version B: q")
  expect copied_text(tab) == "{b} Papa tapukuy."
  expect tab.texts(css(".loose-ends button")).is_empty()
}

test "what counts against a choice depends on which form was chosen" {
  tab = open_with_choice(endings_a + " Llaqtap.", endings_b, "Version B: q")
  expect tab.texts(css(".loose-ends button")) == ["Llaqtap → Llaqtaq"]
  go_to(tab, "Patterns")
  tab.click("Version A: p")
  go_to(tab, "Shared text")
  expect tab.texts(css(".loose-ends button")).is_empty()
}

test "the first sample still offers «e» to a word that has no partner" {
  set_time_limit(120s)
  tab = open_with_choice(fox_and_condor.a, fox_and_condor.b, "Version B: e")
  expect tab.is_visible("qiwa → qewa")
}

test "a choice that holds word by word is still offered to a stray, and to its own word" {
  tab = open_with_choice("Pisi pukyu {mother_a} MAMAP.", "Qisi pukyu {mother_b}", "Version B: q")
  expect tab.texts(css(".loose-ends button")) == ["Pisi → Qisi"]
  tab.click("Use «Mamaq» throughout")
  expect copied_text(tab).ends_with("Papa tapukuy. MAMAQ.")
}

test "a number is offered no letter" {
  tab = open_with_choice("atun ina uk mayu. 1990", "hatun hina huk mayu.", "Version B: h")
  expect tab.texts(css(".loose-ends button")) == []
}

test "a word that has the chosen letter already isn't offered another" {
  tab = open_with_choice("hatun hina huk. Hampiq", "atun ina uk.", "Version A: h")
  expect tab.texts(css(".loose-ends button")) == []
}

test "a word with «cc» is offered that pattern's form, and not the form for «c» twice" {
  tab = open_with_choice(
    "kay kan qala qata mayu.",
    "cay can ccala ccata mayu. Ccatay",
    "Version A: k",
  )
  go_to(tab, "Patterns")
  tab.click("Version A: q")
  go_to(tab, "Shared text")
  tab.click("Start from Version B")
  expect tab.texts(css(".loose-ends button")) == ["Ccatay → Qatay"]
}

test "«hu» before a consonant is offered no «w», and is no exception to it" {
  set_time_limit(120s)
  tab = helpers.open_spanish_sample(a: "Huk hukucha huñunakun.")
  helpers.choose_all(tab, "a")
  go_to(tab, "Shared text")
  expect tab.texts(css(".loose-ends button")) == []
  go_to(tab, "Style sheet")
  expect tab.is_visible("We write «w» where others write «hu»")
  expect tab.texts(css("dd")).filter(it => it.contains("huñunakun")) == []
  expect not tab.texts(css("dt")).has("Exceptions")
}

test "«hu» before a vowel is offered «w»" {
  set_time_limit(120s)
  tab = helpers.open_spanish_sample(b: "Huarmi huasipi.")
  helpers.choose_all(tab, "a", steps: ["Patterns"])
  choose_word(tab, "Version B: Huarmi huasipi")
  expect tab.texts(css(".loose-ends button[lang]")) == ["Huarmi → Warmi", "huasipi → wasipi"]
}
