import test_tabs { BrowserTab, css, open_tab }
import ./rules/samples { fox_and_condor }
import ./views/helpers { copied_text, exempt, open_step }

with test_tabs

const step_names: List<Text> = [
  "Texts", "Side by side", "Patterns", "Exempt words", "Word differences", "Shared text",
  "Style sheet", "Agreements",
]

test "no step judges a spelling, whichever story, choices and language it has" {
  set_time_limit(5m)
  (a, b) = each(
    (helpers.story_a[..], helpers.story_b[..]),
    ("Mamap wasinpi kaptinpas sapa qaparin. Mamap.", "Mamaq wasinpi kaqtinpas sapa qaparin."),
    ("Hatun wasi hina wawa, Wanka ama.", "Atun huasi ina huahua, Huanca ama. Allin huira."),
    (fox_and_condor.a[..], fox_and_condor.b[..]),
  )
  tab = open_step("Patterns", a: a, b: b)

  // One side is chosen throughout, or else just the first pattern is decided.
  if each(some("a"), some("b"), none) is some(side) {
    exempt(tab, "irqi Lima-")
    helpers.choose_all(tab, side)
  } else {
    tab.click(css("article:nth-of-type(1) button.side-b"))
  }

  expect_no_judgment(tab)
  tab.click("Castellano")
  expect tab.is_visible("Hoja de estilo")
  expect_no_judgment(tab)
}

fn expect_no_judgment(tab: BrowserTab) {
  names = tab.texts(css("[role=tab]"))
  expect names.size == step_names.size
  for name in names {
    helpers.go_to(tab, name)
    expect helpers.judgments_in(tab.screen()) == []
    expect tab.count(css("del, ins, s, .danger, [aria-invalid=true]")) == 0

    // A browser would underline one spelling in red.
    fields = "textarea, input[role=combobox]"
    expect tab.count(css(fields))
      == tab.count(css("textarea[spellcheck=false], input[role=combobox][spellcheck=false]"))
  }
}

test "every step fits a phone" {
  set_time_limit(5m)
  tab = open_step(
    "Patterns",
    a: fox_and_condor.a,
    b: fox_and_condor.b + " Tukuyninpi kusisqa tiyarqanku llaqtankupi, wiñaypaq wiñayninpaq.",
  )
  tab.click("Version B: o")
  tab.resize(360, 740)
  for name in step_names {
    helpers.go_to(tab, name)
    expect not tab.overflows_horizontally(css("html"))
  }
}

test "the work goes on when the browser can't save it, and the page says so" {
  tab = open_step("Patterns")
  tab.set_storage_full(true)
  tab.click("Version B: o")
  expect tab.has_text(css("body"), "couldn't be saved")
  expect copied_text(tab).starts_with("Qosqopi")
}

test "clicking and typing at random breaks nothing" {
  set_time_limit(10m)
  tab = open_step(step_names[each(0..8)])
  tab.run_random_steps(60)
}

test "the page can be read in Spanish, with the work kept" {
  tab = open_step("Patterns")
  tab.click("Version B: o")
  tab.click("Castellano")
  helpers.go_to(tab, "Hoja de estilo")
  expect tab.is_visible("Escribimos «o» donde otros escriben «u»")
    and tab.is_visible("después de «q»")
  tab.click("English")
  expect tab.value("Version A") == helpers.story_a
}

test "a word with two spellings, and a choice that holds word by word, are in Spanish too" {
  tab = open_step("Patterns", a: "{helpers.mother_a} Mamap.", b: helpers.mother_b)
  tab.click("Version B: q")
  tab.click("Castellano")
  helpers.go_to(tab, "Patrones")
  expect tab.has_text(css(".pattern .alert"), "vale solo para estas palabras")
  helpers.go_to(tab, "Texto común")
  expect tab.is_visible(
    "Falta decidir: 0 patrones, 1 palabra distinta y la escritura de 1 palabra."
  )
  expect tab.is_visible("1 palabra está escrita de más de una manera")
  tab.click("Usar «Mamaq» en todo el texto")
  expect tab.is_visible("Una sola escritura en todo el texto")
  helpers.go_to(tab, "Hoja de estilo")
  expect tab.is_visible("Vale solo en estas palabras")
}

fn open_with_some_proposals_left() -> BrowserTab {
  tab = helpers.open_with_words_kept()
  helpers.paste_alone(tab, "Quwi muqupi SUNQU mayu. Urqu llaqtayuqkunamantapachallaraqmi.")
  tab.click("Accept: Quwi → Qowi")
  tab.click("Leave as it is: muqupi")
  tab
}

test "a story with one version is in Spanish too, and no step judges it" {
  set_time_limit(120s)
  tab = open_with_some_proposals_left()
  expect_no_judgment(tab)
  tab.click("Castellano")
  expect_no_judgment(tab)
  expect tab.is_visible("«o» en lugar de «u», después de «q» o antes de «q»")
  expect tab.is_disabled("Guardar los acuerdos de este cuento")
  helpers.go_to(tab, "Texto común")
  expect tab.is_visible("Falta decidir: 3 propuestas.")
  expect tab.is_visible("Palabra acordada: «orqo» en lugar de «urqu»")
  expect tab.is_visible("Retirar: «muqupi» queda como está")
    and tab.is_visible("Propuesta aceptada")
  tab.click("Aceptar todas")
  expect tab.is_visible("No queda ninguna propuesta abierta, así que todo está decidido.")
}

test "proposals and agreements fit a phone, and only the text is printed" {
  set_time_limit(5m)
  tab = open_with_some_proposals_left()
  tab.resize(360, 740)
  for name in ["Texts", "Exempt words", "Agreements", "Shared text"] {
    helpers.go_to(tab, name)
    expect not tab.overflows_horizontally(css("html"))
  }

  expect tab.is_visible(css(".proposals")) and tab.is_visible(css(".presses"))
  tab.set_printing(true)
  expect tab.is_visible(css(".reading"))
  expect not tab.is_visible(css(".proposals")) and not tab.is_visible(css(".presses"))
}

test "clicking and typing at random breaks nothing in a story with one version" {
  set_time_limit(10m)
  tab = open_with_some_proposals_left()
  helpers.go_to(tab, each("Shared text", "Agreements"))
  tab.run_random_steps(60)
}

test "work that was saved before there were agreements still opens" {
  tab = open_with_saved(
    `{"texts":{"a":"qucha quri","b":"qocha qori"},"groups":["ch"],"choices":{"base":"a","patterns":[{"forms":{"a":"u","b":"o"},"side":"b"}],"words":[],"extensions":[],"spellings":[],"answers":[],"exempt":{}}}`
  )
  expect copied_text(tab) == "qocha qori" and tab.count(css(".unreadable")) == 0
  expect helpers.agreed_rules(tab) == []
}

test "work that was saved before apostrophes had a shape opens as it was pasted" {
  tab = open_with_saved(
    `{"texts":{"a":"t’ika t´ika misky","b":""},"groups":["t'"],"choices":{"base":"a","patterns":[],"words":[],"extensions":[],"spellings":[],"answers":[],"exempt":{}},"agreements":{"rules":[],"words":{"misky":"miski"}},"decisions":{"misky":{"spelling":"misk'i","is_typed":true}}}`
  )
  expect copied_text(tab) == "t’ika t´ika misk’i" and tab.count(css(".unreadable")) == 0
  expect tab.attribute("As pasted", "aria-pressed") == "true"
}

test "a saved rule opens with its neighbors, and is saved again under the same names" {
  rule = `{"ours":"o","other":"u","places":[{"place":"two_before","letter":"q"}]}`
  tab = open_with_saved(`{"agreements":{"rules":[` + rule + `]}}`)
  expect helpers.agreed_rules(tab) == ["«o» for «u», two letters before «q»"]
  helpers.add_word(tab, "urqu", "orqo")
  saved = tab.stored(:local, "work") else panic("nothing was saved")
  expect saved.contains("orqo") and saved.contains(rule)
}

fn open_with_saved(text: Str) -> BrowserTab {
  tab = open_tab("/")
  tab.store(:local, "work", text)
  tab.reload()
  tab
}

test "saved work that can't be read is kept until a fresh start is confirmed" {
  tab = open_with_saved("garbled")
  tab.type("Version A", "qucha")
  expect tab.stored(:local, "work") == "garbled" and tab.value("Version A") == "qucha"
  expect tab.has_text(css(".unreadable"), "can’t be read")
  expect tab.has_text(css(".unreadable"), "isn’t saving")
  expect not tab.screen().contains("is saved in this browser")
  tab.click("Start afresh")
  tab.click("Cancel")
  expect tab.stored(:local, "work") == "garbled"

  tab.click("Start afresh")
  tab.click("Replace it")
  expect tab.count(css(".unreadable")) == 0 and tab.screen().contains("is saved in this browser")
  tab.type("Version B", "qocha")
  tab.reload()
  expect tab.value("Version A") == "qucha" and tab.value("Version B") == "qocha"
}

test "whatever is wrong with the saved work, the whole page can be used and leaves it alone" {
  set_time_limit(120s)
  damaged = each(
    "",
    "null",
    `{"texts":{"a":"Qucha patapi","b":"Qoc`,
    `{"texts":["Qucha","Qocha"]}`,
    `{"texts":{"a":"Qucha","b":"Qocha"},"choices":{"base":"c"}}`,
  )
  tab = open_with_saved(damaged)
  always(
    () => tab.stored(:local, "work") == damaged,
    () => {
      tab.click("Three or five vowels")
      helpers.go_to(tab, "Texts")
      tab.click("Start over")
      tab.click("Erase")
      tab.type("Version A", helpers.story_a)
      tab.type("Version B", helpers.story_b)
      helpers.go_to(tab, "Patterns")
      for button in ["Version B: o", "Undo", "Redo"] { tab.click(button) }
      expect copied_text(tab).starts_with("Qosqopi qocha, qori,")
      for name in step_names {
        helpers.go_to(tab, name)
        expect tab.has_text(css(".unreadable"), "isn’t saving")
      }

      tab.reload()
      expect tab.value("Version A") == "" and tab.count(css(".unreadable")) == 1
    },
  )
}

test "work that another tab damages is left alone, and one fresh start serves both tabs" {
  (first, second) = (open_tab("/"), open_tab("/"))
  first.type("Version A", "qucha")
  first.store(:local, "work", "garbled")
  first.type("Version A", "quri")
  second.type("Version B", "qori")
  expect first.stored(:local, "work") == "garbled"
  first.click("Start afresh")
  first.click("Replace it")
  expect second.count(css(".unreadable")) == 0 and second.value("Version A") == "quri"
}

test "a fresh start that the browser can't save doesn't lose what's on the page" {
  tab = open_with_saved("garbled")
  tab.type("Version A", "qucha")
  tab.set_storage_full(true)
  tab.click("Start afresh")
  tab.click("Replace it")
  expect tab.value("Version A") == "qucha" and tab.has_text(css("body"), "couldn't be saved")
}

test "the notice about saving, and the question about two words, are in Spanish too" {
  tab = open_step("Word differences", a: "kata mayu kata", b: "qata mayu kata")
  tab.click("Version B: qata")
  tab.click("Castellano")
  helpers.go_to(tab, "Texto común")
  expect tab.is_visible("¿Una palabra o dos?") and tab.is_visible("Usar «qata» en todo el texto")
  tab.click("Son palabras distintas")
  expect tab.is_visible("«kata» y «qata» son palabras distintas")
  tab.store(:local, "work", "garbled")
  expect tab.has_text(css(".unreadable"), "no está guardando")
}
