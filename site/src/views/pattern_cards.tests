import test_tabs { css, role }
import ./helpers { copied_text, go_to, mother_a, mother_b, open_step }

with test_tabs

test "a pattern shows its neighbors, its examples and its counterexamples" {
  tab = open_step("Patterns")
  expect tab.texts(css(".pattern h3")) == ["«u» or «o»"]
  expect tab.texts(css(".places li")) == ["after «q»"]
  expect tab.texts(css("h4")) == ["4 examples", "2 counterexamples"]
  expect tab.count(css(".examples [aria-label='Qusqupi / Qosqopi']")) == 2
  expect tab.name_of(css(".counterexamples li:first-child .tiles")) == "Quispe / Quispe"
  expect tab.name_of(css(".counterexamples li:last-child .tiles")) == "tumita / tomita"
  expect tab.texts(css(".counterexamples .focus .side-b")) == ["u", "o"]
  expect tab.texts(css(".counterexamples small"))
    == ["Both versions have «u»", "The same exchange, without those neighbors"]
}

test "no form is chosen at first, and a second press takes a choice back" {
  tab = open_step("Patterns")
  expect tab.is_visible("Not decided")
  tab.click("Version A: u")
  tab.click("Version B: o")
  expect tab.texts(css(".pattern [aria-pressed=true] [lang]")) == ["o"]
    and tab.is_visible("Decided")
  tab.click("Version B: o")
  expect tab.is_visible("Not decided")
}

test "a long list of evidence can be opened in full" {
  tab = open_step(
    "Patterns",
    a: "wasi wawa wira wayta warmi wata",
    b: "huasi huahua huira huayta huarmi huata",
  )
  expect tab.texts(css(".places li")) == ["anywhere in a word"]
  expect tab.is_visible("No counterexamples among the paired words")
  expect tab.count(css(".examples li")) == 6
  tab.click("Show all 7")
  expect tab.count(css(".examples li")) == 7
}

test "two identical versions have no patterns" {
  tab = open_step("Patterns", a: "mayu", b: "mayu")
  expect tab.has_text(css(".empty"), "no patterns to settle")
}

test "a chosen form can be carried over to one counterexample, and taken back" {
  tab = open_step("Patterns")
  expect tab.count(css(".counterexamples input")) == 0
  tab.click("Version B: o")
  expect tab.texts(css(".counterexamples label")) == ["Use «o» here too", "Use «o» here too"]
  tab.click(css(".counterexamples li:first-child input"))
  expect tab.has_text(css(".reading"), "Qoispe irqi tumita")
  tab.click(css(".counterexamples li:first-child input"))
  expect tab.has_text(css(".reading"), "Quispe irqi tumita")
}

test "an exempt counterexample is still shown, and can't be respelled" {
  tab = open_step("Patterns")
  tab.click("Version B: o")
  tab.click(css(".counterexamples li:first-child input"))
  tab.click("Next: Exempt words")
  tab.click(role(:checkbox, "Quispe"))
  go_to(tab, "Patterns")
  expect tab.texts(css(".counterexamples li:first-child .badge")) == ["Exempt"]
  expect tab.count(css(".counterexamples input")) == 1 and tab.has_text(css(".reading"), "Quispe")
}

test "a counterexample that changes with the rest of its word says so" {
  tab = open_step("Patterns", a: "sunqu qucha quri mayu tuta", b: "sonqo qocha qori mayu tuta")
  tab.click("Version B: o")
  expect tab.texts(css(".counterexamples .badge")) == ["Follows your choice"]
  expect tab.texts(css("aside mark")) == ["sonqo", "qocha", "qori"]
}

test "letters that another pattern accounts for are a counterexample, but are left to it" {
  tab = open_step(
    "Patterns",
    a: "kay kan kawsay kallpa kapu kasa kama",
    b: "cay can cawsay callpa capu gasa gama",
  )
  tab.click("Version B: c")
  expect tab.texts(css(".pattern:first-of-type small"))
    == ["Here A has «k» and B has «g»", "Here A has «k» and B has «g»"]
  expect tab.count(css(".counterexamples input")) == 0
}

test "each kind of place is put into words" {
  (a, b, place) = each(
    ("atuq yuq mayu", "atoq yoq mayu", "before «q»"),
    ("urqa sunqa urpi suni uma", "orqa sonqa urpi suni uma", "two letters before «q»"),
    ("kanchik rinchikpa tika", "kanchis rinchispa tika", "two letters after «ch»"),
    ("paymi kaytam ñuqam", "paymi kaytan ñuqan", "after «a»"),
    ("mama kaytam rurum", "mama kaytan rurun", "at the end of a word"),
  )
  expect open_step("Patterns", a: a, b: b).texts(css(".places li")) == [place]
}

test "a choice that holds word by word says so, and keeps all of its evidence" {
  tab = open_step("Patterns", a: mother_a, b: mother_b)
  tab.click("Version A: p")
  expect tab.count(css(".pattern .alert")) == 0
  tab.click("Version B: q")
  expect tab.has_text(css(".pattern .alert"), "holds only for these words. Both versions have «p»")
  expect tab.texts(css(".places li")) == ["after «a»"]
  expect tab.texts(css("h4")) == ["2 examples", "3 counterexamples"]
  expect tab.count(css(".counterexamples label", text: "Use «q» here too")) == 3
  tab.click(css(".counterexamples li:first-child input"))
  go_to(tab, "Style sheet")
  expect tab.texts(css("dd")) == ["Mamaq, kaqtinpas, saqa"]
}

test "a card shows a counterexample whose form shares a tile with another letter" {
  tab = open_step("Patterns", a: "hatun hina huasi", b: "jatun jina wasi")
  tab.click("Version B: j")
  expect tab.texts(css(".counterexamples h4")) == ["1 counterexample"]
  expect tab.texts(css(".counterexamples small")) == ["Here A has «hu» and B has «w»"]
  expect tab.count(css(".counterexamples input")) == 0
  expect copied_text(tab) == "jatun jina huasi"
}

test "a ticked counterexample stays on its letter when a group is declared" {
  tab = open_step(
    "Patterns",
    a: "qucha quri qusa mayu tuta runa huahuaququ",
    b: "qocha qori qosa mayu tuta runa huahuaququ",
  )
  tab.click("Version B: o")
  tab.click(css(".counterexamples li:first-child input"))
  go_to(tab, "Texts")
  tab.type("Groups that count as one letter", "hu")
  tab.press("enter")
  expect copied_text(tab) == "qocha qori qosa mayu tuta runa huahuaqoqu"
}

test "a ticked counterexample stays ticked when the text starts from the other version" {
  tab = open_step(
    "Patterns",
    a: "qucha quri qusa mayu tuta runa qusqupi",
    b: "qocha qori qosa mayu tuta runa qosqupi",
  )
  tab.click("Version B: o")
  tab.click(css(".counterexamples input"))
  tab.click("Start from Version B")
  expect copied_text(tab) == "qocha qori qosa mayu tuta runa qosqopi"
}

test "any box on a card does the same from either start, and can be unticked from the other" {
  set_time_limit(120s)
  tab = open_step(
    "Patterns",
    a: "qucha quri qusa quwi quy mayu tuta runa kuka qusqupi qulqota qupa qolla rumi tumi",
    b: "qocha qori qosa qowi qoy mayu tuta runa kuka qosqupi qolqota qupa qolla romi tomi",
  )
  (start, other) = each(("A", "B"), ("B", "A"))
  tab.click(each("Version A: u", "Version B: o"))
  tab.click("Start from Version {start}")
  unticked = tab.texts(css(".reading"))[0].words().list().map(it => Text(it))
  boxes = List
    .filled_by(6, at => ".counterexamples li:nth-child({at + 1}) input")
    .filter(box => tab.count(css(box)) == 1)
  expect boxes.size >= 2
  for box in boxes {
    tab.click(css(box))
    ticked = tab.texts(css(".reading"))[0]
    word = ticked.words().list().first_where(it => not unticked.has(it)) else panic("no change")
    tab.click("Start from Version {other}")
    expect tab.has_text(css(".reading"), word)

    // A version that was pasted with the chosen form needs no box.
    if tab.count(css(box)) == 0 { tab.click("Start from Version {start}") }
    tab.click(css(box))
    tab.click("Start from Version {start}")
    expect tab.texts(css(".reading")) == [unticked.join(" ")]
  }
}
