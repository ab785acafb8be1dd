import test_tabs { BrowserTab, css, open_tab }
import ./helpers {
  add_word, change_cells, choose_word, exempt, flowers, go_to, open_step, open_warm_lake,
  paste_alone,
}

with test_tabs

test "each change is listed once, with its cause and how often it's made" {
  tab = open_step(
    "Patterns",
    a: "qucha mayu qucha quri ancha hatun",
    b: "qocha mayu qocha qori hatun",
  )
  tab.click("Version B: o")
  exempt(tab, "qori")
  choose_word(tab, "Version B: (no word)")
  expect change_cells(tab) == [
    "qucha", "qocha", "«u» or «o»", "2",
    "quri", "qori", "Exempt word", "1",
    "ancha", "(no word)", "Word difference", "1",
  ]
}

test "each word that the shape changes is listed, with one version or two" {
  tab = open_step("Shared text", a: flowers, b: each("", flowers))
  tab.click("Straight")
  expect change_cells(tab) == [
    "t’ika", "t'ika", "Apostrophes", "1",
    "t´ika", "t'ika", "Apostrophes", "1",
    "s´aqa", "s'aqa", "Apostrophes", "1",
  ]
  tab.click("As pasted")
  expect change_cells(tab) == []
}

test "the shape is listed beside another cause only where it changes the word too" {
  tab = open_warm_lake()
  tab.click("Curly")
  expect change_cells(tab) == [
    "Q'uñi", "Q’oñi", "«u» or «o»; Apostrophes", "1",
    "qucha", "qocha", "«u» or «o»", "1",
    "quri", "qori", "«u» or «o»", "1",
    "t'ika", "t’ika", "Apostrophes", "1",
    "wasi", "ch’aska", "Word difference; Apostrophes", "1",
  ]
  tab.click("Straight")
  expect change_cells(tab)[..4] == ["Q'uñi", "Q'oñi", "«u» or «o»", "1"]
}

test "leaving a word as it is isn't given as a cause of its new shape" {
  tab = open_tab("/")
  add_word(tab, "tanta", "t'anta")
  add_word(tab, "q'illu", "q'ello")
  paste_alone(tab, "Tanta q´illu.")
  tab.click("Leave as it is: q´illu")
  tab.click("Accept all")
  tab.click("Curly")
  expect change_cells(tab) == [
    "Tanta", "T’anta", "Accepted proposal; Apostrophes", "1",
    "q´illu", "q’illu", "Apostrophes", "1",
  ]
}
